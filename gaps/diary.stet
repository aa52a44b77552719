// Keeps a visit booked for every item that has a gap, and puts it off for as long as that's safe.
//
// Following the timetable would keep every gap, but it would waste visits on items that were just
// visited for their price. So when an item's booking comes up, it moves to the item's next turn if
// that's soon enough, or else borrows a later visit that's nobody's turn. Only if it can do neither
// is the item due. Its seat stays its own throughout, so there's always a turn to fall back on.
import ./packing
import ./timetable { Gap, RoundNumber, Seat, Timetable, Vacancy, end_of_time, is_turn_of }

// How many rounds before a deadline are searched for a visit to borrow. This bounds a round's work.
// Giving up only means that an item is visited sooner than it had to be.
const rounds_searched = 64

pub type Diary {
  pub readonly today: RoundNumber,
  pub readonly timetable: Timetable,
  bookings: List<Booking?>,
  // How many spare visits are left in each future round that has been searched.
  spare_left: Map<RoundNumber, Int>,
  // The seats of items that were removed today, which are held for those that may replace them.
  held_seats: List<Seat> = [],
}
  // Every item with a seat has a visit booked, and never further off than its seat would have it.
  claim @bookings.size == @timetable.seats.size
  claim every item, seat in @timetable.seats {
    if seat is some(own) {
      @bookings[item] is some(booking) and @today < booking.round <= @today + own.longest_wait()
    }
  }
  // A booking is its item's own turn, or else a spare visit that nobody else has borrowed.
  claim are_own_or_borrowed(@bookings, @timetable.seats)
  claim @timetable.idle_lanes >= 0
  claim every round: RoundNumber {
    if round > @today { is_accounted_for(@bookings, @spare_left, @timetable, round) }
  }
  // Visits only change hands. None is ever made up.
  claim every method {
    every round: RoundNumber { @visits_in(round) <= (old self).visits_in(round) }
  }

type Booking { round: RoundNumber, is_borrowed: Bool = false }

spec fn are_own_or_borrowed(bookings: [Booking?], seats: [Seat?]) -> Bool {
  bookings.size == seats.size and every item, booking in bookings {
    if booking is some(made) { made.is_borrowed or is_turn_of(seats[item], made.round) }
  }
}

spec fn borrowed_from(round: Int, bookings: [Booking?]) -> Int {
  bookings.count(booking => booking is some(made) and made.is_borrowed and made.round == round)
}

spec fn spare_left_in(
  round: RoundNumber,
  spare_left: Map<RoundNumber, Int>,
  timetable: Timetable,
) -> Int {
  spare_left.get(round) else timetable.spare_in(round)
}

spec fn is_accounted_for(
  bookings: [Booking?],
  spare_left: Map<RoundNumber, Int>,
  timetable: Timetable,
  round: RoundNumber,
) -> Bool {
  left = spare_left_in(round, spare_left, timetable)
  left >= 0 and borrowed_from(round, bookings) + left == timetable.spare_in(round)
}

pub fn Diary.new(take timetable: Timetable) -> Diary {
  proved require timetable.idle_lanes >= 0

  claim result.today == 0 and result.timetable == old timetable

  bookings = first_turns(timetable, 0)
  Diary { today: 0, timetable, bookings, spare_left: Map() }
}

// Takes up a new timetable in the middle of a run. An item whose first turn would be too late has
// to borrow a visit, and there's no diary if it can't.
pub fn Diary.resume(take timetable: Timetable, today: RoundNumber, deadlines: [Int?]) -> Diary? {
  require deadlines.size == timetable.seats.size, today <= end_of_time
  proved require timetable.idle_lanes >= 0

  claim if result is some(diary) {
    diary.today == today and diary.timetable == old timetable and diary.has_room_for(deadlines)
  }

  var bookings = first_turns(timetable, today), spare_left = Map<RoundNumber, Int>()
  var late = List<(Int, Int)>()
  for item, deadline in deadlines {
    if deadline is some(last) and is_too_late(bookings[item], today, last) {
      late.push((last, item))
    }
  }

  // The latest deadlines go first, so each search can start where the last one ended.
  var latest = Int.max_value()
  for (deadline, item) in reverse late.sorted() {
    latest = try borrow(edit spare_left, timetable, today, min(latest, deadline))
    bookings[item] = Booking { round: latest, is_borrowed: true }
  }

  Diary { today, timetable, bookings, spare_left }
}

fn first_turns(timetable: Timetable, today: RoundNumber) -> List<Booking?> {
  timetable.seats.map(seat => seat.map(own => Booking { round: own.next_turn(today) }))
}

// Whether a booking misses a deadline that could still be met.
fn is_too_late(booking: Booking?, today: Int, deadline: Int) -> Bool {
  today < deadline < (booking?.round else panic("an item with a deadline has a booking"))
}

// Whether a visit is booked in time for every deadline that's still to come.
pub spec fn Diary.has_room_for(self, deadlines: [Int?]) -> Bool {
  every item, deadline in deadlines {
    if deadline is some(last) and last > @today { @is_booked_by(item, last) }
  }
}

// Whether no round is overbooked, even if all the held seats are taken.
pub spec fn Diary.fits(self, limit: Int) -> Bool {
  every round: RoundNumber { @visits_in(round) <= limit }
}

pub spec fn Diary.visits_in(self, round: RoundNumber) -> Int {
  @timetable.visits_in(round) + @held_seats.count(seat => seat.has_turn(round))
}

pub spec fn Diary.holds_seat_for(self, gap: Int) -> Bool {
  any seat in @held_seats { seat.longest_wait() <= gap }
}

pub spec fn Diary.is_booked_by(self, item: Int, deadline: Int) -> Bool {
  0 <= item < @bookings.size
    and @bookings[item] is some(booking)
    and @today < booking.round <= deadline
}

// Moves on one round, and says of each item whether it's due a visit in that one. An item's
// deadline is the last round in which a visit would keep its gap.
pub fn Diary.advance(edit self, deadlines: [Int?]) -> List<Bool> {
  require deadlines.size == @bookings.size

  claim @today == old @today + 1 and @timetable.seats == old @timetable.seats
  claim result.size == deadlines.size and result.count(is_due => is_due) <= @visits_in(@today)

  // A booking is never put off past its deadline.
  claim every item, deadline in deadlines {
    if deadline is some(last) and (old self).is_booked_by(item, last) {
      result[item] or @is_booked_by(item, last)
    }
  }

  // Nor is one brought forward.
  claim every item, deadline in deadlines {
    if deadline is some(last) and @is_booked_by(item, last) { (old self).is_booked_by(item, last) }
  }

  // An item is due only if it was booked for this round, and its next booking would be too late.
  claim every item, is_due in result {
    if is_due {
      (old self).is_booked_by(item, @today)
        and deadlines[item] is some(last)
        and not @is_booked_by(item, last)
    }
  }

  if @today >= end_of_time { panic("too many rounds") }
  while @held_seats.pop() is some(seat) {
    release(edit @spare_left, edit @timetable.vacancies, seat.as_vacancies())
  }

  @today += 1
  @spare_left.swap_remove(@today)

  var is_due = List.filled(deadlines.size, false)
  for item in 0..deadlines.size {
    // Only today's bookings fall due, and each of those is a turn or a borrowed spare visit.
    invariant every other, booking in old @bookings {
      if is_due[other] { booking?.round == @today }
    }

    if @bookings[item]?.round != @today { continue }
    seat = @timetable.seats[item] else panic("a booked item has a seat")
    deadline = deadlines[item] else panic("a booked item has a deadline")
    next_turn = seat.next_turn(@today)
    if next_turn <= deadline {
      @bookings[item] = Booking { round: next_turn }
    } else if borrow(edit @spare_left, @timetable, @today, deadline) is some(round) {
      @bookings[item] = Booking { round, is_borrowed: true }
    } else {
      @bookings[item] = Booking { round: next_turn }
      is_due[item] = true
    }
  }

  is_due
}

pub fn Diary.add_without_gap(edit self) {
  @timetable.seats.push(none)
  @bookings.push(none)
}

// Seats one more item, if that can be done without moving any other's seat or booking.
pub fn Diary.add(edit self, gap: Gap, deadlines: [Int?]) -> Bool {
  require deadlines.size == @timetable.seats.size

  spec item = deadlines.size
  claim if (old self).holds_seat_for(gap) { result }
  claim if result {
    @today == old @today
      and @timetable.seats.size == item + 1
      and @timetable.seats[..item] == old @timetable.seats
      and @bookings[..item] == old @bookings
      and @timetable.keeps_gap(item, gap)
  } else {
    identical(self, old self)
  }

  seat = @take_held_seat(gap) else @take_spare_seat(gap, deadlines) else return false
  @bookings.push(Booking { round: seat.next_turn(@today) })
  @timetable.seats.push(seat)
  true
}

fn Diary.take_held_seat(edit self, gap: Gap) -> Seat? {
  // The slowest that will do leaves the others for shorter gaps.
  best = try @held_seats.find_max_by(seat => if seat.longest_wait() <= gap {
    seat.longest_wait()
  } else {
    0
  })

  if @held_seats[best].longest_wait() > gap { return none }

  seat = @held_seats.swap_remove(best)
  :regular(whole) = seat else return seat
  var unneeded = List<Vacancy>()
  beat = packing.thin_out(whole, gap, edit unneeded)
  release(edit @spare_left, edit @timetable.vacancies, unneeded)
  :regular(beat)
}

fn Diary.take_spare_seat(edit self, gap: Gap, deadlines: [Int?]) -> Seat? {
  // An item that has no visit booked in time may need any of the spare ones.
  for item, deadline in deadlines {
    if deadline is some(last) and is_too_late(@bookings[item], @today, last) { return none }
  }

  var spare = Timetable {
    seats: [],
    vacancies: @timetable.vacancies,
    idle_lanes: @timetable.idle_lanes,
  }

  whole = try packing.take_beat(edit spare, gap)
  beat = packing.thin_out(whole, gap, edit spare.vacancies)
  if not withdraw(edit @spare_left, Vacancy { whole: beat, ways: 1, taken: 0 }) { return none }
  @timetable.idle_lanes = spare.idle_lanes
  @timetable.vacancies = spare.vacancies
  :regular(beat)
}

// Makes spare visits of some turns.
fn release(
  edit spare_left: Map<RoundNumber, Int>,
  edit vacancies: List<Vacancy>,
  freed: [Vacancy],
) {
  vacancies.extend(freed)
  for round, edit left in spare_left { left += freed.count(vacancy => vacancy.has_turn(round)) }
}

// Stops counting a vacancy's turns as spare, unless one of them is needed for a borrowed visit.
fn withdraw(edit spare_left: Map<RoundNumber, Int>, vacancy: Vacancy) -> Bool {
  if spare_left.any((round, left) => left == 0 and vacancy.has_turn(round)) { return false }
  for round, edit left in spare_left { left -= Int(vacancy.has_turn(round)) }
  true
}

// Gives back any visit that an item had borrowed, and holds its seat until the next round. Later
// items move up.
pub fn Diary.remove(edit self, item: Int) {
  require 0 <= item < @timetable.seats.size

  spec seats = old @timetable.seats
  claim @today == old @today and @timetable.seats == seats[..item] + seats[item + 1..]
  claim @bookings == (old @bookings)[..item] + (old @bookings)[item + 1..]
  claim if seats[item] is some(seat) { @held_seats.last() == seat }

  if @timetable.seats.remove(item) is some(seat) { @held_seats.push(seat) }
  if @bookings.remove(item) is some(booking) and booking.is_borrowed {
    @spare_left[booking.round] += 1
  }
}

// Takes a spare visit, as late as possible, from a round after today and up to the deadline.
fn borrow(
  edit spare_left: Map<RoundNumber, Int>,
  timetable: Timetable,
  today: RoundNumber,
  deadline: RoundNumber,
) -> RoundNumber? {
  claim if result is some(round) {
    today < round <= deadline and spare_left_in(round, spare_left, timetable) >= 0
  }

  claim every round: RoundNumber {
    spare_left_in(round, spare_left, timetable)
      == spare_left_in(round, old spare_left, timetable) - Int(result == round)
  }

  for round in reverse max(today, deadline - rounds_searched) + 1..deadline + 1 {
    invariant every other: RoundNumber {
      spare_left_in(other, spare_left, timetable) == spare_left_in(other, old spare_left, timetable)
    }

    edit left = spare_left.get_or_insert_by(round, () => timetable.spare_visits(round))
    if left > 0 {
      left -= 1
      return round
    }
  }

  none
}
