// Keeps a visit booked for every item that has a gap, and puts it off for as long as that's safe.
//
// Following the timetable would keep every gap, but it would waste visits on items that were just
// visited for their price. So when an item's booking comes up, it moves to the item's next turn if
// that's soon enough, or else borrows a later visit that's nobody's turn. Only if it can do neither
// is the item due. Its seat stays its own throughout, so there's always a turn to fall back on.
import ./packing
import ./timetable {
  Gap, RoundNumber, Seat, Timetable, Vacancy, end_of_time, is_turn_of, vacant_turns,
}

// How many rounds before a deadline are searched for a visit to borrow. This bounds a round's work.
// Giving up only means that an item is visited sooner than it had to be.
const rounds_searched = 64

// How many pieces changes may add to a timetable's spare turns before it should be tidied. A round
// reads them all.
const most_clutter = 128

pub type Diary {
  pub readonly today: RoundNumber,
  pub readonly timetable: Timetable,
  // The seats and bookings after this many are those of items that were removed today. They're held
  // for any that replace them.
  pub readonly item_count: Int,
  bookings: List<Booking?>,
  // How many spare visits are left in each future round that has been searched.
  spare_left: Map<RoundNumber, Int>,
  // How many vacancies the timetable had when it was new.
  tidy_size: Int,
}
  claim 0 <= @item_count <= @bookings.size and @today <= end_of_time
  claim @timetable.idle_lanes >= 0
  claim are_in_order(@bookings, @spare_left, @timetable, @today)
  // Visits only change hands. None is ever made up.
  claim every method {
    every round: RoundNumber {
      @timetable.visits_in(round) <= (old @timetable).visits_in(round)
    }
  }

type Booking {
  round: RoundNumber,
  is_borrowed: Bool = false,
  // An earlier turn of its own that the item has made spare in return.
  lent_turn: RoundNumber? = none,
}

// Whether every booking is sound, and no spare visit is borrowed twice.
spec fn are_in_order(
  bookings: [Booking?],
  spare_left: Map<RoundNumber, Int>,
  timetable: Timetable,
  today: Int,
) -> Bool {
  bookings.size == timetable.seats.size
    and (every item, booking in bookings { is_sound(booking, timetable.seats[item], today) })
    and every round: RoundNumber {
      if round > today { is_accounted_for(bookings, spare_left, timetable, round) }
    }
}

// Every item with a seat has a visit booked, and never further off than its seat would have it.
// That is its own turn, or else a spare visit that it has borrowed.
spec fn is_sound(booking: Booking?, seat: Seat?, today: Int) -> Bool {
  own = seat else return booking is none
  booking is some(made)
    and today < made.round <= today + own.longest_wait()
    and (made.is_borrowed or own.has_turn(made.round))
    and if made.lent_turn is some(turn) { turn < made.round and own.has_turn(turn) }
}

spec fn lent_to(round: Int, bookings: [Booking?]) -> Int {
  bookings.count(booking => booking?.lent_turn is some(turn) and turn == round)
}

spec fn borrowed_from(round: Int, bookings: [Booking?]) -> Int {
  bookings.count(booking => booking is some(made) and made.is_borrowed and made.round == round)
}

spec fn spare_left_in(
  round: RoundNumber,
  spare_left: Map<RoundNumber, Int>,
  timetable: Timetable,
) -> Int {
  spare_left.get(round) else timetable.spare_in(round)
}

spec fn is_accounted_for(
  bookings: [Booking?],
  spare_left: Map<RoundNumber, Int>,
  timetable: Timetable,
  round: RoundNumber,
) -> Bool {
  left = spare_left_in(round, spare_left, timetable)
  left >= 0
    and borrowed_from(round, bookings) + left
      == timetable.spare_in(round) + lent_to(round, bookings)
}

pub fn Diary.new(take timetable: Timetable) -> Diary {
  proved require timetable.idle_lanes >= 0

  claim result.today == 0 and result.timetable == old timetable

  bookings = first_turns(timetable, 0)
  Diary {
    today: 0,
    tidy_size: timetable.vacancies.size,
    timetable,
    item_count: bookings.size,
    bookings,
    spare_left: Map(),
  }
}

// Takes up a new timetable in the middle of a run. An item whose first turn would be too late has
// to borrow a visit, and there's no diary if it can't.
pub fn Diary.resume(take timetable: Timetable, today: RoundNumber, deadlines: [Int?]) -> Diary? {
  require deadlines.size == timetable.seats.size, today <= end_of_time
  proved require timetable.idle_lanes >= 0

  claim if result is some(diary) {
    diary.today == today
      and diary.item_count == deadlines.size
      and diary.timetable == old timetable
      and diary.has_room_for(deadlines)
  }

  diary = Diary {
    today,
    tidy_size: timetable.vacancies.size,
    timetable,
    item_count: deadlines.size,
    bookings: first_turns(timetable, today),
    spare_left: Map(),
  }

  by_deadline = deadlines.sorted_indexes((a, b) => (a else 0) > (b else 0))

  // A new seat needs a spare visit at each of its turns. If borrowing left many rounds with none,
  // nearly every addition would need yet another timetable. So half of an average round's are kept
  // back, or fewer if the deadlines need them.
  half = diary.timetable.spare_per_round() / 2.0
  var reserve = half.round().to_int(0, Int.max_value()) else panic("half of a limit is an Int")
  loop {
    booked = diary.with_all_booked(deadlines, by_deadline, reserve)
    if booked is not none or reserve == 0 { return booked }
    reserve /= 2
  }
}

fn Diary.with_all_booked(self, deadlines: [Int?], by_deadline: [Int], reserve: Int) -> Diary? {
  proved require deadlines.size == @bookings.size and reserve >= 0
  proved require by_deadline.all_distinct(item => item)
  proved require every item in 0..deadlines.size { by_deadline.has(item) }
  proved require every booking in @bookings { is_plain(booking) }

  claim if result is some(diary) {
    diary.has_timetable_of(self) and diary.has_room_for(deadlines)
  }

  // Lending comes second, since it's slow and leaves more rounds with little to spare.
  @with_late_items_booked(deadlines, by_deadline, reserve)
    else @with_turns_lent(deadlines, by_deadline, reserve)
      .with_late_items_booked(deadlines, by_deadline, reserve)
}

// The latest deadlines go first, so each search can start where the last one ended.
fn Diary.with_late_items_booked(
  take self,
  deadlines: [Int?],
  by_deadline: [Int],
  reserve: Int,
) -> Diary? {
  proved require reserve >= 0
  proved require deadlines.size == @bookings.size and @has_no_late_loans(deadlines)
  proved require every item in 0..deadlines.size { by_deadline.has(item) }

  claim if result is some(diary) {
    diary.has_timetable_of(old self) and diary.has_room_for(deadlines)
  }

  var latest = Int.max_value()
  for at, item in by_deadline {
    // Each borrowed visit is accounted for. Without this step, the proof takes a long search.
    invariant are_in_order(@bookings, @spare_left, @timetable, @today)
    invariant every other, deadline in deadlines {
      if deadline is some(last)
          and @bookings[other] is some(booking)
          and @today < last < booking.round {
        booking == Booking { round: booking.round } and not by_deadline[..at].has(other)
      }
    }

    deadline = deadlines[item] else continue
    if not is_too_late(@bookings[item], @today, deadline) { continue }
    latest = min(latest, deadline)

    // Each of the other items may have filled one more round.
    after = max(@today, latest - rounds_searched - @item_count)
    latest = try borrow(edit @spare_left, @timetable, after, latest, reserve)
    @bookings[item] = Booking { round: latest, is_borrowed: true }
  }

  self
}

// Has each item that can wait borrow a later visit, and give up its first turn in return.
fn Diary.with_turns_lent(take self, deadlines: [Int?], by_deadline: [Int], reserve: Int) -> Diary {
  proved require reserve >= 0
  proved require deadlines.size == @bookings.size and by_deadline.all_distinct(item => item)
  proved require every booking in @bookings { is_plain(booking) }

  claim result.has_timetable_of(old self) and result.has_no_late_loans(deadlines)

  for at, item in by_deadline {
    invariant are_in_order(@bookings, @spare_left, @timetable, @today)
    invariant every other, booking in @bookings {
      is_plain(booking)
        or (by_deadline[..at].has(other) and (booking?.round else 0) <= (deadlines[other] else 0))
    }

    deadline = deadlines[item] else continue
    seat = @timetable.seats[item] else panic("an item with a deadline has a seat")
    turn = seat.next_turn(@today)
    latest = min(deadline, @today + seat.longest_wait())
    after = max(turn, latest - rounds_searched)
    round = borrow(edit @spare_left, @timetable, after, latest, reserve) else continue
    @bookings[item] = Booking { round, is_borrowed: true, lent_turn: turn }
    change_spare(edit @spare_left, @timetable, turn, 1)
  }

  self
}

spec fn is_plain(booking: Booking?) -> Bool {
  if booking is some(made) { not made.is_borrowed and made.lent_turn is none }
}

spec fn Diary.has_no_late_loans(self, deadlines: [Int?]) -> Bool {
  every item, deadline in deadlines {
    item < @bookings.size and (is_plain(@bookings[item]) or @is_booked_by(item, deadline else 0))
  }
}

spec fn Diary.has_timetable_of(self, other: Diary) -> Bool {
  @today == other.today and @timetable == other.timetable and @item_count == other.item_count
}

fn first_turns(timetable: Timetable, today: RoundNumber) -> List<Booking?> {
  timetable.seats.map(seat => seat.map(own => Booking { round: own.next_turn(today) }))
}

// Whether a booking misses a deadline that could still be met.
fn is_too_late(booking: Booking?, today: Int, deadline: Int) -> Bool {
  today < deadline < (booking?.round else panic("an item with a deadline has a booking"))
}

// Whether a visit is booked in time for every deadline that's still to come.
pub spec fn Diary.has_room_for(self, deadlines: [Int?]) -> Bool {
  every item, deadline in deadlines {
    if deadline is some(last) and last > @today { @is_booked_by(item, last) }
  }
}

pub spec fn Diary.holds_seat_for(self, gap: Gap) -> Bool {
  any held in @item_count..@timetable.seats.size { @timetable.keeps_gap(held, gap) }
}

pub spec fn Diary.is_booked_by(self, item: Int, deadline: Int) -> Bool {
  0 <= item < @bookings.size
    and @bookings[item] is some(booking)
    and @today < booking.round <= deadline
}

// Moves on one round, and says of each item whether it's due a visit in that one. An item's
// deadline is the last round in which a visit would keep its gap.
pub fn Diary.advance(edit self, deadlines: [Int?]) -> List<Bool> {
  require deadlines.size == @item_count

  claim @today == old @today + 1 and @item_count == old @item_count
  claim @timetable.seats == (old @timetable.seats)[..@item_count]
  claim result.size == deadlines.size
    and result.count(is_due => is_due) <= @timetable.visits_in(@today)

  // A booking is never put off past its deadline.
  claim every item, deadline in deadlines {
    if deadline is some(last) and (old self).is_booked_by(item, last) {
      result[item] or @is_booked_by(item, last)
    }
  }

  // Nor is one brought forward.
  claim every item, deadline in deadlines {
    if deadline is some(last) and @is_booked_by(item, last) { (old self).is_booked_by(item, last) }
  }

  // An item is due only if it was booked for this round, and its next booking would be too late.
  claim every item, is_due in result {
    if is_due {
      (old self).is_booked_by(item, @today)
        and deadlines[item] is some(last)
        and not @is_booked_by(item, last)
    }
  }

  if @today >= end_of_time { panic("too many rounds") }
  @release_held_seats()
  spec booked = @bookings
  proof count_booked(booked, @timetable.seats, @today)
  @today += 1
  @spare_left.swap_remove(@today)

  var is_due = List.filled(deadlines.size, false)
  for item in 0..deadlines.size {
    // Only today's bookings fall due, and each of those is a turn or a borrowed spare visit.
    invariant every other, booking in booked {
      if is_due[other] { booking?.round == @today }
    }

    invariant every other, booking in @bookings {
      if other < item {
        is_sound(booking, @timetable.seats[other], @today)
      } else {
        booking == booked[other]
      }
    }

    invariant every round: RoundNumber {
      if round > @today { is_accounted_for(@bookings, @spare_left, @timetable, round) }
    }

    if @bookings[item]?.round != @today { continue }
    seat = @timetable.seats[item] else panic("a booked item has a seat")
    deadline = deadlines[item] else panic("a booked item has a deadline")
    next_turn = seat.next_turn(@today)
    after = max(@today, deadline - rounds_searched)
    if next_turn <= deadline {
      @bookings[item] = Booking { round: next_turn }
    } else if borrow(edit @spare_left, @timetable, after, deadline) is some(round) {
      @bookings[item] = Booking { round, is_borrowed: true }
    } else {
      @bookings[item] = Booking { round: next_turn }
      is_due[item] = true
    }
  }

  is_due
}

// Each of a round's bookings is a borrowed visit, or a turn that wasn't lent.
proof fn count_booked(bookings: [Booking?], seats: [Seat?], today: RoundNumber) {
  require today < end_of_time and bookings.size == seats.size
  require every item, booking in bookings { is_sound(booking, seats[item], today) }

  claim bookings.count(booking => booking?.round == today + 1) + lent_to(today + 1, bookings)
    <= seats.count(seat => is_turn_of(seat, today + 1)) + borrowed_from(today + 1, bookings)

  if not bookings.is_empty() {
    count_booked(bookings[..bookings.size - 1], seats[..seats.size - 1], today)
  }
}

pub fn Diary.add_without_gap(edit self) {
  claim @has_items_of(old self) and @item_count == old @item_count + 1

  @timetable.seats.insert(@item_count, none)
  @bookings.insert(@item_count, none)
  @item_count += 1
}

// Seats one more item, if that can be done without moving any other's seat or booking.
pub fn Diary.add(edit self, gap: Gap, deadlines: [Int?]) -> Bool {
  require deadlines.size == @item_count

  claim if (old self).holds_seat_for(gap) {
    result
  } else if result {
    (old self).has_room_for(deadlines)
  }

  claim if result {
    @has_items_of(old self)
      and @item_count == old @item_count + 1
      and @timetable.keeps_gap(old @item_count, gap)
  } else {
    identical(self, old self)
  }

  held = @best_held_seat(gap) else @hold_spare_seat(gap, deadlines) else return false
  @thin_out(held, gap)
  @timetable.seats.swap(held, @item_count)
  @bookings.swap(held, @item_count)
  @item_count += 1
  true
}

// Whether every item that the diary had before still has the same seat and booking.
pub spec fn Diary.has_items_of(self, before: Diary) -> Bool {
  @today == before.today and every item in 0..before.item_count {
    @timetable.seats.get(item) == before.timetable.seats.get(item)
      and @bookings.get(item) == before.bookings.get(item)
  }
}

// The slowest seat that will do leaves the others for shorter gaps.
fn Diary.best_held_seat(self, gap: Gap) -> Int? {
  claim if result is some(held) {
    held >= @item_count and @timetable.keeps_gap(held, gap)
  } else {
    not @holds_seat_for(gap)
  }

  var best: Int? = none, slowest = 0
  for held in @item_count..@timetable.seats.size {
    invariant if best is some(found) {
      found >= @item_count and @timetable.keeps_gap(found, gap)
    } else {
      slowest == 0 and every other in @item_count..held { not @timetable.keeps_gap(other, gap) }
    }

    wait = @timetable.seats[held]?.longest_wait() else continue
    if slowest < wait <= gap {
      best = held
      slowest = wait
    }
  }

  best
}

// Makes one more held seat out of spare visits, and returns its position.
fn Diary.hold_spare_seat(edit self, gap: Gap, deadlines: [Int?]) -> Int? {
  claim if result is some(held) {
    (old self).has_room_for(deadlines)
      and @has_items_of(old self)
      and held >= @item_count
      and @timetable.keeps_gap(held, gap)
  } else {
    identical(self, old self)
  }

  // An item that has no visit booked in time may need any of the spare ones.
  for item, deadline in deadlines {
    if deadline is some(last) and is_too_late(@bookings[item], @today, last) { return none }
  }

  var spare = Timetable {
    seats: [],
    vacancies: @timetable.vacancies,
    idle_lanes: @timetable.idle_lanes,
  }

  whole = try packing.take_beat(edit spare, gap)
  beat = packing.thin_out(whole, gap, edit spare.vacancies)
  if not withdraw(edit @spare_left, Vacancy { whole: beat, ways: 1, taken: 0 }) { return none }

  seat = Seat.regular(beat)
  @timetable.idle_lanes = spare.idle_lanes
  @timetable.vacancies = spare.vacancies
  @timetable.seats.push(seat)
  @bookings.push(Booking { round: seat.next_turn(@today) })
  @bookings.size - 1
}

// Makes spare visits of the turns of a held seat that this gap doesn't need. A seat that has lent a
// turn is left whole, so that no turn is given away twice.
fn Diary.thin_out(edit self, held: Int, gap: Gap) {
  proved require held >= @item_count and @timetable.keeps_gap(held, gap)

  claim @has_items_of(old self) and @timetable.keeps_gap(held, gap)

  some(:regular(whole)) = @timetable.seats[held] else return
  booking = @bookings[held] else panic("a seat has a booking")
  if booking.lent_turn is not none { return }

  var unneeded = List<Vacancy>()
  seat = Seat.regular(packing.thin_out(whole, gap, edit unneeded))
  release(edit @spare_left, edit @timetable.vacancies, unneeded)
  @timetable.seats[held] = seat
  if not booking.is_borrowed { @bookings[held] = Booking { round: seat.next_turn(@today) } }
}

// Holds an item's seat and its booking until the next round. Later items move up.
pub fn Diary.remove(edit self, item: Int) {
  require 0 <= item < @item_count

  claim @today == old @today and @item_count == old @item_count - 1
  claim every other in 0..@item_count {
    was = if other < item { other } else { other + 1 }
    @timetable.seats[other] == (old @timetable.seats)[was]
      and @bookings[other] == (old @bookings)[was]
  }

  claim every gap: Gap {
    if (old @timetable).keeps_gap(item, gap) { @holds_seat_for(gap) }
  }

  @item_count -= 1
  booking = @bookings.remove(item)
  seat = @timetable.seats.remove(item) else return
  @bookings.push(booking)
  @timetable.seats.push(seat)
}

pub fn Diary.is_cluttered(self) -> Bool {
  held = @bookings.size - @item_count
  @timetable.vacancies.size + held > @tidy_size + most_clutter
}

// Halves the clutter without a new timetable, by giving up the vacancies that have the fewest
// turns. Their visits are still made, but only for a price.
pub fn Diary.forget_rarest_vacancies(edit self) {
  claim @has_items_of(old self) and @item_count == old @item_count

  @release_held_seats()
  @timetable.vacancies.sort_by(vacancy => -vacancy.turns_per_round())
  for at in reverse 0..@timetable.vacancies.size {
    invariant are_in_order(@bookings, @spare_left, @timetable, @today)
    invariant every round: RoundNumber {
      @timetable.visits_in(round) <= (old @timetable).visits_in(round)
    }

    if @timetable.vacancies.size <= @tidy_size + most_clutter / 2 { break }
    if withdraw(edit @spare_left, @timetable.vacancies[at]) { @timetable.vacancies.swap_remove(at) }
  }
}

pub fn Diary.release_held_seats(edit self) {
  claim @has_items_of(old self) and @item_count == old @item_count and @bookings.size == @item_count

  while @bookings.size > @item_count { @release_held_seat() }
}

// Makes spare visits of all that the last held seat has.
fn Diary.release_held_seat(edit self) {
  require @bookings.size > @item_count

  claim @has_items_of(old self)

  some(some(seat)) = @timetable.seats.pop() else panic("only a seat is held")
  some(some(booking)) = @bookings.pop() else panic("a seat has a booking")
  release(edit @spare_left, edit @timetable.vacancies, seat.as_vacancies())
  if booking.is_borrowed { change_spare(edit @spare_left, @timetable, booking.round, 1) }

  // That turn was spare already.
  if booking.lent_turn is some(turn) and turn > @today {
    change_spare(edit @spare_left, @timetable, turn, -1)
  }
}

fn change_spare(
  edit spare_left: Map<RoundNumber, Int>,
  timetable: Timetable,
  round: RoundNumber,
  by: Int,
) {
  claim every other: RoundNumber {
    spare_left_in(other, spare_left, timetable)
      == spare_left_in(other, old spare_left, timetable) + if other == round { by } else { 0 }
  }

  spare_left.get_or_insert_by(round, () => timetable.spare_visits(round)) += by
}

// Makes spare visits of some turns.
fn release(
  edit spare_left: Map<RoundNumber, Int>,
  edit vacancies: List<Vacancy>,
  freed: [Vacancy],
) {
  claim every round: RoundNumber {
    vacant_turns(vacancies, round)
      == vacant_turns(old vacancies, round) + vacant_turns(freed, round)
  }

  claim every round: RoundNumber {
    is_changed_by(spare_left.get(round), (old spare_left).get(round), vacant_turns(freed, round))
  }

  vacancies.extend(freed)
  for round, edit left in spare_left { left += freed.count(vacancy => vacancy.has_turn(round)) }
}

// Stops counting a vacancy's turns as spare, unless one of them is needed for a borrowed visit.
fn withdraw(edit spare_left: Map<RoundNumber, Int>, vacancy: Vacancy) -> Bool {
  claim if result {
    every round: RoundNumber {
      is_changed_by(
        spare_left.get(round),
        (old spare_left).get(round),
        -Int(vacancy.has_turn(round)),
      ) and not ((old spare_left).get(round) == 0 and vacancy.has_turn(round))
    }
  } else {
    identical(spare_left, old spare_left)
  }

  if spare_left.any((round, left) => left == 0 and vacancy.has_turn(round)) { return false }
  for round, edit left in spare_left { left -= Int(vacancy.has_turn(round)) }
  true
}

spec fn is_changed_by(left: Int?, before: Int?, change: Int) -> Bool {
  if before is some(was) { left is some(now) and now == was + change } else { left is none }
}

// Takes a spare visit, as late as possible, from a round after `after` and up to the deadline.
// It leaves each round its reserve.
fn borrow(
  edit spare_left: Map<RoundNumber, Int>,
  timetable: Timetable,
  after: RoundNumber,
  deadline: RoundNumber,
  reserve: Int = 0,
) -> RoundNumber? {
  proved require reserve >= 0

  claim if result is some(round) {
    after < round <= deadline and spare_left_in(round, spare_left, timetable) >= 0
  }

  claim every round: RoundNumber {
    spare_left_in(round, spare_left, timetable)
      == spare_left_in(round, old spare_left, timetable) - Int(result == round)
  }

  for round in reverse after + 1..deadline + 1 {
    edit left = spare_left.get_or_insert_by(round, () => timetable.spare_visits(round))
    if left > reserve {
      left -= 1
      return round
    }
  }

  none
}
