// Suits a new timetable to waits that have already begun. Items whose turns come equally often can
// trade seats, so the soonest turns go to those with the least time left.
import ./timetable { Pattern, RoundNumber, Seat, Timetable }

data Holder { item: Int, longest_wait: Int, first_turn: Int, deadline: Int }

pub fn reseated(take fresh: Timetable, today: RoundNumber, deadlines: [Int?]) -> Timetable {
  claim result.idle_lanes == old fresh.idle_lanes and result.seats.size == old fresh.seats.size
  claim every round: RoundNumber { result.visits_in(round) == (old fresh).visits_in(round) }
  claim every item, seat in result.seats {
    seat?.longest_wait() == (old fresh.seats)[item]?.longest_wait()
  }

  var holders = List<Holder>()
  for item, seat in fresh.seats {
    own = seat else continue
    deadline = deadlines[item] else panic("a seated item has a deadline")
    holders.push(Holder {
      item,
      longest_wait: own.longest_wait(),
      first_turn: own.next_turn(today),
      deadline,
    })
  }

  // Who is to have each item's seat.
  var heirs = List.filled_by(fresh.seats.size, item => item)
  for _, alike in holders.group_by(holder => holder.longest_wait) { trade(alike, edit heirs) }

  for item in 0..heirs.size {
    while heirs[item] != item {
      heir = heirs[item]
      if fresh.seats[item]?.longest_wait() != fresh.seats[heir]?.longest_wait() {
        panic("a trade of seats changes how often an item has a turn")
      }

      fresh.seats.swap(item, heir)
      heirs.swap(item, heir)
    }
  }

  fresh
}

// Gives as many of these items as it can a turn in time. The others get the seats that are left.
fn trade(alike: [Holder], edit heirs: [Int]) {
  by_turn = alike.sorted_by(holder => holder.first_turn)
  var in_time = List<Int>(), late = List<Int>()
  for holder in alike.sorted_by(holder => holder.deadline) {
    if by_turn[in_time.size].first_turn <= holder.deadline {
      in_time.push(holder.item)
    } else {
      late.push(holder.item)
    }
  }

  for at, heir in in_time + late { heirs[by_turn[at].item] = heir }
}

// A timetable that came from the search is a single cycle, which can be joined at any point. This
// joins it where the fewest first turns are too late. Any other is left as it is.
pub fn aligned(
  take fresh: Timetable,
  today: RoundNumber,
  deadlines: [Int?],
  limit: Int,
) -> Timetable {
  proved require fresh.fits(limit)

  claim result.fits(limit) and result.seats.size == old fresh.seats.size
  claim every item, seat in result.seats {
    seat?.longest_wait() == (old fresh.seats)[item]?.longest_wait()
  }

  cycle = fresh.seats.filter_map(cycle_of).first() else return fresh
  is_one_cycle = fresh.seats.all(seat => seat is none or cycle_of(seat) == cycle)
  if not (is_one_cycle and fresh.vacancies.is_empty()) { return fresh }

  var late = List.filled(cycle, 0)
  for item, deadline in deadlines {
    seat = fresh.seats[item] else continue
    last = deadline else panic("a seated item has a deadline")
    for skip in 0..cycle {
      late[skip] += Int(seat.next_turn(today + skip) - skip > last)
    }
  }

  skip = late.find_min_by(count => count) else panic("a cycle isn't empty")
  joined = Timetable { ..fresh, seats: fresh.seats.map(seat => skipping(seat, skip)) }
  prove every round: RoundNumber {
    joined.visits_in(round) == (old fresh).visits_in(round % cycle + skip)
  }

  joined
}

fn cycle_of(seat: Seat?) -> Size? {
  some(:irregular(pattern)) = seat else return none
  pattern.waits.size
}

// Brings all of a pattern's turns this many rounds sooner.
fn skipping(seat: Seat?, skip: Int) -> Seat? {
  proved require seat is none or (cycle_of(seat) is some(cycle) and 0 <= skip < cycle)

  claim result?.longest_wait() == seat?.longest_wait()
  claim every round: RoundNumber {
    timetable.is_turn_of(result, round)
      == (cycle_of(seat) is some(cycle) and timetable.is_turn_of(seat, round % cycle + skip))
  }

  some(:irregular(pattern)) = seat else return none
  :irregular(Pattern { waits: pattern.waits[skip..] + pattern.waits[..skip] })
}
