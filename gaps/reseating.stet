// Suits a new timetable to waits that have already begun. Items whose turns come equally often can
// trade seats, so the soonest turns go to those with the least time left.
import ./timetable { RoundNumber, Timetable }

data Holder { item: Int, longest_wait: Int, first_turn: Int, deadline: Int }

pub fn reseated(take fresh: Timetable, today: RoundNumber, deadlines: [Int?]) -> Timetable {
  claim result.idle_lanes == old fresh.idle_lanes and result.seats.size == old fresh.seats.size
  claim every round: RoundNumber { result.visits_in(round) == (old fresh).visits_in(round) }
  claim every item, seat in result.seats {
    seat?.longest_wait() == (old fresh.seats)[item]?.longest_wait()
  }

  var holders = List<Holder>()
  for item, seat in fresh.seats {
    own = seat else continue
    deadline = deadlines[item] else panic("a seated item has a deadline")
    holders.push(Holder {
      item,
      longest_wait: own.longest_wait(),
      first_turn: own.next_turn(today),
      deadline,
    })
  }

  // Who is to have each item's seat.
  var heirs = List.filled_by(fresh.seats.size, item => item)
  for _, alike in holders.group_by(holder => holder.longest_wait) { trade(alike, edit heirs) }

  for item in 0..heirs.size {
    while heirs[item] != item {
      heir = heirs[item]
      if fresh.seats[item]?.longest_wait() != fresh.seats[heir]?.longest_wait() {
        panic("a trade of seats changes how often an item has a turn")
      }

      fresh.seats.swap(item, heir)
      heirs.swap(item, heir)
    }
  }

  fresh
}

// Gives as many of these items as it can a turn in time. The others get the seats that are left.
fn trade(alike: [Holder], edit heirs: [Int]) {
  by_turn = alike.sorted_by(holder => holder.first_turn)
  var in_time = List<Int>(), late = List<Int>()
  for holder in alike.sorted_by(holder => holder.deadline) {
    if by_turn[in_time.size].first_turn <= holder.deadline {
      in_time.push(holder.item)
    } else {
      late.push(holder.item)
    }
  }

  for at, heir in in_time + late { heirs[by_turn[at].item] = heir }
}
