// Leaves room for requests. A timetable that rounds gaps down can fill every round, though the gaps
// need far fewer visits. One that also seats a stand-in can't, since its turns are then made spare.
//
// An item may borrow a spare visit, but only in place of another of its own. So while a timetable
// has spare visits, there will always be more rounds with a visit that no gap takes.
import ./timetable { Gap, RoundNumber, Timetable }

internal const stand_in_gap: Gap = 30

// A search that finds no room is slow, so however the fleet changes, the next one waits this long.
const rounds_between_searches = 30

// The margin keeps rounding from overlooking turns that come to exactly the stand-in's.
pub fn is_left_by(found: Timetable) -> Bool {
  found.spare_per_round() >= 1.0 / F64(stand_in_gap) - 1e-9
}

// The stand-in has the last seat.
pub fn without_stand_in(take found: Timetable) -> Timetable {
  claim result.idle_lanes == old found.idle_lanes
  claim result.seats == (old found.seats)[..old found.seats.size - 1]
  claim every round: RoundNumber { result.visits_in(round) == (old found).visits_in(round) }

  found.vacate(found.seats.size - 1)
  _ = found.seats.pop()
  found
}

// When to look for room. That starts at setup, and again with each change to the fleet.
pub type Search { is_open: Bool = true, not_before: Int = 0 }

pub fn Search.new() -> Search { Search {} }

pub fn Search.is_due(self, today: RoundNumber) -> Bool { @is_open and today >= @not_before }

pub fn Search.reopen(edit self) { @is_open = true }

pub fn Search.finish(edit self) { @is_open = false }

pub fn Search.give_up(edit self, today: RoundNumber) {
  @is_open = false
  @not_before = today + rounds_between_searches
}
