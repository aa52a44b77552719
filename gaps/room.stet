// Leaves room for requests. A timetable that rounds gaps down can fill every round, though the gaps
// need far fewer visits. One that also seats a stand-in can't, since its turns are then made spare.
//
// An item may borrow a spare visit, but only in place of another of its own. So while a timetable
// has spare visits, there will always be more rounds with a visit that no gap takes.
import ./timetable { Gap, RoundNumber, Timetable }

pub const stand_in_gap: Gap = 30

// The margin keeps rounding from overlooking turns that come to exactly the stand-in's.
pub fn is_left_by(found: Timetable) -> Bool {
  found.spare_per_round() >= 1.0 / F64(stand_in_gap) - 1e-9
}

// The stand-in has the last seat.
pub fn without_stand_in(take found: Timetable) -> Timetable {
  claim result.idle_lanes == old found.idle_lanes
  claim result.seats == (old found.seats)[..old found.seats.size - 1]
  claim every round: RoundNumber { result.visits_in(round) == (old found).visits_in(round) }

  found.vacate(found.seats.size - 1)
  _ = found.seats.pop()
  found
}
