// Makes a new timetable in the middle of a run, which has to suit the waits that have begun.
import ./diary { Diary }
import ./reseating
import ./room
import ./seating { Refusal }
import ./timetable { Gap, RoundNumber, Timetable }

// What the fleet asks of a new timetable. The lists have an entry for each item.
pub data Demand { today: RoundNumber, limit: Int, gaps: List<Gap?>, deadlines: List<Int?> }

// Includes one more item, whose wait starts today.
pub fn Demand.with_added(take self, gap: Gap?) -> Demand {
  @gaps.push(gap)
  @deadlines.push(gap.map(rounds => @today + rounds))
  self
}

// Returns a diary with a new timetable, or none if the waits don't allow that timetable just now.
// It fails if there's no timetable even for a fresh start.
pub fn replanned(demand: Demand) -> Diary? fails Refusal {
  claim if succeeds and result is some(diary) { demand.is_met_by(diary) }

  taken_up(seating.timetable_for(demand.gaps, demand.limit), demand)
}

// The same, for a timetable that also leaves room for requests.
pub fn replanned_with_room(demand: Demand) -> Diary? fails Refusal {
  claim if succeeds and result is some(diary) { demand.is_met_by(diary) }

  fresh = seating.timetable_for(demand.gaps + [some(room.stand_in_gap)], demand.limit)

  // This is tried in every round until it works, and the waits could stay out of step with the new
  // timetable for ever. So it alone is aligned. If `replanned` doesn't work, its callers have
  // another answer: they refuse the gap, or give up some spare turns.
  aligned = reseating.aligned(fresh, demand.today, demand.deadlines, demand.limit)
  taken_up(room.without_stand_in(aligned), demand)
}

fn taken_up(take fresh: Timetable, demand: Demand) -> Diary? {
  proved require fresh.idle_lanes >= 0

  reseated = reseating.reseated(fresh, demand.today, demand.deadlines)
  Diary.resume(reseated, demand.today, demand.deadlines)
}

// Whether a diary keeps every gap that can still be kept, within the limit.
pub spec fn Demand.is_met_by(self, diary: Diary) -> Bool {
  diary.today == @today
    and diary.item_count == @deadlines.size
    and diary.timetable.fits(@limit)
    and diary.has_room_for(@deadlines)
    and every item, gap in @gaps {
      if gap is some(rounds) { diary.timetable.keeps_gap(item, rounds) }
    }
}
