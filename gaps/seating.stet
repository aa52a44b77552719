// Finds a timetable for a fresh start, by trying each way of making one in turn.
import ./packing
import ./pooling
import ./search
import ./timetable { Gap, Timetable }

// Why there's no timetable. A user sees the SetupError or the ChangeError of the same name.
pub type Refusal = gaps_exceed_limit(F64) | gaps_collide | gaps_too_tight

pub fn timetable_for(gaps: [Gap?], limit: Int) -> Timetable fails Refusal {
  require limit >= 1

  claim if gaps.all(gap => gap is none) { succeeds }
  claim if succeeds { result.fits(limit) and result.seats.size == gaps.size }
  claim if succeeds {
    every item, gap in gaps {
      if gap is some(rounds) { result.keeps_gap(item, rounds) }
    }
  }

  found = find_timetable(gaps, limit)
  if found.seats.size != gaps.size { panic("a timetable is for other items") }
  for item, gap in gaps {
    if gap is some(rounds) and not found.keeps_gap(item, rounds) {
      panic("a timetable breaks a gap")
    }
  }

  found
}

fn find_timetable(gaps: [Gap?], limit: Int) -> Timetable fails Refusal {
  // The margin keeps rounding from refusing gaps that fill the limit exactly.
  needed = timetable.visits_needed(gaps)
  if needed > F64(limit) * (1.0 + 1e-6) { fail :gaps_exceed_limit(needed) }

  if packing.pack(gaps, limit) is some(packed) { return packed }
  match search.search(gaps, limit) {
    :found(found) => found
    :impossible => fail :gaps_collide
    :undecided => pooling.pool(gaps, limit) else fail :gaps_too_tight
  }
}
