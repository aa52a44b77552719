// Finds a timetable for a few short gaps among many long ones. Packing can spend every round on the
// short ones, and the search can't cope with the long ones. So this searches with one stand-in for
// all the long gaps, and then packs them into the stand-in's turns.
import ./packing
import ./search
import ./timetable { Gap, Timetable }

// Where the line between short and long gaps is tried.
const boundaries: [Gap] = [8, 16, 32, 64]

// A stand-in with a short gap leaves more room for the long ones, but is harder to fit.
const stand_in_gaps: [Gap] = [4, 6, 8, 12, 16, 32]

pub fn pool(gaps: [Gap?], limit: Int) -> Timetable? {
  claim if result is some(found) { found.fits(limit) }

  var tried = List<Gap?>()
  for boundary in boundaries {
    long = gaps.map(gap => if (gap else 0) > boundary { gap } else { none })
    if long == tried { continue }
    needed = timetable.visits_needed(long)
    for stand_in_gap in stand_in_gaps {
      if needed > 1.0 / F64(stand_in_gap) { break }
      if with_stand_in(gaps, long, stand_in_gap, limit) is some(found) { return found }
    }

    tried = long
  }

  none
}

fn with_stand_in(gaps: [Gap?], long: [Gap?], stand_in_gap: Gap, limit: Int) -> Timetable? {
  claim if result is some(found) { found.fits(limit) }

  // The stand-in borrows the position of the first long gap.
  stand_in = try long.find_where(gap => gap is not none)
  var short = List.filled_by(gaps.size, item => if long[item] is none { gaps[item] } else { none })
  short[stand_in] = stand_in_gap
  :found(searched) = search.search(short, limit) else return none
  var pooled = searched
  pooled.vacate(stand_in)
  packing.pack_into(pooled, long, limit)
}
