// Finds a timetable for a few short gaps among many long ones. Packing can spend every round on the
// short ones, and the search can't cope with the long ones. So this searches with one stand-in for
// all the long gaps, and then packs them into the stand-in's turns.
import ./packing
import ./search
import ./timetable { Beat, Gap, Pattern, RoundNumber, Timetable, Vacancy, vacant_turns }

// Where the line between short and long gaps is tried.
const boundaries: [Gap] = [8, 16, 32, 64]

// A stand-in with a short gap leaves more room for the long ones, but is harder to fit.
const stand_in_gaps: [Gap] = [4, 6, 8, 12, 16, 32]

pub fn pool(gaps: [Gap?], limit: Int) -> Timetable? {
  claim if result is some(found) { found.fits(limit) }

  var tried = List<Gap?>()
  for boundary in boundaries {
    long = gaps.map(gap => if (gap else 0) > boundary { gap } else { none })
    if long == tried { continue }
    needed = timetable.visits_needed(long)
    for stand_in_gap in stand_in_gaps {
      if needed > 1.0 / F64(stand_in_gap) { break }
      if with_stand_in(gaps, long, stand_in_gap, limit) is some(found) { return found }
    }

    tried = long
  }

  none
}

fn with_stand_in(gaps: [Gap?], long: [Gap?], stand_in_gap: Gap, limit: Int) -> Timetable? {
  claim if result is some(found) { found.fits(limit) }

  // The stand-in borrows the position of the first long gap.
  stand_in = try long.find_where(gap => gap is not none)
  var short = List.filled_by(gaps.size, item => if long[item] is none { gaps[item] } else { none })
  short[stand_in] = stand_in_gap
  :found(searched) = search.search(short, limit) else return none
  packing.pack_into(without_seat(searched, stand_in), long, limit)
}

// Makes spare visits of an item's turns.
fn without_seat(take searched: Timetable, item: Int) -> Timetable {
  claim result.idle_lanes == old searched.idle_lanes
  claim every round: RoundNumber { result.visits_in(round) == (old searched).visits_in(round) }

  some(:irregular(pattern)) = searched.seats[item] else panic("a search gives irregular seats")
  searched.vacancies.append(vacancies_for(pattern))
  searched.seats[item] = none
  searched
}

fn vacancies_for(pattern: Pattern) -> List<Vacancy> {
  claim every round: RoundNumber {
    vacant_turns(result, round) == Int(pattern.waits[round % pattern.waits.size] == 0)
  }

  period = pattern.waits.size
  var vacancies = List<Vacancy>()
  for phase, wait in pattern.waits {
    invariant every round: RoundNumber {
      vacant_turns(vacancies, round)
        == Int(round % period < phase and pattern.waits[round % period] == 0)
    }

    if wait == 0 {
      vacancies.push(Vacancy { whole: Beat { period, phase }, ways: 1, taken: 0 })
    }
  }

  vacancies
}
