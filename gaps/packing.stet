// Builds a timetable greedily, after Bar-Noy and Ladner, "Windows Scheduling Problems for Broadcast
// Systems" (2003). Each of the limit's visits is a lane, which is a beat with a turn in every
// round. Dealing a beat's turns out in rotation makes slower beats that never coincide.
import ./timetable { Beat, Gap, RoundNumber, Timetable, Vacancy, vacant_turns }

// How many ways of rounding the gaps down are tried, if they don't fit as they are.
const roundings = 16

// Rounding a gap down to this many bits adds at most 3% to its visits, so more would gain little.
const most_leading_bits = 6

// Each different gap can leave vacancies of its own, and seating an item reads them all. So with
// more than this many, rounding them comes first.
const most_exact_gaps = 512

// It always succeeds if the gaps need at most half of the limit, and nearly always well above that.
pub fn pack(gaps: [Gap?], limit: Int) -> Timetable? {
  require limit >= 1

  claim if result is some(packed) { packed.fits(limit) }
  claim if gaps.all(gap => gap is none) { result is not none }

  is_varied = Set.of(gaps).size > most_exact_gaps
  if is_varied and pack_greedily(rounded_to(most_leading_bits, gaps), limit) is some(packed) {
    return packed
  }

  if pack_greedily(gaps, limit) is some(packed) { return packed }

  // Periods that all divide each other leave no turn unusable, so they fit if their average does.
  shortest = try gaps.filter_map(gap => gap).min()
  for base in bases(shortest) {
    rounded = gaps.map(gap => gap.map(rounds => doubled_up_to(base, rounds)))
    if pack_greedily(rounded, limit) is some(packed) { return packed }
  }

  // That loses over a quarter of the visits if the gaps are spread evenly over a doubling, as from
  // 200 to 400. Those do better as a few periods that share a large power of two.
  for bits in 2..=most_leading_bits {
    if pack_greedily(rounded_to(bits, gaps), limit) is some(packed) { return packed }
  }

  none
}

fn rounded_to(bits: Int, gaps: [Gap?]) -> List<Gap?> {
  gaps.map(gap => gap.map(rounds => leading_bits(rounds, bits)))
}

// Rounds a gap down to this many significant bits.
fn leading_bits(gap: Gap, bits: Int) -> Gap {
  var unit = 1
  while gap / unit >= 1 << bits { unit *= 2 }
  gap - gap % unit
}

// Numbers from the shortest gap down to just over half of it. Lower ones would be repeats.
fn bases(shortest: Gap) -> List<Gap> {
  var found = List<Gap>()
  for base in shortest / 2 + 1..shortest by shortest.ceil_div(2 * roundings) { found.push(base) }
  found.push(shortest)
  found.reversed()
}

fn doubled_up_to(base: Gap, gap: Gap) -> Gap {
  var period = min(base, gap)
  while period <= gap / 2 { period *= 2 }
  period
}

fn pack_greedily(gaps: [Gap?], limit: Int) -> Timetable? {
  require limit >= 1

  claim if result is some(packed) { packed.fits(limit) }
  claim if gaps.all(gap => gap is none) { result is not none }

  pack_into(Timetable { seats: gaps.map(_ => none), vacancies: [], idle_lanes: limit }, gaps, limit)
}

// Gives each of these gaps a seat from a timetable's spare visits. It seats the shortest first,
// since they have the fewest beats to choose from.
internal fn pack_into(take packed: Timetable, gaps: [Gap?], limit: Int) -> Timetable? {
  proved require packed.fits(limit)

  claim if result is some(filled) { filled.fits(limit) }
  claim if gaps.all(gap => gap is none) { result is not none }

  for item in gaps.sorted_indexes((a, b) => (a else 0) < (b else 0)) {
    // Seating an item only moves turns between the lanes, the vacancies and the seats.
    invariant packed.fits(limit)

    gap = gaps[item] else continue
    whole = try take_beat(edit packed, gap)
    packed.seats[item] = :regular(thin_out(whole, gap, edit packed.vacancies))
  }

  packed
}

// Takes the free beat that can be thinned out to the longest period within the gap. Of those that
// tie, it takes the slowest, to keep fast ones whole.
internal fn take_beat(edit packed: Timetable, gap: Gap) -> Beat? {
  claim packed.seats == old packed.seats
  claim if old packed.idle_lanes >= 0 { packed.idle_lanes >= 0 }
  claim if result is some(beat) {
    every round: RoundNumber {
      packed.visits_in(round) + Int(beat.has_turn(round)) == (old packed).visits_in(round)
    }
  }

  var best: Int? = none, best_fit = if packed.idle_lanes > 0 { (Int(gap), 1) } else { (0, 0) }
  for position, vacancy in packed.vacancies {
    period = vacancy.whole.period * vacancy.ways
    fit = (gap - gap % period, period)
    if period <= gap and fit > best_fit {
      best = position
      best_fit = fit
    }
  }

  if best is some(position) { return take_from(edit packed.vacancies, position) }
  if packed.idle_lanes == 0 { return none }
  packed.idle_lanes -= 1
  Beat { period: 1, phase: 0 }
}

fn take_from(edit vacancies: List<Vacancy>, position: Int) -> Beat {
  claim every round: RoundNumber {
    vacant_turns(vacancies, round) + Int(result.has_turn(round))
      == vacant_turns(old vacancies, round)
  }

  Vacancy { whole, ways, taken } = vacancies[position]
  if taken + 1 < ways {
    vacancies[position].taken += 1
  } else {
    _ = vacancies.swap_remove(position)
  }

  share_of(whole, ways, taken)
}

// Deals a beat's turns out in rotation to `ways` slower beats, and returns one of those.
fn share_of(whole: Beat, ways: Gap, share: Int) -> Beat {
  require 0 <= share < ways

  claim every round: RoundNumber {
    result.has_turn(round) == (whole.has_turn(round) and round / whole.period % ways == share)
  }

  Beat { period: whole.period * ways, phase: whole.phase + whole.period * share }
}

// Keeps as few of a beat's turns as the gap allows, and makes vacancies of the rest. It splits by
// one small factor at a time, which leaves larger vacancies that suit more gaps.
internal fn thin_out(whole: Beat, gap: Gap, edit vacancies: List<Vacancy>) -> Beat {
  claim whole.period <= result.period <= max(whole.period, gap)
  claim every round: RoundNumber {
    vacant_turns(vacancies, round) + Int(result.has_turn(round))
      == vacant_turns(old vacancies, round) + Int(whole.has_turn(round))
  }

  var beat = whole
  while beat.period <= gap / 2 {
    ways = small_factor(gap / beat.period)
    vacancies.push(Vacancy { whole: beat, ways, taken: 1 })
    beat = share_of(beat, ways, 0)
  }

  beat
}

fn small_factor(number: Gap) -> Gap {
  for prime in [2, 3, 5, 7] {
    if number % prime == 0 { return prime }
  }

  number
}
