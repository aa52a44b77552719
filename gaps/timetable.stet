// A timetable that repeats for ever, and gives every item that has a maximum gap a turn at least
// that often. No round has more turns than the visit limit.
//
// It takes more than a low enough average. With one visit a round, gaps of 2, 3 and 100 need only
// 0.84 visits a round, but the first two items leave no round free for the third.

// Rounds and gaps stay below this, so that their sums can't overflow.
pub const end_of_time = 1 << 60

pub type Gap = Int where 1 <= it <= end_of_time
pub type RoundNumber = Int where 0 <= it <= 2 * end_of_time

// The rounds in which it's one item's turn.
pub type Seat = regular(Beat) | irregular(Pattern)

// A turn once in every period.
pub data Beat { period: Gap, phase: Int } where 0 <= phase < period

// For each round of a cycle, how long it is until a turn. It's 0 in a round that has one.
pub data Pattern { waits: List<u8> }
  where waits.size >= 1, every at, wait in waits { waits[(at + wait) % waits.size] == 0 }

pub fn Beat.has_turn(self, round: RoundNumber) -> Bool { round % @period == @phase }

pub fn Seat.has_turn(self, round: RoundNumber) -> Bool {
  match self {
    :regular(beat) => beat.has_turn(round)
    :irregular(pattern) => pattern.waits[round % pattern.waits.size] == 0
  }
}

pub fn Seat.longest_wait(self) -> Int {
  match self {
    :regular(beat) => beat.period
    :irregular(pattern) => 1 + Int(pattern.waits.max() else panic("a pattern isn't empty"))
  }
}

pub fn Seat.next_turn(self, after: RoundNumber) -> Int {
  claim after < result <= after + @longest_wait()
  claim if after <= end_of_time { @has_turn(result) }

  first = after + 1
  match self {
    :regular(beat) => first + (beat.phase - first).floor_mod(beat.period)
    :irregular(pattern) => first + pattern.waits[first % pattern.waits.size]
  }
}

// Turns that nobody holds. A beat's turns were dealt out in rotation to `ways` slower beats, and
// the first `taken` of those are in use.
pub data Vacancy { whole: Beat, ways: Gap, taken: Int } where 0 <= taken < ways

pub fn Vacancy.has_turn(self, round: RoundNumber) -> Bool {
  @whole.has_turn(round) and round / @whole.period % @ways >= @taken
}

pub fn Vacancy.turns_per_round(self) -> F64 {
  F64(@ways - @taken) / F64(@ways) / F64(@whole.period)
}

pub fn Seat.as_vacancies(self) -> List<Vacancy> {
  claim every round: RoundNumber { vacant_turns(result, round) == Int(@has_turn(round)) }

  match self {
    :regular(whole) => [Vacancy { whole, ways: 1, taken: 0 }]
    :irregular(pattern) => vacancies_for(pattern)
  }
}

fn vacancies_for(pattern: Pattern) -> List<Vacancy> {
  claim every round: RoundNumber {
    vacant_turns(result, round) == Int(pattern.waits[round % pattern.waits.size] == 0)
  }

  period = pattern.waits.size
  var vacancies = List<Vacancy>()
  for phase, wait in pattern.waits {
    invariant every round: RoundNumber {
      vacant_turns(vacancies, round)
        == Int(round % period < phase and pattern.waits[round % period] == 0)
    }

    if wait == 0 {
      vacancies.push(Vacancy { whole: Beat { period, phase }, ways: 1, taken: 0 })
    }
  }

  vacancies
}

pub data Timetable {
  // A seat for each item that has a gap.
  seats: List<Seat?>,
  vacancies: List<Vacancy>,
  // How many of each round's visits belong to no seat and no vacancy.
  idle_lanes: Int,
}

// Whether an item's turns are never more than this far apart.
pub fn Timetable.keeps_gap(self, item: Int, gap: Gap) -> Bool {
  0 <= item < @seats.size and @seats[item] is some(seat) and seat.longest_wait() <= gap
}

// How many of a round's visits are nobody's turn.
pub fn Timetable.spare_visits(self, round: RoundNumber) -> Int {
  claim result == @spare_in(round)

  @idle_lanes + @vacancies.count(vacancy => vacancy.has_turn(round))
}

// The same, in an average round.
pub fn Timetable.spare_per_round(self) -> F64 {
  F64(@idle_lanes) + @vacancies.sum(vacancy => vacancy.turns_per_round())
}

// Takes away an item's seat, and makes spare visits of its turns.
internal fn Timetable.vacate(edit self, item: Int) {
  claim @idle_lanes == old @idle_lanes and @seats.size == old @seats.size
  claim every other, seat in @seats {
    seat == if other == item { none } else { (old @seats)[other] }
  }

  claim every round: RoundNumber { @visits_in(round) == (old self).visits_in(round) }

  seat = @seats[item] else panic("only a seated item is vacated")
  @vacancies.append(seat.as_vacancies())
  @seats[item] = none
}

pub spec fn is_turn_of(seat: Seat?, round: RoundNumber) -> Bool {
  seat is some(own) and own.has_turn(round)
}

pub spec fn vacant_turns(vacancies: [Vacancy], round: RoundNumber) -> Int {
  vacancies.count(vacancy => vacancy.has_turn(round))
}

pub spec fn Timetable.spare_in(self, round: RoundNumber) -> Int {
  vacant_turns(@vacancies, round) + @idle_lanes
}

// All the visits that a round has to give, as turns or as spare ones.
pub spec fn Timetable.visits_in(self, round: RoundNumber) -> Int {
  @seats.count(seat => is_turn_of(seat, round)) + @spare_in(round)
}

// Whether no round is overbooked, however far off it is, even if all its spare visits are used.
pub spec fn Timetable.fits(self, limit: Int) -> Bool {
  @idle_lanes >= 0 and every round: RoundNumber { @visits_in(round) <= limit }
}

// How many visits the gaps need in an average round.
pub fn visits_needed(gaps: [Gap?]) -> F64 {
  claim if gaps.all(gap => gap is none) { result == 0.0 }

  var needed = 0.0
  for gap in gaps {
    if gap is some(rounds) { needed += 1.0 / F64(rounds) }
  }

  needed
}
