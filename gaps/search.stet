// Searches every order of visits for one that repeats. That settles small sets of gaps exactly,
// including those such as 3, 4, 5 and 8, whose turns can't be evenly spaced.
import ./timetable { Gap, Pattern, RoundNumber, Seat, Timetable, is_turn_of }

pub type Outcome = found(Timetable) | impossible | undecided

// A longer gap is searched as if it were this long, or a cycle would take too long to close.
const longest_gap = 64

// The search is exponential, so it gives up after this many moves times the number of items.
const max_work = 2_000_000

// For each item, the number of rounds within which it has to be visited.
type Slack = List<u8>

// A round on the path that's being tried. Its picks are positions in `by_urgency`.
data Trial { slack: Slack, by_urgency: List<Int>, picks: List<Int> }

type Mark = on_path(Int) | dead_end

pub fn search(gaps: [Gap?], limit: Int) -> Outcome {
  claim if result is :found(found) { found.fits(limit) }

  full_slack = gaps.filter_map(gap => gap.map(rounds => u8(min(rounds, longest_gap))))
  visits = min(limit, full_slack.size)

  // An extra visit never hurts, so every round uses them all. No start is better than full slack.
  var path = [first_trial(full_slack, full_slack, visits)].list()
  var marks = Map.of_pairs([(full_slack, Mark.on_path(0))])
  for _ in 0..max_work / max(full_slack.size, 1) {
    invariant every trial in path { trial.picks.size == visits }

    if path[path.size - 1].outcome(full_slack) is some(slack) {
      if marks.get(slack) is some(:on_path(start)) {
        return :found(timetable_of(path[start..], gaps, visits, limit))
      }

      if not marks.has(slack) {
        marks[slack] = :on_path(path.size)
        path.push(first_trial(slack, full_slack, visits))
        continue
      }
    }

    while not path[path.size - 1].pick_again() {
      marks[path[path.size - 1].slack] = :dead_end
      _ = path.pop()
      if path.is_empty() {
        return if gaps.any(gap => (gap else 0) > longest_gap) { :undecided } else { :impossible }
      }
    }
  }

  :undecided
}

// The most urgent item is the one with the smallest share of its gap left to wait.
fn first_trial(slack: Slack, full_slack: Slack, visits: Int) -> Trial {
  shares = List.filled_by(slack.size, item => F64(slack[item] - 1) / F64(full_slack[item]))
  Trial {
    slack,
    by_urgency: shares.sorted_indexes((a, b) => a < b),
    picks: List.filled_by(visits, position => position),
  }
}

// The next round's slack, or none if these picks leave too many items with too little time.
fn Trial.outcome(self, full_slack: Slack) -> Slack? {
  var slack = @slack.map(rounds => rounds - 1)
  for pick in @picks { slack[@by_urgency[pick]] = full_slack[@by_urgency[pick]] }
  if is_overloaded(slack, full_slack, @picks.size) { none } else { slack }
}

// Whether the coming rounds would need too many visits, even with each one made as late as it can
// be.
fn is_overloaded(slack: Slack, full_slack: Slack, visits: Int) -> Bool {
  var falling_due = [0; longest_gap + 1], needed = 0
  for item, rounds in slack {
    for ahead in Int(rounds)..=longest_gap by Int(full_slack[item]) { falling_due[ahead] += 1 }
  }

  for ahead, count in falling_due {
    needed += count
    if needed > ahead * visits { return true }
  }

  false
}

// Moves to the next set of picks in dictionary order, or returns false if there's none.
fn Trial.pick_again(edit self) -> Bool {
  for at in reverse 0..@picks.size {
    // This item can't wait, and nor can any that's picked before it.
    if @slack[@by_urgency[@picks[at]]] == 1 { break }
    next = @picks[at] + 1
    if next + @picks.size - at <= @slack.size {
      for later in at..@picks.size { @picks[later] = next + later - at }
      return true
    }
  }

  false
}

fn timetable_of(cycle: [Trial], gaps: [Gap?], visits: Int, limit: Int) -> Timetable {
  proved require 0 <= visits <= limit and every trial in cycle { trial.picks.size == visits }

  claim result.fits(limit)

  visited = cycle.map(trial => Set.of(trial.picks.map(pick => trial.by_urgency[pick])))
  var seats = List<Seat?>(), searched = 0
  for gap in gaps {
    // Each turn so far has a pick of its own.
    invariant every round: RoundNumber {
      seats.count(seat => is_turn_of(seat, round))
        <= picked_in(cycle, round).count(item => item < searched)
    }

    if gap is none {
      seats.push(none)
    } else {
      seats.push(:irregular(pattern_of(visited.map(items => items.has(searched)))))
      prove every round: RoundNumber {
        seats.count(seat => is_turn_of(seat, round))
          <= picked_in(cycle, round).count(item => item < searched + 1)
      }

      searched += 1
    }
  }

  Timetable { seats, vacancies: [], idle_lanes: limit - visits }
}

// The items that are visited in a round, if the cycle repeats for ever.
spec fn picked_in(cycle: [Trial], round: RoundNumber) -> [Int] {
  if cycle.is_empty() { return [] }
  trial = cycle[round % cycle.size]
  trial.picks.map(pick => trial.by_urgency.get(pick) else 0)
}

fn pattern_of(has_turn: [Bool]) -> Pattern {
  claim every round: RoundNumber {
    if result.waits[round % result.waits.size] == 0 { has_turn[round % has_turn.size] }
  }

  var waits = List.filled(has_turn.size, u8(0))
  var next_turn = has_turn.size + (has_turn.find(true) else panic("a cycle visits every item"))
  for at in reverse 0..has_turn.size {
    invariant next_turn >= at and waits.size == has_turn.size

    if has_turn[at] { next_turn = at }
    waits[at] = u8(next_turn - at)
  }

  Pattern { waits }
}
