// Measures how often an added gap is accepted, with four visits a round and gaps that need up to
// half of them. README.md's figure comes from this.
import attention { Class, Item, Planner }
import random

const visit_limit = 4
const most_needed = 2.0
const gaps = [7, 14, 30, 90, 180, 365]
const rounds = 10_000

data Machine { name: Text, gap: Int }

// The machines have no worth, and other items take every visit that no gap needs. That's the
// hardest case, since every machine is left for as long as it can be.
fn planner_for(machines: [Machine]) -> Planner {
  items = machines.map(machine => Item { name: machine.name, max_gap: machine.gap })
  others = List.filled_by(8, i => Item { name: "other {i}" })
  classes = [
    Class { name: "machines", purpose: :repair, items, worth: 0.0 },
    Class { name: "others", purpose: :repair, items: others },
  ]

  Planner(classes, visit_limit)
}

fn is_accepted(edit planner: Planner, machine: Machine) -> Bool {
  planner.add(Item { name: machine.name, max_gap: machine.gap }, "machines") catch :no_room_now {
    return false
  }

  true
}

fn play(edit planner: Planner, chance_of_miss: F64, edit rng: random.Rng) {
  for visit in planner.next_round() {
    if visit.reason == :overdue and chance_of_miss == 0.0 { panic("a gap is broken") }
    if not rng.chance(chance_of_miss) { planner.report(visit.item.name, :good) }
  }
}

// Adds a machine in every round. Others are retired to make way for it a round before, so that it's
// never a replacement, which would always fit.
fn accepted_with_turnover(chance_of_miss: F64) -> Int {
  var rng = random.new(1), machines = List<Machine>(), planner = planner_for([]), accepted = 0
  for round in 1..=rounds {
    bought = Machine { name: "{round}", gap: gaps[rng.below(gaps.size)] }
    room = most_needed - 1.0 / F64(bought.gap)
    while machines.sum(machine => 1.0 / F64(machine.gap)) > room {
      planner.retire(machines.swap_remove(rng.below(machines.size)).name)
    }

    play(edit planner, chance_of_miss, edit rng)
    if is_accepted(edit planner, bought) {
      machines.push(bought)
      accepted += 1
    }
  }

  accepted
}

// Tries one more machine in every round, on a copy of a fleet that's never changed. Each gap takes
// an equal share of the visits, so there are many long ones, and they run out together.
fn accepted_by_one_batch(chance_of_miss: F64) -> Int {
  machines =
    gaps.flat_map(gap => List.filled_by(gap * 8 / 25, i => Machine { name: "{gap}.{i}", gap }))
  var rng = random.new(1), planner = planner_for(machines), accepted = 0
  for _ in 1..=rounds {
    play(edit planner, chance_of_miss, edit rng)
    var trial = copy planner
    accepted += Int(is_accepted(edit trial, Machine {
      name: "new",
      gap: gaps[rng.below(gaps.size)],
    }))
  }

  accepted
}

fn main() {
  for chance_of_miss in [0.0, 0.1] {
    turnover = accepted_with_turnover(chance_of_miss)
    batch = accepted_by_one_batch(chance_of_miss)
    Console.print(
      "missing {chance_of_miss}: {turnover} with turnover, {batch} by one batch, of {rounds}"
    )
    if min(turnover, batch) < rounds * 9 / 10 { panic("too many gaps are refused") }
  }
}
