// A technician has 24 machines to look after, and time for 3 in each round. The planner starts out
// knowing nothing about them. At the end, it's compared with simply taking them in turn.
import attention { Class, Finding, Item, Planner, Rates }
import random

const visit_limit = 3
const rounds = 2000

// The machines' true behavior, which the planner never sees.
table Kind | count: Int | decay: F64 | recovery: F64 | max_gap: Int? {
  pump     | 8          | 0.08       | 0.01          | none
  router   | 8          | 0.15       | 0.30          | 40
  boiler   | 8          | 0.005      | 0.005         | 25
}

data Machine { kind: Kind, is_good: Bool = true }
data Plant { machines: Map<Text, Machine>, rng: random.Rng, good_rounds: Int = 0 }

fn names_of(kind: Kind) -> List<Text> { List.filled_by(kind.count, i => "{kind.name}-{i + 1}") }

fn Plant.new() -> Plant {
  var machines = Map<Text, Machine>()
  for kind in Kind.all {
    for name in names_of(kind) { machines[name] = Machine { kind } }
  }

  Plant { machines, rng: random.new(7) }
}

fn Plant.visit(edit self, name: Str) -> Finding {
  was_good = replace(edit @machines[name].is_good, true)
  if was_good { :good } else { :repaired }
}

fn Plant.end_round(edit self) {
  for _, edit machine in @machines {
    if machine.is_good { @good_rounds += 1 }
    change = if machine.is_good { machine.kind.decay } else { machine.kind.recovery }
    if @rng.chance(change) { machine.is_good = not machine.is_good }
  }
}

fn Plant.uptime(self) -> Text {
  "{(100.0 * F64(@good_rounds) / F64(rounds * @machines.size)).to_fixed(1)}%"
}

fn run_with_planner() -> Plant {
  classes = Kind.all.map(kind => Class {
    name: kind.name,
    purpose: :repair,
    items: names_of(kind).map(name => Item { name, max_gap: kind.max_gap }),
  })

  var planner = Planner(classes, visit_limit), plant = Plant()
  var expected_good = 0.0, found_good = 0
  for round in 1..=rounds {
    visits = planner.next_round()
    for visit in visits {
      finding = plant.visit(visit.item.name)
      planner.report(visit.item.name, finding)
      expected_good += visit.item.chance_good
      if finding is :good { found_good += 1 }
    }

    plant.end_round()

    if round > rounds - 4 {
      Console.print("Round {round}")
      for visit in visits { Console.print("  {visit}") }
    }
  }

  Console.print("\nMachines found good: {found_good}, against {expected_good.to_fixed(0)} expected")

  // Repairs at a steady pace show how often a machine is bad at that pace, but hardly tell its two
  // rates apart. So the count above is close, while these are rough.
  Console.print("\nDecay and recovery")
  learned = planner.class_statuses()
  for kind in Kind.all {
    truth = describe(Rates { decay: kind.decay, recovery: kind.recovery })
    Console.print("  {kind.name}: learned {describe(learned[kind.name].rates)}, truly {truth}")
  }

  plant
}

fn describe(rates: Rates) -> Text { "{rates.decay.to_fixed(3)} and {rates.recovery.to_fixed(3)}" }

fn run_in_turn() -> Plant {
  var plant = Plant()
  names = plant.machines.keys()
  for round in 0..rounds {
    for visit in 0..visit_limit {
      _ = plant.visit(names[(round * visit_limit + visit) % names.size])
    }

    plant.end_round()
  }

  plant
}

fn main() {
  planned = run_with_planner()
  Console.print("\nUptime: {planned.uptime()} with the planner, {run_in_turn().uptime()} in turn")
}
