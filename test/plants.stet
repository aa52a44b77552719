// Looks after simulated machines for long enough to show what the planner's own choices teach it.
import attention { Class, Item, Planner }
import random

// A class of machines, which start good and never mend themselves.
data Kind { name: Text, decay: F64, worth: F64 = 1.0 }
data Machine { kind: Kind, is_good: Bool = true }
data Plant { planner: Planner, machines: Map<Text, Machine>, rng: random.Rng }

fn Kind.item(self, number: Int) -> Item { Item { name: "{@name} {number}" } }

// It has this many machines of each kind.
fn Plant.new(kinds: [Kind], count: Size, limit: Int, seed: Int) -> Plant {
  var classes = List<Class>(), machines = Map<Text, Machine>()
  for kind in kinds {
    items = List.filled_by(count, number => kind.item(number))
    for item in items { machines[item.name] = Machine { kind } }
    classes.push(Class { name: kind.name, purpose: :repair, items, worth: kind.worth })
  }

  Plant { planner: Planner(classes, limit), machines, rng: random.new(seed) }
}

fn Plant.add(edit self, kind: Kind, number: Int) {
  item = kind.item(number)
  @planner.add(item, kind.name)
  @machines[item.name] = Machine { kind }
}

fn Plant.visit(edit self, name: Str) {
  was_good = replace(edit @machines[name].is_good, true)
  @planner.report(name, if was_good { :good } else { :repaired })
}

// Returns the machines that have just failed.
fn Plant.wear(edit self) -> List<Text> {
  var failed = List<Text>()
  for name, edit machine in @machines {
    if machine.is_good and @rng.chance(machine.kind.decay) {
      machine.is_good = false
      failed.push(name)
    }
  }

  failed
}

// Runs for 20,000 rounds, and returns each kind's uptime over the last half of them.
fn Plant.uptimes(edit self, kinds: [Kind]) -> List<F64> {
  rounds = 20_000
  var good_rounds = Map.of(kinds, kind => (kind.name, 0))
  for round in 1..=rounds {
    for visit in @planner.next_round() { @visit(visit.item.name) }
    for _, machine in @machines {
      if round > rounds / 2 and machine.is_good { good_rounds[machine.kind.name] += 1 }
    }

    _ = @wear()
  }

  kinds.map(kind => F64(good_rounds[kind.name]) / F64(@machines.size / kinds.size * rounds / 2))
}

fn pumps_and_boilers(pump_worth: F64) -> List<Kind> {
  [Kind { name: "pump", decay: 0.05, worth: pump_worth }, Kind { name: "boiler", decay: 0.002 }]
}

fn check_class_of_less_worth(pump_worth: F64, seed: Int) {
  kinds = pumps_and_boilers(pump_worth)
  var plant = Plant(kinds, 30, 4, seed)
  [pumps, boilers] = plant.uptimes(kinds) else panic("two kinds")
  earned = (pump_worth * pumps + boilers) / (pump_worth + 1.0)
  Console.print("worth {pump_worth}: boilers up {boilers.to_fixed(3)}, earned {earned.to_fixed(3)}")
  if boilers < 0.8 or earned < 0.83 { panic("a class that's worth less is written off") }
}

fn check_added_machines(given_at_setup: Size, seed: Int) {
  kinds = pumps_and_boilers(1.0)
  var plant = Plant(kinds, given_at_setup, 4, seed)
  for number in given_at_setup..100 {
    for kind in kinds { plant.add(kind, number) }
  }

  uptime = plant.uptimes(kinds).sum() / 2.0
  Console.print("{given_at_setup} of each at setup: up {uptime.to_fixed(3)}")
  if uptime < 0.68 { panic("added machines are written off") }
}

fn check_requested_failures() {
  runs = 8
  rounds = 730
  var decay = 0.0, believed_good = 0.0, truly_good = 0.0, statuses = 0.0
  for seed in 1..=runs {
    var plant = Plant([Kind { name: "pump", decay: 0.01 }], 60, 2, seed)
    for round in 1..=rounds {
      visits = plant.planner.next_round()
      if round > rounds / 2 {
        for name, status in plant.planner.item_statuses() {
          believed_good += status.chance_good
          if plant.machines[name].is_good { truly_good += 1.0 }
          statuses += 1.0
        }
      }

      for visit in visits { plant.visit(visit.item.name) }
      for name in plant.wear() {
        if plant.rng.chance(0.3) { plant.planner.request(name) }
      }
    }

    decay += plant.planner.class_statuses()["pump"].rates.decay / F64(runs)
  }

  error = (believed_good - truly_good) / statuses
  Console.print("requests: a decay of {decay.to_fixed(3)}, and chances off by {error.to_fixed(3)}")
  if decay >= 0.03 or error.abs() > 0.06 { panic("requests spoil the learning") }
}

fn main() {
  check_class_of_less_worth(5.0, seed: 1)
  check_class_of_less_worth(6.0, seed: 2)
  check_added_machines(20, seed: 3)
  check_added_machines(0, seed: 4)
  check_requested_failures()
}
