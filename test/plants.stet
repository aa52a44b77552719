// Looks after simulated machines for long enough to show what the planner's own choices teach it.
import attention { Class, Item, Planner }
import random

// A class of machines, which start good and never mend themselves.
data Kind { name: Text, decay: F64, worth: F64 = 1.0 }
data Machine { kind: Kind, is_good: Bool = true }
data Plant { planner: Planner, machines: Map<Text, Machine>, rng: random.Rng }

fn Kind.item(self, number: Int) -> Item { Item { name: "{@name} {number}" } }

// It has this many machines of each kind.
fn Plant.new(kinds: [Kind], count: Size, limit: Int, seed: Int) -> Plant {
  var classes = List<Class>(), machines = Map<Text, Machine>()
  for kind in kinds {
    items = List.filled_by(count, number => kind.item(number))
    for item in items { machines[item.name] = Machine { kind } }
    classes.push(Class { name: kind.name, purpose: :repair, items, worth: kind.worth })
  }

  Plant { planner: Planner(classes, limit), machines, rng: random.new(seed) }
}

fn Plant.visit(edit self, name: Str) {
  was_good = replace(edit @machines[name].is_good, true)
  @planner.report(name, if was_good { :good } else { :repaired })
}

// Returns the machines that have just failed.
fn Plant.wear(edit self) -> List<Text> {
  var failed = List<Text>()
  for name, edit machine in @machines {
    if machine.is_good and @rng.chance(machine.kind.decay) {
      machine.is_good = false
      failed.push(name)
    }
  }

  failed
}

fn check_requested_failures() {
  runs = 8
  rounds = 730
  var decay = 0.0, believed_good = 0.0, truly_good = 0.0, statuses = 0.0
  for seed in 1..=runs {
    var plant = Plant([Kind { name: "pump", decay: 0.01 }], 60, 2, seed)
    for round in 1..=rounds {
      visits = plant.planner.next_round()
      if round > rounds / 2 {
        for name, status in plant.planner.item_statuses() {
          believed_good += status.chance_good
          if plant.machines[name].is_good { truly_good += 1.0 }
          statuses += 1.0
        }
      }

      for visit in visits { plant.visit(visit.item.name) }
      for name in plant.wear() {
        if plant.rng.chance(0.3) { plant.planner.request(name) }
      }
    }

    decay += plant.planner.class_statuses()["pump"].rates.decay / F64(runs)
  }

  error = (believed_good - truly_good) / statuses
  Console.print("requests: a decay of {decay.to_fixed(3)}, and chances off by {error.to_fixed(3)}")
  if decay >= 0.03 or error.abs() > 0.06 { panic("requests spoil the learning") }
}

fn main() { check_requested_failures() }
