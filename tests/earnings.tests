// Runs the planner on simulated items. What it learns here depends on what it chose to visit, so an
// early mistake can feed itself, which tests of the learning alone wouldn't show.
import attention { Class, Finding, Guess, Item, Planner, Purpose, Rates }
import random

const class_size = 8
const rounds = 1500

data World {
  purpose: Purpose,
  truths: List<Rates>,
  is_good: List<Bool>,
  rng: random.Rng,
  earned: Int = 0,
}

// Each pair is one class's decay and recovery.
fn World.new(purpose: Purpose, pairs: [(F64, F64)], seed: Int) -> World {
  truths = pairs.map(((decay, recovery)) => Rates { decay, recovery })
  is_good = List.filled(class_size * pairs.size, true)
  World { purpose, truths, is_good, rng: random.new(seed) }
}

fn World.visit(edit self, item: Int) -> Finding {
  match @purpose {
    :repair => if replace(edit @is_good[item], true) { :good } else { :repaired }
    :use => {
      @earned += Int(@is_good[item])
      if @is_good[item] { :good } else { :left_bad }
    }
  }
}

fn World.end_round(edit self) {
  for item, edit is_good in @is_good {
    if @purpose is :repair { @earned += Int(is_good) }
    truth = @truths[item / class_size]
    if @rng.chance(if is_good { truth.decay } else { truth.recovery }) { is_good = not is_good }
  }
}

fn earned_by_planner(take world: World, limit: Int, knows_rates: Bool = false) -> Int {
  classes = List.filled_by(world.truths.size, class => Class {
    name: "{class}",
    purpose: world.purpose,
    items: List.filled_by(class_size, i => Item { name: "{class * class_size + i}" }),
    guess: if knows_rates { Guess { rates: world.truths[class], weight: 1e12 } } else { none },
  })

  var planner = Planner(classes, limit)
  for _ in 0..rounds {
    for visit in planner.next_round() {
      item = visit.item.name.to_int() else panic("items are named by number")
      planner.report(visit.item.name, world.visit(item))
    }

    world.end_round()
  }

  world.earned
}

fn earned_in_turn(take world: World, limit: Int) -> Int {
  for round in 0..rounds {
    for visit in 0..limit {
      _ = world.visit((round * limit + visit) % world.is_good.size)
    }

    world.end_round()
  }

  world.earned
}

fn expect_learning_pays(world: World, limit: Int) {
  earned = earned_by_planner(world, limit)
  expect earned > earned_in_turn(world, limit)
  expect F64(earned) > 0.9 * F64(earned_by_planner(world, limit, knows_rates: true))
}

// The slow class is nearly always found good, as it would be if it mended itself. A planner that
// believes that stops visiting it, and earns far less than taking the machines in turn does.
test "machines that rarely break aren't written off as mending themselves" {
  set_time_limit(120s)
  world = World(:repair, [(0.08, 0.0), (0.02, 0.0), (0.002, 0.0)], each(1..=3))
  expect_learning_pays(world, each(1, 3))
}

test "the best channels are found, though they're listed last" {
  set_time_limit(120s)
  world = World(:use, [(0.4, 0.6), (0.5, 0.5), (0.2, 0.8)], each(1..=3))
  expect_learning_pays(world, each(1, 3))
}

test "a class with no guess is tried again, whatever its few reports have found" (seed: Int) {
  set_time_limit(120s)
  var rng = random.new(seed)
  purpose = Purpose.all[rng.below(2)]

  // The rival's price is always half of its worth. No use is priced above its class's worth.
  rival = Class {
    name: "rival",
    purpose,
    items: [Item { name: "rival" }],
    worth: rng.float() * if purpose is :repair { 40.0 } else { 1.6 },
    guess: Guess { rates: Rates { decay: 0.5, recovery: 0.5 }, weight: 1e12 },
  }

  items = List.filled_by(rng.between(1, 5), i => Item { name: "{i}" })
  var planner = Planner([rival, Class { name: "unknown", purpose, items }], 1)
  chance_good = rng.float()
  loop {
    expect planner.round() < 10_000
    listed = planner.next_round()[0].item.name
    name = if planner.round() <= 3 { "0" } else { listed }
    if name == "rival" { continue }
    if planner.round() > 300 { break }
    planner.report(
      name,
      if rng.chance(chance_good) {
        :good
      } else if purpose is :repair {
        :repaired
      } else {
        :left_bad
      },
    )
  }
}
