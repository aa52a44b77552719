// Setup, prices and reports. The tests of gaps, requests and changes are in tests/.
import random
import ./tests/fleets { fans, named, names_in, numbered, play, pumps }

// A class whose rates are known, so that reports don't move them.
fn known(name: Str, purpose: Purpose, decay: F64, recovery: F64, names: [Str]) -> Class {
  items = named(names)
  Class { name, purpose, items, guess: Guess { rates: Rates { decay, recovery }, weight: 1e15 } }
}

fn guessed(decay: F64, recovery: F64, weight: F64) -> Class {
  Class { ..pumps(named(["a"])), guess: Guess { rates: Rates { decay, recovery }, weight } }
}

test "setup refuses a repeated name" {
  first = pumps(named(["a"]))
  expect Planner([first, pumps(named(["b"]))], 1) fails :repeated_class("pumps")
  expect Planner([first, fans(named(["a"]))], 1) fails :repeated_item("a")
}

test "setup refuses a number that's out of range" {
  class = pumps(named(["a"]))
  expect Planner([class], each(0, -1)) fails :limit_below_one
  for bad in [-0.5, F64.nan(), F64.infinity()] {
    expect Planner([Class { ..class, worth: bad }], 1) fails :bad_worth("pumps")
    expect Planner([guessed(0.1, 0.1, bad)], 1) fails :bad_guess_weight("pumps")
    expect Planner([guessed(bad, 0.1, 10.0)], 1) fails :bad_guess("pumps")
    expect Planner([guessed(0.1, bad, 10.0)], 1) fails :bad_guess("pumps")
  }

  expect Planner([Class { ..class, worth: F64.max_value() }], 1) fails :bad_worth("pumps")
  expect Planner([guessed(0.1, 0.1, 0.0)], 1) fails :bad_guess_weight("pumps")
}

test "setup accepts the numbers at each end of their ranges" {
  class = guessed(each(0.0, 1.0), each(0.0, 1.0), each(5e-324, F64.max_value()))
  other = Class { ..fans(named(["b"])), worth: each(0.0, 1e299) }
  limit = each(1, Int.max_value())
  var planner = Planner([class, other], limit)
  expect planner.next_round().size == min(limit, 2)
}

test "a planner with no items lists nothing" {
  var planner = Planner([pumps([])], 3)
  expect planner.next_round().is_empty()
}

test "a repair goes to the item that's likeliest to be bad, and a use to the likeliest good" {
  (purpose, first) = each((Purpose.repair, "bad"), (Purpose.use, "good"))
  var planner = Planner([known("all", purpose, 0.1, 0.1, ["unseen", "good", "bad"])], 2)
  planner.report("good", :good)
  planner.report("bad", :left_bad)
  expect names_in(planner.next_round()) == [first, "unseen"]
}

test "a visit says what's known of its item, and its price is scaled by the class's worth" {
  var planner = Planner([Class { ..known("pumps", :repair, 0.1, 0.0, ["a"]), worth: 50.0 }], 1)
  planner.report("a", :repaired)
  _ = planner.next_round()
  [visit] = planner.next_round() else panic("one visit")
  expect visit.item.class == "pumps" and visit.item.waited == 2
  expect visit.item.chance_good.is_near(0.81, 1e-6)
  expect visit.price.is_near(50.0 * (1.0 + 0.9 - 2.0 * 0.81), 1e-5)
}

test "a repair that lasts outranks one of an item that's likelier to be bad" {
  classes = [known("fickle", :repair, 0.6, 0.3, ["f"]), known("solid", :repair, 0.01, 0.02, ["s"])]
  var planner = Planner(classes, 2)
  visits = planner.next_round()
  expect names_in(visits) == ["s", "f"]
  expect visits[0].item.chance_good > visits[1].item.chance_good
}

test "an item that's left bad is priced below one left good, if its class tends to flip" {
  guess = Guess { rates: Rates { decay: 0.7, recovery: 0.6 }, weight: 1e9 }
  var planner = Planner([Class { ..pumps(named(["a", "b"])), guess }], 2)
  planner.report("a", :left_bad)
  planner.report("b", :good)
  expect planner.next_round().map(visit => "{visit}") == [
    "b: high price (price 0.54, 30% likely good, waited 1 round)",
    "a: high price (price 0.40, 60% likely good, waited 1 round)",
  ]
}

test "listing an item teaches nothing" {
  var planner = Planner([pumps(named(["a", "b"]))], 1)
  planner.report("a", :left_bad)
  before = planner.class_statuses()["pumps"]
  for _ in 0..50 { expect names_in(planner.next_round()).size == 1 }
  after = planner.class_statuses()["pumps"]
  expect after == ClassStatus { ..before, pricing_rates: after.pricing_rates }
  expect planner.item_statuses()["a"].waited == 50
}

test "time moves pricing rates only for a class that has no guess, and an item in service" {
  classes = [
    guessed(0.1, 0.1, 10.0),
    Class { ..pumps([]), name: "empty" },
    Class { ..pumps(named(["b"])), name: "aside" },
    Class { ..pumps(named(["c"])), name: "unknown" },
  ]

  var planner = Planner(classes, 1)
  planner.set_aside("b")
  before = planner.class_statuses()
  for _ in 0..50 { _ = planner.next_round() }
  for name, after in planner.class_statuses() {
    expect (after != before[name]) == (name == "unknown")
  }
}

test "with no guess and no reports, the price rises each time that the rounds in service double" {
  var planner = Planner([pumps(named(["a"]))], 1)
  if each(false, true) {
    planner.set_aside("a", 10)
    for _ in 1..=10 { expect planner.next_round().is_empty() }
  }

  for (rounds, price) in [(19, "3.79"), (20, "7.55"), (40, "15.05"), (1, "30.05")] {
    for _ in 0..rounds { expect planner.next_round()[0].price.to_fixed(2) == price }
  }

  rates = planner.class_statuses()["pumps"].rates
  expect rates.decay.is_near(0.1, 1e-6) and rates.recovery.is_near(0.1, 1e-6)
}

test "a report teaches about its own class, from an item's second visit on" {
  var planner = Planner([pumps(named(["a", "b"])), fans(named(["c"]))], 3)
  before = planner.class_statuses()
  planner.report("a", :good)
  expect planner.class_statuses()["pumps"] == ClassStatus { ..before["pumps"], reports: 1 }

  // The guess is 1 decay in 10 rounds, and this makes it 2 in 11.
  _ = planner.next_round()
  planner.report("a", :repaired)
  expect planner.class_statuses()["pumps"].rates.decay.is_near(2.0 / 11.0, 1e-5)
  expect planner.class_statuses()["fans"] == before["fans"]
  expect planner.item_statuses()["a"].chance_good == 1.0

  visit =
    planner.next_round().first_where(visit => visit.item.name == "b") else panic("b is listed")
  expect visit.item.chance_good.is_near(0.1 / (0.1 + 2.0 / 11.0), 1e-5)
}

test "a report after a long wait is weighed by the whole of that wait" {
  wait = each(31, 100, 5000)
  names = List.filled_by(10, i => "{i}")
  guess = Guess { rates: Rates { decay: 1e-4, recovery: 0.0 }, weight: 1e-3 }
  var planner = Planner([Class { ..pumps(names.map(name => Item { name })), guess }], 1)
  for name in names { planner.report(name, :good) }
  for _ in 0..wait { _ = planner.next_round() }
  for i, name in names {
    planner.report(name, if i < 3 { :repaired } else { :good })
  }

  // Seven in ten lasted through that wait, so that's the chance after another as long.
  for _ in 0..wait { _ = planner.next_round() }
  expect planner.item_statuses()["0"].chance_good.is_near(0.7, 1e-4)
}

test "an item's chance comes from the learned rates of its own class" {
  // These guesses leave doubt, so the pricing rates are far from them.
  slow = Guess { rates: Rates { decay: 0.1, recovery: 0.3 }, weight: 5.0 }
  fast = Guess { rates: Rates { decay: 0.4, recovery: 0.1 }, weight: 5.0 }
  classes = [
    Class { ..pumps(named(["a", "b"])), guess: slow },
    Class { ..fans(named(["c", "d"])), guess: fast },
  ]

  var planner = Planner(classes, 4)
  planner.report("a", :left_bad)
  planner.report("c", :repaired)
  visits = planner.next_round()
  statuses = planner.item_statuses()
  for (name, chance) in [("a", 0.3), ("b", 0.75), ("c", 0.6), ("d", 0.2)] {
    expect statuses[name].chance_good.is_near(chance, 1e-6)
  }

  for visit in visits { expect visit.item == statuses[visit.item.name] }
}

test "a tie in price goes to the longer wait, and then to the item that was given first" {
  var planner = Planner([Class { ..pumps(named(["a", "b", "c"])), worth: 0.0 }], 2)
  for names in ["a b", "c a", "b a", "c a"] {
    expect play(edit planner).map(((name, _)) => name).join(" ") == names
  }
}

test "a report that's refused changes nothing" {
  var planner = Planner([pumps(named(["a"]))], 1)
  _ = planner.next_round()
  planner.report("a", :good)
  before = (planner.class_statuses(), planner.item_statuses())
  expect planner.report("a", :left_bad) fails :already_reported("a")
  expect planner.report("z", :good) fails :unknown_item("z")
  expect (planner.class_statuses(), planner.item_statuses()) == before
}

test "a visit reads as a line with its reason" {
  var planner = Planner([pumps(numbered([1]), worth: 0.0)], 1)
  expect "{planner.next_round()[0]}"
    == "0: at its maximum gap (price 0.00, 50% likely good, waited 1 round)"
}

test "each reason has its own words" {
  item = ItemStatus { name: "a", class: "pumps", chance_good: 0.25, waited: 3 }
  (reason, words) = each(
    (Reason.overdue, "past its maximum gap"),
    (Reason.ahead_of_gap, "early, to keep its maximum gap"),
    (Reason.requested, "requested"),
    (Reason.high_price, "high price"),
  )

  visit = Visit { item, reason, price: 1.5 }
  expect "{visit}" == "a: {words} (price 1.50, 25% likely good, waited 3 rounds)"
}

test "prices and chances stay in range at the extremes that setup accepts" (seed: Int) {
  var rng = random.new(seed)
  rates = [0.0, 1e-12, 1e-7, rng.float(), 0.5, 1.0 - 1e-7, 1.0]
  weights = [5e-324, 1e-9, 1.0, 1e15, F64.max_value()]
  class = Class {
    ..guessed(pick(edit rng, rates), pick(edit rng, rates), pick(edit rng, weights)),
    purpose: each(Purpose.all),
    worth: pick(edit rng, [0.0, 5e-324, 1.0, setup.max_worth]),
  }

  var planner = Planner([class], 1)
  for _ in 0..12 {
    [visit] = planner.next_round() else panic("one visit")
    expect visit.price.is_finite() and visit.price >= 0.0 and 0.0 <= visit.item.chance_good <= 1.0
    if rng.chance(0.4) { planner.report("a", Finding.all[rng.below(3)]) }
  }
}

fn pick(edit rng: random.Rng, choices: [F64]) -> F64 { choices[rng.below(choices.size)] }
