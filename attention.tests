// A class whose rates are known, so that reports don't move them.
fn known(name: Str, purpose: Purpose, decay: F64, recovery: F64, names: [Str]) -> Class {
  items = names.map(item => Item { name: item })
  Class { name, purpose, items, guess: Rates { decay, recovery }, guess_weight: 1e15 }
}

fn pumps(names: [Str]) -> Class {
  Class { name: "pumps", purpose: :repair, items: names.map(name => Item { name }) }
}

fn names_in(visits: [Visit]) -> List<Text> { visits.map(visit => visit.item.name) }

test "a repair goes to the item that's likeliest to be bad, and a use to the likeliest good" {
  (purpose, first) = each((Purpose.repair, "bad"), (Purpose.use, "good"))
  var planner = Planner([known("all", purpose, 0.1, 0.1, ["unseen", "good", "bad"])], 2)
  planner.report("good", :good)
  planner.report("bad", :left_bad)
  expect names_in(planner.next_round()) == [first, "unseen"]
}

test "a visit says what's known of its item, and its price is scaled by the class's worth" {
  var planner = Planner([Class { ..known("pumps", :repair, 0.1, 0.0, ["a"]), worth: 50.0 }], 1)
  planner.report("a", :repaired)
  _ = planner.next_round()
  [visit] = planner.next_round() else panic("one visit")
  expect visit.item.class == "pumps" and visit.item.waited == 2
  expect visit.item.chance_good.is_near(0.81, 1e-6)
  expect visit.price.is_near(50.0 * (1.0 + 0.9 - 2.0 * 0.81), 1e-5)
}

test "a repair that lasts outranks one of an item that's likelier to be bad" {
  classes = [known("fickle", :repair, 0.6, 0.3, ["f"]), known("solid", :repair, 0.01, 0.02, ["s"])]
  var planner = Planner(classes, 2)
  visits = planner.next_round()
  expect names_in(visits) == ["s", "f"]
  expect visits[0].item.chance_good > visits[1].item.chance_good
}

test "listing an item teaches nothing" {
  var planner = Planner([pumps(["a", "b"])], 1)
  planner.report("a", :left_bad)
  before = planner.class_statuses()
  for _ in 0..50 { expect names_in(planner.next_round()).size == 1 }
  expect planner.class_statuses() == before
  expect planner.item_statuses()["a"].waited == 50
}

test "a report teaches about its own class, from an item's second visit on" {
  var planner = Planner([pumps(["a", "b"]), Class { ..pumps(["c"]), name: "fans" }], 3)
  before = planner.class_statuses()
  planner.report("a", :good)
  expect planner.class_statuses()["pumps"] == ClassStatus { ..before["pumps"], reports: 1 }

  // The guess is 1 decay in 10 rounds, and this makes it 2 in 11.
  _ = planner.next_round()
  planner.report("a", :repaired)
  expect planner.class_statuses()["pumps"].rates.decay.is_near(2.0 / 11.0, 1e-5)
  expect planner.class_statuses()["fans"] == before["fans"]
  expect planner.item_statuses()["a"].chance_good == 1.0

  visit =
    planner.next_round().first_where(visit => visit.item.name == "b") else panic("b is listed")
  expect visit.item.chance_good.is_near(0.1 / (0.1 + 2.0 / 11.0), 1e-5)
}

test "a report that's refused changes nothing" {
  var planner = Planner([pumps(["a"])], 1)
  _ = planner.next_round()
  planner.report("a", :good)
  before = (planner.class_statuses(), planner.item_statuses())
  expect planner.report("a", :left_bad) fails :already_reported("a")
  expect planner.report("z", :good) fails :unknown_item("z")
  expect (planner.class_statuses(), planner.item_statuses()) == before
}

test "a planner with no items lists nothing" {
  var planner = Planner([pumps([])], 3)
  expect planner.next_round().is_empty()
}

test "setup refuses a repeated name" {
  expect Planner([pumps(["a"]), pumps(["b"])], 1) fails :repeated_class("pumps")
  expect Planner([pumps(["a"]), Class { ..pumps(["a"]), name: "fans" }], 1) fails :repeated_item(
    "a"
  )
}

test "setup refuses a number that's out of range" {
  class = pumps(["a"])
  expect Planner([class], each(0, -1)) fails :limit_below_one
  for bad in [-0.5, F64.nan(), F64.infinity()] {
    expect Planner([Class { ..class, worth: bad }], 1) fails :bad_worth("pumps")
    expect Planner([Class { ..class, guess_weight: bad }], 1) fails :bad_guess_weight("pumps")
    for guess in [Rates { decay: bad, recovery: 0.1 }, Rates { decay: 0.1, recovery: bad }] {
      expect Planner([Class { ..class, guess }], 1) fails :bad_guess("pumps")
    }
  }

  expect Planner([Class { ..class, guess_weight: 0.0 }], 1) fails :bad_guess_weight("pumps")
}
