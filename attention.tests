import random
import ./tests/fleets {
  fans, group_in_list, named, names_in, numbered, play, play_without_breaks, pumps, reasons_in,
}

// A class whose rates are known, so that reports don't move them.
fn known(name: Str, purpose: Purpose, decay: F64, recovery: F64, names: [Str]) -> Class {
  items = named(names)
  Class { name, purpose, items, guess: Guess { rates: Rates { decay, recovery }, weight: 1e15 } }
}

test "a repair goes to the item that's likeliest to be bad, and a use to the likeliest good" {
  (purpose, first) = each((Purpose.repair, "bad"), (Purpose.use, "good"))
  var planner = Planner([known("all", purpose, 0.1, 0.1, ["unseen", "good", "bad"])], 2)
  planner.report("good", :good)
  planner.report("bad", :left_bad)
  expect names_in(planner.next_round()) == [first, "unseen"]
}

test "a visit says what's known of its item, and its price is scaled by the class's worth" {
  var planner = Planner([Class { ..known("pumps", :repair, 0.1, 0.0, ["a"]), worth: 50.0 }], 1)
  planner.report("a", :repaired)
  _ = planner.next_round()
  [visit] = planner.next_round() else panic("one visit")
  expect visit.item.class == "pumps" and visit.item.waited == 2
  expect visit.item.chance_good.is_near(0.81, 1e-6)
  expect visit.price.is_near(50.0 * (1.0 + 0.9 - 2.0 * 0.81), 1e-5)
}

test "a repair that lasts outranks one of an item that's likelier to be bad" {
  classes = [known("fickle", :repair, 0.6, 0.3, ["f"]), known("solid", :repair, 0.01, 0.02, ["s"])]
  var planner = Planner(classes, 2)
  visits = planner.next_round()
  expect names_in(visits) == ["s", "f"]
  expect visits[0].item.chance_good > visits[1].item.chance_good
}

test "listing an item teaches nothing" {
  var planner = Planner([pumps(named(["a", "b"]))], 1)
  planner.report("a", :left_bad)
  before = planner.class_statuses()["pumps"]
  for _ in 0..50 { expect names_in(planner.next_round()).size == 1 }
  after = planner.class_statuses()["pumps"]
  expect after == ClassStatus { ..before, pricing_rates: after.pricing_rates }
  expect planner.item_statuses()["a"].waited == 50
}

test "time moves pricing rates only for a class that has no guess, and an item in service" {
  classes = [
    guessed(0.1, 0.1, 10.0),
    Class { ..pumps([]), name: "empty" },
    Class { ..pumps(named(["b"])), name: "aside" },
    Class { ..pumps(named(["c"])), name: "unknown" },
  ]

  var planner = Planner(classes, 1)
  planner.set_aside("b")
  before = planner.class_statuses()
  for _ in 0..50 { _ = planner.next_round() }
  for name, after in planner.class_statuses() {
    expect (after != before[name]) == (name == "unknown")
  }
}

test "a report teaches about its own class, from an item's second visit on" {
  var planner = Planner([pumps(named(["a", "b"])), fans(named(["c"]))], 3)
  before = planner.class_statuses()
  planner.report("a", :good)
  expect planner.class_statuses()["pumps"] == ClassStatus { ..before["pumps"], reports: 1 }

  // The guess is 1 decay in 10 rounds, and this makes it 2 in 11.
  _ = planner.next_round()
  planner.report("a", :repaired)
  expect planner.class_statuses()["pumps"].rates.decay.is_near(2.0 / 11.0, 1e-5)
  expect planner.class_statuses()["fans"] == before["fans"]
  expect planner.item_statuses()["a"].chance_good == 1.0

  visit =
    planner.next_round().first_where(visit => visit.item.name == "b") else panic("b is listed")
  expect visit.item.chance_good.is_near(0.1 / (0.1 + 2.0 / 11.0), 1e-5)
}

test "a report after a long wait is weighed by the whole of that wait" {
  wait = each(31, 100, 5000)
  names = List.filled_by(10, i => "{i}")
  guess = Guess { rates: Rates { decay: 1e-4, recovery: 0.0 }, weight: 1e-3 }
  var planner = Planner([Class { ..pumps(names.map(name => Item { name })), guess }], 1)
  for name in names { planner.report(name, :good) }
  for _ in 0..wait { _ = planner.next_round() }
  for i, name in names {
    planner.report(name, if i < 3 { :repaired } else { :good })
  }

  // Seven in ten lasted through that wait, so that's the chance after another as long.
  for _ in 0..wait { _ = planner.next_round() }
  expect planner.item_statuses()["0"].chance_good.is_near(0.7, 1e-4)
}

test "an item's chance comes from the learned rates of its own class" {
  // These guesses leave doubt, so the pricing rates are far from them.
  slow = Guess { rates: Rates { decay: 0.1, recovery: 0.3 }, weight: 5.0 }
  fast = Guess { rates: Rates { decay: 0.4, recovery: 0.1 }, weight: 5.0 }
  classes = [
    Class { ..pumps(named(["a", "b"])), guess: slow },
    Class { ..fans(named(["c", "d"])), guess: fast },
  ]

  var planner = Planner(classes, 4)
  planner.report("a", :left_bad)
  planner.report("c", :repaired)
  visits = planner.next_round()
  statuses = planner.item_statuses()
  for (name, chance) in [("a", 0.3), ("b", 0.75), ("c", 0.6), ("d", 0.2)] {
    expect statuses[name].chance_good.is_near(chance, 1e-6)
  }

  for visit in visits { expect visit.item == statuses[visit.item.name] }
}

test "a tie in price goes to the longer wait, and then to the item that was given first" {
  var planner = Planner([Class { ..pumps(named(["a", "b", "c"])), worth: 0.0 }], 2)
  for names in ["a b", "c a", "b a", "c a"] {
    expect play(edit planner).map(((name, _)) => name).join(" ") == names
  }
}

test "a report that's refused changes nothing" {
  var planner = Planner([pumps(named(["a"]))], 1)
  _ = planner.next_round()
  planner.report("a", :good)
  before = (planner.class_statuses(), planner.item_statuses())
  expect planner.report("a", :left_bad) fails :already_reported("a")
  expect planner.report("z", :good) fails :unknown_item("z")
  expect (planner.class_statuses(), planner.item_statuses()) == before
}

test "a planner with no items lists nothing" {
  var planner = Planner([pumps([])], 3)
  expect planner.next_round().is_empty()
}

test "setup refuses a repeated name" {
  first = pumps(named(["a"]))
  expect Planner([first, pumps(named(["b"]))], 1) fails :repeated_class("pumps")
  expect Planner([first, fans(named(["a"]))], 1) fails :repeated_item("a")
}

fn guessed(decay: F64, recovery: F64, weight: F64) -> Class {
  Class { ..pumps(named(["a"])), guess: Guess { rates: Rates { decay, recovery }, weight } }
}

test "setup refuses a number that's out of range" {
  class = pumps(named(["a"]))
  expect Planner([class], each(0, -1)) fails :limit_below_one
  for bad in [-0.5, F64.nan(), F64.infinity()] {
    expect Planner([Class { ..class, worth: bad }], 1) fails :bad_worth("pumps")
    expect Planner([guessed(0.1, 0.1, bad)], 1) fails :bad_guess_weight("pumps")
    expect Planner([guessed(bad, 0.1, 10.0)], 1) fails :bad_guess("pumps")
    expect Planner([guessed(0.1, bad, 10.0)], 1) fails :bad_guess("pumps")
  }

  expect Planner([Class { ..class, worth: F64.max_value() }], 1) fails :bad_worth("pumps")
  expect Planner([guessed(0.1, 0.1, 0.0)], 1) fails :bad_guess_weight("pumps")
}

test "setup accepts the numbers at each end of their ranges" {
  class = guessed(each(0.0, 1.0), each(0.0, 1.0), each(5e-324, F64.max_value()))
  other = Class { ..fans(named(["b"])), worth: each(0.0, 1e299) }
  limit = each(1, Int.max_value())
  var planner = Planner([class, other], limit)
  expect planner.next_round().size == min(limit, 2)
}

test "an item at its maximum gap goes first, however low its price" {
  var planner = Planner([fans(named(["a", "b"])), pumps(numbered([3]), worth: 0.0)], 2)
  for round in 1..=9 {
    [first, second] = play(edit planner) else panic("two visits")
    expect (first == ("0", :at_max_gap)) == (round % 3 == 0)
    expect second.0 != "0" and second.1 == :high_price
  }
}

test "of two items that would reach their gaps together, one goes early" {
  var planner = Planner([fans(named(["a"])), pumps(numbered([4, 4]), worth: 0.0)], 1)
  expect play(edit planner) == [("a", :high_price)]
  expect play(edit planner) == [("a", :high_price)]
  expect play(edit planner) == [("1", :ahead_of_gap)]
  expect play(edit planner) == [("0", :at_max_gap)]
}

test "an item whose visit wasn't made stays first until it's reported" {
  var planner = Planner([fans(named(["a"])), pumps(numbered([2]), worth: 0.0)], 1)
  _ = play(edit planner)
  expect reasons_in(planner.next_round()) == [("0", :at_max_gap)]
  expect reasons_in(planner.next_round()) == [("0", :overdue)]
  expect play(edit planner) == [("0", :overdue)]
  expect play(edit planner) == [("a", :high_price)]
}

test "an early visit that wasn't made still goes ahead of the priced ones" {
  var planner = Planner([fans(named(["a"])), pumps(numbered([3, 3, 5]), worth: 0.0)], 1)
  expect reasons_in(planner.next_round()) == [("1", :ahead_of_gap)]

  // This is its last chance, since item 0 needs the round after.
  expect play(edit planner) == [("1", :ahead_of_gap)]
  expect play(edit planner) == [("0", :at_max_gap)]
}

test "an item that can't be reached doesn't take the last visit that would keep another's gap" {
  var planner = Planner([pumps(numbered([2, 3]), worth: 0.0)], 1)
  for _ in 1..=2 { expect names_in(planner.next_round()) == ["0"] }
  expect play(edit planner) == [("1", :at_max_gap)]
  expect reasons_in(planner.next_round()) == [("0", :overdue)]
  expect reasons_in(planner.next_round()) == [("1", :ahead_of_gap)]

  // It's item 0's turn, but its gap is already broken.
  expect play(edit planner) == [("1", :at_max_gap)]
}

test "a visit reads as a line with its reason" {
  var planner = Planner([pumps(numbered([1]), worth: 0.0)], 1)
  expect "{planner.next_round()[0]}"
    == "0: at its maximum gap (price 0.00, 50% likely good, waited 1 round)"
}

test "each reason has its own words" {
  item = ItemStatus { name: "a", class: "pumps", chance_good: 0.25, waited: 3 }
  (reason, words) = each(
    (Reason.overdue, "past its maximum gap"),
    (Reason.ahead_of_gap, "early, to keep its maximum gap"),
    (Reason.requested, "requested"),
    (Reason.high_price, "high price"),
  )

  visit = Visit { item, reason, price: 1.5 }
  expect "{visit}" == "a: {words} (price 1.50, 25% likely good, waited 3 rounds)"
}

test "setup refuses gaps that the limit can't meet" {
  expect Planner([pumps(numbered([5, each(0, -1)]), worth: 0.0)], 1) fails :gap_below_one("1")
  expect Planner([pumps(numbered([1, 2, 2, 4]), worth: 0.0)], 2) fails :gaps_exceed_limit(needed)
    and needed == 2.25
  expect Planner([pumps(numbered([2, 3, 12]), worth: 0.0)], 1) fails :gaps_collide
  expect Planner([pumps(numbered([2, 3, 1000]), worth: 0.0)], 1) fails :gaps_too_tight
}

test "setup accepts gaps that fill the limit exactly, and the longest gap" {
  expect Planner([pumps(numbered(List.filled(30, 10)), worth: 0.0)], 3) succeeds
  var planner = Planner([pumps(numbered([Int.max_value(), 2]), worth: 0.0)], 1)
  for _ in 0..5 { expect play(edit planner).size == 1 }
}

test "gaps that only an irregular order can meet are kept" {
  var planner = Planner([fans(named(["a"])), pumps(numbered([3, 4, 5, 8]), worth: 0.0)], 1)
  play_without_breaks(edit planner, 200)
  expect planner.item_statuses().all((name, item) => name == "a" or item.waited < 8)
}

test "a few short gaps are accepted beside many long ones, and all are kept" {
  // These need 74% of the visits.
  gaps = [3, 5, 5].list() + List.filled(20, 2000)
  var planner = Planner([fans(named(["a"])), pumps(numbered(gaps), worth: 0.0)], 1)
  play_without_breaks(edit planner, 4500)
  statuses = planner.item_statuses()
  for item, gap in gaps { expect statuses["{item}"].waited < gap }
}

fn random_classes(edit rng: random.Rng) -> List<Class> {
  longest = 1 << rng.between(1, 5)
  List.filled_by(rng.between(1, 3), class => Class {
    name: "{class}",
    purpose: if rng.chance(0.5) { :repair } else { :use },
    worth: F64(rng.below(4)),
    items: List.filled_by(rng.below(6), i => Item {
      name: "{class}.{i}",
      max_gap: if rng.chance(0.6) { rng.between(1, longest) } else { none },
    }),
  })
}

test "a long run keeps every rule" (seed: Int, limit_over_one: u8) {
  expect_rules_kept(seed, 1 + Int(limit_over_one) % 4)
}

test "a long run keeps every rule when a crowded-out visit takes an overdue item's turn" {
  expect_rules_kept(589830, 4)
}

// The caretaker makes some visits of its own, and never reaches the first item of class 0. If that
// item is listed early and again at its gap, the extra visit may cost one item one turn.
fn expect_rules_kept(seed: Int, limit: Int) {
  var rng = random.new(seed)
  classes = random_classes(edit rng)
  items = classes.flat_map(class => copy class.items)
  var planner = Planner(classes, limit) catch :gaps_exceed_limit(_)
      | :gaps_collide
      | :gaps_too_tight {
    return
  }

  var visited_at = Map.of(items, item => (item.name, 0))
  var listed_at = Map.of(items, item => (item.name, 0)), reports = 0
  var was_early_visit_missed = false, turns_to_lose = 0
  for round in 1..=60 {
    visits = planner.next_round()
    listed = names_in(visits)
    expect listed.size == min(limit, items.size) and Set.of(listed).size == listed.size
    expect visits.is_sorted_by(visit => (group_in_list(visit.reason), -visit.price))
    if reasons_in(visits).has(("0.0", :ahead_of_gap)) { was_early_visit_missed = true }
    if reasons_in(visits).has(("0.0", :at_max_gap)) and was_early_visit_missed { turns_to_lose = 1 }
    for item in items {
      waited = round - visited_at[item.name]
      gap = item.max_gap else Int.max_value()
      if visits.first_where(visit => visit.item.name == item.name) is some(visit) {
        listed_at[item.name] = round
        expect visit.item.waited == waited
        expect (visit.reason == :at_max_gap) == (waited == gap)
        expect (visit.reason == :overdue) == (waited > gap)
      }

      unlisted_for = round - max(listed_at[item.name], visited_at[item.name])
      expect unlisted_for / gap < 2
      if unlisted_for == gap {
        turns_to_lose -= 1
        expect turns_to_lose == 0
        expect visits.all(visit => visit.reason is :at_max_gap | :ahead_of_gap)
      }

      if item.name != "0.0" and (listed.has(item.name) or rng.chance(0.05)) {
        planner.report(item.name, Finding.all[rng.below(3)])
        visited_at[item.name] = round
        reports += 1
      }
    }

    expect planner.class_statuses().values().sum(class => class.reports) == reports
  }
}

test "prices and chances stay in range at the extremes that setup accepts" (seed: Int) {
  var rng = random.new(seed)
  rates = [0.0, 1e-12, 1e-7, rng.float(), 0.5, 1.0 - 1e-7, 1.0]
  weights = [5e-324, 1e-9, 1.0, 1e15, F64.max_value()]
  class = Class {
    ..guessed(pick(edit rng, rates), pick(edit rng, rates), pick(edit rng, weights)),
    purpose: each(Purpose.all),
    worth: pick(edit rng, [0.0, 5e-324, 1.0, setup.max_worth]),
  }

  var planner = Planner([class], 1)
  for _ in 0..12 {
    [visit] = planner.next_round() else panic("one visit")
    expect visit.price.is_finite() and visit.price >= 0.0 and 0.0 <= visit.item.chance_good <= 1.0
    if rng.chance(0.4) { planner.report("a", Finding.all[rng.below(3)]) }
  }
}

fn pick(edit rng: random.Rng, choices: [F64]) -> F64 { choices[rng.below(choices.size)] }

// A round reads every vacancy, so these count them.
test "retired items leave little behind, and their turns can all be used again" {
  set_time_limit(120s)
  var planner = Planner([pumps(numbered(List.filled(1000, 1000)), worth: 0.0)], 1)
  for item in 1..1000 { planner.retire("{item}") }
  _ = planner.next_round()
  timetable = planner.diary.timetable
  expect timetable.seats.size == 1 and timetable.vacancies.size < 200
  expect List.filled_by(1000, round => timetable.spare_visits(round)).sum() == 999
}

test "endless replacements leave little behind" {
  set_time_limit(120s)
  var planner = Planner([pumps(numbered([4, 4, 4]), worth: 0.0)], 1), rng = random.new(1)
  for _ in 0..3000 {
    planner.add(Item { name: "new", max_gap: rng.between(1000, 1_000_000) }, "pumps")
    planner.retire("new")
    expect planner.diary.timetable.vacancies.size + planner.diary.timetable.seats.size < 200
  }
}

test "retired items leave little behind even when no new timetable is found" {
  var planner = Planner([pumps(numbered(List.filled(400, 20)), worth: 0.0)], 20)

  // Every gap now runs out in the next round, so no timetable can keep them all.
  for _ in 1..=19 { _ = planner.next_round() }
  for item in 50..400 { planner.retire("{item}") }
  expect planner.add(Item { name: "new", max_gap: 20 }, "pumps") succeeds

  for item in 0..50 { planner.report("{item}", :good) }
  play_without_breaks(edit planner, 60)
  expect planner.diary.timetable.vacancies.size < 200
}

// A new timetable takes as long as setup, so this counts the additions that need one. Once no lane
// is idle, the spare turns may all be too far apart for a gap, so README.md gives that its own
// cost.
test "few additions to a busy fleet need a new timetable while a lane is idle" {
  set_time_limit(120s)
  percent_needed = each(75.0, 85.0, 90.0)
  (shortest, longest) = each((5, 60), (10, 100), (30, 60))
  var rng = random.new(each(1, 2))
  gaps = List.filled_by(3000, _ => rng.between(shortest, longest))
  limit = (gaps.sum(gap => 100.0 / F64(gap)) / percent_needed).to_int() else panic("it's small")
  var planner = Planner([pumps(numbered(gaps), worth: 0.0)], limit), replanned = 0
  for oldest in 0..300 {
    if oldest % 5 == 0 { _ = play(edit planner) }
    gap = rng.between(shortest, longest)
    var diary = copy planner.diary
    deadlines = planner.items.map(item => item.deadline())
    if diary.timetable.idle_lanes > 0 and not diary.add(gap, deadlines) { replanned += 1 }
    planner.add(Item { name: "new {oldest}", max_gap: gap }, "pumps")
    planner.retire("{oldest}")
  }

  expect replanned <= 15
}
