// Who gets a visit when missed ones leave a round with too few, and what that can cost.
import attention { Class, Finding, Item, Planner }
import random
import ./fleets {
  fans, group_in_list, named, names_in, numbered, play, pumps, reasons_in, with_gaps,
}

test "an item whose visit wasn't made stays first until it's reported" {
  var planner = Planner([fans(named(["a"])), pumps(numbered([2]), worth: 0.0)], 1)
  _ = play(edit planner)
  expect reasons_in(planner.next_round()) == [("0", :at_max_gap)]
  expect reasons_in(planner.next_round()) == [("0", :overdue)]
  expect play(edit planner) == [("0", :overdue)]
  expect play(edit planner) == [("a", :high_price)]
}

test "an early visit that wasn't made still goes ahead of the priced ones" {
  var planner = Planner([fans(named(["a"])), pumps(numbered([3, 3, 5]), worth: 0.0)], 1)
  expect reasons_in(planner.next_round()) == [("1", :ahead_of_gap)]

  // This is its last chance, since item 0 needs the round after.
  expect play(edit planner) == [("1", :ahead_of_gap)]
  expect play(edit planner) == [("0", :at_max_gap)]
}

test "an item that can't be reached doesn't take the last visit that would keep another's gap" {
  var planner = Planner([pumps(numbered([2, 3]), worth: 0.0)], 1)
  for _ in 1..=2 { expect names_in(planner.next_round()) == ["0"] }
  expect play(edit planner) == [("1", :at_max_gap)]
  expect reasons_in(planner.next_round()) == [("0", :overdue)]
  expect reasons_in(planner.next_round()) == [("1", :ahead_of_gap)]

  // It's item 0's turn, but its gap is already broken.
  expect play(edit planner) == [("1", :at_max_gap)]
}

test "an item at its gap goes before one with time left, which then waits for room" {
  var planner = with_gaps([2, 6, 8])
  expect play(edit planner) == [("a", :high_price)]
  expect play(edit planner, missed: ["a"]) == [("a", :ahead_of_gap)]
  expect play(edit planner) == [("a", :at_max_gap)]

  // c has been due since the last round, but it has four rounds left, and a has one.
  expect play(edit planner) == [("a", :ahead_of_gap)]
  expect play(edit planner) == [("b", :ahead_of_gap)]
  expect play(edit planner) == [("a", :at_max_gap)]
  expect play(edit planner) == [("c", :ahead_of_gap)]
}

test "an item that's crowded out of its early visit is listed at its gap" {
  var planner = with_gaps([3, 3])
  expect play(edit planner) == [("a", :high_price)]
  expect play(edit planner, missed: ["b"]) == [("b", :ahead_of_gap)]
  expect play(edit planner) == [("b", :at_max_gap)]
  expect play(edit planner) == [("a", :at_max_gap)]
}

test "items at their gaps take all of a round's visits before an early one gets any" {
  var planner = with_gaps([2, 2, 2, 4], limit: 2)
  expect play(edit planner) == [("b", :ahead_of_gap), ("a", :high_price)]
  expect play(edit planner, missed: ["a", "c"]) == [("c", :at_max_gap), ("a", :ahead_of_gap)]
  expect play(edit planner) == [("a", :at_max_gap), ("b", :at_max_gap)]
  expect play(edit planner) == [("d", :at_max_gap), ("a", :ahead_of_gap)]
}

test "an early visit that was crowded out goes before an overdue item" {
  var planner = with_gaps([3, 6, 7])
  expect play(edit planner) == [("a", :high_price)]
  expect play(edit planner) == [("b", :high_price)]
  expect play(edit planner, missed: ["a"]) == [("a", :ahead_of_gap)]
  expect play(edit planner, missed: ["a"]) == [("a", :at_max_gap)]
  expect play(edit planner, missed: ["a"]) == [("c", :ahead_of_gap)]
  expect play(edit planner, missed: ["a"]) == [("a", :overdue)]
}

test "of two items at their gaps, the one that hasn't had its chance goes first" {
  var planner = with_gaps([2, 3])
  expect play(edit planner) == [("a", :high_price)]
  expect play(edit planner, missed: ["a"]) == [("a", :ahead_of_gap)]
  expect play(edit planner) == [("b", :at_max_gap)]
  expect play(edit planner) == [("a", :overdue)]
}

test "with nothing missed, each item is listed as soon as it's due" {
  var planner = with_gaps([2, 4])
  expect play(edit planner) == [("a", :high_price)]
  expect play(edit planner) == [("a", :ahead_of_gap)]
  expect play(edit planner) == [("b", :ahead_of_gap)]
  expect play(edit planner) == [("a", :at_max_gap)]
  expect play(edit planner) == [("b", :high_price)]
  expect play(edit planner) == [("a", :at_max_gap)]
}

test "a missed visit can cost another item its gap, in place of its own, and then no more" {
  var planner = with_gaps([3, 4, 4])
  for _ in 1..=6 { _ = play(edit planner) }
  expect play(edit planner, missed: ["b"]) == [("b", :ahead_of_gap)]
  expect play(edit planner) == [("b", :at_max_gap)]
  expect play(edit planner) == [("c", :at_max_gap)]
  expect planner.item_statuses()["a"].waited == 3

  later = List.filled_by(50, _ => play(edit planner)[0])
  expect later.filter(((_, reason)) => reason == :overdue) == [("a", :overdue)]
}

test "items at their gaps go first, and no more gaps break than visits are missed" (seed: Int) {
  var rng = random.new(seed)
  limit = rng.between(1, 3)
  items = fleets.crowded(edit rng, limit)
  class = pumps(items, worth: F64(rng.below(2)))
  most_missed = [0, 1, 2, Int.max_value()][rng.below(4)]
  var planner = Planner([class], limit), missed = 0, broken = 0
  var visited_at = List.filled(items.size, 0)
  for round in 1..=80 {
    visits = planner.next_round()
    for at, item in items {
      is_at_gap = round - visited_at[at] == item.max_gap
      is_listed = visits.any(visit => visit.item.name == item.name)
      if is_at_gap and not is_listed { expect visits.all(visit => visit.reason == :at_max_gap) }

      is_missed = is_listed and missed < most_missed and rng.chance(0.1)
      if is_missed { missed += 1 }
      if not is_missed and (is_listed or rng.chance(0.01)) {
        planner.report(item.name, Finding.all[rng.below(3)])
        visited_at[at] = round
      } else if is_at_gap {
        broken += 1
      }
    }

    expect broken <= missed
  }
}

fn random_classes(edit rng: random.Rng) -> List<Class> {
  longest = 1 << rng.between(1, 5)
  List.filled_by(rng.between(1, 3), class => Class {
    name: "{class}",
    purpose: if rng.chance(0.5) { :repair } else { :use },
    worth: F64(rng.below(4)),
    items: List.filled_by(rng.below(6), i => Item {
      name: "{class}.{i}",
      max_gap: if rng.chance(0.6) { rng.between(1, longest) } else { none },
    }),
  })
}

test "a long run keeps every rule" (seed: Int, limit_over_one: u8) {
  expect_rules_kept(seed, 1 + Int(limit_over_one) % 4)
}

test "a long run keeps every rule when a crowded-out visit takes an overdue item's turn" {
  expect_rules_kept(589830, 4)
}

// The caretaker makes some visits of its own, and never reaches the first item of class 0. If that
// item is listed early and again at its gap, the extra visit may cost one item one turn.
fn expect_rules_kept(seed: Int, limit: Int) {
  var rng = random.new(seed)
  classes = random_classes(edit rng)
  items = classes.flat_map(class => copy class.items)
  var planner = Planner(classes, limit) catch :gaps_exceed_limit(_)
      | :gaps_collide
      | :gaps_too_tight {
    return
  }

  var visited_at = Map.of(items, item => (item.name, 0))
  var listed_at = Map.of(items, item => (item.name, 0)), reports = 0
  var was_early_visit_missed = false, turns_to_lose = 0
  for round in 1..=60 {
    visits = planner.next_round()
    listed = names_in(visits)
    expect listed.size == min(limit, items.size) and Set.of(listed).size == listed.size
    expect visits.is_sorted_by(visit => (group_in_list(visit.reason), -visit.price))
    if reasons_in(visits).has(("0.0", :ahead_of_gap)) { was_early_visit_missed = true }
    if reasons_in(visits).has(("0.0", :at_max_gap)) and was_early_visit_missed { turns_to_lose = 1 }
    for item in items {
      waited = round - visited_at[item.name]
      gap = item.max_gap else Int.max_value()
      if visits.first_where(visit => visit.item.name == item.name) is some(visit) {
        listed_at[item.name] = round
        expect visit.item.waited == waited
        expect (visit.reason == :at_max_gap) == (waited == gap)
        expect (visit.reason == :overdue) == (waited > gap)
      }

      unlisted_for = round - max(listed_at[item.name], visited_at[item.name])
      expect unlisted_for / gap < 2
      if unlisted_for == gap {
        turns_to_lose -= 1
        expect turns_to_lose == 0
        expect visits.all(visit => visit.reason is :at_max_gap | :ahead_of_gap)
      }

      if item.name != "0.0" and (listed.has(item.name) or rng.chance(0.05)) {
        planner.report(item.name, Finding.all[rng.below(3)])
        visited_at[item.name] = round
        reports += 1
      }
    }

    expect planner.class_statuses().values().sum(class => class.reports) == reports
  }
}
