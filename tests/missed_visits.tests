// Who gets a visit when missed ones leave a round with too few, and what that can cost.
import attention { Finding, Planner }
import random
import ./fleets { play, pumps, with_gaps }

test "an item at its gap goes before one with time left, which then waits for room" {
  var planner = with_gaps([2, 6, 8])
  expect play(edit planner) == [("a", :high_price)]
  expect play(edit planner, missed: ["a"]) == [("a", :ahead_of_gap)]
  expect play(edit planner) == [("a", :at_max_gap)]

  // c has been due since the last round, but it has four rounds left, and a has one.
  expect play(edit planner) == [("a", :ahead_of_gap)]
  expect play(edit planner) == [("b", :ahead_of_gap)]
  expect play(edit planner) == [("a", :at_max_gap)]
  expect play(edit planner) == [("c", :ahead_of_gap)]
}

test "an item that's crowded out of its early visit is listed at its gap" {
  var planner = with_gaps([3, 3])
  expect play(edit planner) == [("a", :high_price)]
  expect play(edit planner, missed: ["b"]) == [("b", :ahead_of_gap)]
  expect play(edit planner) == [("b", :at_max_gap)]
  expect play(edit planner) == [("a", :at_max_gap)]
}

test "items at their gaps take all of a round's visits before an early one gets any" {
  var planner = with_gaps([2, 2, 2, 4], limit: 2)
  expect play(edit planner) == [("b", :ahead_of_gap), ("a", :high_price)]
  expect play(edit planner, missed: ["a", "c"]) == [("c", :at_max_gap), ("a", :ahead_of_gap)]
  expect play(edit planner) == [("a", :at_max_gap), ("b", :at_max_gap)]
  expect play(edit planner) == [("d", :at_max_gap), ("a", :ahead_of_gap)]
}

test "an early visit that was crowded out goes before an overdue item" {
  var planner = with_gaps([3, 6, 7])
  expect play(edit planner) == [("a", :high_price)]
  expect play(edit planner) == [("b", :high_price)]
  expect play(edit planner, missed: ["a"]) == [("a", :ahead_of_gap)]
  expect play(edit planner, missed: ["a"]) == [("a", :at_max_gap)]
  expect play(edit planner, missed: ["a"]) == [("c", :ahead_of_gap)]
  expect play(edit planner, missed: ["a"]) == [("a", :overdue)]
}

test "of two items at their gaps, the one that hasn't had its chance goes first" {
  var planner = with_gaps([2, 3])
  expect play(edit planner) == [("a", :high_price)]
  expect play(edit planner, missed: ["a"]) == [("a", :ahead_of_gap)]
  expect play(edit planner) == [("b", :at_max_gap)]
  expect play(edit planner) == [("a", :overdue)]
}

test "with nothing missed, each item is listed as soon as it's due" {
  var planner = with_gaps([2, 4])
  expect play(edit planner) == [("a", :high_price)]
  expect play(edit planner) == [("a", :ahead_of_gap)]
  expect play(edit planner) == [("b", :ahead_of_gap)]
  expect play(edit planner) == [("a", :at_max_gap)]
  expect play(edit planner) == [("b", :high_price)]
  expect play(edit planner) == [("a", :at_max_gap)]
}

test "a missed visit can cost another item its gap, in place of its own, and then no more" {
  var planner = with_gaps([3, 4, 4])
  for _ in 1..=6 { _ = play(edit planner) }
  expect play(edit planner, missed: ["b"]) == [("b", :ahead_of_gap)]
  expect play(edit planner) == [("b", :at_max_gap)]
  expect play(edit planner) == [("c", :at_max_gap)]
  expect planner.item_statuses()["a"].waited == 3

  later = List.filled_by(50, _ => play(edit planner)[0])
  expect later.filter(((_, reason)) => reason == :overdue) == [("a", :overdue)]
}

test "items at their gaps go first, and no more gaps break than visits are missed" (seed: Int) {
  var rng = random.new(seed)
  limit = rng.between(1, 3)
  items = fleets.crowded(edit rng, limit)
  class = pumps(items, worth: F64(rng.below(2)))
  most_missed = [0, 1, 2, Int.max_value()][rng.below(4)]
  var planner = Planner([class], limit), missed = 0, broken = 0
  var visited_at = List.filled(items.size, 0)
  for round in 1..=80 {
    visits = planner.next_round()
    for at, item in items {
      is_at_gap = round - visited_at[at] == item.max_gap
      is_listed = visits.any(visit => visit.item.name == item.name)
      if is_at_gap and not is_listed { expect visits.all(visit => visit.reason == :at_max_gap) }

      is_missed = is_listed and missed < most_missed and rng.chance(0.1)
      if is_missed { missed += 1 }
      if not is_missed and (is_listed or rng.chance(0.01)) {
        planner.report(item.name, Finding.all[rng.below(3)])
        visited_at[at] = round
      } else if is_at_gap {
        broken += 1
      }
    }

    expect broken <= missed
  }
}
