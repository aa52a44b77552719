// Dropping an item for good.
import attention { Planner }
import random
import ./fleets { play, pumps, with_gaps }

test "a retired item's name is unknown, and its class keeps what it learned" {
  var planner = with_gaps([none, none, none])
  for name in ["a", "b", "c", "a"] { expect play(edit planner) == [(name, :high_price)] }
  learned = planner.class_statuses()
  others = planner.item_statuses().filter((name, _) => name != "a")
  if each(false, true) { planner.set_aside("a", 1) }
  planner.retire("a")
  expect planner.report("a", :good) fails :unknown_item("a")
  expect planner.set_aside("a") fails :unknown_item("a")
  expect planner.bring_back("a") fails :unknown_item("a")
  expect planner.retire("a") fails :unknown_item("a")
  expect planner.class_statuses() == learned and learned["pumps"].reports == 4
  expect planner.item_statuses() == others
  for name in ["b", "c", "b"] { expect play(edit planner) == [(name, :high_price)] }
}

test "the items that are left keep their order in ties" {
  var planner = with_gaps([none, none, none, none])
  planner.retire("a")
  for name in ["b", "c", "d"] { expect play(edit planner) == [(name, :high_price)] }
}

test "a retired item's turns save another from going early" {
  var planner = with_gaps([2, 2, none])
  planner.retire("a")
  expect play(edit planner, missed: ["b"]) == [("b", :high_price)]
  expect play(edit planner) == [("b", :at_max_gap)]
}

test "no gap is broken as a crowded fleet is retired, down to nothing" (seed: Int) {
  var rng = random.new(seed)
  limit = rng.between(1, 3)
  var items = fleets.crowded(edit rng, limit)
  var planner = Planner([pumps(items)], limit)
  while not items.is_empty() {
    planner.retire(items.remove(rng.below(items.size)).name)
    for _ in 0..rng.below(8) {
      visits = play(edit planner)
      expect visits.size == min(limit, items.size)
      expect visits.all(((name, _)) => items.any(item => item.name == name))
      statuses = planner.item_statuses()
      expect items.all(item => item.max_gap is some(gap) and statuses[item.name].waited < gap)
    }
  }
}
