// Asking for a visit to a named item.
import attention { Finding, Item, ItemStatus, Planner }
import ./fleets { fans, named, play, pumps, with_gaps }

fn requested(planner: Planner) -> List<Text> {
  planner.item_statuses().values().filter(item => item.is_requested).map(item => item.name)
}

test "a requested item is on the next list, and then takes its turn as usual" {
  var planner = with_gaps([none, none, none])
  planner.request("c")
  expect play(edit planner) == [("c", :requested)]
  for name in ["a", "b", "c"] { expect play(edit planner) == [(name, :high_price)] }
}

test "a request takes the last visit's place, and comes before the priced ones" {
  var planner = with_gaps([none, none, none, none], limit: 2)
  planner.request("d")
  expect play(edit planner) == [("d", :requested), ("a", :high_price)]
  expect play(edit planner) == [("b", :high_price), ("c", :high_price)]
}

test "requests are served in order, and asking again changes nothing" {
  var planner = with_gaps([none, none, none, none], limit: 2)
  for name in ["d", "c", "b", "d"] { planner.request(name) }
  expect play(edit planner) == [("d", :requested), ("c", :requested)]
  expect play(edit planner) == [("b", :requested), ("a", :high_price)]
}

test "a requested visit that's missed is listed again" {
  var planner = with_gaps([none, none, none])
  planner.request("c")
  expect play(edit planner, missed: ["c"]) == [("c", :requested)]
  expect requested(planner) == ["c"]
  [visit] = planner.next_round() else panic("one visit")
  expect visit.reason == :requested and visit.item is ItemStatus { name: "c", waited: 2, .. }
  planner.report("c", :left_bad)
  expect requested(planner).is_empty()
  expect play(edit planner) == [("a", :high_price)]
}

test "a report ends a request, though its item wasn't listed" {
  var planner = with_gaps([none, none, none])
  expect play(edit planner) == [("a", :high_price)]
  for name in ["c", "a"] { planner.request(name) }
  planner.report("c", :good)
  [visit] = planner.next_round() else panic("one visit")
  expect visit.reason == :requested and visit.item is ItemStatus { name: "a", waited: 1, .. }
  planner.report("a", :good)
  expect play(edit planner) == [("b", :high_price)]
}

test "a requested item that's listed for its gap keeps that reason" {
  var planner = with_gaps([1, none, none], limit: 2)
  planner.request("a")
  expect play(edit planner) == [("a", :at_max_gap), ("b", :high_price)]
  expect requested(planner).is_empty()
}

test "a request is no observation, and is served whatever the prices" {
  var planner = Planner([fans(named(["a"])), pumps(named(["b"]), worth: 0.0)], 1)
  before = planner
  planner.request("b")
  expect planner.class_statuses() == before.class_statuses()
  for name, was in before.item_statuses() {
    expect planner.item_statuses()[name] == ItemStatus { ..was, is_requested: name == "b" }
  }

  [visit] = planner.next_round() else panic("one visit")
  expect visit.item.name == "b" and visit.reason == :requested and visit.price == 0.0
  planner.report("b", :good)
  expect play(edit planner) == [("a", :high_price)]
}

test "a request waits for an item at its gap, and for a first early visit" {
  var planner = with_gaps([2, 4, none])
  expect play(edit planner) == [("a", :high_price)]
  planner.request("c")
  expect play(edit planner) == [("a", :ahead_of_gap)]
  expect play(edit planner) == [("b", :ahead_of_gap)]
  expect play(edit planner) == [("a", :at_max_gap)]
  expect play(edit planner) == [("c", :requested)]
}

// With these visits missed, a is overdue in the next round.
fn with_a_overdue(limit: Int) -> Planner {
  var planner = with_gaps([2, none, none, none], limit)
  for _ in 1..=2 { _ = planner.next_round() }
  planner
}

test "a request waits for an overdue item, if there's no priced visit to take" {
  var planner = with_a_overdue(limit: 2)
  planner.request("d")
  var with_one = copy planner
  expect play(edit with_one) == [("a", :overdue), ("d", :requested)]
  planner.request("c")
  expect play(edit planner) == [("a", :overdue), ("d", :requested)]
  expect play(edit planner) == [("c", :requested), ("b", :high_price)]
}

test "a requested item that would be listed as overdue keeps that visit from an older request" {
  var planner = with_a_overdue(limit: 1)
  for name in ["d", "a"] { planner.request(name) }
  expect play(edit planner) == [("a", :overdue)]
  expect play(edit planner) == [("d", :requested)]
}

test "a request doesn't put one overdue item ahead of another" {
  var planner = with_gaps([2, 3])
  for _ in 1..=3 { _ = planner.next_round() }
  var unasked = copy planner
  expect play(edit unasked) == [("a", :overdue)]
  planner.request("b")
  expect play(edit planner) == [("a", :overdue)]
}

test "a request waits for an item whose early visit was missed, or that came due while aside" {
  var planner = with_gaps([2, 4, 8, none])
  if each(false, true) {
    planner.set_aside("b", 1)
    _ = planner.next_round()
  } else {
    expect play(edit planner, missed: ["b"]) == [("b", :ahead_of_gap)]
  }

  planner.request("d")
  expect play(edit planner) == [("a", :at_max_gap)]
  expect play(edit planner) == [("b", :ahead_of_gap)]
  later = List.filled_by(57, _ => play(edit planner)[0])
  expect later.has(("d", :requested)) and later.all(((_, reason)) => reason != :overdue)
}

test "a request for an unreachable item holds up newer ones, but not an overdue item" {
  var planner = with_gaps([5, none, none])
  planner.request("b")
  for _ in 1..=4 {
    expect play(edit planner, missed: ["b"]) == [("b", :requested)]
  }

  expect play(edit planner, missed: ["a"]) == [("a", :at_max_gap)]
  planner.request("c")
  expect play(edit planner) == [("a", :overdue)]
  expect play(edit planner, missed: ["b"]) == [("b", :requested)]
  planner.set_aside("b")
  expect play(edit planner) == [("c", :requested)]
}

test "a request stands for as long as the gaps need every visit" {
  var planner = with_gaps([1, none])
  planner.request("b")
  for _ in 0..20 { expect play(edit planner) == [("a", :at_max_gap)] }
  planner.retire("a")
  expect play(edit planner) == [("b", :requested)]
}

test "a request waits while its item is aside, and keeps its place in the order" {
  var planner = with_gaps([none, none, none, none])
  for name in ["d", "c", "b"] { planner.request(name) }
  planner.set_aside("d", 1)
  for name in ["c", "d", "b"] { expect play(edit planner) == [(name, :requested)] }
}

test "a request stands until its item's next report, whatever that finds" {
  var planner = with_gaps([none, none])
  planner.request("b")
  for _ in 0..each(0, 3) { _ = planner.next_round() }
  planner.report("a", :good)
  expect requested(planner) == ["b"]
  planner.report("b", each(Finding.all))
  expect requested(planner).is_empty()
}

test "a request outlasts an earlier report in its round, and a refused one" {
  var planner = with_gaps([none])
  _ = play(edit planner)
  planner.request("a")
  expect planner.report("a", :good) fails :already_reported("a")
  expect requested(planner) == ["a"]
}

test "retiring an item ends its request, and an unknown name is refused" {
  var planner = with_gaps([none, none])
  planner.request("b")
  planner.retire("b")
  planner.add(Item { name: "b" }, "pumps")
  expect planner.request("z") fails :unknown_item("z")
  expect requested(planner).is_empty()
  expect play(edit planner) == [("a", :high_price)]
}

test "a report that ends a request teaches nothing, but otherwise counts as usual" {
  items = named(["a", "b"])
  var planner = Planner([pumps(items)], 1)
  for item in items { planner.report(item.name, :good) }
  before = planner.class_statuses()["pumps"].rates
  planner.request("a")
  expect play(edit planner, missed: ["a"]) == [("a", :requested)]
  planner.report("a", :repaired)
  after = planner.class_statuses()["pumps"]
  expect after.rates == before and after.reports == 3 and requested(planner).is_empty()
  status = planner.item_statuses()["a"]
  expect status.waited == 0 and status.chance_good == 1.0

  expect play(edit planner, missed: ["b"]) == [("b", :high_price)]
  planner.report("b", :repaired)
  expect planner.class_statuses()["pumps"].rates.decay > before.decay
}

test "a report of an item that's aside ends its request too, and teaches nothing" {
  var planner = Planner([pumps(named(["a", "b"]))], 1)
  planner.report("a", :good)
  planner.request("a")
  planner.set_aside("a")
  for _ in 1..=2 {
    expect play(edit planner, missed: ["b"]) == [("b", :high_price)]
  }

  planner.report("a", :left_bad)
  expect requested(planner).is_empty()

  item = planner.item_statuses()["a"]
  expect item.service == :aside and item.waited == 0 and item.chance_good == 0.0
  class = planner.class_statuses()["pumps"]
  expect class.reports == 2
  expect class.rates.decay.is_near(0.1, 1e-6) and class.rates.recovery.is_near(0.1, 1e-6)
}
