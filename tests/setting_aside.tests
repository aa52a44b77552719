// Taking an item out of service, and bringing it back.
import attention { ItemStatus, Planner }
import ./fleets { named, play, pumps, with_gaps }

test "an item is left off the lists of its term, and then comes back by itself" {
  var planner = with_gaps([none, none, none])
  planner.set_aside("a", 2)
  for name in ["b", "c"] {
    expect play(edit planner) == [(name, :high_price)]
    expect planner.item_statuses()["a"].service == :aside_until(3)
  }

  [visit] = planner.next_round() else panic("one visit")
  expect visit.item is ItemStatus { name: "a", service: :in_service, waited: 3, .. }
}

test "a list holds all the items in service, if they're fewer than the limit" {
  var planner = with_gaps([none, none, none], limit: 3)
  planner.set_aside("a", 2)
  for names in ["b c", "b c", "a b c"] {
    expect play(edit planner).map(((name, _)) => name).join(" ") == names
  }
}

test "a report of an item that's aside counts as usual, and doesn't bring it back" {
  var planner = with_gaps([none, none])
  expect play(edit planner, missed: ["a"]) == [("a", :high_price)]
  planner.report("a", :left_bad)
  var unchanged = copy planner
  planner.set_aside("a")
  for _ in 2..=3 {
    expect play(edit planner) == [("b", :high_price)]
    _ = unchanged.next_round()
    unchanged.report("b", :good)
  }

  expect planner.item_statuses()["a"].waited == 2
  planner.report("a", :repaired)
  unchanged.report("a", :repaired)
  expect planner.class_statuses() == unchanged.class_statuses()
  expect planner.item_statuses()["a"].service == :aside
  for _ in 4..=5 { expect play(edit planner) == [("b", :high_price)] }

  planner.bring_back("a")
  expect planner.next_round()[0].item is ItemStatus { name: "a", waited: 3, .. }
}

test "a new term replaces the old one, and an item that's back after its gap is overdue" {
  var planner = with_gaps([3, none])
  planner.set_aside("a", each(some(2), some(9), none))
  planner.set_aside("a", 5)
  for _ in 1..=5 { expect play(edit planner) == [("b", :high_price)] }
  [visit] = planner.next_round() else panic("one visit")
  expect visit.item.name == "a" and visit.reason == :overdue and visit.item.waited == 6
}

test "an item that came due while aside ranks as though that visit was listed and missed" {
  var planner = with_gaps([2, 2])
  expect play(edit planner) == [("b", :ahead_of_gap)]
  planner.report("a", :good)
  term = each(some(1), none)
  planner.set_aside("a", term)
  expect play(edit planner, missed: ["b"]) == [("b", :high_price)]
  if term is none { planner.bring_back("a") }
  expect play(edit planner) == [("b", :at_max_gap)]
  expect play(edit planner) == [("a", :overdue)]
}

test "an item that's back by the time that it comes due has lost nothing" {
  var planner = with_gaps([2, 2])
  planner.set_aside("a", 1)
  expect play(edit planner, missed: ["b"]) == [("b", :ahead_of_gap)]
  expect play(edit planner) == [("a", :at_max_gap)]
}

test "an item's wait and its chance of being good run on while it's aside" {
  var planner = Planner([pumps(named(["a"]))], 1)
  planner.report("a", :good)
  var unchanged = copy planner
  planner.set_aside("a")
  for _ in 0..5 {
    expect planner.next_round().is_empty()
    expect planner.item_statuses()["a"]
      == ItemStatus { ..unchanged.next_round()[0].item, service: :aside }
  }
}

test "the longest terms don't overflow" {
  var planner = with_gaps([none])
  planner.set_aside("a", Int.max_value() - 1)
  expect planner.item_statuses()["a"].service == :aside_until(Int.max_value())
  planner.set_aside("a", Int.max_value())
  expect planner.item_statuses()["a"].service == :aside
}

test "a refused term changes nothing, and nor does bringing back an item in service" {
  var planner = with_gaps([none, none])
  planner.set_aside("a")
  before = planner.item_statuses()
  expect planner.set_aside("b", 0) fails :term_below_one("b")
  expect planner.set_aside("a", Int.min_value()) fails :term_below_one("a")
  expect planner.set_aside("c") fails :unknown_item("c")
  expect planner.bring_back("c") fails :unknown_item("c")
  planner.bring_back("b")
  expect planner.item_statuses() == before
  for _ in 1..=2 { expect play(edit planner) == [("b", :high_price)] }
}

test "a refusal names an unknown item first, and then a term below 1" {
  (name, words) =
    each(("z", "no item is named z"), ("a", "item a must be set aside for at least 1 round"))

  var planner = Planner([pumps(named(["a", "b"]))], 1)
  expect planner.set_aside(name, 0) fails refusal and "{refusal}" == words
}
