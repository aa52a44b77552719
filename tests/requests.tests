// Asking for a visit to a named item.
import attention { Item, Planner }
import ./fleets { play, with_gaps }

fn requested(planner: Planner) -> List<Text> {
  planner.item_statuses().values().filter(item => item.is_requested).map(item => item.name)
}

test "a request stands until its item's next report, whatever that finds" {
  var planner = with_gaps([none, none])
  planner.request("b")
  for _ in 0..each(0, 3) { _ = planner.next_round() }
  planner.report("a", :good)
  expect requested(planner) == ["b"]
  planner.report("b", each(attention.Finding.all))
  expect requested(planner).is_empty()
}

test "a request outlasts an earlier report in its round, and a refused one" {
  var planner = with_gaps([none])
  _ = play(edit planner)
  planner.request("a")
  expect planner.report("a", :good) fails :already_reported("a")
  expect requested(planner) == ["a"]
}

test "retiring an item ends its request, and an unknown name is refused" {
  var planner = with_gaps([none, none])
  planner.request("b")
  planner.retire("b")
  planner.add(Item { name: "b" }, "pumps")
  expect planner.request("z") fails :unknown_item("z")
  expect requested(planner).is_empty()
  expect play(edit planner) == [("a", :high_price)]
}
