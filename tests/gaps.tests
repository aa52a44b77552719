// Which gaps setup accepts, and how they're kept when every listed visit is made.
import attention { Planner }
import ./fleets { fans, named, numbered, play, play_without_breaks, pumps }

test "setup refuses gaps that the limit can't meet" {
  expect Planner([pumps(numbered([5, each(0, -1)]), worth: 0.0)], 1) fails :gap_below_one("1")
  expect Planner([pumps(numbered([1, 2, 2, 4]), worth: 0.0)], 2) fails :gaps_exceed_limit(needed)
    and needed == 2.25
  expect Planner([pumps(numbered([2, 3, 12]), worth: 0.0)], 1) fails :gaps_collide
  expect Planner([pumps(numbered([2, 3, 1000]), worth: 0.0)], 1) fails :gaps_too_tight
}

test "setup accepts gaps that fill the limit exactly, and the longest gap" {
  expect Planner([pumps(numbered(List.filled(30, 10)), worth: 0.0)], 3) succeeds
  var planner = Planner([pumps(numbered([Int.max_value(), 2]), worth: 0.0)], 1)
  for _ in 0..5 { expect play(edit planner).size == 1 }
}

test "an item at its maximum gap goes first, however low its price" {
  var planner = Planner([fans(named(["a", "b"])), pumps(numbered([3]), worth: 0.0)], 2)
  for round in 1..=9 {
    [first, second] = play(edit planner) else panic("two visits")
    expect (first == ("0", :at_max_gap)) == (round % 3 == 0)
    expect second.0 != "0" and second.1 == :high_price
  }
}

test "of two items that would reach their gaps together, one goes early" {
  var planner = Planner([fans(named(["a"])), pumps(numbered([4, 4]), worth: 0.0)], 1)
  expect play(edit planner) == [("a", :high_price)]
  expect play(edit planner) == [("a", :high_price)]
  expect play(edit planner) == [("1", :ahead_of_gap)]
  expect play(edit planner) == [("0", :at_max_gap)]
}

test "gaps that only an irregular order can meet are kept" {
  var planner = Planner([fans(named(["a"])), pumps(numbered([3, 4, 5, 8]), worth: 0.0)], 1)
  play_without_breaks(edit planner, 200)
  expect planner.item_statuses().all((name, item) => name == "a" or item.waited < 8)
}

test "a few short gaps are accepted beside many long ones, and all are kept" {
  // These need 74% of the visits.
  gaps = [3, 5, 5].list() + List.filled(20, 2000)
  var planner = Planner([fans(named(["a"])), pumps(numbered(gaps), worth: 0.0)], 1)
  play_without_breaks(edit planner, 4500)
  statuses = planner.item_statuses()
  for item, gap in gaps { expect statuses["{item}"].waited < gap }
}
