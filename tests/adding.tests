// Adding an item while the planner runs.
import attention { Item, Planner }
import random
import ./fleets { fans, named, numbered, play, pumps, with_gaps }

fn add(edit planner: Planner, name: Str, max_gap: Int? = none) {
  planner.add(Item { name, max_gap }, "pumps")
}

test "an item starts as never visited, even under a retired name" {
  var planner = with_gaps([none, none, none])
  for name in ["a", "b", "c", "a"] { expect play(edit planner) == [(name, :high_price)] }
  learned = planner.class_statuses()["pumps"]
  planner.retire("a")
  add(edit planner, "a")
  expect planner.class_statuses()["pumps"] == learned

  status = planner.item_statuses()["a"]
  expect status.waited == 0
  expect status.chance_good
    == learned.rates.recovery / (learned.rates.decay + learned.rates.recovery)
  planner.report("a", :good)
  expect planner.class_statuses()["pumps"].rates == learned.rates
  for name in ["b", "c", "a"] { expect play(edit planner) == [(name, :high_price)] }
}

test "an added item counts as given last" {
  var planner = with_gaps([none, none])
  planner.retire("a")
  add(edit planner, "c")
  for name in ["b", "c"] { expect play(edit planner) == [(name, :high_price)] }
  planner.retire("b")
  planner.set_aside("c")
  expect planner.next_round().is_empty()
}

test "an added item joins the class that's named, and its first gap counts from that round" {
  var planner = Planner([fans(named(["a"])), pumps([], worth: 0.0)], 1)
  for _ in 1..=10 { _ = play(edit planner) }
  add(edit planner, "b", 3)
  expect planner.item_statuses()["b"].class == "pumps"
  for _ in 11..=12 { expect play(edit planner) == [("a", :high_price)] }
  expect play(edit planner) == [("b", :at_max_gap)]
}

test "an item keeps its room while it's aside, and gives it up when it's retired" {
  var planner = with_gaps([2, 2])
  expect play(edit planner) == [("b", :ahead_of_gap)]
  expect play(edit planner) == [("a", :at_max_gap)]
  expect add(edit planner, "c", 10) fails :gaps_exceed_limit(needed) and needed == 1.1
  planner.set_aside("b")
  expect add(edit planner, "c", 10) fails :gaps_exceed_limit(still) and still == 1.1
  planner.retire("b")
  add(edit planner, "d", 2)

  [early] = planner.next_round() else panic("one visit")
  expect early.reason == :ahead_of_gap and early.item.waited == 1
  planner.report(early.item.name, :good)
  other = if early.item.name == "a" { "d" } else { "a" }
  for _ in 0..10 {
    expect play(edit planner) == [(other, :at_max_gap)]
    expect play(edit planner) == [(early.item.name, :at_max_gap)]
  }
}

test "a malformed item is refused, and changes nothing" {
  var planner = with_gaps([none, none])
  planner.set_aside("a")
  before = planner.item_statuses()
  expect add(edit planner, "a") fails :name_in_use("a")
  expect planner.add(Item { name: "c" }, "fans") fails :unknown_class("fans")
  expect add(edit planner, "c", each(0, Int.min_value())) fails :gap_below_one("c")
  expect planner.retire("c") fails :unknown_item("c")
  expect planner.item_statuses() == before
  for _ in 1..=2 { expect play(edit planner) == [("b", :high_price)] }
}

test "a refusal names an unknown class first, then a name in use, and then a gap below 1" {
  (name, class, words) = each(
    ("a", "fans", "no class is named fans"),
    ("a", "pumps", "an item is already named a"),
    ("x", "pumps", "the maximum gap of item x must be at least 1"),
  )

  var planner = Planner([pumps(named(["a", "b"]))], 1)
  expect planner.add(Item { name, max_gap: 0 }, class) fails refusal and "{refusal}" == words
}

test "a gap that setup would refuse is refused for the same reason" {
  var planner = with_gaps([2, 3])
  expect add(edit planner, "c", 12) fails :gaps_collide
  expect add(edit planner, "c", 1000) fails :gaps_too_tight
  expect add(edit planner, "c") succeeds
}

test "gaps are refused in the same words at setup and when the last is added" {
  (gaps, words) = each(
    ([2, 2, 4], "the gaps need 1.25 visits a round, which is over the limit"),
    ([2, 3, 12], "no order of visits can meet the gaps: lengthen some, or raise the limit"),
    ([2, 3, 1000], "no way was found to meet the gaps: lengthen some, or raise the limit"),
  )

  items = numbered(gaps)
  expect Planner([pumps(items)], 1) fails at_setup and "{at_setup}" == words
  var planner = Planner([pumps(items[..2])], 1)
  expect planner.add(items[2], "pumps") fails when_added and "{when_added}" == words
}

test "a gap is refused for now if the waits that have begun leave it no room" {
  var planner = with_gaps([none, none, 4, 4, 4], limit: 2)
  for _ in 1..=2 { _ = planner.next_round() }

  // The next two rounds have four visits, and c, d and e need three of them.
  expect add(edit planner, "f", 1) fails :no_room_now
  for _ in 3..=4 { _ = play(edit planner) }
  expect add(edit planner, "f", 1) succeeds
}

test "a short gap is refused for a while before many long ones run out together" {
  others = fans(List.filled_by(8, i => Item { name: "fan {i}" }))
  var planner = Planner([pumps(numbered(List.filled(55, 30)), worth: 0.0), others], 4)
  for _ in 1..=14 { _ = play(edit planner) }
  for round in 15..=24 {
    _ = play(edit planner)
    var trial = copy planner
    if round is 15 | 24 {
      expect add(edit trial, "new", 7) succeeds
    } else {
      expect add(edit trial, "new", 7) fails refusal
        and "{refusal}" == "no room was found for the gap just now: try again in a later round"
    }
  }
}

test "a new gap doesn't take the last visit that would make up for a missed one" {
  var planner = with_gaps([3, 3, 3, 3], limit: 2)
  for _ in 1..=2 { _ = play(edit planner, missed: ["a", "b", "c", "d"]) }
  for name in ["b", "d"] { planner.retire(name) }

  // Both a and c reach their gaps in the next round, though only a has a visit booked in it.
  expect add(edit planner, "e", 1) fails :no_room_now
  planner.report("c", :good)
  expect add(edit planner, "e", 1) succeeds
}

test "the room of several long gaps can go to one short one" {
  var planner = with_gaps([4, 4, 4, 4])
  for _ in 0..each(0..8) { _ = play(edit planner) }
  for name in ["a", "b", "c"] { planner.retire(name) }
  expect add(edit planner, "e", 2) succeeds
}

test "the longest gap can be added, under any limit" {
  limit = each(1, Int.max_value())
  var planner = with_gaps([2], limit)
  _ = play(edit planner)
  add(edit planner, "b", Int.max_value())
  for _ in 0..5 { expect play(edit planner).size == min(limit, 2) }
  planner.retire("a")
  expect play(edit planner) == [("b", :high_price)]
}

// Replaces an item now and then by one whose gap is no shorter, before or after a round's reports.
fn expect_replaceable(take items: List<Item>, limit: Int, edit rng: random.Rng) {
  var planner = Planner([pumps(items)], limit)
  chance_of_miss = if rng.chance(0.5) { 0.0 } else { 0.3 }
  for round in 1..=30 {
    visits = planner.next_round()
    change_at = rng.below(2 * visits.size + 1)
    for at in 0..=visits.size {
      if at == change_at {
        edit item = items[rng.below(items.size)]
        planner.retire(item.name)
        item = Item {
          name: "new {round}",
          max_gap: item.max_gap.map(gap => gap + rng.below(8) / 7 * round),
        }

        expect planner.add(item, "pumps") succeeds
      }

      name = visits.get(at)?.item.name else break
      if items.any(item => item.name == name) and not rng.chance(chance_of_miss) {
        planner.report(name, :good)
      }
    }

    statuses = planner.item_statuses()
    if chance_of_miss == 0.0 {
      expect items.all(item => item.max_gap is some(gap) and statuses[item.name].waited < gap)
    }
  }
}

test "a replacement always fits, however crowded the gaps are" (seed: Int) {
  var rng = random.new(seed)
  limit = rng.between(1, 3)
  expect_replaceable(fleets.crowded(edit rng, limit), limit, edit rng)
}

test "a replacement fits where only an irregular order meets the gaps" {
  var rng = random.new(each(0..20))
  expect_replaceable([3, 4, 5, 8].map(gap => Item { name: "{gap}", max_gap: gap }), 1, edit rng)
}

test "several items can be retired together, and then replaced in any order" {
  var planner = with_gaps([3, 4, 5, 8])
  for _ in 0..each(0..10) { _ = play(edit planner) }
  for name in ["a", "d"] { planner.retire(name) }
  for gap in each([3, 8], [8, 3]) { expect add(edit planner, "{gap}", gap) succeeds }
}
