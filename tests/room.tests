// Gaps that could leave a visit for a request mustn't take them all.
import attention { Item, Planner }
import random
import ./fleets { named, numbered, play_without_breaks, pumps }

// Sets up with the first few of these gaps and x, which has none, and adds the rest before round 1.
fn planner_for(gaps: [Int], limit: Int, given: Int) -> Planner {
  items = numbered(gaps)
  var planner = Planner([pumps(items[..given] + named(["x"]))], limit)
  for item in items[given..] { planner.add(item, "pumps") }
  planner
}

fn is_served_within(edit planner: Planner, rounds: Int) -> Bool {
  planner.request("x")
  play_without_breaks(edit planner, rounds)
  not planner.item_statuses()["x"].is_requested
}

test "a request is served beside gaps that a simple timetable would fill" {
  set_time_limit(120s)
  (gaps, limit) = each(
    (List.filled(1, 7) + List.filled(6, 13), 1),
    (List.filled(1, 3) + List.filled(2, 5), 1),
    (List.filled(1, 7) + List.filled(6, 10), 1),
    (List.filled(22, 7) + List.filled(6, 13), 4),
  )

  var planner = planner_for(gaps, limit, given: each(gaps.size, 1))
  play_without_breaks(edit planner, 100)
  expect is_served_within(edit planner, 60)
  play_without_breaks(edit planner, 840)
}

test "gaps that leave no room are still accepted and kept" {
  var planner = planner_for([2, 3], 1, given: each(2, 1))
  play_without_breaks(edit planner, 100)
  expect not is_served_within(edit planner, 900)
}

// Gaps that would fill every round if they were all as short as the first. There's none unless
// setup accepts them beside a gap of 30.
fn gaps_with_room(edit rng: random.Rng, limit: Int) -> List<Int>? {
  shortest = rng.between(3, 7)
  gaps =
    List.filled_by(shortest * limit, i => shortest + if i == 0 { 0 } else { rng.below(shortest) })
  _ = Planner([pumps(numbered(gaps + [30]))], limit) catch _ { return none }
  gaps
}

test "a request is served wherever setup would accept one more gap of 30" (seed: Int) {
  set_time_limit(120s)
  var rng = random.new(seed)
  limit = rng.between(1, 2)
  gaps = gaps_with_room(edit rng, limit) else return
  var planner = planner_for(gaps, limit, given: rng.between(0, gaps.size))
  play_without_breaks(edit planner, rng.below(50))
  expect is_served_within(edit planner, 60)
}

// The waits might never allow another timetable, so these are fixed samples.
test "a request is served after changes in the middle of a run leave such gaps" {
  set_time_limit(120s)
  var rng = random.new(each(0..60))
  limit = rng.between(1, 2)
  gaps = gaps_with_room(edit rng, limit) else return
  var planner = planner_for(gaps.map(_ => gaps[0]), limit, given: gaps.size)
  expect not is_served_within(edit planner, rng.between(1, 50))
  for item in numbered(gaps) {
    planner.retire(item.name)
    planner.add(item, "pumps")
    play_without_breaks(edit planner, rng.below(2))
  }

  expect is_served_within(edit planner, 200)
}

test "a request is served though the timetable with room has to be joined at the right point" {
  set_time_limit(120s)
  (gaps, added_in) = each(
    ([12, 9, 7, 8, 11, 5, 15, 14].list(), 2),
    ([27, 12, 13, 16, 10, 11, 20, 7, 7, 18].list(), 95),
  )

  var planner = planner_for(gaps[..gaps.size - 1], 1, given: gaps.size - 1)
  play_without_breaks(edit planner, added_in)
  planner.add(Item { name: "new", max_gap: gaps.last() }, "pumps")
  expect is_served_within(edit planner, 200)
}

test "a request is served though the fleet changes in every round" (seed: Int) {
  set_time_limit(120s)
  var rng = random.new(seed)
  limit = rng.between(1, 2)
  gaps = gaps_with_room(edit rng, limit) else return
  var planner = planner_for(gaps, limit, given: gaps.size)
  planner.request("x")
  for round in 1..=60 {
    planner.add(Item { name: "new {round}" }, "pumps")
    play_without_breaks(edit planner, 1)
    planner.retire("new {round}")
  }

  expect not planner.item_statuses()["x"].is_requested
}
