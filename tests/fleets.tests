// The fleets that the tests set up, and the ways in which they play and read a round.
import attention { Class, Item, Planner, Reason, Visit }
import random
import /gaps/packing
import /gaps/timetable { Gap }

pub fn pumps(items: [Item], worth: F64 = 1.0) -> Class {
  Class { name: "pumps", purpose: :repair, items, worth }
}

pub fn fans(items: [Item]) -> Class { Class { ..pumps(items), name: "fans" } }

// Items with no gaps.
pub fn named(names: [Str]) -> List<Item> { names.map(name => Item { name }) }

// Items with these gaps, named by their positions.
pub fn numbered(gaps: [Int]) -> List<Item> {
  List.filled_by(gaps.size, i => Item { name: "{i}", max_gap: gaps[i] })
}

// Items whose gaps leave few of the limit's visits to spare.
pub fn crowded(edit rng: random.Rng, limit: Int) -> List<Item> {
  longest = 1 << rng.between(2, 4)
  var gaps = List<Gap?>()
  for _ in 0..8 * limit {
    gaps.push(rng.between(1, longest))
    if packing.pack(gaps, limit) is none { _ = gaps.pop() }
  }

  List.filled_by(gaps.size, i => Item { name: "{i}", max_gap: gaps[i] })
}

// Items named a, b, c and so on, whose prices are always 0.
pub fn with_gaps(gaps: [Int?], limit: Int = 1) -> Planner {
  items = List.filled_by(gaps.size, i => Item { name: "abcdefgh"[i..i + 1], max_gap: gaps[i] })
  Planner([pumps(items, worth: 0.0)], limit)
}

// Plans a round, and makes all of its visits but the missed ones.
pub fn play(edit planner: Planner, missed: [Str] = []) -> List<(Text, Reason)> {
  visits = planner.next_round()
  for visit in visits {
    if not missed.has(visit.item.name) { planner.report(visit.item.name, :good) }
  }

  reasons_in(visits)
}

pub fn play_without_breaks(edit planner: Planner, rounds: Int) {
  for _ in 0..rounds {
    visits = play(edit planner)
    expect not visits.is_empty() and visits.all(((_, reason)) => reason != :overdue)
  }
}

pub fn names_in(visits: [Visit]) -> List<Text> { visits.map(visit => visit.item.name) }

pub fn reasons_in(visits: [Visit]) -> List<(Text, Reason)> {
  visits.map(visit => (visit.item.name, visit.reason))
}

// A list is in order of these groups. Items that are past their gaps share the first with those
// that are at them, so that the price decides between the two.
pub table group_in_list(reason: Reason) -> Int {
  :overdue or :at_max_gap => 1
  :ahead_of_gap           => 2
  :requested              => 3
  :high_price             => 4
}
