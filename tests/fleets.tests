import attention { Class, Item, Planner, Reason }
import random
import /gaps/packing
import /gaps/timetable { Gap }

// Items whose gaps leave few of the limit's visits to spare.
pub fn crowded(edit rng: random.Rng, limit: Int) -> List<Item> {
  longest = 1 << rng.between(2, 4)
  var gaps = List<Gap?>()
  for _ in 0..8 * limit {
    gaps.push(rng.between(1, longest))
    if packing.pack(gaps, limit) is none { _ = gaps.pop() }
  }

  List.filled_by(gaps.size, i => Item { name: "{i}", max_gap: gaps[i] })
}

// Items named a, b, c and so on, whose prices are always 0.
pub fn with_gaps(gaps: [Int?], limit: Int = 1) -> Planner {
  items = List.filled_by(gaps.size, i => Item { name: "abcdefgh"[i..i + 1], max_gap: gaps[i] })
  Planner([Class { name: "pumps", purpose: :repair, items, worth: 0.0 }], limit)
}

// Plans a round, and makes all of its visits but the missed ones.
pub fn play(edit planner: Planner, missed: [Str] = []) -> List<(Text, Reason)> {
  visits = planner.next_round()
  for visit in visits {
    if not missed.has(visit.item.name) { planner.report(visit.item.name, :good) }
  }

  visits.map(visit => (visit.item.name, visit.reason))
}
