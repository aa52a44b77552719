import attention { Item }
import random
import /gaps/packing
import /gaps/timetable { Gap }

// Items whose gaps leave few of the limit's visits to spare.
pub fn crowded(edit rng: random.Rng, limit: Int) -> List<Item> {
  longest = 1 << rng.between(2, 4)
  var gaps = List<Gap?>()
  for _ in 0..8 * limit {
    gaps.push(rng.between(1, longest))
    if packing.pack(gaps, limit) is none { _ = gaps.pop() }
  }

  List.filled_by(gaps.size, i => Item { name: "{i}", max_gap: gaps[i] })
}
