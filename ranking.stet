// Chooses a round's list from what's known of each item.

pub type Price = F64 where it >= 0.0

pub data Candidate {
  // The item has waited for its maximum gap, or longer.
  is_at_gap: Bool,
  // A gap, its own or another item's, depends on this item being listed now.
  is_booked: Bool,
  price: Price,
  waited: Int,
}

// Items at their gap come first, then the other booked ones, and then the rest. Within each of
// those, a higher price comes first, and then a longer wait.
fn comes_before(a: Candidate, b: Candidate) -> Bool {
  if tier(a) != tier(b) { return tier(a) < tier(b) }
  if a.price != b.price { return a.price > b.price }
  a.waited > b.waited
}

fn tier(candidate: Candidate) -> Int {
  if candidate.is_at_gap { 0 } else if candidate.is_booked { 1 } else { 2 }
}

// Returns the positions of the chosen candidates, in the order that they should be visited.
pub fn choose(candidates: [Candidate], limit: Int) -> List<Int> {
  require candidates.count(candidate => candidate.is_booked) <= limit

  var chosen = List<Int>()
  var unbooked_room = limit - candidates.count(candidate => candidate.is_booked)
  for position in candidates.sorted_indexes(comes_before) {
    if candidates[position].is_booked {
      chosen.push(position)
    } else if unbooked_room > 0 {
      chosen.push(position)
      unbooked_room -= 1
    }
  }

  chosen
}
