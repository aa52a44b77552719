// Chooses a round's list from what's known of each item.

pub type Price = F64 where it >= 0.0

pub data Candidate {
  // The item has waited for its maximum gap, or longer.
  is_at_gap: Bool,
  // A gap, its own or another item's, depends on this item being listed now.
  is_booked: Bool,
  price: Price,
  waited: Int,
}

// Items at their gap come first, then the other booked ones, and then the rest. Within each of
// those, a higher price comes first, and then a longer wait.
fn comes_before(a: Candidate, b: Candidate) -> Bool {
  if tier(a) != tier(b) { return tier(a) < tier(b) }
  if a.price != b.price { return a.price > b.price }
  a.waited > b.waited
}

fn tier(candidate: Candidate) -> Int {
  if candidate.is_at_gap { 0 } else if candidate.is_booked { 1 } else { 2 }
}

// Whether it would be wrong to put `a` behind `b`.
pub spec fn outranks(a: Candidate, b: Candidate) -> Bool {
  if a.is_at_gap != b.is_at_gap { return a.is_at_gap }
  if not a.is_at_gap and a.is_booked != b.is_booked { return a.is_booked }
  a.price > b.price
}

// Returns the positions of the chosen candidates, in the order that they should be visited.
pub fn choose(candidates: [Candidate], limit: Int) -> List<Int> {
  require candidates.count(candidate => candidate.is_booked) <= limit

  claim result.size == min(limit, candidates.size)
  claim result.all_distinct(position => position)
  claim every position in result { 0 <= position < candidates.size }
  claim every position, candidate in candidates {
    if candidate.is_booked { result.has(position) }
  }

  claim every later in 0..result.size {
    every earlier in 0..later {
      not outranks(candidates[result[later]], candidates[result[earlier]])
    }
  }

  // Only a booking can take the place of a candidate that outranks it.
  claim every position, candidate in candidates {
    every chosen in result {
      result.has(position)
        or candidates[chosen].is_booked
        or not outranks(candidate, candidates[chosen])
    }
  }

  ranked = candidates.sorted_indexes(comes_before)
  var unbooked_room = limit - candidates.count(candidate => candidate.is_booked)
  var listed = List<Int>()
  for rank, position in ranked {
    invariant unbooked_room >= 0
    invariant listed.size
        + unbooked_room
        + ranked[rank..].count(ahead => candidates[ahead].is_booked)
      == limit
    invariant listed.size <= rank and (unbooked_room == 0 or listed.size == rank)
    invariant every chosen in listed { ranked[..rank].has(chosen) }
    invariant listed.all_distinct(chosen => chosen)
    invariant every passed in ranked[..rank] {
      listed.has(passed) or (unbooked_room == 0 and not candidates[passed].is_booked)
    }

    invariant every later in 0..listed.size {
      every earlier in 0..later {
        not outranks(candidates[listed[later]], candidates[listed[earlier]])
      }
    }

    invariant every passed in ranked[..rank] {
      every chosen in listed {
        listed.has(passed)
          or candidates[chosen].is_booked
          or not outranks(candidates[passed], candidates[chosen])
      }
    }

    // Without this step, the last invariant takes a long search.
    prove every chosen in listed { not outranks(candidates[position], candidates[chosen]) }
    if candidates[position].is_booked {
      listed.push(position)
    } else if unbooked_room > 0 {
      listed.push(position)
      unbooked_room -= 1
    }
  }

  listed
}
