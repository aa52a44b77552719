// Chooses a round's list from what's known of each item.

pub type Price = F64 where it >= 0.0

// Why an item is on the list.
pub type Reason =
  // It's past its maximum gap, because a visit that was listed was never reported.
  | overdue
  | at_max_gap
  // It's short of its gap, but no later round is sure to have room for it in time.
  | ahead_of_gap
  // No gap needs this visit, and it has one of the highest prices.
  | high_price

pub data Candidate {
  // Why it would be listed, if it were.
  reason: Reason,
  // A gap, its own or another item's, depends on this item being listed now.
  is_booked: Bool,
  price: Price,
  waited: Int,
}

// Items at their gap come first, then those that are early for one, and then the rest. Within each
// of those, a higher price comes first, and then a longer wait.
fn comes_before(a: Candidate, b: Candidate) -> Bool {
  if tier(a) != tier(b) { return tier(a) < tier(b) }
  if a.price != b.price { return a.price > b.price }
  a.waited > b.waited
}

fn tier(candidate: Candidate) -> Int {
  match candidate.reason {
    :overdue | :at_max_gap => 0
    :ahead_of_gap => 1
    :high_price => 2
  }
}

// Whether it would be wrong to put the candidate at `first` behind the one at `second`.
pub spec fn outranks(candidates: [Candidate], first: Int, second: Int) -> Bool {
  a = candidates.get(first) else return false
  b = candidates.get(second) else return false
  if is_at_gap(a.reason) != is_at_gap(b.reason) { return is_at_gap(a.reason) }
  if not is_at_gap(a.reason) and a.reason != b.reason { return a.reason is :ahead_of_gap }
  if a.price != b.price { return a.price > b.price }
  if a.waited != b.waited { return a.waited > b.waited }
  first < second
}

spec fn is_at_gap(reason: Reason) -> Bool { reason is :overdue | :at_max_gap }

// Returns the positions of the chosen candidates, in the order that they should be visited.
pub fn choose(candidates: [Candidate], limit: Int) -> List<Int> {
  proved require candidates.count(candidate => candidate.is_booked) <= limit

  claim result.size == min(limit, candidates.size)
  claim result.all_distinct(position => position)
  claim every position in result { 0 <= position < candidates.size }
  claim every position, candidate in candidates {
    if candidate.is_booked { result.has(position) }
  }

  claim every later in 0..result.size {
    every earlier in 0..later { not outranks(candidates, result[later], result[earlier]) }
  }

  // Only a booking can take the place of a candidate that outranks it.
  claim every position in 0..candidates.size {
    every chosen in result {
      result.has(position)
        or candidates[chosen].is_booked
        or not outranks(candidates, position, chosen)
    }
  }

  ranked = candidates.sorted_indexes(comes_before)
  var unbooked_room = limit - candidates.count(candidate => candidate.is_booked)
  var listed = List<Int>()
  for rank, position in ranked {
    invariant unbooked_room >= 0
    invariant listed.size
        + unbooked_room
        + ranked[rank..].count(ahead => candidates[ahead].is_booked)
      == limit
    invariant listed.size <= rank and (unbooked_room == 0 or listed.size == rank)
    invariant every chosen in listed { ranked[..rank].has(chosen) }
    invariant listed.all_distinct(chosen => chosen)
    invariant every passed in ranked[..rank] {
      listed.has(passed) or (unbooked_room == 0 and not candidates[passed].is_booked)
    }

    invariant every later in 0..listed.size {
      every earlier in 0..later { not outranks(candidates, listed[later], listed[earlier]) }
    }

    invariant every passed in ranked[..rank] {
      every chosen in listed {
        listed.has(passed)
          or candidates[chosen].is_booked
          or not outranks(candidates, passed, chosen)
      }
    }

    // Without this step, the last invariant takes a long search.
    prove every chosen in listed { not outranks(candidates, position, chosen) }
    if candidates[position].is_booked {
      listed.push(position)
    } else if unbooked_room > 0 {
      listed.push(position)
      unbooked_room -= 1
    }
  }

  listed
}
