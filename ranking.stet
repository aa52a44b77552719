// Chooses a round's list from what's known of each item.

pub type Price = F64 where it >= 0.0

// Why an item is on the list.
pub type Reason =
  // It's past its maximum gap, because a visit that was listed was never reported.
  | overdue
  | at_max_gap
  // It's short of its gap, but no later round is sure to have room for it in time.
  | ahead_of_gap
  // No gap needs this visit, and it has one of the highest prices.
  | high_price

pub data Candidate {
  // Why it would be listed, if it were.
  reason: Reason,
  // The diary has kept one of this round's visits for it, and its next would be too late.
  is_booked: Bool,
  price: Price,
  waited: Int,
}

// Items at their gap come first, then those that are early for one, and then the rest. Within each
// of those, a higher price comes first, and then a longer wait.
fn comes_before(a: Candidate, b: Candidate) -> Bool {
  if tier(a) != tier(b) { return tier(a) < tier(b) }
  if a.price != b.price { return a.price > b.price }
  a.waited > b.waited
}

fn tier(candidate: Candidate) -> Int {
  match candidate.reason {
    :overdue | :at_max_gap => 0
    :ahead_of_gap => 1
    :high_price => 2
  }
}

// Whether it would be wrong to put the candidate at `first` behind the one at `second`.
pub spec fn outranks(candidates: [Candidate], first: Int, second: Int) -> Bool {
  a = candidates.get(first) else return false
  b = candidates.get(second) else return false
  if is_at_gap(a.reason) != is_at_gap(b.reason) { return is_at_gap(a.reason) }
  if not is_at_gap(a.reason) and a.reason != b.reason { return a.reason is :ahead_of_gap }
  if a.price != b.price { return a.price > b.price }
  if a.waited != b.waited { return a.waited > b.waited }
  first < second
}

spec fn is_at_gap(reason: Reason) -> Bool { reason is :overdue | :at_max_gap }

// Who gets a visit when there are too few, lowest first. A gap that can still be kept comes before
// one that's broken. Overdue items keep their turns among themselves, or one that can't be reached
// could shut the others out for ever.
fn precedence(candidate: Candidate) -> Int {
  match (candidate.reason, candidate.is_booked) {
    (:at_max_gap, true) | (:ahead_of_gap, true) => 0
    (:at_max_gap, false) => 1
    (:overdue, true) => 2
    else => 3
  }
}

fn is_chosen_before(a: Candidate, b: Candidate) -> Bool {
  if precedence(a) != precedence(b) { return precedence(a) < precedence(b) }
  comes_before(a, b)
}

// Whether a candidate has missed no visit, and its gap depends on this one.
pub spec fn is_promised(candidate: Candidate) -> Bool {
  candidate.is_booked and candidate.reason is :at_max_gap | :ahead_of_gap
}

// Returns the positions of the chosen candidates, in the order that they should be visited.
pub fn choose(candidates: [Candidate], limit: Int) -> List<Int> {
  proved require candidates.count(candidate => candidate.is_booked) <= limit

  claim result.size == min(limit, candidates.size)
  claim result.all_distinct(position => position)
  claim every position in result { 0 <= position < candidates.size }
  claim every position, candidate in candidates {
    if is_promised(candidate) { result.has(position) }
  }

  claim every later in 0..result.size {
    every earlier in 0..later { not outranks(candidates, result[later], result[earlier]) }
  }

  claim every position in 0..candidates.size {
    every chosen in result {
      result.has(position) or may_displace(candidates, chosen, position)
    }
  }

  ranked = candidates.sorted_indexes(is_chosen_before)
  prove ranked.count(position => candidates[position].is_booked) <= limit
  prove every rank, position in ranked {
    if is_promised(candidates[position]) { rank < limit }
  } by {
    prove every ahead in ranked[..rank + 1] { candidates[ahead].is_booked }
    prove ranked[..rank + 1].count(ahead => candidates[ahead].is_booked) == rank + 1
  }

  var listed = copy ranked.first_items(limit)

  // Without this step, the last claim takes a long search.
  prove every later in 0..ranked.size {
    every earlier in 0..later { may_displace(candidates, ranked[earlier], ranked[later]) }
  }

  listed.sort_with((a, b) => {
    comes_before(candidates[a], candidates[b])
      or (a < b and not comes_before(candidates[b], candidates[a]))
  })

  listed
}

// Whether the candidate at `chosen` may be listed while the one at `left_out` isn't.
pub spec fn may_displace(candidates: [Candidate], chosen: Int, left_out: Int) -> Bool {
  winner = candidates.get(chosen) else return false
  loser = candidates.get(left_out) else return false
  if is_promised(winner) { return true }
  if (winner.reason is :at_max_gap) != (loser.reason is :at_max_gap) {
    return winner.reason is :at_max_gap
  }

  if has_overdue_turn(winner) != has_overdue_turn(loser) { return has_overdue_turn(winner) }
  not outranks(candidates, left_out, chosen)
}

spec fn has_overdue_turn(candidate: Candidate) -> Bool {
  candidate.is_booked and candidate.reason is :overdue
}
