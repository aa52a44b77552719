// Chooses a round's list from what's known of each item.

part proofs/crowding

pub type Price = F64 where it >= 0.0

// Why an item is on the list.
pub type Reason =
  // It's past its maximum gap. Either a listed visit wasn't reported, or an item came due while it
  // was aside. That may have been this item or another.
  | overdue
  | at_max_gap
  // It's short of its gap, but no later round is sure to have room for it in time.
  | ahead_of_gap
  // No gap needs this visit, and a request for it stands.
  | requested
  // No gap needs this visit, and it has one of the highest prices.
  | high_price

pub data Candidate {
  // Why it would be listed, if it were.
  reason: Reason,
  // The diary has kept one of this round's visits for it, and its next would be too late.
  is_booked: Bool,
  // During this wait, it has already been listed for its gap, or it came due while aside.
  was_offered: Bool,
  // Early visits and requests are each listed lowest first. This is the last round in which a visit
  // keeps its gap, or if its reason is a request, that request's number. They share a field because
  // one more makes a large fleet's rounds about a quarter slower.
  queue_order: Int,
  price: Price,
  waited: Int,
}

// Items at or past their gap come first, then those that are early for one, then the requests, and
// then the rest. An older request comes first. Otherwise a higher price does, and then a longer
// wait.
fn comes_before(a: Candidate, b: Candidate) -> Bool {
  if tier(a) != tier(b) { return tier(a) < tier(b) }
  if a.reason is :requested { return a.queue_order < b.queue_order }
  has_better_case(a, b)
}

fn has_better_case(a: Candidate, b: Candidate) -> Bool {
  if a.price != b.price { return a.price > b.price }
  a.waited > b.waited
}

fn tier(candidate: Candidate) -> Int {
  match candidate.reason {
    :overdue | :at_max_gap => 0
    :ahead_of_gap => 1
    :requested => 2
    :high_price => 3
  }
}

// Whether it would be wrong to put the candidate at `first` behind the one at `second`.
pub spec fn outranks(candidates: [Candidate], first: Int, second: Int) -> Bool {
  a = candidates.get(first) else return false
  b = candidates.get(second) else return false
  if is_at_or_past_gap(a.reason) != is_at_or_past_gap(b.reason) {
    return is_at_or_past_gap(a.reason)
  }

  if not is_at_or_past_gap(a.reason) and a.reason != b.reason {
    return a.reason is :ahead_of_gap or b.reason is :high_price
  }

  if a.reason is :requested { return a.queue_order < b.queue_order }
  if a.price != b.price { return a.price > b.price }
  if a.waited != b.waited { return a.waited > b.waited }
  first < second
}

spec fn is_at_or_past_gap(reason: Reason) -> Bool { reason is :overdue | :at_max_gap }

// Who gets a visit when there are too few, from first to last. A gap that can still be kept comes
// before one that's broken, unless it has time left and has had its chance. Overdue items keep
// their turns among themselves, or one that can't be reached could shut the others out for ever.
type Need =
  | at_gap
  | at_gap_again
  | early
  | overdue_turn
  | overdue
  | early_again
  | requested
  | priced

fn need(candidate: Candidate) -> Need {
  match candidate.reason {
    :at_max_gap => if candidate.was_offered { :at_gap_again } else { :at_gap }
    :ahead_of_gap => if candidate.was_offered { :early_again } else { :early }
    :overdue => if candidate.is_booked { :overdue_turn } else { :overdue }
    :requested => :requested
    :high_price => :priced
  }
}

inline fn is_chosen_before(a: Candidate, b: Candidate) -> Bool {
  // This and `inline` only save time, since most of a large fleet is priced.
  if a.reason is :high_price and b.reason is :high_price { return has_better_case(a, b) }

  if need(a) != need(b) { return Int(need(a)) < Int(need(b)) }
  if need(a) is :requested { return a.queue_order < b.queue_order }
  if need(a) is :early and a.queue_order != b.queue_order { return a.queue_order < b.queue_order }
  has_better_case(a, b)
}

// Whether this round has a visit for a candidate, as its first chance to keep its gap.
pub spec fn is_promised(candidate: Candidate) -> Bool {
  candidate.is_booked
    and not candidate.was_offered
    and candidate.reason is :at_max_gap | :ahead_of_gap
}

// Whether a candidate came due in an earlier round, and a visit would still keep its gap.
pub spec fn is_behind(candidate: Candidate) -> Bool {
  not is_promised(candidate) and candidate.reason is :at_max_gap | :ahead_of_gap
}

// Has the requests count in the next choice. A candidate that has come due for its gap ranks as it
// would with no request.
pub fn apply_requests(edit candidates: [Candidate], requests: [Int?]) {
  proved require requests.size == candidates.size

  claim candidates.size == (old candidates).size
  claim every position, was in old candidates {
    now = candidates[position]
    if requests[position] is some(queue_order) and was.reason is :high_price {
      identical(now, Candidate { ..was, reason: :requested, queue_order })
    } else {
      identical(now, was)
    }
  }

  for position, edit candidate in candidates {
    queue_order = requests[position] else continue
    if candidate.reason is :high_price {
      candidate.reason = :requested
      candidate.queue_order = queue_order
    }
  }
}

// Returns the positions of the chosen candidates, in the order that they should be visited.
pub fn choose(candidates: [Candidate], limit: Int) -> List<Int> {
  proved require candidates.count(candidate => candidate.is_booked) <= limit

  claim result.size == min(limit, candidates.size)
  claim result.all_distinct(position => position)
  claim every position in result { 0 <= position < candidates.size }

  // Each promised visit that's given away goes to a different candidate that's behind.
  spec all = range_list(0, candidates.size)
  claim all.count(position => is_promised(candidates[position]) and not result.has(position))
    <= all.count(position => is_behind(candidates[position]) and result.has(position))

  claim every later in 0..result.size {
    every earlier in 0..later { not outranks(candidates, result[later], result[earlier]) }
  }

  claim every position in 0..candidates.size {
    every chosen in result {
      result.has(position) or may_displace(candidates, chosen, position)
    }
  }

  ranked = candidates.sorted_indexes(is_chosen_before)
  var listed = copy ranked.first_items(limit)

  // Without this step, the last claim takes a long search.
  prove every later in 0..ranked.size {
    every earlier in 0..later { may_displace(candidates, ranked[earlier], ranked[later]) }
  }

  listed.sort_with((a, b) => {
    comes_before(candidates[a], candidates[b])
      or (a < b and not comes_before(candidates[b], candidates[a]))
  })

  proof count_crowded_out(candidates, listed, limit)
  listed
}

// Whether the candidate at `chosen` may be listed while the one at `left_out` isn't.
pub spec fn may_displace(candidates: [Candidate], chosen: Int, left_out: Int) -> Bool {
  winner = candidates.get(chosen) else return false
  loser = candidates.get(left_out) else return false
  if (winner.reason is :at_max_gap) != (loser.reason is :at_max_gap) {
    return winner.reason is :at_max_gap
  }

  if winner.reason is :at_max_gap and winner.was_offered != loser.was_offered {
    return loser.was_offered
  }

  if is_due_early(winner) != is_due_early(loser) { return is_due_early(winner) }
  if is_due_early(winner) and winner.queue_order != loser.queue_order {
    return winner.queue_order < loser.queue_order
  }

  if has_overdue_turn(winner) != has_overdue_turn(loser) { return has_overdue_turn(winner) }
  not outranks(candidates, left_out, chosen)
}

spec fn is_due_early(candidate: Candidate) -> Bool {
  candidate.reason is :ahead_of_gap and not candidate.was_offered
}

spec fn has_overdue_turn(candidate: Candidate) -> Bool {
  candidate.is_booked and candidate.reason is :overdue
}
