// Counts the promised visits that a round can give away.
part of ranking

// If a promised candidate is left out, the list is full, and all of it is promised or behind.
proof fn count_crowded_out(candidates: [Candidate], listed: [Int], limit: Int) {
  require candidates.count(candidate => candidate.is_booked) <= limit
  require listed.size == min(limit, candidates.size) and listed.all_distinct(position => position)
  require every position in listed { 0 <= position < candidates.size }
  require every position in 0..candidates.size {
    every chosen in listed {
      listed.has(position) or may_displace(candidates, chosen, position)
    }
  }

  spec all = range_list(0, candidates.size)
  claim all.count(position => is_promised(candidates[position]) and not listed.has(position))
    <= all.count(position => is_behind(candidates[position]) and listed.has(position))

  pigeonhole_in_range(listed, position => position, 0, candidates.size)
  if all.any(position => is_promised(candidates[position]) and not listed.has(position)) {
    prove listed.size == limit
    prove every chosen in listed {
      is_promised(candidates[chosen]) or is_behind(candidates[chosen])
    }

    prove every chosen in listed { all[chosen] == chosen and all.has(chosen) }
    prove every chosen in listed { all.filter(position => listed.has(position)).has(chosen) }
    pigeonhole(listed, position => position, all.filter(position => listed.has(position)))
    prove limit <= all.count(position => listed.has(position))
    prove all.count(position => candidates[position].is_booked) <= limit
    prove all.count(position => is_promised(candidates[position])) <= limit
    prove all.count(position => is_promised(candidates[position]))
      == all.count(position => is_promised(candidates[position]) and listed.has(position))
        + all.count(position => is_promised(candidates[position]) and not listed.has(position))
    prove all.count(position => listed.has(position))
      == all.count(position => is_promised(candidates[position]) and listed.has(position))
        + all.count(position => is_behind(candidates[position]) and listed.has(position))
  }
}
