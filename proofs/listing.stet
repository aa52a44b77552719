// Ties what's proved of the ranking, which sees only the items in service, to the whole fleet.
part of attention

// The positions of the items that are in service.
spec fn positions_in_service(items: [ItemState]) -> [Int] {
  claim result.size == items.count(item => item.service is :in_service)
  claim every position in result {
    0 <= position < items.size and items[position].service is :in_service
  }

  claim every position, item in items {
    if item.service is :in_service { result.has(position) }
  }

  claim every later in 0..result.size {
    every earlier in 0..later { result[earlier] < result[later] }
  }

  last = items.last() else return []
  of_rest = positions_in_service(items[..items.size - 1])
  if last.service is :in_service { of_rest + [items.size - 1] } else { of_rest }
}

proof fn same_in_service(a: [ItemState], b: [ItemState]) {
  require a.size == b.size and every position, item in a { item.service == b[position].service }

  claim positions_in_service(a) == positions_in_service(b)

  if not a.is_empty() { same_in_service(a[..a.size - 1], b[..b.size - 1]) }
}

// Counting among the items in service misses only those that are aside.
proof fn count_in_service(items: [ItemState], counts: fn(Int) -> Bool) {
  spec in_service = positions_in_service(items)
  spec among_in_service = range_list(0, in_service.size).count(at => counts(in_service[at]))
  spec among_all = range_list(0, items.size).count(position => counts(position))
  claim among_in_service <= among_all
  claim if (every position, item in items { item.service is :in_service or not counts(position) }) {
    among_in_service == among_all
  }

  if items.last() is some(last) {
    spec rest = items[..items.size - 1]
    spec of_rest = positions_in_service(rest)
    count_in_service(rest, counts)
    count_same(range_list(0, of_rest.size), at => counts(in_service[at]), at => counts(of_rest[at]))
    prove among_all
      == range_list(0, rest.size).count(position => counts(position)) + Int(counts(rest.size))
    prove among_in_service
      == range_list(0, of_rest.size).count(at => counts(of_rest[at]))
        + Int(last.service is :in_service and counts(rest.size))
  }
}

proof fn count_bookings(items: [ItemState], is_booked: [Bool], candidates: [Candidate]) {
  require is_booked.size == items.size and candidates.size == positions_in_service(items).size
  require every at, position in positions_in_service(items) {
    candidates[at].is_booked == is_booked[position]
  }

  claim candidates.count(candidate => candidate.is_booked)
    <= is_booked.count(has_booking => has_booking)
}

proof fn listed_just_if_chosen(
  items: [ItemState],
  candidates: [Candidate],
  chosen: [Int],
  visits: [Visit],
) {
  spec in_service = positions_in_service(items)

  require items.all_distinct(item => item.name) and chosen.size == visits.size
  require candidates.size == in_service.size
  require every line, at in chosen {
    0 <= at < in_service.size
      and visits[line].item.name == items[in_service[at]].name
      and visits[line].reason == candidates[at].reason
  }

  claim every at, position in in_service { is_listed(items[position], visits) == chosen.has(at) }
  claim every at, position in in_service {
    if chosen.has(at) and candidates[at].reason is :at_max_gap | :ahead_of_gap {
      is_listed_for_gap(items[position], visits)
    }
  }

  claim every item in items {
    if is_listed(item, visits) { item.service is :in_service }
  }
}

spec fn stands_for(candidate: Candidate, item: ItemState, round: Int) -> Bool {
  (candidate.reason is :at_max_gap) == item.is_at_gap(round)
    and candidate.waited == round - item.waiting_since()
    and candidate.was_offered == (item.standing is :offered)
    and if candidate.reason is :requested {
      item.standing is :on_schedule
    } else {
      (candidate.reason is :high_price) == (item.standing is :on_schedule)
        and (candidate.reason is :overdue) == (not item.is_within_gap(round))
        and if item.gap is some(gap) {
          candidate.queue_order == item.waiting_since() + gap
        } else {
          item.standing is :on_schedule
        }
    }
}

spec fn shows_request(candidate: Candidate, request: Int?) -> Bool {
  number = request else return candidate.reason is not :requested
  match candidate.reason {
    :overdue | :at_max_gap | :ahead_of_gap => true
    :requested => candidate.queue_order == number
    :high_price => false
  }
}

// Whether the candidates are the items in service, and the list is of those that were chosen.
spec fn are_lined_up(
  items: [ItemState],
  candidates: [Candidate],
  chosen: [Int],
  visits: [Visit],
  round: Int,
) -> Bool {
  in_service = positions_in_service(items)
  candidates.size == in_service.size
    and (every item in items { item.service is :in_service or not is_listed(item, visits) })
    and every at, position in in_service {
      stands_for(candidates[at], items[position], round)
        and is_listed(items[position], visits) == chosen.has(at)
    }
}

proof fn serves_requests(
  items: [ItemState],
  requests: Map<Text, Int>,
  candidates: [Candidate],
  chosen: [Int],
  visits: [Visit],
  round: Int,
) {
  spec in_service = positions_in_service(items)

  require are_lined_up(items, candidates, chosen, visits, round)
  require items.all_distinct(item => item.name) and chosen.size == visits.size
  require every at, position in in_service {
    shows_request(candidates[at], requests.get(items[position].name))
  }

  require every line, at in chosen {
    0 <= at < in_service.size
      and visits[line].item.name == items[in_service[at]].name
      and visits[line].reason == candidates[at].reason
  }

  require every at in 0..candidates.size {
    every other in chosen {
      chosen.has(at) or ranking.may_displace(candidates, other, at)
    }
  }

  claim every item in items {
    if requests.get(item.name) is some(number) and is_left_out(item, visits) {
      every visit in visits { may_delay_request(visit, number, requests) }
    }
  }

  claim every item in items {
    every visit in visits {
      if visit.reason is :requested and is_left_out(item, visits) { item.standing is :on_schedule }
    }
  }

  prove every at, position in in_service {
    every line, _ in chosen {
      if requests.get(items[position].name) is some(number) and not chosen.has(at) {
        may_delay_request(visits[line], number, requests)
      }
    }
  }
}

proof fn keeps_gaps_first(
  items: [ItemState],
  candidates: [Candidate],
  chosen: [Int],
  visits: [Visit],
  round: Int,
) {
  require are_lined_up(items, candidates, chosen, visits, round)
  require every at in 0..candidates.size {
    every other in chosen {
      chosen.has(at) or ranking.may_displace(candidates, other, at)
    }
  }

  claim every item in items {
    every other in items {
      if is_left_out(item, visits) and is_listed(other, visits) { may_give_way(item, other, round) }
    }
  }

  spec in_service = positions_in_service(items)
  prove every at, position in in_service {
    every winner, other in in_service {
      if chosen.has(winner) and not chosen.has(at) {
        may_give_way(items[position], items[other], round)
      }
    }
  }
}

spec fn may_give_way(item: ItemState, other: ItemState, round: Int) -> Bool {
  (other.is_at_gap(round) or not item.is_at_gap(round))
    and if item.standing is :due and item.is_within_gap(round) {
      other.is_within_gap(round) and other.runs_out_by(item)
    }
}

// Whether this round has a visit for an item, as its first chance to keep its gap.
spec fn is_owed_a_visit(item: ItemState, is_booked: Bool?, round: Int) -> Bool {
  is_booked == true and item.standing is :due and item.is_within_gap(round)
}

spec fn loses_its_visit(
  items: [ItemState],
  is_booked: [Bool],
  position: Int,
  visits: [Visit],
  round: Int,
) -> Bool {
  item = items.get(position) else return false
  is_owed_a_visit(item, is_booked.get(position), round) and is_left_out(item, visits)
}

spec fn takes_a_visit(
  items: [ItemState],
  is_booked: [Bool],
  position: Int,
  visits: [Visit],
  round: Int,
) -> Bool {
  item = items.get(position) else return false
  item.standing is not :on_schedule
    and item.is_within_gap(round)
    and not is_owed_a_visit(item, is_booked.get(position), round)
    and is_listed_for_gap(item, visits)
}

proof fn count_taken_visits(
  items: [ItemState],
  is_booked: [Bool],
  candidates: [Candidate],
  chosen: [Int],
  visits: [Visit],
  round: Int,
) {
  spec in_service = positions_in_service(items)
  spec all = range_list(0, items.size)
  spec ranked = range_list(0, candidates.size)

  require are_lined_up(items, candidates, chosen, visits, round)
  require every at, position in in_service { is_booked.get(position) == candidates[at].is_booked }
  require every at, position in in_service {
    if chosen.has(at) and candidates[at].reason is :at_max_gap | :ahead_of_gap {
      is_listed_for_gap(items[position], visits)
    }
  }

  claim all.count(position => loses_its_visit(items, is_booked, position, visits, round))
      <= ranked.count(at => ranking.is_promised(candidates[at]) and not chosen.has(at)) by {
    count_in_service(items, position => loses_its_visit(items, is_booked, position, visits, round))
    prove every at in ranked {
      if loses_its_visit(items, is_booked, in_service[at], visits, round) {
        ranking.is_promised(candidates[at]) and not chosen.has(at)
      }
    }
  }

  claim ranked.count(at => ranking.is_behind(candidates[at]) and chosen.has(at))
      <= all.count(position => takes_a_visit(items, is_booked, position, visits, round)) by {
    count_in_service(items, position => takes_a_visit(items, is_booked, position, visits, round))
    prove every at in ranked {
      if ranking.is_behind(candidates[at]) and chosen.has(at) {
        takes_a_visit(items, is_booked, in_service[at], visits, round)
      }
    }
  }
}
