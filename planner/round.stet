// The steps by which `next_round` makes a round.
part of attention

// What the rest of a round needs to know of its start.
data RoundStart {
  // The positions of the items in service.
  in_service: List<Int>,
  // For each item, whether the diary has kept one of this round's visits for it.
  is_booked: List<Bool>,
  // For each class, whether any of its items is in service.
  has_item_in_service: List<Bool>,
}

// Moves on one round, in which items may come back into service, or come due.
fn Planner.start_round(edit self) -> RoundStart {
  claim @round() == (old self).round() + 1 and @items.size == old @items.size
  claim result.in_service == positions_in_service(@items)
  claim result.is_booked.size == @items.size
    and result.is_booked.count(is_booked => is_booked) <= @visit_limit
  claim every position, was in old @items {
    service = was.service_in(@round())
    comes_due = was.standing is :on_schedule and result.is_booked[position]
    @items[position] == ItemState {
      ..was,
      service,
      standing: if not comes_due {
        was.standing
      } else if service is :in_service {
        :due
      } else {
        :offered
      },
    }
  }

  claim every position, was in old @items {
    if was.standing is :on_schedule {
      was.is_within_gap(@round())
        and result.is_booked[position] != was.has_booking_in_time(@schedule.diary, position)
    }
  }

  round = @round() + 1
  var in_service = List<Int>(), deadlines = List<Int?>()
  var has_item_in_service = List.filled(@classes.size, false)
  in_service.reserve(@items.size)
  deadlines.reserve(@items.size)
  for position, edit item in @items {
    invariant deadlines.size == position and in_service == positions_in_service(@items[..position])
    invariant every other, was in old @items {
      if other < position {
        @items[other] == ItemState { ..was, service: was.service_in(round) }
          and deadlines[other] == was.deadline()
      } else {
        @items[other] == was
      }
    }

    if item.service == :aside_until(round) { item.service = :in_service }
    if item.service is :in_service {
      in_service.push(position)
      has_item_in_service[item.class] = true
    }

    deadlines.push(item.deadline())
  }

  spec back = @items
  is_booked = @schedule.diary.advance(deadlines)
  for position, has_booking in is_booked {
    if has_booking { @items[position].come_due() }
  }

  proof same_in_service(back, @items)
  RoundStart { in_service, is_booked, has_item_in_service }
}

// Ranks the items in service.
fn Planner.list(self, in_service: [Int], is_booked: [Bool]) -> List<Visit> {
  proved require in_service == positions_in_service(@items) and is_booked.size == @items.size
  proved require is_booked.count(has_booking => has_booking) <= @visit_limit

  // `next_round` passes these on to its caller as they are.
  claim result.size == min(@visit_limit, in_service.size)
  claim result.all_distinct(visit => visit.item.name)
  claim @lists_in_order(result)
  claim @lists_true_visits(result)
  claim @lists_best_prices(result)
  claim @lists_gaps_before_requests(result)
  claim @lists_oldest_requests(result)

  // Its claims on who keeps a gap follow from the rest.
  claim every item in @items {
    every other in @items {
      if is_left_out(item, result) and is_listed(other, result) {
        may_give_way(item, other, @round())
      }
    }
  }

  claim every item in @items {
    if item.standing is :due and item.is_within_gap(@round()) and is_listed(item, result) {
      is_listed_for_gap(item, result)
    }
  }

  spec all = range_list(0, @items.size)
  claim all.count(position => loses_its_visit(@items, is_booked, position, result, @round()))
    <= all.count(position => takes_a_visit(@items, is_booked, position, result, @round()))

  round = @round()
  candidates = @candidates(in_service, is_booked)
  chosen = ranking.choose(candidates, @visit_limit)
  visits = chosen.map(at => {
    item = @items[in_service[at]]
    class = @classes[item.class]
    Visit {
      item: item.status(class.name, class.status().rates, round, @requests.has(item.name)),
      reason: candidates[at].reason,
      price: candidates[at].price,
    }
  })

  prove every line, at in chosen {
    identical(case_for(visits[line], @positions), Case {
      price: candidates[at].price,
      waited: candidates[at].waited,
      position: in_service[at],
    })
  }

  prove every a, first in in_service {
    every b, second in in_service { (a < b) == (first < second) }
  }

  prove every at, candidate in candidates {
    every other in chosen {
      if candidates[other].reason is :high_price and not chosen.has(at) {
        candidate.reason is :high_price and ranking.outranks(candidates, other, at)
      }
    }
  }

  prove every at, candidate in candidates {
    every visit in visits {
      if visit.reason is :high_price and not chosen.has(at) {
        candidate.reason is :high_price and is_better_case(case_for(visit, @positions), Case {
          price: candidate.price,
          waited: candidate.waited,
          position: in_service[at],
        })
      }
    }
  }

  proof listed_just_if_chosen(@items, candidates, chosen, visits)
  proof serves_requests(@items, @requests, candidates, chosen, visits, round)
  proof keeps_gaps_first(@items, candidates, chosen, visits, round)
  proof count_taken_visits(@items, is_booked, candidates, chosen, visits, round)
  visits
}

// What the ranking needs to know of each item in service.
fn Planner.candidates(self, in_service: [Int], is_booked: [Bool]) -> List<Candidate> {
  proved require in_service == positions_in_service(@items) and is_booked.size == @items.size
  proved require is_booked.count(has_booking => has_booking) <= @visit_limit

  claim result.size == in_service.size
  claim result.count(candidate => candidate.is_booked) <= @visit_limit
  claim every at, position in in_service {
    item = @items[position]
    stands_for(result[at], item, @round())
      and shows_request(result[at], @requests.get(item.name))
      and result[at].is_booked == is_booked[position]
      and result[at].price == @classes[item.class].price(item.sighting(@round()))
  }

  round = @round()
  var candidates = in_service.map(position => {
    item = @items[position]
    Candidate {
      reason: item.reason(round),
      is_booked: is_booked[position],
      was_offered: item.standing is :offered,
      queue_order: item.deadline() else Int.max_value(),
      price: @classes[item.class].price(item.sighting(round)),
      waited: item.waited(round),
    }
  })

  if not @requests.is_empty() {
    requests = in_service.map(position => @requests.get(@items[position].name))
    ranking.apply_requests(edit candidates, requests)
  }

  proof count_bookings(@items, is_booked, candidates)
  candidates
}

fn Planner.note_offers(edit self, visits: [Visit]) {
  claim @items.size == old @items.size and identical(@classes, old @classes)
  claim identical(@positions, old @positions) and identical(@schedule, old @schedule)
  claim every position, was in old @items {
    is_offered = was.standing is :due and is_listed(was, visits)
    @items[position]
      == ItemState { ..was, standing: if is_offered { :offered } else { was.standing } }
  }

  for line, visit in visits {
    invariant every position, was in old @items {
      is_offered = was.standing is :due and is_listed(was, visits[..line])
      @items[position]
        == ItemState { ..was, standing: if is_offered { :offered } else { was.standing } }
    }

    edit item = @items[@positions[visit.item.name]]
    if item.standing is :due { item.standing = :offered }
  }
}
