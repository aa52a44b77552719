// The terms that the planner's claims are written in. Some look like helpers of the code, but are
// kept apart from them, so that one slip can't change both a rule and its check.
part of attention

// Whether each item is found under its name, and nothing else is.
spec fn is_index_of(positions: Map<Text, Int>, items: [ItemState]) -> Bool {
  (every position, item in items { positions.get(item.name) == position })
    and every name, position in positions {
      0 <= position < items.size and items[position].name == name
    }
}

// Whether each item has a turn as often as its gap needs, within the limit. Until it comes due, it
// also has a visit booked within its gap.
spec fn keeps_gaps(diary: Diary, items: [ItemState], limit: Int) -> Bool {
  diary.timetable.fits(limit)
    and diary.item_count == items.size
    and (every position, item in items {
      if item.gap is some(gap) { diary.timetable.keeps_gap(position, gap) }
    })
    and every position, item in items {
      if item.standing is :on_schedule { item.has_booking_in_time(diary, position) }
    }
}

// Whether a diary has the same items, seats and bookings as before, and hasn't gone over the limit.
spec fn keeps_bookings(diary: Diary, before: Diary, limit: Int) -> Bool {
  diary.has_items_of(before)
    and diary.item_count == before.item_count
    and if before.timetable.fits(limit) { diary.timetable.fits(limit) }
}

spec fn have_same_settings(classes: [ClassState], before: [ClassState]) -> Bool {
  classes.size == before.size and every index, class in classes {
    was = before[index]
    class.name == was.name
      and class.purpose == was.purpose
      and identical(class.worth, was.worth)
      and (class.slowing is none) == (was.slowing is none)
  }
}

spec fn start_as_given(states: [ClassState], classes: [Class], default_guess: Guess) -> Bool {
  states.size == classes.size and every index, state in states {
    given = classes[index]
    guess = given.guess else default_guess
    state.name == given.name
      and state.purpose == given.purpose
      and identical(state.worth, given.worth)
      and identical(state.evidence, Evidence(guess.rates, guess.weight))
      and state.reports == 0
      and (state.slowing is none) == (given.guess is not none)
  }
}

spec fn are_as_given(states: [ItemState], members: [setup.Member]) -> Bool {
  states.size == members.size and every position, state in states {
    state.class == members[position].class and is_new_item(state, members[position].item, 0)
  }
}

// A gap is kept as it was asked for, unless it's longer than any planner could run.
spec fn is_new_item(state: ItemState, given: Item, round: Int) -> Bool {
  state.name == given.name
    and state.added_in == round
    and state.last_visit is none
    and state.standing is :on_schedule
    and state.service is :in_service
    and if given.max_gap is some(asked) {
      state.gap is some(gap) and gap == min(asked, 1 << 60)
    } else {
      state.gap is none
    }
}

// An item's wait starts at its last visit, or when it joined the fleet.
spec fn ItemState.waiting_since(self) -> Int { @last_visit?.round else @added_in }

// Whether a visit in this round would be soon enough.
spec fn ItemState.is_within_gap(self, round: Int) -> Bool {
  gap = @gap else return true
  round - @waiting_since() <= gap
}

// Whether this is the last round in which a visit would be soon enough.
spec fn ItemState.is_at_gap(self, round: Int) -> Bool {
  @gap is some(gap) and round - @waiting_since() == gap
}

// Whether this item's gap runs out no later than another's.
spec fn ItemState.runs_out_by(self, other: ItemState) -> Bool {
  gap = other.gap else return true
  not @is_within_gap(other.waiting_since() + gap + 1)
}

spec fn ItemState.has_booking_in_time(self, diary: Diary, position: Int) -> Bool {
  gap = @gap else return true
  diary.is_booked_by(position, @waiting_since() + gap)
}

// How an item stands once this round has begun.
spec fn ItemState.service_in(self, round: Int) -> Service {
  if @service is :aside_until(back) and back == round { :in_service } else { @service }
}

// Every item starts out on schedule. It stops being so when it comes due, and its report makes it
// so again. If no item is at risk, all that come due are listed. That's why no gap is broken while
// the listed visits are made.
spec fn Planner.is_on_schedule(self, position: Int) -> Bool {
  @items.get(position)?.standing == :on_schedule
}

// Whether an item is off schedule, though a visit in the next round would still keep its gap.
spec fn Planner.is_at_risk(self, position: Int) -> Bool {
  item = @items.get(position) else return false
  not @is_on_schedule(position) and item.is_within_gap(@round() + 1)
}

// Whether a status is this item's own, at the rates that have been learned for this class.
spec fn describes(
  status: ItemStatus,
  item: ItemState,
  class: ClassState,
  round: Int,
  requests: Map<Text, Int>,
) -> Bool {
  rates = fit(class.evidence, class.purpose, class.reports, class.slowing).rates
  status.name == item.name
    and status.class == class.name
    and status.service == item.service
    and status.is_requested == requests.has(item.name)
    and status.waited == round - item.waiting_since()
    and identical(status.chance_good, drift.chance_good(rates, item.sighting(round)))
}

spec fn is_listed(item: ItemState, visits: [Visit]) -> Bool {
  any visit in visits { visit.item.name == item.name }
}

spec fn is_listed_for_gap(item: ItemState, visits: [Visit]) -> Bool {
  any visit in visits {
    visit.item.name == item.name and visit.reason is :at_max_gap | :ahead_of_gap
  }
}

spec fn is_left_out(item: ItemState, visits: [Visit]) -> Bool {
  item.service is :in_service and not is_listed(item, visits)
}

// Whether an item in service came due in a round, and was left off its list.
spec fn is_crowded_out(before: Planner, after: Planner, position: Int, visits: [Visit]) -> Bool {
  item = after.items.get(position) else return false
  before.is_on_schedule(position)
    and not after.is_on_schedule(position)
    and is_left_out(item, visits)
}

spec fn is_rescued(before: Planner, position: Int, visits: [Visit]) -> Bool {
  item = before.items.get(position) else return false
  before.is_at_risk(position) and is_listed_for_gap(item, visits)
}

// Each visit is to an item in service, and all that it says is that item's own.
spec fn Planner.lists_true_visits(self, visits: [Visit]) -> Bool {
  (every visit in visits { @positions.has(visit.item.name) }) and every position, item in @items {
    every visit in visits {
      if visit.item.name == item.name {
        item.service is :in_service
          and describes(visit.item, item, @classes[item.class], @round(), @requests)
          and visit.price == @classes[item.class].price(item.sighting(@round()))
          and is_true_reason(visit, item.gap, @is_on_schedule(position))
      }
    }
  }
}

spec fn is_true_reason(visit: Visit, gap: Gap?, is_on_schedule: Bool) -> Bool {
  match visit.reason {
    :overdue => gap is some(rounds) and visit.item.waited > rounds
    :at_max_gap => gap is some(rounds) and visit.item.waited == rounds
    :ahead_of_gap => gap is some(rounds) and visit.item.waited < rounds and not is_on_schedule
    :requested => is_on_schedule and visit.item.is_requested
    :high_price => is_on_schedule and not visit.item.is_requested
  }
}

spec fn Planner.lists_in_order(self, visits: [Visit]) -> Bool {
  every later in 0..visits.size {
    every earlier in 0..later {
      is_in_order(visits[earlier], visits[later], @positions, @requests)
    }
  }
}

spec fn is_in_order(
  earlier: Visit,
  later: Visit,
  positions: Map<Text, Int>,
  requests: Map<Text, Int>,
) -> Bool {
  is_ahead = is_better_case(case_for(earlier, positions), case_for(later, positions))
  match earlier.reason {
    :overdue | :at_max_gap => later.reason is :ahead_of_gap | :requested | :high_price or is_ahead
    :ahead_of_gap =>
      later.reason is :requested | :high_price or (later.reason is :ahead_of_gap and is_ahead)
    :requested => later.reason is :high_price
      or (later.reason is :requested
        and requests.get(later.item.name) is some(number)
        and is_asked_by(earlier, number, requests))
    :high_price => later.reason is :high_price and is_ahead
  }
}

// No request is served while an item that's overdue, at its gap or due an early visit is left out.
spec fn Planner.lists_gaps_before_requests(self, visits: [Visit]) -> Bool {
  every position, item in @items {
    every visit in visits {
      if visit.reason is :requested and is_left_out(item, visits) {
        @is_on_schedule(position) and item.is_within_gap(@round() + 1)
      }
    }
  }
}

// A requested item is left out only for gaps, and for older requests.
spec fn Planner.lists_oldest_requests(self, visits: [Visit]) -> Bool {
  every item in @items {
    if @requests.get(item.name) is some(number) and is_left_out(item, visits) {
      every visit in visits { may_delay_request(visit, number, @requests) }
    }
  }
}

// Whether a visit's item was requested no later than the request of this number.
spec fn is_asked_by(visit: Visit, number: Int, requests: Map<Text, Int>) -> Bool {
  requests.get(visit.item.name) is some(own) and own <= number
}

// Whether a visit may be listed while the request of this number waits.
spec fn may_delay_request(visit: Visit, number: Int, requests: Map<Text, Int>) -> Bool {
  match visit.reason {
    :overdue | :at_max_gap | :ahead_of_gap => true
    :requested => is_asked_by(visit, number, requests)
    :high_price => false
  }
}

// No visit is made for its price while an item with a better case is left out.
spec fn Planner.lists_best_prices(self, visits: [Visit]) -> Bool {
  every position, item in @items {
    every visit in visits {
      if visit.reason is :high_price and is_left_out(item, visits) {
        price = @classes[item.class].price(item.sighting(@round()))
        waited = @round() - item.waiting_since()
        @is_on_schedule(position)
          and is_better_case(case_for(visit, @positions), Case { price, waited, position })
      }
    }
  }
}

// What speaks for visiting an item, apart from its gap.
spec data Case { price: F64, waited: Int, position: Int }

spec fn case_for(visit: Visit, positions: Map<Text, Int>) -> Case {
  Case {
    price: visit.price,
    waited: visit.item.waited,
    position: positions.get(visit.item.name) else -1,
  }
}

// A tie in price goes to the longer wait, and then to the item that was given first.
spec fn is_better_case(a: Case, b: Case) -> Bool {
  a.price > b.price
    or (a.price == b.price and a.waited > b.waited)
    or (a.price == b.price and a.waited == b.waited and a.position < b.position)
}

spec fn Planner.has_requests_of(self, before: Planner, but: Str) -> Bool {
  every name: Text {
    name == but or @requests.get(name) == before.requests.get(name)
  }
}

spec fn Planner.differs_only_in_service(
  self,
  before: Planner,
  name: Str,
  service: Service,
) -> Bool {
  @has_same_classes_and_round(before)
    and identical(@schedule, before.schedule)
    and @items.size == before.items.size
    and every position, was in before.items {
      @items[position] == if was.name == name { ItemState { ..was, service } } else { was }
    }
}

// No change to the fleet teaches anything, or lets any time pass.
spec fn Planner.has_same_classes_and_round(self, before: Planner) -> Bool {
  identical(@classes, before.classes)
    and @round() == before.round()
    and @visit_limit == before.visit_limit
}
