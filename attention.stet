// Chooses which few of many drifting items to visit each round.
//
// Make a Planner from your classes of items. Then, each round, call `next_round`, make the visits
// that it lists, and `report` what each one found.

pub module

import ./gaps/diary { Diary }
import ./gaps/replanning { Demand }
import ./gaps/room
import ./gaps/seating { Refusal }
import ./gaps/timetable { Gap }
import ./model/drift { Condition, Sighting }
import ./model/learning { Evidence, Slowing }
import ./model/whittle
import ./ranking { Candidate }
import ./setup

part planner/class_state, planner/item_state, planner/round, planner/setup_checks, planner/upkeep
part planner/vocabulary
part proofs/caretaker, proofs/changes, proofs/listing

pub type Class = setup.Class
pub type Guess = setup.Guess
pub type Item = setup.Item
pub type Purpose = whittle.Purpose
pub type Rates = drift.Rates
pub type Reason = ranking.Reason
pub type SetupError = setup.SetupError

// What a visit found, and how it left the item. `repaired` and `left_bad` both found it bad.
pub type Finding = good | repaired | left_bad

// Whether an item may be listed.
pub type Service =
  | in_service
  // It's back in service in this round.
  | aside_until(Int)
  // It stays aside until it's brought back.
  | aside

// An item as it stands in the current round.
pub data ItemStatus {
  name: Text,
  class: Text,
  chance_good: F64,
  // The rounds since its last reported visit, or since setup or its adding if it has had none.
  waited: Int,
  service: Service = :in_service,
  // Whether a request for a visit to it stands.
  is_requested: Bool = false,
}

// One line of a round's list.
pub data Visit {
  item: ItemStatus,
  reason: Reason,
  // The most that this visit is worth paying for, at its class's `pricing_rates` and `worth`.
  price: F64,
}

Visit is Shown {
  fn text(self) -> Text {
    why = match @reason {
      :overdue => "past its maximum gap"
      :at_max_gap => "at its maximum gap"
      :ahead_of_gap => "early, to keep its maximum gap"
      :requested => "requested"
      :high_price => "high price"
    }

    percent = (100.0 * @item.chance_good).to_fixed(0)
    waited = @item.waited.with_noun("round", "rounds")
    "{@item.name}: {why} (price {@price.to_fixed(2)}, {percent}% likely good, waited {waited})"
  }
}

// What has been learned about a class.
pub data ClassStatus {
  // The rates that best explain the reports.
  rates: Rates,
  // The rates that its visits are priced at. Where the reports leave doubt, these lean toward the
  // class being worth a visit. Otherwise a class that was underrated would get no more visits, and
  // so would stay underrated for ever. With no guess, they can also move as rounds pass.
  pricing_rates: Rates,
  reports: Int,
}

pub type ReportError = unknown_item(Text) | already_reported(Text)

ReportError is Shown {
  fn text(self) -> Text {
    match self {
      :unknown_item(name) => "no item is named {name}"
      :already_reported(name) => "a visit to {name} was already reported in this round"
    }
  }
}

// Why a change to the fleet, or a request, was refused.
pub type ChangeError =
  | unknown_item(Text)
  | unknown_class(Text)
  | name_in_use(Text)
  | gap_below_one(Text)
  | term_below_one(Text)
  // The gaps can never be met, since they would need this many visits in an average round.
  | gaps_exceed_limit(F64)
  // The gaps can never be met, since every order of visits breaks one.
  | gaps_collide
  // No timetable was found, even for a fresh start, though there may be one.
  | gaps_too_tight
  // The gaps could be met from a fresh start, but no room was found as the waits stand now.
  | no_room_now

ChangeError is Shown {
  fn text(self) -> Text {
    match self {
      :unknown_item(name) => "no item is named {name}"
      :unknown_class(name) => "no class is named {name}"
      :name_in_use(name) => "an item is already named {name}"
      :gap_below_one(item) => "{SetupError.gap_below_one(item)}"
      :term_below_one(item) => "item {item} must be set aside for at least 1 round"
      :gaps_exceed_limit(needed) => "{SetupError.gaps_exceed_limit(needed)}"
      :gaps_collide => "{SetupError.gaps_collide}"
      :gaps_too_tight => "{SetupError.gaps_too_tight}"
      :no_room_now => "no room was found for the gap just now: try again in a later round"
    }
  }
}

pub type Planner {
  pub readonly visit_limit: Int,
  classes: List<ClassState>,
  items: List<ItemState>,
  positions: Map<Text, Int>,
  schedule: Schedule,
  // The number of each request that stands, by its item's name. An older request has a lower one.
  requests: Map<Text, Int> = Map(),
  requests_made: Int = 0,
}
  claim @classes.all_distinct(class => class.name)
  claim is_index_of(@positions, @items)
  claim every item in @items { 0 <= item.class < @classes.size }
  claim keeps_gaps(@schedule.diary, @items, @visit_limit)
  claim every item in @items { 0 <= item.waiting_since() <= @schedule.diary.today }
  claim every item in @items {
    if item.standing is not :on_schedule {
      item.gap is not none and item.waiting_since() < @schedule.diary.today
    }
  }
  claim every name, number in @requests { @positions.has(name) and number < @requests_made }
  // A request is never forgotten, and never loses its place in the order.
  claim every method except [request, report, retire] { identical(@requests, old @requests) }
  // Nothing changes what the user said about a class.
  claim every method { have_same_settings(@classes, old @classes) }

pub fn Planner.new(classes: [Class], visit_limit: Int) -> Planner fails SetupError {
  // A malformed setup is refused. Any other is refused only for its gaps, and only if it has some.
  claim setup.is_well_formed(classes, visit_limit)
    == (succeeds or fails :gaps_exceed_limit(_) | :gaps_collide | :gaps_too_tight)
  claim if setup.is_well_formed(classes, visit_limit) and not setup.has_gaps(classes) { succeeds }

  claim if succeeds { result.visit_limit == visit_limit and result.round() == 0 }
  claim if succeeds { result.requests.is_empty() }
  claim if succeeds {
    every position in 0..result.items.size { result.is_on_schedule(position) }
  }

  // It keeps just the classes and the items that it was given, as they were given, and in order.
  claim if succeeds { are_as_given(result.items, setup.members(classes)) }
  claim if succeeds {
    start_as_given(result.classes, classes, setup.default_guess(classes, visit_limit))
  }

  if visit_limit < 1 { fail :limit_below_one }

  CheckedItems { items, positions } = checked_items(classes)
  default_guess = setup.default_guess(classes, visit_limit)
  states = classes.map(class => {
    guess = class.guess else default_guess
    ClassState {
      name: class.name,
      purpose: class.purpose,
      worth: class.worth,
      evidence: Evidence(guess.rates, guess.weight),
      slowing: if class.guess is none { Slowing(guess.weight) } else { none },
    }
  })

  found = seating.timetable_for(items.map(item => item.gap), visit_limit) catch refusal {
    fail setup.error_for(refusal)
  }

  Planner {
    visit_limit,
    classes: states,
    items,
    positions,
    schedule: Schedule { diary: Diary(found) },
  }
}

// The number of the current round. It's 0 until the first is planned.
pub fn Planner.round(self) -> Int { @schedule.diary.today }

// Starts the next round, and returns its list, with the most urgent visit first. Time passes only
// by this call, so make it once in every round, even one in which you'll visit nothing.
pub fn Planner.next_round(edit self) -> List<Visit> {
  claim result.size == min(@visit_limit, @items.count(item => item.service is :in_service))
  claim @round() == (old self).round() + 1 and @visit_limit == old @visit_limit
  claim result.all_distinct(visit => visit.item.name)
  claim @lists_in_order(result)
  claim @lists_true_visits(result)
  claim @lists_best_prices(result)
  claim @lists_gaps_before_requests(result)
  claim @lists_oldest_requests(result)

  // An item that's on schedule is listed before its gap runs out, unless it's crowded out. Each one
  // that is has given its visit to a different item, which was off schedule but still within its
  // gap.
  claim every position, item in @items {
    if (old self).is_on_schedule(position) { item.is_within_gap(@round()) }
  }

  spec all = range_list(0, (old @items).size)
  claim all.count(position => is_crowded_out(old self, self, position, result))
    <= all.count(position => is_rescued(old self, position, result))

  // Whatever was missed, an item at its gap is left out only if the whole list is of such items.
  claim every item in @items {
    if item.is_at_gap(@round()) and is_left_out(item, result) {
      every other in @items {
        if is_listed(other, result) { other.is_at_gap(@round()) }
      }
    }
  }

  // Until it's first listed for its gap, an item that has come due gives way only to others that
  // have too, and that have no more rounds left. It never gives way to an overdue one.
  claim every position, item in old @items {
    if not @is_on_schedule(position)
        and item.is_within_gap(@round())
        and item.standing is not :offered
        and is_left_out(@items[position], result) {
      every other in @items {
        if is_listed(other, result) { other.is_within_gap(@round()) and other.runs_out_by(item) }
      }
    }
  }

  // A request doesn't change the reason for that first visit.
  claim every position, item in old @items {
    if not @is_on_schedule(position)
        and item.is_within_gap(@round())
        and item.standing is not :offered
        and is_listed(item, result) {
      is_listed_for_gap(item, result)
    }
  }

  // Listing an item, or passing it over, is no observation of it. It only comes due, once it has no
  // later visit booked in time, or comes back, once its term is over.
  claim @items.size == old @items.size and @classes.size == old @classes.size
  claim every position, was in old @items {
    has_time = was.standing is :on_schedule and was.has_booking_in_time(@schedule.diary, position)
    service = was.service_in(@round())
    was_offered = was.standing is :offered
      or is_listed(was, result)
      or (was.standing is :on_schedule and service is not :in_service)
    @items[position] == ItemState {
      ..was,
      service,
      standing: if has_time { :on_schedule } else if was_offered { :offered } else { :due },
    }
  }

  claim every index, class in @classes {
    identical(class.evidence, (old @classes)[index].evidence)
      and class.reports == (old @classes)[index].reports
  }

  @schedule.make_room(@items, @visit_limit)
  RoundStart { in_service, is_booked, has_item_in_service } = @start_round()
  for index, edit class in @classes { class.start_round(has_item_in_service[index]) }

  spec started = @items
  visits = @list(in_service, is_booked)
  @note_offers(visits)
  prove every position in all {
    (if is_crowded_out(old self, self, position, visits) {
      loses_its_visit(started, is_booked, position, visits, @round())
    })
      and if takes_a_visit(started, is_booked, position, visits, @round()) {
        is_rescued(old self, position, visits)
      }
  }

  visits
}

// Records a visit that was made in the current round, whether or not it was on the list. Before the
// first round, it says how an item starts. If a listed visit wasn't made, report nothing.
pub fn Planner.report(edit self, name: Str, finding: Finding) fails ReportError {
  claim succeeds
    == any item in old @items { item.name == name and item.last_visit?.round != @round() }
  claim if fails { identical(self, old self) }
  claim @round() == (old self).round()
  claim @visit_limit == old @visit_limit and @items.size == old @items.size
  claim every position, item in old @items {
    if succeeds and item.name == name {
      @items[position] == ItemState {
        ..item,
        last_visit: LastVisit {
          round: @round(),
          left: if finding is :left_bad { :bad } else { :good },
        },
        standing: :on_schedule,
      }
    } else {
      @items[position] == item
    }
  }

  claim if succeeds {
    @has_requests_of(old self, but: name) and not @requests.has(name)
  }

  // It puts its item back on schedule, and takes no other item off.
  claim every position, item in @items {
    if (succeeds and item.name == name) or (old self).is_on_schedule(position) {
      @is_on_schedule(position)
    }
  }

  // It's one observation of the item's own class, unless it's the item's first visit or ends a
  // request. That records how the item was left, how long ago that was, and how it was found.
  spec found = if finding is :good { Condition.good } else { :bad }
  claim @classes.size == old @classes.size
  claim every item in old @items {
    every index, was in old @classes {
      if succeeds and item.name == name {
        now = @classes[index]
        now.reports == was.reports + Int(index == item.class)
          and if index == item.class
              and not (old @requests).has(name)
              and item.last_visit is some(last) {
                now.evidence.has_one_more(
                  was.evidence,
                  Sighting { left: last.left, age: @round() - last.round },
                  found,
                )
              } else {
                identical(now.evidence, was.evidence)
              }
      }
    }
  }

  position = @positions.get(name) else fail :unknown_item(name)
  round = @round()
  edit item = @items[position]
  if item.last_visit?.round == round { fail :already_reported(name) }

  edit class = @classes[item.class]
  class.fitted = none

  // An item's first visit says nothing about how it changes. A requested one is no fair sample,
  // since the item may have been picked for its condition.
  if not @requests.has(name) and item.sighting(round) is some(previous) {
    class.evidence.add(previous, condition_found(finding))
  }

  class.reports += 1
  item.last_visit = LastVisit { round, left: condition_left(finding) }
  item.standing = :on_schedule
  @requests.swap_remove(name)
}

// Asks for a visit to an item, whatever its price. The request stands until the item is reported or
// retired, and asking again meanwhile changes nothing.
pub fn Planner.request(edit self, name: Str) fails ChangeError {
  claim succeeds == (old @items).any(item => item.name == name)
  claim if fails { fails :unknown_item(_) }
  claim if fails or (old @requests).has(name) { identical(self, old self) }

  // It's no observation, and a new request goes behind all that stand.
  claim identical(self, Planner { ..old self, requests: @requests, requests_made: @requests_made })
  claim @has_requests_of(old self, but: name)
  claim if succeeds and not (old @requests).has(name) {
    @requests.get(name) is some(own) and every _, other in old @requests { other < own }
  }

  if not @positions.has(name) { fail :unknown_item(name) }
  if @requests.has(name) { return }
  @requests[name] = @requests_made
  @requests_made += 1
}

// Leaves an item off the next so many lists, or with no number, until it's brought back. This
// replaces any earlier term. Its wait, its gap and its chance of being good all run on.
pub fn Planner.set_aside(edit self, name: Str, rounds: Int? = none) fails ChangeError {
  claim (fails :unknown_item(_)) == not (old @items).any(item => item.name == name)
  claim (fails :term_below_one(_)) == ((old @positions).has(name) and (rounds else 1) < 1)
  claim if fails { identical(self, old self) }
  claim succeeds == ((old @positions).has(name) and (rounds else 1) >= 1)
  claim if succeeds {
    if rounds is some(term) and @round() + term + 1 <= Int.max_value() {
      @differs_only_in_service(old self, name, :aside_until(@round() + term + 1))
    } else {
      @differs_only_in_service(old self, name, :aside)
    }
  }

  position = @positions.get(name) else fail :unknown_item(name)
  if rounds is some(term) and term < 1 { fail :term_below_one(name) }

  // A term that ends after the last round that can be numbered never ends.
  @items[position].service = if rounds?.checked_add(@round() + 1) is some(back) {
    :aside_until(back)
  } else {
    :aside
  }
}

// Puts an item back in service, if it was aside. It has kept its room among the gaps.
pub fn Planner.bring_back(edit self, name: Str) fails ChangeError {
  claim succeeds == (old @items).any(item => item.name == name)
  claim if fails { fails :unknown_item(_) and identical(self, old self) }
  claim if succeeds { @differs_only_in_service(old self, name, :in_service) }

  position = @positions.get(name) else fail :unknown_item(name)
  @items[position].service = :in_service
}

// Drops an item for good, and frees its name and its room among the gaps. Its class keeps all that
// it learned.
pub fn Planner.retire(edit self, name: Str) fails ChangeError {
  claim succeeds == (old @items).any(item => item.name == name)
  claim if fails { fails :unknown_item(_) and identical(self, old self) }
  claim @has_same_classes_and_round(old self)
  claim every item in @items { item.name != name }
  claim @has_requests_of(old self, but: name) and not @requests.has(name)
  claim if (old @positions).get(name) is some(at) {
    @items == (old @items)[..at] + (old @items)[at + 1..]
      and if (old @items)[at].gap is some(gap) { @schedule.diary.holds_seat_for(gap) }
  }

  position = @positions.get(name) else fail :unknown_item(name)
  @schedule.remove(position, @items, @visit_limit)
  @items.remove(position)
  @requests.swap_remove(name)
  @positions.swap_remove(name)
  for _, edit other in @positions {
    if other > position { other -= 1 }
  }
}

// Adds an item that has never been visited, as though it had been given last. Its gap is refused
// unless it can be kept at no cost to the others.
pub fn Planner.add(edit self, item: Item, class: Str) fails ChangeError {
  spec is_well_formed = (old @classes).any(known => known.name == class)
    and not (old @items).any(other => other.name == item.name)
    and (item.max_gap else 1) >= 1

  // A malformed item is refused. Any other is refused only for its gap, and only if it has one.
  claim is_well_formed
    == (succeeds or fails :gaps_exceed_limit(_) | :gaps_collide | :gaps_too_tight | :no_room_now)
  claim if is_well_formed and item.max_gap is none { succeeds }
  claim if is_well_formed
      and item.max_gap is some(asked)
      and (old @schedule.diary).holds_seat_for(min(asked, 1 << 60)) {
    succeeds
  }

  claim if fails { identical(self, old self) }

  claim @has_same_classes_and_round(old self)
  claim if succeeds {
    @items.last() is some(added)
      and @items == old @items + [added]
      and @classes[added.class].name == class
      and is_new_item(added, item, @round())
  }

  index = @classes.find_where(known => known.name == class) else fail :unknown_class(class)
  if @positions.has(item.name) { fail :name_in_use(item.name) }
  gap = setup.gap_of(item) catch _ { fail :gap_below_one(item.name) }
  @schedule.add(gap, @items, @visit_limit)
  @positions[item.name] = @items.size
  @items.push(ItemState { name: item.name, class: index, gap, added_in: @schedule.diary.today })
}

// Every class by its name, counting all the reports so far.
pub fn Planner.class_statuses(self) -> Map<Text, ClassStatus> {
  claim result.size == @classes.size
  claim every class in @classes {
    result.get(class.name) is some(status)
      and identical(status, fit(class.evidence, class.purpose, class.reports, class.slowing))
  }

  Map.of(@classes, class => (class.name, class.status()))
}

// Every item by its name, counting all the reports so far.
pub fn Planner.item_statuses(self) -> Map<Text, ItemStatus> {
  claim result.size == @items.size
  claim every item in @items {
    result.get(item.name) is some(status)
      and describes(status, item, @classes[item.class], @round(), @requests)
  }

  rates = @classes.map(class => class.status().rates)
  Map.of(@items, item => {
    is_requested = @requests.has(item.name)
    (item.name, item.status(@classes[item.class].name, rates[item.class], @round(), is_requested))
  })
}
