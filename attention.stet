// Chooses which few of many drifting items to visit each round.
//
// Make a Planner from your classes of items. Then, each round, call `next_round`, make the visits
// that it lists, and `report` what each one found.

pub module

import ./model/drift { Condition, Sighting }
import ./model/learning { Evidence }
import ./model/whittle
import ./ranking { Candidate }
import ./setup

pub type Class = setup.Class
pub type Item = setup.Item
pub type Purpose = whittle.Purpose
pub type Rates = drift.Rates
pub type SetupError = setup.SetupError

// What a visit found, and how it left the item. `repaired` and `left_bad` both found it bad.
pub type Finding = good | repaired | left_bad

// An item as it stands in the current round.
pub data ItemStatus {
  name: Text,
  class: Text,
  chance_good: F64,
  // The rounds since its last reported visit, or since setup if it has had none.
  waited: Int,
}

// One line of a round's list.
pub data Visit {
  item: ItemStatus,
  // The most that this visit is worth paying for, in the units of the class's `worth`.
  price: F64,
}

// What has been learned about a class.
pub data ClassStatus { rates: Rates, reports: Int }

pub type ReportError = unknown_item(Text) | already_reported(Text)

ReportError is Shown {
  fn text(self) -> Text {
    match self {
      :unknown_item(name) => "no item is named {name}"
      :already_reported(name) => "a visit to {name} was already reported in this round"
    }
  }
}

pub type Planner {
  pub readonly visit_limit: Int,
  // The number of the latest round. It's 0 until the first is planned.
  pub readonly round: Int,
  classes: List<ClassState>,
  items: List<ItemState>,
  positions: Map<Text, Int>,
}

type ClassState {
  name: Text,
  purpose: Purpose,
  worth: F64,
  evidence: Evidence,
  reports: Int = 0,
  // The evidence's likeliest rates, unless it has changed since they were worked out.
  fitted: Rates? = none,
}

type ItemState { name: Text, class: Int, last_visit: LastVisit? = none }
type LastVisit { round: Int, left: Condition }

pub fn Planner.new(classes: [Class], visit_limit: Int) -> Planner fails SetupError {
  if visit_limit < 1 { fail :limit_below_one }

  var states = List<ClassState>(), class_names = Set<Text>()
  var items = List<ItemState>(), positions = Map<Text, Int>()
  for class in classes {
    setup.check_numbers(class)
    if class_names.has(class.name) { fail :repeated_class(class.name) }
    class_names.add(class.name)
    for item in class.items {
      if positions.has(item.name) { fail :repeated_item(item.name) }
      positions[item.name] = items.size
      items.push(ItemState { name: item.name, class: states.size })
    }

    evidence = Evidence(class.guess, class.guess_weight)
    states.push(ClassState {
      name: class.name,
      purpose: class.purpose,
      worth: class.worth,
      evidence,
    })
  }

  Planner { visit_limit, round: 0, classes: states, items, positions }
}

// Starts the next round, and returns its list, with the most urgent visit first. Time passes only
// by this call, so make it once in every round, even one in which you'll visit nothing.
pub fn Planner.next_round(edit self) -> List<Visit> {
  @round += 1
  for edit class in @classes { class.fitted = class.rates() }

  candidates = @items.map(item => Candidate {
    is_at_gap: false,
    is_booked: false,
    price: @classes[item.class].price(item.sighting(@round)),
    waited: item.waited(@round),
  })

  ranking.choose(candidates, @visit_limit).map(position => {
    item = @items[position]
    class = @classes[item.class]
    Visit {
      item: item.status(class.name, class.rates(), @round),
      price: candidates[position].price,
    }
  })
}

// Records a visit that was made in the current round, whether or not it was on the list. Before the
// first round, it says how an item starts. If a listed visit wasn't made, report nothing.
pub fn Planner.report(edit self, name: Str, finding: Finding) fails ReportError {
  position = @positions.get(name) else fail :unknown_item(name)
  edit item = @items[position]
  if item.last_visit?.round == @round { fail :already_reported(name) }

  // An item's first visit says nothing about how it changes.
  edit class = @classes[item.class]
  if item.sighting(@round) is some(previous) {
    class.evidence.add(previous, condition_found(finding))
    class.fitted = none
  }

  class.reports += 1
  item.last_visit = LastVisit { round: @round, left: condition_left(finding) }
}

// Every class by its name, counting all the reports so far.
pub fn Planner.class_statuses(self) -> Map<Text, ClassStatus> {
  Map.of(
    @classes,
    class => (class.name, ClassStatus { rates: class.rates(), reports: class.reports }),
  )
}

// Every item by its name, counting all the reports so far.
pub fn Planner.item_statuses(self) -> Map<Text, ItemStatus> {
  rates = @classes.map(class => class.rates())
  Map.of(@items, item => {
    (item.name, item.status(@classes[item.class].name, rates[item.class], @round))
  })
}

table condition_found(finding: Finding) -> Condition {
  :good                  => :good
  :repaired or :left_bad => :bad
}

table condition_left(finding: Finding) -> Condition {
  :good or :repaired => :good
  :left_bad          => :bad
}

fn ClassState.rates(self) -> Rates { @fitted else @evidence.likeliest_rates() }

fn ClassState.price(self, sighting: Sighting?) -> F64 {
  @worth * whittle.index(@purpose, @rates(), sighting)
}

fn ItemState.waited(self, round: Int) -> Int { round - (@last_visit?.round else 0) }

fn ItemState.sighting(self, round: Int) -> Sighting? {
  visit = try @last_visit
  Sighting { left: visit.left, age: round - visit.round }
}

fn ItemState.status(self, class: Str, rates: Rates, round: Int) -> ItemStatus {
  chance_good = drift.chance_good(rates, @sighting(round))
  ItemStatus { name: @name, class, chance_good, waited: @waited(round) }
}
