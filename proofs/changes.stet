// Proves the rules on gaps of a caretaker who also changes the fleet and makes requests. Nothing
// runs this code.
part of attention

type Call =
  | next_round
  | report(Text, Finding)
  | request(Text)
  | set_aside(Text, Int?)
  | bring_back(Text)
  | retire(Text)
  | add(Item, Text)

// What the caretaker noted of an item when the latest list was made.
type Note =
  | listed_for_gap
  // It came due while aside, and hasn't been back since.
  | due_aside
  | aside
  | other

// A comeback is of an item that came due while aside, and is back before it's overdue. A gap counts
// as broken once, when its item is in service for its last round, and that passes with no report.
data Costs { missed_visits: Int = 0, comebacks: Int = 0, broken_gaps: Int = 0 }

// Makes any calls at all, in any order, whether or not they're refused.
fn look_after_changing_fleet(classes: [Class], visit_limit: Int, calls: [Call]) -> Costs
    fails SetupError {
  claim if succeeds {
    result.broken_gaps <= result.missed_visits + result.comebacks
  }

  var planner = Planner(classes, visit_limit), notes = Map<Text, Note>(), costs = Costs {}
  for call in calls {
    invariant costs.broken_gaps + count_waiting(planner, notes)
      <= costs.missed_visits + costs.comebacks

    if call is :next_round {
      count_costs(planner, notes, edit costs)
      costs.comebacks += plan_and_note(edit planner, edit notes)
    } else {
      make_call(edit planner, call, notes)
    }
  }

  costs
}

// The items that have come due, and are left waiting with no miss or comeback to answer for it yet.
spec fn count_waiting(planner: Planner, notes: Map<Text, Note>) -> Int {
  planner.items.count(item => is_waiting(item, planner.round(), notes))
}

spec fn is_waiting(item: ItemState, round: Int, notes: Map<Text, Note>) -> Bool {
  is_exposed(item, round, notes) and notes.get(item.name) != :listed_for_gap
}

spec fn is_exposed(item: ItemState, round: Int, notes: Map<Text, Note>) -> Bool {
  item.standing is not :on_schedule
    and item.is_within_gap(round)
    and notes.get(item.name) != :due_aside
}

fn make_call(edit planner: Planner, call: Call, notes: Map<Text, Note>) {
  claim count_waiting(planner, notes) <= count_waiting(old planner, notes)

  match call {
    :next_round => {}
    :report(name, finding) => planner.report(name, finding) catch _ {}
    :request(name) => planner.request(name) catch _ {}
    :set_aside(name, rounds) => planner.set_aside(name, rounds) catch _ {}
    :bring_back(name) => planner.bring_back(name) catch _ {}
    :retire(name) => planner.retire(name) catch _ {}
    :add(item, class) => planner.add(item, class) catch _ {}
  }
}

// Adds the misses and the broken gaps of a round that's over.
fn count_costs(planner: Planner, notes: Map<Text, Note>, edit costs: Costs) {
  claim costs.broken_gaps
      - costs.missed_visits
      + planner.items.count(item => is_exposed(item, planner.round() + 1, notes))
    <= old costs.broken_gaps - old costs.missed_visits + count_waiting(planner, notes)

  round = planner.round()
  for at, item in planner.items {
    invariant costs.broken_gaps
        - costs.missed_visits
        + planner.items[..at].count(done => is_exposed(done, round + 1, notes))
      <= old costs.broken_gaps
        - old costs.missed_visits
        + planner.items[..at].count(done => is_waiting(done, round, notes))

    note = notes.get(item.name) else :other
    waited = round - item.wait_start()
    if note is :listed_for_gap and waited > 0 { costs.missed_visits += 1 }
    if note is not (:aside | :due_aside) and waited == item.gap { costs.broken_gaps += 1 }
  }
}

// Starts a round, and counts its comebacks.
fn plan_and_note(edit planner: Planner, edit notes: Map<Text, Note>) -> Int {
  claim count_waiting(planner, notes)
    <= (old planner.items).count(item => is_exposed(item, (old planner).round() + 1, old notes))
      + result

  before = planner
  visits = planner.next_round()
  round = planner.round()
  var fresh = Map<Text, Note>(), comebacks = 0
  for position, item in planner.items {
    invariant every at in 0..position {
      fresh.get(planner.items[at].name)
        == note_on(before.items[at], planner.items[at], visits, notes)
    }

    invariant comebacks == range_list(0, position)
      .count(at => is_comeback(before.items[at], planner.items[at], round, notes))

    was = before.items[position]
    fresh[item.name] = note_on(was, item, visits, notes)
    comebacks += Int(is_comeback(was, item, round, notes))
  }

  spec all = range_list(0, planner.items.size)
  prove every at in all {
    Int(is_waiting(planner.items[at], round, fresh)) + Int(is_rescued(before, at, visits))
      <= Int(is_exposed(before.items[at], round, notes))
        + Int(is_crowded_out(before, planner, at, visits))
        + Int(is_comeback(before.items[at], planner.items[at], round, notes))
  }

  prove all.count(at => is_waiting(planner.items[at], round, fresh))
      + all.count(at => is_rescued(before, at, visits))
    <= all.count(at => is_exposed(before.items[at], round, notes))
      + all.count(at => is_crowded_out(before, planner, at, visits))
      + comebacks
  prove all.count(at => is_waiting(planner.items[at], round, fresh))
    == count_waiting(planner, fresh)
  prove all.count(at => is_exposed(before.items[at], round, notes))
    == before.items.count(item => is_exposed(item, round, notes))

  notes = fresh
  comebacks
}

fn note_on(was: ItemState, item: ItemState, visits: [Visit], notes: Map<Text, Note>) -> Note {
  if item.service is :in_service {
    is_for_gap = visits.any(
      visit => visit.item.name == item.name and visit.reason is :at_max_gap | :ahead_of_gap
    )
    return if is_for_gap { :listed_for_gap } else { :other }
  }

  was_due_in_service = was.standing is not :on_schedule and notes.get(item.name) != :due_aside
  if item.standing is :on_schedule or was_due_in_service { :aside } else { :due_aside }
}

fn is_comeback(was: ItemState, item: ItemState, round: Int, notes: Map<Text, Note>) -> Bool {
  notes.get(item.name) == :due_aside
    and was.standing is not :on_schedule
    and item.service is :in_service
    and item.gap is some(gap)
    and i128(round) - item.wait_start() <= gap
}

// A replacement whose gap is no shorter always fits.
fn replace_item(edit planner: Planner, name: Str, item: Item, class: Str) fails ChangeError {
  proved require planner.classes.any(known => known.name == class)
  proved require every other in planner.items { other.name != item.name or other.name == name }
  proved require any retired in planner.items {
    retired.name == name and retired.gap is some(gap) and (item.max_gap else gap) >= gap
  }

  claim succeeds

  planner.retire(name)
  planner.add(item, class)
}
