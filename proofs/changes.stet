// Proves the bound on broken gaps, for a caretaker who may miss visits, change the fleet and make
// requests. Nothing runs this code.
part of attention

type Call =
  | next_round
  | report(Text, Finding)
  | request(Text)
  | set_aside(Text, Int?)
  | bring_back(Text)
  | retire(Text)
  | add(Item, Text)

// What the caretaker noted of an item when the latest list was made.
type Note =
  | listed_for_gap
  // It came due while aside, and hasn't been back since.
  | due_aside
  | aside
  | other

data Costs {
  // Visits that were listed at or ahead of a gap, and weren't reported in their round.
  missed_visits: Int = 0,
  // Items that came due while aside, and were back before they were overdue.
  comebacks: Int = 0,
  // Gaps whose last round passed with no report, while their items were in service.
  broken_gaps: Int = 0,
  // The same, while their items were aside.
  excused_gaps: Int = 0,
}

// Makes any calls at all, in any order, whether or not they're refused.
fn look_after_changing_fleet(classes: [Class], visit_limit: Int, calls: [Call]) -> Costs
    fails SetupError {
  claim if succeeds {
    result.broken_gaps <= result.missed_visits + result.comebacks
  }

  // If nothing is set aside, every gap that runs out counts, and only a missed visit can cost one.
  claim if succeeds and sets_none_aside(calls) {
    result.comebacks == 0 and result.excused_gaps == 0
  }

  var planner = Planner(classes, visit_limit), notes = Map<Text, Note>(), costs = Costs {}
  for at, call in calls {
    invariant costs.broken_gaps + count_waiting(planner, notes)
      <= costs.missed_visits + costs.comebacks
    invariant if sets_none_aside(calls[..at]) {
      planner.has_none_aside()
        and notes_none_aside(notes)
        and costs.comebacks == 0
        and costs.excused_gaps == 0
    }

    if call is :next_round {
      count_costs(planner, notes, edit costs)
      costs.comebacks += plan_and_note(edit planner, edit notes)
    } else {
      make_call(edit planner, call, notes)
    }
  }

  count_costs(planner, notes, edit costs)
  costs
}

spec fn sets_none_aside(calls: [Call]) -> Bool {
  every call in calls { call is not :set_aside(_, _) }
}

spec fn notes_none_aside(notes: Map<Text, Note>) -> Bool {
  every _, note in notes { note is :listed_for_gap | :other }
}

// The items that have come due, and are left waiting with no miss or comeback to answer for it yet.
spec fn count_waiting(planner: Planner, notes: Map<Text, Note>) -> Int {
  planner.items.count(item => is_waiting(item, planner.round(), notes))
}

spec fn is_waiting(item: ItemState, round: Int, notes: Map<Text, Note>) -> Bool {
  is_exposed(item, round, notes) and notes.get(item.name) != :listed_for_gap
}

spec fn is_exposed(item: ItemState, round: Int, notes: Map<Text, Note>) -> Bool {
  item.standing is not :on_schedule
    and item.is_within_gap(round)
    and notes.get(item.name) != :due_aside
}

fn make_call(edit planner: Planner, call: Call, notes: Map<Text, Note>) {
  claim count_waiting(planner, notes) <= count_waiting(old planner, notes)
  claim if (old planner).has_none_aside() and call is not :set_aside(_, _) {
    planner.has_none_aside()
  }

  match call {
    :next_round => {}
    :report(name, finding) => planner.report(name, finding) catch _ {}
    :request(name) => planner.request(name) catch _ {}
    :set_aside(name, rounds) => planner.set_aside(name, rounds) catch _ {}
    :bring_back(name) => planner.bring_back(name) catch _ {}
    :retire(name) => planner.retire(name) catch _ {}
    :add(item, class) => planner.add(item, class) catch _ {}
  }
}

// Adds the misses and the broken gaps of a round that's over.
fn count_costs(planner: Planner, notes: Map<Text, Note>, edit costs: Costs) {
  claim costs.broken_gaps
      - costs.missed_visits
      + planner.items.count(item => is_exposed(item, planner.round() + 1, notes))
    <= old costs.broken_gaps - old costs.missed_visits + count_waiting(planner, notes)
  claim if notes_none_aside(notes) { costs.excused_gaps == old costs.excused_gaps }

  round = planner.round()
  for at, item in planner.items {
    invariant costs.broken_gaps
        - costs.missed_visits
        + planner.items[..at].count(done => is_exposed(done, round + 1, notes))
      <= old costs.broken_gaps
        - old costs.missed_visits
        + planner.items[..at].count(done => is_waiting(done, round, notes))

    note = notes.get(item.name) else :other
    waited = round - item.wait_start()
    if note is :listed_for_gap and waited > 0 { costs.missed_visits += 1 }
    if waited == item.gap {
      if note is :aside | :due_aside { costs.excused_gaps += 1 } else { costs.broken_gaps += 1 }
    }
  }
}

// Starts a round, and counts its comebacks.
fn plan_and_note(edit planner: Planner, edit notes: Map<Text, Note>) -> Int {
  claim count_waiting(planner, notes)
    <= (old planner.items).count(item => is_exposed(item, (old planner).round() + 1, old notes))
      + result
  claim if (old planner).has_none_aside() and notes_none_aside(old notes) {
    planner.has_none_aside() and notes_none_aside(notes) and result == 0
  }

  before = planner
  visits = planner.next_round()
  round = planner.round()
  var fresh = Map<Text, Note>(), comebacks = 0
  for position, item in planner.items {
    invariant every at in 0..position {
      fresh.get(planner.items[at].name)
        == note_on(before.items[at], planner.items[at], visits, notes)
    }

    invariant comebacks == range_list(0, position)
      .count(at => is_comeback(before.items[at], planner.items[at], round, notes))

    was = before.items[position]
    fresh[item.name] = note_on(was, item, visits, notes)
    comebacks += Int(is_comeback(was, item, round, notes))
  }

  spec all = range_list(0, planner.items.size)
  prove every at in all {
    Int(is_waiting(planner.items[at], round, fresh)) + Int(is_rescued(before, at, visits))
      <= Int(is_exposed(before.items[at], round, notes))
        + Int(is_crowded_out(before, planner, at, visits))
        + Int(is_comeback(before.items[at], planner.items[at], round, notes))
  }

  prove all.count(at => is_waiting(planner.items[at], round, fresh))
      + all.count(at => is_rescued(before, at, visits))
    <= all.count(at => is_exposed(before.items[at], round, notes))
      + all.count(at => is_crowded_out(before, planner, at, visits))
      + comebacks
  prove all.count(at => is_waiting(planner.items[at], round, fresh))
    == count_waiting(planner, fresh)
  prove all.count(at => is_exposed(before.items[at], round, notes))
    == before.items.count(item => is_exposed(item, round, notes))

  notes = fresh
  comebacks
}

fn note_on(was: ItemState, item: ItemState, visits: [Visit], notes: Map<Text, Note>) -> Note {
  if item.service is :in_service {
    is_for_gap = visits.any(
      visit => visit.item.name == item.name and visit.reason is :at_max_gap | :ahead_of_gap
    )
    return if is_for_gap { :listed_for_gap } else { :other }
  }

  was_due_in_service = was.standing is not :on_schedule and notes.get(item.name) != :due_aside
  if item.standing is :on_schedule or was_due_in_service { :aside } else { :due_aside }
}

fn is_comeback(was: ItemState, item: ItemState, round: Int, notes: Map<Text, Note>) -> Bool {
  notes.get(item.name) == :due_aside
    and was.standing is not :on_schedule
    and item.service is :in_service
    and item.gap is some(gap)
    and i128(round) - item.wait_start() <= gap
}

// A replacement whose gap is no shorter always fits.
fn replace_item(edit planner: Planner, name: Str, item: Item, class: Str) fails ChangeError {
  proved require planner.classes.any(known => known.name == class)
  proved require every other in planner.items { other.name != item.name or other.name == name }
  proved require any retired in planner.items {
    retired.name == name and retired.gap is some(gap) and (item.max_gap else gap) >= gap
  }

  claim succeeds

  planner.retire(name)
  planner.add(item, class)
}
