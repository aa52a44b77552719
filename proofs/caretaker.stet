// The rules on gaps span many calls, so they're proved here of caretakers that make them. Nothing
// runs this code.
part of attention

// Makes every listed visit for some rounds, whatever they find, and starts one more. Returns the
// items as they stand before that round's visits, which is when their waits are longest.
fn look_after(
  classes: [Class],
  visit_limit: Int,
  findings_by_round: [Map<Text, Finding>],
) -> Map<Text, ItemStatus> fails SetupError | ReportError {
  claim never fails ReportError

  // No item ever waits for longer than the gap that the user asked for.
  claim if succeeds {
    every member in setup.members(classes) {
      if member.item.max_gap is some(gap) {
        result.get(member.item.name) is some(status) and status.waited <= gap
      }
    }
  }

  var planner = Planner(classes, visit_limit)
  spec given = planner.items
  for findings in findings_by_round {
    invariant have_same_gaps(planner.items, given) and planner.has_none_aside()
    invariant every position in 0..planner.items.size { planner.is_on_schedule(position) }

    make_listed_visits(edit planner, findings)
  }

  _ = planner.next_round()
  planner.item_statuses()
}

fn make_listed_visits(edit planner: Planner, findings: Map<Text, Finding>) fails ReportError {
  proved require every position in 0..planner.items.size { planner.is_on_schedule(position) }
  proved require planner.has_none_aside()

  claim succeeds and have_same_gaps(planner.items, old planner.items) and planner.has_none_aside()
  claim every position in 0..planner.items.size { planner.is_on_schedule(position) }

  visits = planner.next_round()
  for at, visit in visits {
    invariant every position, item in planner.items {
      if is_listed(item, visits[at..]) {
        item.last_visit?.round != planner.round()
      } else {
        planner.is_on_schedule(position)
      }
    }

    planner.report(visit.item.name, findings.get(visit.item.name) else :good)
  }
}

spec fn Planner.has_none_aside(self) -> Bool {
  every item in @items { item.service is :in_service }
}

spec fn have_same_gaps(items: [ItemState], before: [ItemState]) -> Bool {
  items.size == before.size and every position, item in items {
    item.name == before[position].name and item.gap == before[position].gap
  }
}

// The missed visits are those that were listed at or ahead of a gap, and weren't reported in their
// round. A gap counts as broken once, when its last round passes with no report.
data Tally { missed_visits: Int, broken_gaps: Int }

// Visits just the items that each round has findings for, whether or not they're listed.
fn look_after_unreliably(
  classes: [Class],
  visit_limit: Int,
  findings_by_round: [Map<Text, Finding>],
) -> Tally fails SetupError | ReportError {
  // One miss never sets off a run of broken gaps.
  claim if succeeds { result.broken_gaps <= result.missed_visits }

  var planner = Planner(classes, visit_limit), total = Tally { missed_visits: 0, broken_gaps: 0 }
  for findings in findings_by_round {
    // Each miss puts at most one item at risk, and only an item at risk can lose its gap.
    invariant total.broken_gaps + planner.count_at_risk() <= total.missed_visits

    tally = make_any_visits(edit planner, findings)
    total.missed_visits += tally.missed_visits
    total.broken_gaps += tally.broken_gaps
  }

  total
}

spec fn Planner.count_at_risk(self) -> Int {
  range_list(0, @items.size).count(position => @is_at_risk(position))
}

fn make_any_visits(edit planner: Planner, findings: Map<Text, Finding>) -> Tally fails ReportError {
  proved require planner.has_none_aside()

  claim if succeeds { planner.has_none_aside() }
  claim if succeeds {
    result.broken_gaps + planner.count_at_risk()
      <= (old planner).count_at_risk() + result.missed_visits
  }

  visits = planner.next_round()
  spec before = old planner
  spec planned = planner

  // The list leaves no more items waiting than were at risk before it.
  spec all = range_list(0, planner.items.size)
  spec left_out = all.count(position => is_left_waiting(planned, position, visits))
  prove left_out <= before.count_at_risk() by {
    spec crowded_out = all.count(position => is_crowded_out(before, planned, position, visits))
    spec served = all.count(position => is_rescued(before, position, visits))
    spec unserved = all.count(
      position => before.is_at_risk(position)
        and not is_listed_for_gap(planned.items[position], visits)
    )

    // This is what `next_round` claims.
    prove crowded_out <= served
    prove served + unserved == before.count_at_risk()
    prove left_out <= crowded_out + unserved
  }

  report_all(edit planner, findings)
  missed = visits.filter(
    visit => visit.reason is :at_max_gap | :ahead_of_gap and not findings.has(visit.item.name)
  )
  round = planner.round()
  broken_gaps =
    planner.items.count(item => item.gap is some(gap) and round - item.wait_start() == gap)

  // An item that has lost its gap, or is now at risk, was either missed or left out.
  spec unvisited = all.count(position => is_listed(planned.items[position], missed))
  prove every position in all {
    Int(planner.items[position].is_at_gap(round)) + Int(planner.is_at_risk(position))
      <= Int(is_left_waiting(planned, position, visits))
        + Int(is_listed(planned.items[position], missed))
  }

  prove broken_gaps + planner.count_at_risk() <= left_out + unvisited
  proof count_listed(planned.items, missed)

  Tally { missed_visits: missed.size, broken_gaps }
}

spec fn is_left_waiting(planner: Planner, position: Int, visits: [Visit]) -> Bool {
  item = planner.items.get(position) else return false
  not planner.is_on_schedule(position)
    and item.is_within_gap(planner.round())
    and not is_listed_for_gap(item, visits)
}

proof fn count_listed(items: [ItemState], visits: [Visit]) {
  require items.all_distinct(item => item.name)

  claim range_list(0, items.size).count(position => is_listed(items[position], visits))
    <= visits.size

  pigeonhole(
    items.filter(item => is_listed(item, visits)),
    item => item.name,
    visits.map(visit => visit.item.name),
  )
}

fn report_all(edit planner: Planner, findings: Map<Text, Finding>) fails ReportError {
  claim if succeeds { has_only_reports(planner, old planner, findings.keys()) }

  for name in findings.keys() { planner.report(name, findings[name]) }
}

// Whether the named items were reported in this round, and the others are as they were.
spec fn has_only_reports(planner: Planner, before: Planner, names: [Text]) -> Bool {
  planner.round() == before.round()
    and planner.items.size == before.items.size
    and every position, was in before.items {
      item = planner.items[position]
      if names.has(was.name) {
        item.name == was.name
          and item.service == was.service
          and item.last_visit?.round == planner.round()
          and planner.is_on_schedule(position)
      } else {
        item == was and if before.is_on_schedule(position) { planner.is_on_schedule(position) }
      }
    }
}
