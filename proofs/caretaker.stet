// Proves that no gap is broken for a caretaker who makes every listed visit and changes nothing.
// That rule spans many calls, so it's claimed of code that makes them. Nothing runs this code.
part of attention

// Makes every listed visit for some rounds, whatever they find, and starts one more. Returns the
// items as they stand before that round's visits, which is when their waits are longest.
fn look_after(
  classes: [Class],
  visit_limit: Int,
  findings_by_round: [Map<Text, Finding>],
) -> Map<Text, ItemStatus> fails SetupError | ReportError {
  claim never fails ReportError

  // No item ever waits for longer than the gap that the user asked for.
  claim if succeeds {
    every member in setup.members(classes) {
      if member.item.max_gap is some(gap) {
        result.get(member.item.name) is some(status) and status.waited <= gap
      }
    }
  }

  var planner = Planner(classes, visit_limit)
  spec given = planner.items
  for findings in findings_by_round {
    invariant have_same_gaps(planner.items, given) and planner.has_none_aside()
    invariant every position in 0..planner.items.size { planner.is_on_schedule(position) }

    make_listed_visits(edit planner, findings)
  }

  _ = planner.next_round()
  planner.item_statuses()
}

fn make_listed_visits(edit planner: Planner, findings: Map<Text, Finding>) fails ReportError {
  proved require every position in 0..planner.items.size { planner.is_on_schedule(position) }
  proved require planner.has_none_aside()

  claim succeeds and have_same_gaps(planner.items, old planner.items) and planner.has_none_aside()
  claim every position in 0..planner.items.size { planner.is_on_schedule(position) }

  visits = planner.next_round()
  for at, visit in visits {
    invariant every position, item in planner.items {
      if is_listed(item, visits[at..]) {
        item.last_visit?.round != planner.round()
      } else {
        planner.is_on_schedule(position)
      }
    }

    planner.report(visit.item.name, findings.get(visit.item.name) else :good)
  }
}

spec fn Planner.has_none_aside(self) -> Bool {
  every item in @items { item.service is :in_service }
}

spec fn have_same_gaps(items: [ItemState], before: [ItemState]) -> Bool {
  items.size == before.size and every position, item in items {
    item.name == before[position].name and item.gap == before[position].gap
  }
}
