// Requests each of 100,000 items, and checks that all are served in order at no cost to a gap.
import attention { Class, Item, Planner }
import random

const item_count = 100_000
const visit_limit = 2000

// Every second item has this gap, so the gaps need five in six of the visits.
const gap = 30

fn main() {
  items = List.filled_by(item_count, i => Item {
    name: "{i}",
    max_gap: if i % 2 == 0 { some(gap) } else { none },
  })

  var planner = Planner([Class { name: "pumps", purpose: :repair, items }], visit_limit)
  var waiting = items.map(item => item.name), rng = random.new(1)
  rng.shuffle(edit waiting)
  for name in waiting { planner.request(name) }

  while not waiting.is_empty() {
    if planner.round() > 10 * item_count / visit_limit { panic("a request was never served") }
    visits = planner.next_round()
    if visits.any(visit => visit.reason == :overdue) { panic("a gap is broken") }

    for_gaps = Set.of(
      visits
        .filter(visit => visit.reason is :at_max_gap | :ahead_of_gap)
        .map(visit => visit.item.name)
    )
    waiting.retain(name => not for_gaps.has(name))
    served = visits.filter(visit => visit.reason == :requested).map(visit => visit.item.name)
    if served != waiting.first_items(visit_limit - for_gaps.size) {
      panic("the wrong requests were served")
    }

    waiting.remove_range(0, served.size)
    for visit in visits { planner.report(visit.item.name, :good) }
  }

  if planner.item_statuses().any((_, item) => item.is_requested) { panic("a request is left over") }
}
