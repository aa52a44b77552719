// Looks after 100,000 items for longer than their longest gap, and checks every round's list.
import attention { Class, Item, Planner }
import random

const class_count = 10
const class_size = 10_000

// The gaps need about 77% of these visits.
const visit_limit = 600
const shortest_gap = 100
const longest_gap = 400
const rounds = 500

fn main() {
  var rng = random.new(1)
  classes = List.filled_by(class_count, class => Class {
    name: "{class}",
    purpose: if class % 2 == 0 { :repair } else { :use },
    items: List.filled_by(class_size, i => Item {
      name: "{class}.{i}",
      max_gap: rng.between(shortest_gap, longest_gap),
    }),
  })

  items = classes.flat_map(class => copy class.items)
  gaps = Map.of(items, item => (item.name, item.max_gap else panic("every item has a gap")))
  var planner = Planner(classes, visit_limit), visited_at = Map.of(items, item => (item.name, 0))
  for round in 1..=rounds {
    visits = planner.next_round()
    if visits.size != visit_limit { panic("a round isn't exactly full") }
    for visit in visits {
      name = visit.item.name
      waited = round - replace(edit visited_at[name], round)
      if waited == 0 { panic("an item is listed twice") }
      if waited > gaps[name] { panic("an item was visited too late") }
      planner.report(name, if rng.chance(0.999.powi(waited)) { :good } else { :repaired })
    }
  }

  if visited_at.any((name, round) => rounds - round >= gaps[name]) { panic("an item was left out") }
}
