// Adds 1,000 items to a busy fleet of 100,000, and retires as many. The additions are timed against
// setup, so that a slow machine passes too.
import attention { Class, Item, Planner }
import random

const fleet_size = 100_000

// The gaps need 85% of these visits.
const visit_limit = 935

// They take as long as about 20 setups. A new timetable for every other one takes about 600.
const most_setups = 150

fn random_item(edit rng: random.Rng, number: Int) -> Item {
  Item { name: "{number}", max_gap: rng.between(20, 400) }
}

fn main() {
  var rng = random.new(1)
  items = List.filled_by(fleet_size, number => random_item(edit rng, number))
  setup_start = Clock.monotonic()
  var planner = Planner([Class { name: "pumps", purpose: :repair, items }], visit_limit)
  setup = Clock.monotonic() - setup_start

  var adding = 0ms
  for oldest in 0..1000 by 10 {
    for visit in planner.next_round() {
      if visit.reason == :overdue { panic("a gap is broken") }
      planner.report(visit.item.name, :good)
    }

    start = Clock.monotonic()
    for i in 0..10 {
      planner.add(random_item(edit rng, fleet_size + oldest + i), "pumps")
    }

    adding += Clock.monotonic() - start
    for i in 0..10 { planner.retire("{oldest + i}") }
  }

  Console.print("setup took {setup}, and the additions {adding}")
  if adding > setup * most_setups { panic("the additions are too slow") }
}
