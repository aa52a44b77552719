// Sets up large fleets whose gaps are awkward, and checks that the time doesn't grow with the
// square of the items. Each is timed against a plain fleet, so that a slow machine passes too.
import attention { Class, Item, Planner }
import random

const fleet_size = 100_000

// They take a few times as long as the plain fleet. Work for each pair of items takes hundreds.
const most_times_slower = 40

// The best of three, since other scripts share the machine.
fn setup_time(gaps: [Int], limit: Int) -> Duration {
  items = List.filled_by(gaps.size, i => Item { name: "{i}", max_gap: gaps[i] })
  classes = [Class { name: "pumps", purpose: :repair, items }]
  times = List.filled_by(3, _ => {
    start = Clock.monotonic()
    _ = Planner(classes, limit)
    Clock.monotonic() - start
  })

  times.min() else panic("it was timed")
}

fn main() {
  var rng = random.new(1)
  plain = setup_time(List.filled_by(fleet_size, _ => rng.between(100, 400)), 1000)
  nearly_all_different =
    setup_time(List.filled_by(fleet_size, _ => rng.between(1000, 1_000_000)), 100)
  searched = setup_time(List.filled(fleet_size, 1) + [3, 4, 5, 8], fleet_size + 1)
  if max(nearly_all_different, searched) > plain * most_times_slower {
    Log.line("plain {plain}, nearly all different {nearly_all_different}, searched {searched}")
    panic("a setup is too slow")
  }
}
