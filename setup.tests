import random
import ./gaps/helpers { expect_sound }

// There's no promise for every such set, so these are fixed samples of what README.md reports.
test "random gaps that need 85% of the visits are accepted" {
  set_time_limit(120s)
  limit = each(1, 2, 5)
  longest = each(8, 30, 100, 400)
  shortest = each(2, longest / 2)
  for seed in 0..8 {
    var rng = random.new(seed), gaps = List<Gap?>(), needed = 0.0
    loop {
      gap = rng.between(shortest, longest)
      needed += 1.0 / F64(gap)
      if needed > 0.85 * F64(limit) { break }
      gaps.push(gap)
    }

    expect_sound(timetable_for(gaps, limit), gaps, limit, 50)
  }
}
