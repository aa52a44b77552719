import random
import ./helpers { expect_sound }

test "gaps that need a little more than the limit are said to exceed it" {
  expect timetable_for([2, 2, 100_000], 1) fails :gaps_exceed_limit(_)
}

test "gaps that only a search can meet are given the whole limit" {
  gaps: List<Gap?> = [1, 3, 4, 5, 8]
  expect packing.pack(gaps, 2) is none
  expect_sound(timetable_for(gaps, 2), gaps, 2, 200)
}

// There's no promise for every such set, so these are fixed samples.
test "random gaps that need 85% of the visits are accepted" {
  set_time_limit(120s)
  limit = each(1, 2, 5)
  longest = each(8, 30, 100, 400)
  shortest = each(2, longest / 2)
  for seed in 0..8 {
    var rng = random.new(seed), gaps = List<Gap?>(), needed = 0.0
    loop {
      gap = rng.between(shortest, longest)
      needed += 1.0 / F64(gap)
      if needed > 0.85 * F64(limit) { break }
      gaps.push(gap)
    }

    expect_sound(timetable_for(gaps, limit), gaps, limit, 50)
  }
}

// With one visit a round, any gaps that need up to 5/6 of the visits can be met. See Kawamura,
// "Proof of the Density Threshold Conjecture for Pinwheel Scheduling" (2024).
test "short gaps beside long ones are accepted, if they need 80% of the visits" {
  set_time_limit(120s)
  limit = each(1, 2)
  short = each(5, 9, 24)
  long = each(50, 400, 3200)
  for seed in 0..20 {
    var rng = random.new(seed), gaps = List<Gap?>(), room = 0.8 * F64(limit)
    for (low, high) in [(2, short), (long, 4 * long)] {
      for _ in 0..100 {
        gap = rng.between(low, high)
        if 1.0 / F64(gap) > room { continue }
        room -= 1.0 / F64(gap)
        gaps.push(gap)
      }
    }

    expect_sound(timetable_for(gaps, limit), gaps, limit, 300)
  }
}
