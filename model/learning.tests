import random

const vague_guess = Rates { decay: 0.1, recovery: 0.1 }

// Runs an item round by round, and looks at it after waits that are drawn from a list.
fn watch(truth: Rates, waits: [Int], visits: Int, seed: Int, repairs: Bool = false) -> Evidence {
  var rng = random.new(seed), evidence = Evidence(vague_guess, 10.0), now = Condition.good
  for _ in 0..visits {
    previous = Sighting { left: now, age: waits[rng.below(waits.size)] }
    for _ in 0..previous.age {
      is_good = if now is :good { not rng.chance(truth.decay) } else { rng.chance(truth.recovery) }
      now = if is_good { :good } else { :bad }
    }

    evidence.add(previous, now)
    if repairs { now = :good }
  }

  evidence
}

fn is_within(share: F64, found: Rates, truth: Rates) -> Bool {
  found.decay.is_near(truth.decay, share * truth.decay)
    and found.recovery.is_near(truth.recovery, share * truth.recovery)
}

test "with no evidence, the rates are the guess" {
  guess = Rates { decay: each(0.001, 0.3, 0.9), recovery: each(0.02, 0.7) }
  expect is_within(1e-6, Evidence(guess, each(0.01, 10.0, 1e9)).likeliest_rates(), guess)
}

test "visits in consecutive rounds give the plain shares, counting the guess" {
  var evidence = Evidence(vague_guess, 10.0)
  for i in 0..90 {
    evidence.add(Sighting { left: :good, age: 1 }, if i < 29 { :bad } else { :good })
    evidence.add(Sighting { left: :bad, age: 1 }, if i < 4 { :good } else { :bad })
  }

  expect is_within(1e-5, evidence.likeliest_rates(), Rates { decay: 0.3, recovery: 0.05 })
}

test "the true rates are found from visits that are many rounds apart" {
  (truth, waits) = each(
    (Rates { decay: 0.05, recovery: 0.2 }, [2, 5, 9]),
    (Rates { decay: 0.002, recovery: 0.004 }, [40, 70, 100]),
    (Rates { decay: 0.3, recovery: 0.1 }, [3, 3, 3]),
    (Rates { decay: 0.9, recovery: 0.8 }, [2, 2, 3]),
  )

  expect is_within(0.1, watch(truth, waits, 20_000, 1).likeliest_rates(), truth)
}

test "recovery is learned even if every visit repairs the item" {
  truth = Rates { decay: 0.04, recovery: 0.08 }
  expect is_within(
    0.1,
    watch(truth, [3, 10, 30], 30_000, 1, repairs: true).likeliest_rates(),
    truth,
  )
}

test "a guess of 0 or 1 holds until a visit contradicts it" {
  var evidence = Evidence(Rates { decay: 0.1, recovery: 0.0 }, 10.0)
  for i in 0..10_000 {
    evidence.add(Sighting { left: :good, age: 2 }, if i < 7500 { :bad } else { :good })
  }

  expect is_within(0.01, evidence.likeliest_rates(), Rates { decay: 0.5, recovery: rate_margin })
  for _ in 0..10 { evidence.add(Sighting { left: :bad, age: 1 }, :good) }
  expect evidence.likeliest_rates().recovery > 0.1

  certain = Rates { decay: 1.0, recovery: 1.0 }
  expect is_within(1e-8, Evidence(certain, 10.0).likeliest_rates(), certain)
}

test "a guess of almost no weight gives way to the observations" {
  var evidence = Evidence(vague_guess, 1e-30)
  previous = Sighting { left: :good, age: 5 }
  for i in 0..100 {
    evidence.add(previous, if i < 70 { :bad } else { :good })
  }

  expect evidence.likeliest_rates().chance_changed(previous).is_near(0.7, 1e-4)
}

test "a light guess doesn't keep a fast recovery from being learned" {
  var evidence = Evidence(Rates { decay: 1e-4, recovery: 1e-4 }, 0.001)
  previous = Sighting { left: :bad, age: 2 }
  for i in 0..256 {
    evidence.add(previous, if i < 252 { :good } else { :bad })
  }

  for i in 0..5 {
    evidence.add(Sighting { left: :good, age: 100 }, if i < 4 { :good } else { :bad })
  }

  expect evidence.likeliest_rates().chance_changed(previous).is_near(252.0 / 256.0, 0.01)
}

test "no rates on a grid are likelier than those that are found" (seed: Int) {
  var rng = random.new(seed)
  grid = List.filled_by(41, i => 1.0 / (1.0 + (10.0 - 0.35 * F64(i)).exp()))
  truth = Rates { decay: grid[rng.between(10, 40)], recovery: grid[rng.between(10, 40)] }
  waits = List.filled_by(rng.between(1, 4), _ => rng.between(1, 1 << rng.between(1, 7)))
  evidence = watch(truth, waits, 1 << rng.below(11), seed, repairs: rng.chance(0.5))
  found = evidence.fit(evidence.likeliest_rates()).log_likelihood
  for decay in grid {
    for recovery in grid {
      expect evidence.fit(Rates { decay, recovery }).log_likelihood <= found + 1e-3
    }
  }
}

// The likelihood can have peaks that no start leads to, so this asks only for the top of one.
test "whatever the guess, no nearby rates are much likelier than those that are found" {
  set_time_limit(120s)
  weight = each(1e-30, 1e-3, 1.0, 1000.0)
  guessed = [0.0, 1e-4, 0.01, 0.1, 0.5, 1.0]
  for seed in 0..500 {
    var rng = random.new(seed)
    guess = Rates { decay: guessed[rng.below(6)], recovery: guessed[rng.below(6)] }
    truth = Rates { decay: 0.001.pow(rng.float()), recovery: 0.001.pow(rng.float()) }
    var evidence = Evidence(guess, weight)
    for _ in 0..rng.between(1, 5) {
      age = rng.between(1, 1 << rng.below(10))
      previous = Sighting { left: if rng.chance(0.75) { :good } else { :bad }, age }
      chance = drift.chance_good(truth, previous)
      for _ in 0..1 << rng.below(10) {
        evidence.add(previous, if rng.chance(chance) { :good } else { :bad })
      }
    }

    found = evidence.fit(evidence.likeliest_rates())
    for _ in 0..50 {
      nearby = Rates {
        decay: moved(found.rates.decay, rng.float() - 0.5),
        recovery: moved(found.rates.recovery, rng.float() - 0.5),
      }

      expect evidence.fit(nearby).log_likelihood <= found.log_likelihood + 0.1
    }
  }
}

test "leaning settles what the observations leave open" {
  // Repairs that are all equally far apart can't tell a rare fault from one that soon clears.
  truth = Rates { decay: 0.005, recovery: rate_margin }
  evidence = watch(truth, [20], 1000, 1, repairs: true)
  expect evidence.likeliest_rates().long_run_bad() < 0.2
  expect evidence.rates_leaning(:bad).long_run_bad() > 0.8
}

test "leaning hardly moves rates that the observations have settled" {
  evidence = watch(Rates { decay: 0.05, recovery: 0.2 }, [2, 5, 9], 20_000, 1)
  expect is_within(0.01, evidence.rates_leaning(each(Condition.all)), evidence.likeliest_rates())
}

test "a guess slows to the time between observations, or to the square root of the rounds" {
  (rounds_run, observations, slowed) = each(
    (10.0, 0, 10.0),
    (80.0, 50, 10.0),
    (640.0, 0, 640.0),
    (640.0, 3, 160.0),
    (1600.0, 99, 40.0),
  )
  var evidence = Evidence(vague_guess, 10.0)
  var slow = Evidence(Rates { decay: 1.0 / slowed, recovery: 1.0 / slowed }, slowed)
  for i in 0..observations {
    evidence.add(Sighting { left: :good, age: 5 }, Condition.all[i % 2])
    slow.add(Sighting { left: :good, age: 5 }, Condition.all[i % 2])
  }

  toward = each(Condition.all)
  found = evidence.rates_leaning(toward, Slowing { guessed_rounds: 10.0, rounds_run })
  expect is_within(1e-4, found, slow.rates_leaning(toward))
}

test "the rates are usable whatever was found" (visits: [(Condition, Size, Condition)]) {
  guess = Rates { decay: each(0.0, 0.1, 1.0), recovery: each(0.0, 1.0) }
  var evidence = Evidence(guess, each(1e-300, 10.0, 1e300))
  for (left, wait, found) in visits { evidence.add(Sighting { left, age: wait + 1 }, found) }
  leaning = Condition.all.map(toward => evidence.rates_leaning(toward))
  for rates in leaning + [evidence.likeliest_rates()] {
    expect rate_margin <= rates.decay <= 1.0 - rate_margin
    expect rate_margin <= rates.recovery <= 1.0 - rate_margin
  }
}
