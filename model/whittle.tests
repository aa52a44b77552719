import ./drift { rate_margin }

// The model solves one item's problem by value iteration, from the index's definition. Its states
// are the chances of being good from 1 to `horizon` rounds after the item was left good, and then
// the same after it was left bad. Past the horizon it counts as never seen, since the rates here
// have forgotten a sighting by then.
const horizon = 30

fn state_of(sighting: Sighting?) -> Int {
  seen = sighting else return horizon - 1
  seen.age - 1 + if seen.left is :good { 0 } else { horizon }
}

fn chances_good(rates: Rates) -> List<F64> {
  var chances = List<F64>()
  for start in [1.0, 0.0] {
    var good = start
    for _ in 0..horizon {
      good = good * (1.0 - rates.decay) + (1.0 - good) * rates.recovery
      chances.push(good)
    }
  }

  chances
}

// How much more a visit at this price earns than waiting does, if every later choice is the best.
fn gain_from_visit(purpose: Purpose, rates: Rates, sighting: Sighting?, price: F64) -> F64 {
  chances = chances_good(rates)
  var values = List.filled(chances.size, 0.0), gain = 0.0
  for _ in 0..400 {
    values = List.filled_by(chances.size, state => {
      good = chances[state]
      later = values[if (state + 1) % horizon == 0 { state_of(none) } else { state + 1 }]
      (visit, wait) = match purpose {
        :repair => (1.0 - price + values[0], good + later)
        :use => (good - price + good * values[0] + (1.0 - good) * values[horizon], later)
      }

      if state == state_of(sighting) { gain = visit - wait }

      // Going only part of the way keeps a policy that cycles from making the values cycle too.
      0.2 * values[state] + 0.8 * max(visit, wait)
    })
  }

  gain
}

const sample_rates = [
  Rates { decay: 0.1, recovery: 0.2 },
  Rates { decay: 0.3, recovery: 0.02 },
  Rates { decay: 0.03, recovery: 0.4 },
  // These are on each side of where an item starts to flip, and the formulas change.
  Rates { decay: 0.3, recovery: 0.4 },
  Rates { decay: 0.5, recovery: 0.4 },
  Rates { decay: 0.5, recovery: 0.5 },
  Rates { decay: 0.5, recovery: 0.6 },
  Rates { decay: 0.7, recovery: 0.6 },
  Rates { decay: 0.9, recovery: 0.6 },
  Rates { decay: 0.7, recovery: 0.95 },
]

fn expect_break_even(purpose: Purpose, rates: Rates, sighting: Sighting?) {
  price = index(purpose, rates, sighting)
  expect gain_from_visit(purpose, rates, sighting, price - 0.002) > 0.0
  expect gain_from_visit(purpose, rates, sighting, price + 0.002) < 0.0
}

test "a visit pays just below the index, and doesn't just above it" {
  sighting = Sighting { left: each(Condition.all), age: each(1, 2, 3, 4, 7) }
  expect_break_even(each(Purpose.all), each(sample_rates), sighting)
}

test "the same is true of an item that was never seen" {
  expect_break_even(each(Purpose.all), each(sample_rates), none)
}

// Value iteration can't reach a slow class's waits. So this is what a round earns in the long run
// by one plan: to repair a machine after every wait, or to use a channel until it's found bad, and
// then leave it for a wait.
fn earnings_of_plan(purpose: Purpose, rates: Rates, wait: Int, price: F64) -> F64 {
  var good = if purpose is :repair { 1.0 } else { 0.0 }, good_rounds = 0.0
  for _ in 0..wait {
    good_rounds += good
    good = good * (1.0 - rates.decay) + (1.0 - good) * rates.recovery
  }

  good_uses = good / rates.decay
  match purpose {
    :repair => (good_rounds - price) / F64(wait)
    :use => (good_uses - price * (good_uses + 1.0)) / (F64(wait) + good_uses)
  }
}

test "after a long wait, one more round loses just below the index, and gains just above it" {
  (purpose, left) = each((Purpose.repair, Condition.good), (Purpose.use, Condition.bad))
  age = each(10, 45, 700, 20_000)
  rates = Rates { decay: each(0.1, 2.0) / F64(age), recovery: each(0.05, 1.0) / F64(age) }
  share = each(0.999, 1.001)
  price = share * index(purpose, rates, Sighting { left, age })
  now = earnings_of_plan(purpose, rates, age, price)
  later = earnings_of_plan(purpose, rates, age + 1, price)
  expect if share < 1.0 { now > later } else { now < later }
}

test "a machine that never recovers is priced by the rounds that it has probably lost" {
  // A visit every round earns 1 - price, and one every other round (1 + 0.9 - price) / 2.
  rates = Rates { decay: 0.1, recovery: rate_margin }
  expect index(:repair, rates, Sighting { left: :good, age: 1 }).is_near(0.1, 1e-8)

  // One repair of a broken machine buys ten good rounds.
  expect index(:repair, rates, Sighting { left: :bad, age: 1 }).is_near(10.0, 1e-6)
}

test "a slow machine's price rises with every round that it waits" {
  rates = Rates { decay: each(rate_margin, 1e-4), recovery: each(rate_margin, 1e-4) }
  prices = List.filled_by(2000, i => index(:repair, rates, Sighting { left: :good, age: i + 1 }))
  for i in 1..prices.size { expect prices[i - 1] < prices[i] }
}

test "an index is a finite number, at any rates and any age" {
  extremes = [rate_margin, 1e-5, 0.25, 0.5, 0.75, 1.0 - 1e-5, 1.0 - rate_margin]
  rates = Rates { decay: each(extremes), recovery: each(extremes) }
  for purpose in Purpose.all {
    expect 0.0 <= index(purpose, rates, none) <= 1.0 / rate_margin
    for left in Condition.all {
      for age in [1, 2, 3, 1000, 1_000_000_001, Int.max_value()] {
        expect 0.0 <= index(purpose, rates, Sighting { left, age }) <= 1.0 / rate_margin
      }
    }
  }
}
