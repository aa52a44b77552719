const extremes = [rate_margin, 0.001, 0.2, 0.5, 0.9, 1.0 - rate_margin]

test "the chance of being good is what stepping round by round gives" {
  rates = Rates { decay: each(extremes), recovery: each(extremes) }
  left = each(Condition.all)
  var good = if left is :good { 1.0 } else { 0.0 }
  for age in 0..200 {
    expect chance_good(rates, Sighting { left, age }).is_near(good, 1e-12)
    good = good * (1.0 - rates.decay) + (1.0 - good) * rates.recovery
  }
}

test "the same is true of a slow item after a long wait" {
  rates = Rates { decay: 2e-5, recovery: 1e-5 }
  var good = 1.0
  for age in 0..=200_000 {
    if age % 1000 == 0 {
      expect chance_good(rates, Sighting { left: :good, age }).is_near(good, 1e-9)
    }

    good = good * (1.0 - rates.decay) + (1.0 - good) * rates.recovery
  }
}

test "an item that was never seen, or was seen long ago, is typical of its class" {
  rates = Rates { decay: 0.1, recovery: 0.3 }
  expect chance_good(rates, none).is_near(0.75, 1e-15)
  long_ago = Sighting { left: each(Condition.all), age: Int.max_value() }
  expect chance_good(rates, long_ago).is_near(0.75, 1e-15)
}

test "a tiny chance of change keeps its digits" {
  rates = Rates { decay: rate_margin, recovery: rate_margin }
  expect rates.chance_changed(Sighting { left: :good, age: 1 }).is_near(rate_margin, 1e-22)
}

test "a chance is between 0 and 1" (left: Condition, age: Size) {
  for decay in extremes {
    for recovery in extremes {
      expect 0.0 <= chance_good(Rates { decay, recovery }, Sighting { left, age }) <= 1.0
    }
  }
}
