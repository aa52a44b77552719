// The Whittle index, which is the break-even price of a visit. Suppose that an item were alone, and
// that every visit to it cost the same price. The index is the price at which visiting it now is
// exactly as good as waiting, judged by the average earnings of a round in the long run.
import ./drift { Condition, Rates, Sighting, chance_good }

// What a visit is for.
// - `repair`: An item earns 1 in each round that it's good, and a visit leaves it good.
// - `use`: A visit earns 1 if the item is good, and doesn't change it.
pub type Purpose = repair | use

// The condition in which an item is worth a visit.
pub table worth_visiting(purpose: Purpose) -> Condition {
  :repair => :bad
  :use    => :good
}

// The sighting has to be from an earlier round.
pub fn index(purpose: Purpose, rates: Rates, sighting: Sighting?) -> F64 {
  require if sighting is some(seen) { seen.age >= 1 }

  tends_to_flip = rates.memory() < 0.0
  match purpose {
    :repair if tends_to_flip => flipping_repair_index(rates, sighting)
    :repair => steady_repair_index(rates, sighting)
    :use if tends_to_flip => flipping_use_index(rates, sighting)
    :use => steady_use_index(rates, sighting)
  }
}

fn steady_repair_index(rates: Rates, sighting: Sighting?) -> F64 {
  change = rates.decay + rates.recovery

  // At this price, visiting every `age` rounds earns the same as visiting every `age + 1`.
  if sighting is some(seen) and seen.left is :good {
    lost = rates.forgotten(seen.age)
    return rates.long_run_bad() * (lost / change - F64(seen.age) * (1.0 - lost))
  }

  // Any other item won't get worse, so the choice is now or never. The price is all the good rounds
  // that one repair adds.
  (1.0 - chance_good(rates, sighting)) / change
}

// A repair doesn't last, so it's worth this round's gain. That's capped at the gain of an average
// round, since a bad item is about to come good anyway.
fn flipping_repair_index(rates: Rates, sighting: Sighting?) -> F64 {
  1.0 - max(chance_good(rates, sighting), rates.long_run_good())
}

// The formulas for `use` are the average-reward index in Liu and Zhao, "Indexability of Restless
// Bandit Problems and Optimality of Whittle Index for Dynamic Multichannel Access" (2010). They
// come to more than the chance that the item is good, since a visit also tells you about the next.
fn steady_use_index(rates: Rates, sighting: Sighting?) -> F64 {
  good = chance_good(rates, sighting)
  if sighting is some(seen) and seen.left is :bad {
    age = F64(seen.age)
    next_rise = rates.recovery * (1.0 - rates.forgotten(seen.age))
    return (good - age * next_rise) / (rates.decay + good - (age - 1.0) * next_rise)
  }

  good / (rates.decay + good)
}

fn flipping_use_index(rates: Rates, sighting: Sighting?) -> F64 {
  good = chance_good(rates, sighting)
  good_after_two = chance_good(rates, Sighting { left: :good, age: 2 })
  if good >= rates.long_run_good() {
    return rates.recovery / (1.0 + rates.recovery - max(good, good_after_two))
  }

  next_rise = (1.0 - good) * rates.recovery - good * rates.decay
  (rates.recovery - next_rise) / (1.0 + rates.recovery - good_after_two + next_rise)
}
