// How an item drifts between good and bad while nobody is looking: a Markov chain with two states.

pub type Condition = good | bad

// The chances, in one round, that a good item goes bad and that a bad one comes good by itself.
pub data Rates { decay: F64, recovery: F64 }

// The formulas divide by the rates, and one odd report would refute a rate of exactly 0 or 1. So
// they're only given rates that are at least this far from both.
pub const rate_margin = 1e-9

// What's known of an item: its last visit left it in this condition, this many rounds ago.
pub data Sighting { left: Condition, age: Int }

// The share of its rounds for which an item is good, if it's left alone for ever.
internal fn Rates.long_run_good(self) -> F64 { @recovery / (@decay + @recovery) }

internal fn Rates.long_run_bad(self) -> F64 { @decay / (@decay + @recovery) }

// How much of a sighting's information survives one round. It's negative for an item that tends to
// flip every round.
internal fn Rates.memory(self) -> F64 { 1.0 - @decay - @recovery }

// How much of a sighting's information is lost after some rounds, which is 1 - memory^rounds.
internal fn Rates.forgotten(self, rounds: Int) -> F64 {
  require rounds >= 0

  change = @decay + @recovery

  // Subtracting from 1 would lose most of a slow class's digits.
  if change < 0.5 { return -(F64(rounds) * (-change).log1p()).expm1() }
  1.0 - @memory().powi(rounds)
}

// The chance that an item is no longer in the condition that it was left in.
internal fn Rates.chance_changed(self, sighting: Sighting) -> F64 {
  share = match sighting.left {
    :good => @long_run_bad()
    :bad => @long_run_good()
  }

  share * @forgotten(sighting.age)
}

// The chance that an item is good now. One that has never been seen is taken to be typical.
pub fn chance_good(rates: Rates, sighting: Sighting?) -> F64 {
  seen = sighting else return rates.long_run_good()
  match seen.left {
    :good => 1.0 - rates.chance_changed(seen)
    :bad => rates.chance_changed(seen)
  }
}
