// Learns a class's rates from what its visits found.
//
// Two visits to an item are usually many rounds apart, and it may have changed any number of times
// between them. So counting changes would be wrong. This finds the rates that make the observations
// likeliest, given how far apart the visits were.
import ./drift { Condition, Rates, Sighting, rate_margin }

// Of the visits that followed one kind of sighting, how many found the item changed, and how many
// didn't. They're floats because a guess counts as fractions of visits.
data Tally { changed: F64 = 0.0, unchanged: F64 = 0.0 }

pub type Evidence {
  guess: Rates,
  tallies: Map<Sighting, Tally>,
  pub readonly observations: Int = 0,
}

// The guess counts as `weight` rounds of watching a good item, and as many of watching a bad one.
pub fn Evidence.new(guess: Rates, weight: F64) -> Evidence {
  usable = Rates { decay: off_the_ends(guess.decay), recovery: off_the_ends(guess.recovery) }
  tallies = Map.of_pairs([
    (Sighting { left: :good, age: 1 }, tally_for(usable.decay, weight)),
    (Sighting { left: :bad, age: 1 }, tally_for(usable.recovery, weight)),
  ])

  Evidence { guess: usable, tallies }
}

fn tally_for(rate: F64, weight: F64) -> Tally {
  Tally { changed: weight * rate, unchanged: weight * (1.0 - rate) }
}

fn off_the_ends(rate: F64) -> F64 { rate.clamp(rate_margin, 1.0 - rate_margin) }

// Records what a visit found, given what was known from the item's visit before it.
pub fn Evidence.add(edit self, previous: Sighting, found: Condition) {
  require previous.age >= 1

  claim @has_one_more(old self, previous, found)

  edit tally = @tallies.get_or_insert(previous, Tally {})
  if found == previous.left { tally.unchanged += 1.0 } else { tally.changed += 1.0 }
  @observations += 1
}

// Whether just that observation has been added to the evidence, under just that sighting.
pub spec fn Evidence.has_one_more(
  self,
  before: Evidence,
  previous: Sighting,
  found: Condition,
) -> Bool {
  was = before.tallies.get(previous) else Tally {}
  now = match (previous.left, found) {
    (:good, :bad) | (:bad, :good) => Tally { ..was, changed: was.changed + 1.0 }
    (:good, :good) | (:bad, :bad) => Tally { ..was, unchanged: was.unchanged + 1.0 }
  }

  @observations == before.observations + 1
    and identical(@guess, before.guess)
    and identical(@tallies.get(previous), some(now))
    and every other: Sighting {
      other == previous or identical(@tallies.get(other), before.tallies.get(other))
    }
}

// The likelihood can have several peaks. An item that's the same at every second visit may change
// rarely, or flip every round. So the search also starts from a slow class and a flipping one.
const other_starts = [Rates { decay: 1e-4, recovery: 1e-4 }, Rates { decay: 0.95, recovery: 0.95 }]

pub fn Evidence.likeliest_rates(self) -> Rates {
  var best = @climb(@guess)
  for start in other_starts {
    peak = @climb(start)
    if peak.log_likelihood > best.log_likelihood { best = peak }
  }

  best.rates
}

// A class that's guessed to change too fast is priced too low, and may get no visit to correct
// that. So for pricing, a guess of one change in `guessed_rounds` is slowed as the run goes on. The
// rounds that have been run are counted only as they double, since each count takes a new fit.
pub data Slowing { guessed_rounds: F64, rounds_run: F64 }

pub fn Slowing.new(guessed_rounds: F64) -> Slowing {
  Slowing { guessed_rounds, rounds_run: guessed_rounds }
}

// How many more rounds the guess's one change is spread over. The time between observations soon
// brings back a class that's passed over. The square root reaches one that's visited, but at waits
// too long to show that a repair lasts.
fn Slowing.added_rounds(self, observations: Int) -> F64 {
  slowed = max(@rounds_run / F64(observations + 1), @rounds_run.sqrt())
  max(slowed, @guessed_rounds) - @guessed_rounds
}

// Even the slowest class has forgotten a sighting that's this old.
const forgotten_age = 1 << 40

// The likeliest rates, if a few items that were left alone for ever had also ended up in this
// condition. That settles what the observations leave open, and hardly moves what they don't. "A
// few" grows with the logarithm of the observations, which is enough to outweigh their runs of
// luck. See Kumar and Becker, "A New Family of Optimal Adaptive Controllers for Markov Chains"
// (1982).
pub fn Evidence.rates_leaning(self, toward: Condition, slowing: Slowing? = none) -> Rates {
  var leaning = copy self
  if slowing?.added_rounds(@observations) is some(rounds) {
    for left in Condition.all {
      leaning.tallies[Sighting { left, age: 1 }].unchanged += rounds
    }
  }

  edit tally =
    leaning.tallies.get_or_insert(Sighting { left: toward, age: forgotten_age }, Tally {})
  tally.unchanged += F64(@observations + 4).log2()
  leaning.likeliest_rates()
}

data Fit { rates: Rates, log_likelihood: F64 }

fn Evidence.fit(self, rates: Rates) -> Fit {
  var log_likelihood = 0.0
  for previous, tally in @tallies {
    chance = rates.chance_changed(previous)
    log_likelihood += tally.changed * chance.ln() + tally.unchanged * (-chance).log1p()
  }

  Fit { rates, log_likelihood }
}

// A direction or a move, in the log-odds of each rate, which treat all sizes of rate alike.
data Step { decay: F64, recovery: F64 }

fn Step.length(self) -> F64 { @decay.hypot(@recovery) }

// A climb usually takes about ten steps. These only bound the work on one that doesn't settle.
const max_steps = 200
const max_halvings = 20

// A longer step could jump over a peak, and a shorter one isn't worth taking.
const longest_step = 2.0
const shortest_step = 1e-6

// Climbs from some rates to the peak of the likelihood that's above them.
fn Evidence.climb(self, start: Rates) -> Fit {
  var best = @fit(start)
  for _ in 0..max_steps { best = @better_fit(best) else break }
  best
}

fn Evidence.better_fit(self, current: Fit) -> Fit? {
  terrain = @terrain_at(current.rates)
  var reach = longest_step
  for _ in 0..max_halvings {
    step = terrain.step_within(reach)
    if step.length() < shortest_step { break }
    next = @fit(Rates {
      decay: moved(current.rates.decay, step.decay),
      recovery: moved(current.rates.recovery, step.recovery),
    })

    if next.log_likelihood > current.log_likelihood { return next }
    reach = step.length() / 2.0
  }

  none
}

fn moved(rate: F64, log_odds: F64) -> F64 {
  raised = rate * log_odds.exp()
  off_the_ends(raised / (raised + (1.0 - rate)))
}

// The likelihood's slope and curvature at some rates. As in Fisher scoring, it's the expected
// curvature and not the actual one, so that Newton's step always points uphill.
data Terrain { uphill: Step, decay_curve: F64, recovery_curve: F64, shared_curve: F64 }

fn Evidence.terrain_at(self, rates: Rates) -> Terrain {
  var uphill = Step { decay: 0.0, recovery: 0.0 }
  var decay_curve = 0.0, recovery_curve = 0.0, shared_curve = 0.0
  for previous, tally in @tallies {
    chance = rates.chance_changed(previous)
    slope = slope_of_change(rates, previous)
    visits = tally.changed + tally.unchanged
    variance = chance * (1.0 - chance)
    surprise = (tally.changed - visits * chance) / variance
    uphill.decay += surprise * slope.decay
    uphill.recovery += surprise * slope.recovery
    decay_curve += visits / variance * slope.decay * slope.decay
    recovery_curve += visits / variance * slope.recovery * slope.recovery
    shared_curve += visits / variance * slope.decay * slope.recovery
  }

  // A rate that can't go any further is left out, or it would stall the other one.
  if is_pinned(rates.decay, uphill.decay) {
    uphill.decay = 0.0
    shared_curve = 0.0
  }

  if is_pinned(rates.recovery, uphill.recovery) {
    uphill.recovery = 0.0
    shared_curve = 0.0
  }

  // Visits that are all equally far apart can't tell the two rates apart. With a guess of almost no
  // weight, the determinant would then be lost in rounding.
  shared_curve *= 1.0 - 1e-9
  Terrain { uphill, decay_curve, recovery_curve, shared_curve }
}

// A step that's too long is damped, as in Levenberg's method, and not scaled down. It's long in the
// direction that the observations say least about, so scaling it would stall the one that matters.
fn Terrain.step_within(self, reach: F64) -> Step {
  newton = @damped_step(0.0)
  if newton.length() <= reach { newton } else { @damped_step(@uphill.length() / reach) }
}

fn Terrain.damped_step(self, damping: F64) -> Step {
  decay_curve = @decay_curve + damping
  recovery_curve = @recovery_curve + damping
  determinant = decay_curve * recovery_curve - @shared_curve * @shared_curve
  Step {
    decay: (recovery_curve * @uphill.decay - @shared_curve * @uphill.recovery) / determinant,
    recovery: (decay_curve * @uphill.recovery - @shared_curve * @uphill.decay) / determinant,
  }
}

fn is_pinned(rate: F64, uphill: F64) -> Bool {
  if uphill < 0.0 { rate <= rate_margin } else { rate >= 1.0 - rate_margin }
}

// The derivatives of `chance_changed`, by the log-odds of each rate.
fn slope_of_change(rates: Rates, previous: Sighting) -> Step {
  change = rates.decay + rates.recovery
  by_share = rates.forgotten(previous.age) / change
  by_memory = F64(previous.age) * (1.0 - rates.forgotten(previous.age - 1))
  good = rates.long_run_good()
  bad = rates.long_run_bad()
  (by_decay, by_recovery) = match previous.left {
    :good => (good * by_share + bad * by_memory, bad * (by_memory - by_share))
    :bad => (good * (by_memory - by_share), bad * by_share + good * by_memory)
  }

  Step {
    decay: by_decay * rates.decay * (1.0 - rates.decay),
    recovery: by_recovery * rates.recovery * (1.0 - rates.recovery),
  }
}
