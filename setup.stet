// What the user says about their items, and the ways in which that can be refused.
import ./gaps/seating { Refusal }
import ./gaps/timetable { Gap, end_of_time }
import ./model/drift { Rates }
import ./model/whittle { Purpose }

// Items that drift alike, so that a visit to any of them teaches about them all.
pub data Class {
  name: Text,
  purpose: Purpose,
  items: List<Item>,
  // What a good round of a repaired item earns, or a good visit to a used one. It scales the price.
  worth: F64 = 1.0,
  // Where the learning starts. With none, an item is taken to change about once between visits.
  guess: Guess? = none,
}

pub data Guess {
  rates: Rates,
  // How many rounds of watching the guess counts as. If you know the rates, make it huge.
  weight: F64,
}

pub data Item {
  name: Text,
  // The most rounds from one visit to the next. With 1, it's visited in every round.
  max_gap: Int? = none,
}

// An index can be up to 1e9, so a larger worth could make a price infinite.
pub const max_worth = 1e299

pub type SetupError =
  | limit_below_one
  | repeated_class(Text)
  | repeated_item(Text)
  | bad_worth(Text)
  | bad_guess(Text)
  | bad_guess_weight(Text)
  | gap_below_one(Text)
  // The gaps need this many visits in an average round, which is more than the limit.
  | gaps_exceed_limit(F64)
  // The average is within the limit, but every order of visits breaks some gap.
  | gaps_collide
  // No timetable was found, though there may be one.
  | gaps_too_tight

pub SetupError is Shown {
  fn text(self) -> Text {
    match self {
      :limit_below_one => "the visit limit must be at least 1"
      :repeated_class(name) => "two classes are named {name}"
      :repeated_item(name) => "two items are named {name}"
      :bad_worth(class) => "the worth of class {class} must be from 0 to {max_worth}"
      :bad_guess(class) => "the guessed rates of class {class} must be from 0 to 1"
      :bad_guess_weight(class) => "the guess weight of class {class} must be finite, and above 0"
      :gap_below_one(item) => "the maximum gap of item {item} must be at least 1"
      :gaps_exceed_limit(needed) => "the gaps need {needed} visits a round, which is over the limit"
      :gaps_collide => "no order of visits can meet the gaps: lengthen some, or raise the limit"
      :gaps_too_tight => "no way was found to meet the gaps: lengthen some, or raise the limit"
    }
  }
}

pub fn error_for(refusal: Refusal) -> SetupError {
  match refusal {
    :gaps_exceed_limit(needed) => :gaps_exceed_limit(needed)
    :gaps_collide => :gaps_collide
    :gaps_too_tight => :gaps_too_tight
  }
}

// An item, with the position of its class.
pub spec data Member { class: Int, item: Item }

// The items of all the classes, in the order that they were given.
pub spec fn members(classes: [Class]) -> [Member] {
  claim every member in result { 0 <= member.class < classes.size }

  if classes.is_empty() { return [] }
  class = classes.size - 1
  members(classes[..class]) + classes[class].items.map(item => Member { class, item })
}

pub proof fn members_grow(classes: [Class], count: Int) {
  require 0 <= count <= classes.size

  claim members(classes[..count]).is_prefix_of(members(classes))

  if count < classes.size { members_grow(classes[..classes.size - 1], count) }
}

// All that a setup needs, apart from gaps that the limit can meet.
pub spec fn is_well_formed(classes: [Class], limit: Int) -> Bool {
  limit >= 1 and are_well_formed(classes)
}

pub spec fn are_well_formed(classes: [Class]) -> Bool {
  classes.all_distinct(class => class.name)
    and members(classes).all_distinct(member => member.item.name)
    and (every class in classes { has_numbers_in_range(class) })
    and every member in members(classes) { (member.item.max_gap else 1) >= 1 }
}

pub spec fn has_gaps(classes: [Class]) -> Bool {
  any member in members(classes) { member.item.max_gap is not none }
}

spec fn has_numbers_in_range(class: Class) -> Bool {
  0.0 <= class.worth <= 1e299
    and if class.guess is some(guess) {
      0.0 <= guess.rates.decay <= 1.0
        and 0.0 <= guess.rates.recovery <= 1.0
        and guess.weight > 0.0
        and guess.weight.is_finite()
    }
}

pub fn check_numbers(class: Class) fails SetupError {
  if not (0.0 <= class.worth <= max_worth) { fail :bad_worth(class.name) }
  guess = class.guess else return
  if not (0.0 <= guess.rates.decay <= 1.0 and 0.0 <= guess.rates.recovery <= 1.0) {
    fail :bad_guess(class.name)
  }

  if not (guess.weight.is_finite() and guess.weight > 0.0) { fail :bad_guess_weight(class.name) }
}

// One change in the time that it takes to visit every item. A fixed guess would be far too fast for
// a large fleet. A repair would then seem not to last, so a class might never be visited enough to
// correct it.
pub fn default_guess(classes: [Class], limit: Int) -> Guess {
  rounds = F64(max(classes.sum(class => class.items.size).ceil_div(limit), fewest_guessed_rounds))
  Guess { rates: Rates { decay: 1.0 / rounds, recovery: 1.0 / rounds }, weight: rounds }
}

// However few the items are, one that was just seen is taken to stay as it is for a while.
const fewest_guessed_rounds = 10

pub fn gap_of(item: Item) -> Gap? fails SetupError {
  rounds = try item.max_gap
  if rounds < 1 { fail :gap_below_one(item.name) }

  // No planner runs for long enough to tell a longer gap from this one.
  min(rounds, end_of_time)
}
