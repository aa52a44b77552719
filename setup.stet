// What the user says about their items, and the ways in which that can be refused.
import ./model/drift { Rates }
import ./model/whittle { Purpose }

// Items that drift alike, so that a visit to any of them teaches about them all.
pub data Class {
  name: Text,
  purpose: Purpose,
  items: List<Item>,
  // What a good round of a repaired item earns, or a good visit to a used one. It scales the price.
  worth: F64 = 1.0,
  // Where the learning starts.
  guess: Rates = Rates { decay: 0.1, recovery: 0.1 },
  // How many rounds of watching the guess counts as. If you know the rates, make it huge.
  guess_weight: F64 = 10.0,
}

pub data Item { name: Text }

pub type SetupError =
  | limit_below_one
  | repeated_class(Text)
  | repeated_item(Text)
  | bad_worth(Text)
  | bad_guess(Text)
  | bad_guess_weight(Text)

pub SetupError is Shown {
  fn text(self) -> Text {
    match self {
      :limit_below_one => "the visit limit must be at least 1"
      :repeated_class(name) => "two classes are named {name}"
      :repeated_item(name) => "two items are named {name}"
      :bad_worth(class) => "the worth of class {class} must be finite, and at least 0"
      :bad_guess(class) => "the guessed rates of class {class} must be from 0 to 1"
      :bad_guess_weight(class) => "the guess weight of class {class} must be finite, and above 0"
    }
  }
}

pub fn check_numbers(class: Class) fails SetupError {
  if not (class.worth.is_finite() and class.worth >= 0.0) { fail :bad_worth(class.name) }
  if not (0.0 <= class.guess.decay <= 1.0 and 0.0 <= class.guess.recovery <= 1.0) {
    fail :bad_guess(class.name)
  }

  if not (class.guess_weight.is_finite() and class.guess_weight > 0.0) {
    fail :bad_guess_weight(class.name)
  }
}
