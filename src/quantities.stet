// The words that begin a statement, such as "all" and "none of the", and the form that they give
// it.
import ./clauses { Number }
import ./logic { Form }
import ./puzzlements { Puzzlement }

pub type Quantity = universal | particular | negative | not_universal | individual

// Also returns what it says of the subject's number, and where the subject starts.
pub fn read(lower: [Text]) -> (Quantity, Number, Int)? {
  (quantity, number, size) = match lower {
    ["all", ..] => (Quantity.universal, Number.plural, 1)
    ["every" | "each", "one", "of", ..] => (Quantity.universal, Number.singular, 2)
    ["every" | "each", ..] => (Quantity.universal, Number.singular, 1)
    ["some", ..] => (Quantity.particular, Number.likely_plural, 1)
    ["no" | "none", ..] => (Quantity.negative, Number.either, 1)
    ["not", "all", ..] => (Quantity.not_universal, Number.plural, 2)
    ["not", "every", ..] => (Quantity.not_universal, Number.singular, 2)
    else => return none
  }

  group = if number is :singular | :either { Number.members } else { Number.plural }
  match lower[size..] {
    ["of", "the", ..] => (quantity, group, size + 2)
    ["of" | "the", ..] => (quantity, group, size + 1)
    else => (quantity, number, size)
  }
}

pub fn form_of(quantity: Quantity, is_negated: Bool) -> Form {
  match (quantity, is_negated) {
    (:universal, false) => :all_are
    (:negative, false) => :none_are
    (:particular, false) => :some_are
    (:particular, true) | (:not_universal, false) => :some_are_not
    (:individual, false) => :is_a
    (:individual, true) => :is_not_a
    (:universal, true) => fail Puzzlement.all_not
    (:negative | :not_universal, true) => fail Puzzlement.double_negative
  }
}
