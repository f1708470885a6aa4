// Reads a statement as a player would type it.
import ./clauses
import ./english
import ./logic { Form }
import ./verbs

// Each kind is a plural, such as "ducks" or "things that quack", or a description, such as
// "purple".
pub data Sentence { form: Form, subject: Text, predicate: Text }

pub table Puzzlement | advice: Str {
  no_quantity        | "Begin with all, some or no, as in \"all ducks are bishops\", or type help."
  incomplete         | "Join two kinds with \"are\", as in \"no ducks are things that moo\"."
  all_not            | "That could mean two things. Say \"no ... are ...\" or \"some ... are not ...\"."
  double_negative    | "That has one negative too many. Say it with at most one \"no\" or \"not\"."
}

type Quantity = universal | particular | negative | not_universal

pub fn parse(text: Str) -> Sentence {
  words = english.words(text.trim_chars(ascii_set(" .!\""))).flat_map(word => expanded(word))
  lower = words.map(word => word.lower_ascii())
  if parse_existence(words, lower) is some(sentence) { return sentence }

  (quantity, start) = read_quantity(lower) else fail Puzzlement.no_quantity
  verb_at = start + (clauses.find_verb(lower[start..]) else fail Puzzlement.incomplete)
  subject = words[start..verb_at]
  verb = verbs.plural_form(lower[verb_at])
  is_negated = lower.get(verb_at + 1) == "not"
  rest = words[verb_at + (if is_negated { 2 } else { 1 })..]
  if rest.first()?.lower_ascii() == "not" { fail Puzzlement.double_negative }

  Sentence {
    form: form_of(quantity, is_negated),
    subject: if verb is none { subject.join(" ") } else { plural_name(subject) },
    predicate: predicate_name(verb else lower[verb_at], is_negated, rest),
  }
}

fn expanded(word: Str) -> List<Text> {
  lower = word.lower_ascii().replace("’", "'")
  if lower is "can't" | "cannot" { return ["can", "not"] }
  if lower == "won't" { return ["will", "not"] }
  if lower.strip_suffix("n't") is some(verb) and not verb.is_empty() {
    [verb, "not"]
  } else {
    [word]
  }
}

fn parse_existence(words: [Text], lower: [Text]) -> Sentence? {
  (form, name) = match lower {
    ["there", "are" | "is", "no" | "not" | "some" | "a" | "an"] => return none
    ["there", "are", "not", "any", _, ..] => (Form.none_are, words[4..].join(" "))
    ["there", "are", "not", ..] => return none
    ["there", "are", "no", ..] => (Form.none_are, words[3..].join(" "))
    ["there", "are", "some", ..] => (Form.some_are, words[3..].join(" "))
    ["there", "are", _, ..] => (Form.some_are, words[2..].join(" "))
    ["there", "is", "no", ..] => (Form.none_are, plural_name(words[3..]))
    ["there", "is", "a" | "an", ..] => (Form.some_are, plural_name(words[3..]))
    ["all" | "not", ..] | ["no" | "some", .., "not", "exist"] | ["no" | "some", "exist"] =>
      return none
    [.., previous, "exist"] if leads_into_a_verb(previous) => return none
    ["no", .., "exist"] => (Form.none_are, words[1..words.size - 1].join(" "))
    ["some", .., "exist"] => (Form.some_are, words[1..words.size - 1].join(" "))
    [_, .., "do", "not", "exist"] => (Form.none_are, words[..words.size - 3].join(" "))
    [_, .., "exist"] => (Form.some_are, words[..words.size - 1].join(" "))
    else => return none
  }

  Sentence { form, subject: name, predicate: name }
}

// Also returns where the subject starts.
fn read_quantity(lower: [Text]) -> (Quantity, Int)? {
  (quantity, size) = match lower {
    ["all" | "every" | "each", ..] => (Quantity.universal, 1)
    ["some", ..] => (Quantity.particular, 1)
    ["no" | "none", ..] => (Quantity.negative, 1)
    ["not", "all" | "every", ..] => (Quantity.not_universal, 2)
    else => return none
  }

  match lower[size..] {
    ["of", "the", ..] => (quantity, size + 2)
    ["of" | "the", ..] => (quantity, size + 1)
    else => (quantity, size)
  }
}

// A verb after such a word isn't the main one.
pub fn leads_into_a_verb(word: Str) -> Bool {
  english.is_relative(word) or verbs.is_modal(word) or word == "to"
}

fn form_of(quantity: Quantity, is_negated: Bool) -> Form {
  match (quantity, is_negated) {
    (:universal, false) => :all_are
    (:negative, false) => :none_are
    (:particular, false) => :some_are
    (:particular, true) | (:not_universal, false) => :some_are_not
    (:universal, true) => fail Puzzlement.all_not
    (:negative | :not_universal, true) => fail Puzzlement.double_negative
  }
}

fn plural_name(singular: [Text]) -> Text { english.plural_phrase(singular).join(" ") }

fn predicate_name(verb: Str, is_negated: Bool, rest: [Text]) -> Text {
  is_helper = verb == "are" or (verb == "do" and is_negated)
  if not is_helper { return (["things that {verb}"] + rest).join(" ") }

  first = rest.first() else fail Puzzlement.incomplete
  if verb == "do" { return "things that {rest.join(" ")}" }
  if first.lower_ascii() is not "a" | "an" { return rest.join(" ") }
  if rest.size == 1 { fail Puzzlement.incomplete }
  plural_name(rest[1..])
}
