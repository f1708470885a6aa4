// Reads a statement about somebody, such as "Dad is a duck" or "Dad is one of the (things that
// moo)".
import ./denials
import ./existence
import ./logic { Form }
import ./parentheses
import ./plain_statements
import ./proper_names
import ./puzzlements { Puzzlement }
import ./second_statements
import ./sentences { Sentence }

// Returns none unless the words begin with a name. "Ghosts exist" doesn't.
pub fn parse(words: [Text]) -> Sentence? {
  size = try proper_names.size_before_a_verb(words)
  lower = words.map(word => word.lower_ascii())
  if existence.parse(words, lower) is not none { return none }

  name = words[..size].join(" ")
  said = words[size..]
  match lower[size..] {
    ["exists"] | ["does", "exist"] | ["does", "not", "exist"] => fail Puzzlement.always_exists
    ["is", "one", "of", "the", ..] => Sentence {
      form: :is_a,
      subject: name,
      predicate: group_name(said[4..], is_negated: false),
    }
    ["is", "not", "one", "of", "the", ..] => Sentence {
      form: :is_not_a,
      subject: name,
      predicate: group_name(said[5..], is_negated: true),
    }
    else => Sentence { ..parse_as_of_a_duck(said), subject: name }
  }
}

// Reads what's said of somebody as it would be read after "every duck", so it's the same kind.
fn parse_as_of_a_duck(said: [Text]) -> Sentence {
  second_statements.check_after_a_name(said)
  sentence = plain_statements.parse_clause(
    ["duck"] + said,
    :individual,
    :singular,
  ) catch puzzlement {
    fail puzzlement.after_a_name()
  }

  if sentence.subject != "ducks" { fail Puzzlement.needs_one_of }
  Sentence { ..sentence, singular: affirmation(said, sentence.form) }
}

// Gives "is a duck" for "is not a duck" too. "Does not snore" doesn't show its singular.
fn affirmation(said: [Text], form: Form) -> Text? {
  var words = copy said
  words[0] = words[0].lower_ascii()
  if form is :is_not_a {
    if words[0] != "is" or words[1].lower_ascii() != "not" { return none }
    _ = words.remove(1)
  }

  words.join(" ")
}

// The kind that follows "one of the". In parentheses, it's taken as it stands.
fn group_name(words: [Text], is_negated: Bool) -> Text {
  text = words.join(" ")
  inside = text.strip_prefix("(")?.strip_suffix(")")
  is_marked_off = inside is some(kind) and not parentheses.closes_early(kind)
  if not is_marked_off {
    second_statements.check_after_a_name(words)
    if is_negated {
      denials.check_reach(["is", "not"] + words, is_singular: true)
    }
  }

  name = (inside else text).trim()
  if name.is_empty() { fail Puzzlement.needs_one_of }
  name
}
