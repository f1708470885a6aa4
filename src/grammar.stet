// Reads a statement as a player would type it.
import ./clauses { Number, Split }
import ./denials
import ./english
import ./exceptions
import ./existence
import ./individuals
import ./logic { Form }
import ./parentheses
import ./phrases
import ./plurals
import ./puzzlements { Puzzlement }
import ./quantities { Quantity }
import ./second_statements
import ./sentences { Sentence }
import ./typing
import ./verbs

pub fn parse(text: Str) -> Sentence {
  words = typing.words_of(text)
  sentence = parentheses.parse(words) else parse_individual(words) else parse_single(words)

  // Parentheses are the last resort for printing a kind so that it can be typed back.
  if not (parentheses.can_enclose(sentence.subject)
      and parentheses.can_enclose(sentence.predicate)) {
    fail Puzzlement.unclear_verb
  }

  sentence
}

// Whether the text begins as "Dad is ..." does, with a name of one word.
pub fn is_about_its_first_word(text: Str) -> Bool {
  individuals.subject_size(typing.words_of(text)) == 1
}

fn parse_single(words: [Text]) -> Sentence {
  second_statements.check_line(words)
  if denials.is_about_no_one(words) { fail Puzzlement.no_one }
  parse_plain(words)
}

pub fn parse_plain(words: [Text]) -> Sentence {
  lower = words.map(word => word.lower_ascii())
  if existence.parse(words, lower) is some(sentence) { return sentence }

  (quantity, number, start) = quantities.read(lower) else fail opening_advice(words)
  parse_clause(words[start..], quantity, number)
}

fn opening_advice(words: [Text]) -> Puzzlement {
  split = clauses.split(words, :either) catch _ { return :no_quantity }
  could_be_named = split.is_singular and individuals.lacks_capitals(words[..split.subject_size])
  if could_be_named { :needs_capital } else { :no_quantity }
}

// The words begin with the subject.
fn parse_clause(words: [Text], quantity: Quantity, number: Number) -> Sentence {
  split = clauses.split(words, number)
  (subject, said) = in_plural(words, split, number)
  verb = said[0].lower_ascii()
  is_negated = said.get(1)?.lower_ascii() == "not" and not keeps_its_not(verb, quantity)
  rest = said[(if is_negated { 2 } else { 1 })..]
  if is_negated and rest.first()?.lower_ascii() == "not" { fail Puzzlement.double_negative }

  // "Every duck is a" is unfinished, but "every b is a" is about letters.
  if verb == "are" and rest is ["a"] and split.is_singular and not phrases.is_letter(subject) {
    fail Puzzlement.incomplete
  }

  form = quantities.form_of(quantity, is_negated)
  if denials.denies_with_no(said) { fail Puzzlement.no_for_not }
  if is_negated and denials.stops_at_an_or(words[split.subject_size..], split.is_singular) {
    fail Puzzlement.not_before_or
  }

  if exceptions.could_begin(subject, 0)
      or (quantity is not :individual and exceptions.could_narrow_the_subject(said)) {
    fail Puzzlement.stray_exception
  }

  Sentence {
    form,
    subject: subject.join(" "),
    predicate: predicate_name(verb, is_negated, rest),
    stuff: shown_stuff(words, split, number),
  }
}

// Whether a "not" after the verb is just part of what's done, as in "some ducks might not swim".
// But "all ducks might not swim" is as ambiguous as "all ducks are not bishops".
fn keeps_its_not(verb: Str, quantity: Quantity) -> Bool {
  verbs.negation(verb) is :qualifies
    and (quantity is :particular | :individual or not verbs.is_modal(verb))
}

// Only a stuff is singular after "all" or "of the", as in "all gloop is" and "none of the gloop
// can".
fn shown_stuff(words: [Text], split: Split, number: Number) -> Text? {
  subject = words[..split.subject_size]
  core = phrases.core(subject)
  if phrases.is_letter(subject) or not english.can_be_stuff(try core.last()) { return none }

  is_shown = if phrases.is_plural(subject) {
    number is :plural and split.is_singular  // "all chaos is"
  } else {
    number is :plural | :members and (split.is_singular or verbs.is_modal(words[split.verb_at]))
  }

  if is_shown { core.join(" ") } else { none }
}

// The subject and what's said of it, both in the plural.
fn in_plural(words: [Text], split: Split, number: Number) -> (List<Text>, List<Text>) {
  var subject = copy words[..split.subject_size], said = copy words[split.subject_size..]

  // "Always are late" is the same as "are always late".
  if verbs.is_copula(words[split.verb_at]) {
    verb = said.remove(split.verb_at - split.subject_size)
    said.insert(0, verb)
  }

  if not split.is_singular { return (subject, said) }

  if number is not :members | :plural or not phrases.is_plural(subject) {
    subject = plurals.noun_phrase(subject)
  }

  said = plurals.verb_phrase(said)

  // The game will print the plural, so that has to be read the same way if it's typed.
  again = clauses.split(subject + said, if number is :singular { :plural } else { number })
  if again.subject_size != subject.size { fail Puzzlement.unclear_verb }
  (subject, said)
}

// Returns none unless the words begin with a name. "Ghosts exist" doesn't.
pub fn parse_individual(words: [Text]) -> Sentence? {
  size = try individuals.subject_size(words)
  lower = words.map(word => word.lower_ascii())
  if existence.parse(words, lower) is not none { return none }

  name = words[..size].join(" ")
  said = words[size..]
  match lower[size..] {
    ["exists"] | ["does", "exist"] | ["does", "not", "exist"] => fail Puzzlement.always_exists
    ["is", "one", "of", "the", ..] => Sentence {
      form: :is_a,
      subject: name,
      predicate: group_name(said[4..], is_negated: false),
    }
    ["is", "not", "one", "of", "the", ..] => Sentence {
      form: :is_not_a,
      subject: name,
      predicate: group_name(said[5..], is_negated: true),
    }
    else => Sentence { ..parse_as_of_a_duck(said), subject: name }
  }
}

// Reads what's said of somebody as it would be read after "every duck", so it's the same kind.
fn parse_as_of_a_duck(said: [Text]) -> Sentence {
  second_statements.check_after_a_name(said)
  sentence = parse_clause(["duck"] + said, :individual, :singular) catch puzzlement {
    fail puzzlement.after_a_name()
  }

  if sentence.subject != "ducks" { fail Puzzlement.needs_one_of }
  Sentence { ..sentence, singular: affirmation(said, sentence.form) }
}

// Gives "is a duck" for "is not a duck" too. "Does not snore" doesn't show its singular.
fn affirmation(said: [Text], form: Form) -> Text? {
  var words = copy said
  words[0] = words[0].lower_ascii()
  if form is :is_not_a {
    if words[0] != "is" or words[1].lower_ascii() != "not" { return none }
    _ = words.remove(1)
  }

  words.join(" ")
}

// The kind that follows "one of the". In parentheses, it's taken as it stands.
fn group_name(words: [Text], is_negated: Bool) -> Text {
  text = words.join(" ")
  inside = text.strip_prefix("(")?.strip_suffix(")")
  is_marked_off = inside is some(kind) and not parentheses.closes_early(kind)
  if not is_marked_off {
    second_statements.check_after_a_name(words)
    if is_negated and denials.stops_at_an_or(["is", "not"] + words, is_singular: true) {
      fail Puzzlement.not_before_or
    }
  }

  name = (inside else text).trim()
  if name.is_empty() { fail Puzzlement.needs_one_of }
  name
}

fn predicate_name(verb: Str, is_negated: Bool, rest: [Text]) -> Text {
  is_helper = verb == "are" or (verb == "do" and is_negated)
  if not is_helper { return (["things that {verb}"] + rest).join(" ") }

  first = rest.first() else fail Puzzlement.incomplete
  if verb == "do" { return "things that {rest.join(" ")}" }
  if phrases.is_letter(rest) or first.lower_ascii() is not "a" | "an" { return rest.join(" ") }
  if rest.size == 1 { fail Puzzlement.incomplete }
  plurals.name(rest[1..])
}
