// Reads a statement about kinds in plain English, such as "every duck that sings is a bishop".
import ./clauses { Number, Split }
import ./denials
import ./exceptions
import ./existence
import ./phrases
import ./plurals
import ./proper_names
import ./puzzlements { Puzzlement }
import ./quantities { Quantity }
import ./sentences { Sentence }
import ./stuffs
import ./verbs

pub fn parse(words: [Text]) -> Sentence {
  lower = words.map(word => word.lower_ascii())
  if existence.parse(words, lower) is some(sentence) { return sentence }

  (quantity, number, start) = quantities.read(lower) else fail opening_advice(words)
  parse_clause(words[start..], quantity, number)
}

fn opening_advice(words: [Text]) -> Puzzlement {
  split = clauses.split(words, :either) catch _ { return :no_quantity }
  could_be_named = split.is_singular and proper_names.lacks_capitals(words[..split.subject_size])
  if could_be_named { :needs_capital } else { :no_quantity }
}

// The words begin with the subject.
pub fn parse_clause(words: [Text], quantity: Quantity, number: Number) -> Sentence {
  split = clauses.split(words, number)
  (subject, said) = in_plural(words, split, number)
  verb = said[0].lower_ascii()
  is_negated = said.get(1)?.lower_ascii() == "not" and not keeps_its_not(verb, quantity)
  rest = said[(if is_negated { 2 } else { 1 })..]
  if is_negated and rest.first()?.lower_ascii() == "not" { fail Puzzlement.double_negative }

  // "Every duck is a" is unfinished, but "every b is a" is about letters.
  if verb == "are" and rest is ["a"] and split.is_singular and not phrases.is_letter(subject) {
    fail Puzzlement.incomplete
  }

  form = quantities.form_of(quantity, is_negated)
  if is_negated {
    denials.check_reach(words[split.subject_size..], split.is_singular)
  } else {
    denials.check_no_for_not(said)
  }

  if exceptions.could_begin(subject, 0)
      or (quantity is not :individual and exceptions.could_narrow_the_subject(said)) {
    fail Puzzlement.stray_exception
  }

  Sentence {
    form,
    subject: subject.join(" "),
    predicate: predicate_name(verb, is_negated, rest),
    stuff: shown_stuff(words, split, number),
  }
}

// Whether a "not" after the verb is just part of what's done, as in "some ducks might not swim".
// But "all ducks might not swim" is as ambiguous as "all ducks are not bishops".
fn keeps_its_not(verb: Str, quantity: Quantity) -> Bool {
  verbs.negation(verb) is :qualifies
    and (quantity is :particular | :individual or not verbs.is_modal(verb))
}

// Only a stuff is singular after "all" or "of the", as in "all gloop is" and "none of the gloop
// can".
fn shown_stuff(words: [Text], split: Split, number: Number) -> Text? {
  subject = words[..split.subject_size]
  core = phrases.up_to_main_noun(subject)
  if phrases.is_letter(subject) or not stuffs.can_be_stuff(try core.last()) { return none }

  is_shown = if phrases.is_plural(subject) {
    number is :plural and split.is_singular  // "all chaos is"
  } else {
    number is :plural | :members and (split.is_singular or verbs.is_modal(words[split.verb_at]))
  }

  if is_shown { core.join(" ") } else { none }
}

// The subject and what's said of it, both in the plural.
fn in_plural(words: [Text], split: Split, number: Number) -> (List<Text>, List<Text>) {
  var subject = copy words[..split.subject_size], said = copy words[split.subject_size..]

  // "Always are late" is the same as "are always late".
  if verbs.is_copula(words[split.verb_at]) {
    verb = said.remove(split.verb_at - split.subject_size)
    said.insert(0, verb)
  }

  if not split.is_singular { return (subject, said) }

  if number is not :members | :plural or not phrases.is_plural(subject) {
    subject = plurals.noun_phrase(subject)
  }

  said = plurals.verb_phrase(said)

  // The game will print the plural, so that has to be read the same way if it's typed.
  again = clauses.split(subject + said, if number is :singular { :plural } else { number })
  if again.subject_size != subject.size { fail Puzzlement.unclear_verb }
  (subject, said)
}

fn predicate_name(verb: Str, is_negated: Bool, rest: [Text]) -> Text {
  is_helper = verb == "are" or (verb == "do" and is_negated)
  if not is_helper { return (["things that {verb}"] + rest).join(" ") }

  first = rest.first() else fail Puzzlement.incomplete
  if verb == "do" { return "things that {rest.join(" ")}" }
  if phrases.is_letter(rest) or first.lower_ascii() is not "a" | "an" { return rest.join(" ") }
  if rest.size == 1 { fail Puzzlement.incomplete }
  plurals.name(rest[1..])
}
