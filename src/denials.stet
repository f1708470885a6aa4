// Refuses the denials that would be misread, as in "cannot swim or can fly" and "is no duck".
import ./clauses
import ./phrases
import ./punctuation
import ./puzzlements { Puzzlement }
import ./tenses
import ./verbs
import ./word_classes

// Refuses a "not" that may stop short of the end. It covers both deeds in "cannot swim or fly", but
// only the first in "cannot swim or can fly". The words are as they were typed, and begin with a
// verb and its "not".
//
// Every denial has to pass this, unless its whole kind is in parentheses. Each reader asks for
// itself, because a line can have two faults, and they differ on which one gets the advice.
pub fn check_reach(said: [Text], is_singular: Bool) {
  var start = 0
  for part in said.split_where(word => word.lower_ascii() == "or") {
    if start > 0 and stands_alone(part, said[..start - 1], is_singular) {
      fail Puzzlement.not_before_or
    }

    start += part.size + 1
  }
}

// Whether the part after an "or" says something of its own. `before` is all that precedes the "or".
fn stands_alone(part: [Text], before: [Text], is_singular: Bool) -> Bool {
  at = phrases.after_adverbs(part, if part.first()?.lower_ascii() == "else" { 1 } else { 0 })
  first = part.get(at) else return false
  if first.lower_ascii() is "he" | "she" | "they" | "we" { return true }
  if is_singular and verbs.is_singular(first) { return true }

  // The game's own way to deny a whole kind, as in "are not things that swim or are lying"
  if before is [_, _, "things", relative, ..] and word_classes.is_relative(relative) {
    return false
  }

  // "Dad does not like cats that sing or are rich", but not "does not do that or ..."
  has_clause = phrases.has_relative(before[..before.size - 1])
  if is_singular and has_clause and first.lower_ascii() is "are" | "were" { return false }

  verb = verbs.plural_form(before[0]) else before[0].lower_ascii()
  if has_own_helper(part, verb) { return true }

  // "or went home", but not "rich or broke"
  if tenses.is_only_past(first) and at + 1 < part.size and not has_clause { return true }

  // "are not rich or tell lies", but not "do not sing or dance" or "are not able to sing or dance"
  not is_singular
    and verbs.is_known(first)
    and not verbs.is_singular(first)
    and verb is "are" | "have" | "were"
    and not has_clause
    and not has_infinitive(before)
}

// Whether the part has an "is", a "can" or a "not", other than in a clause of its own.
fn has_own_helper(part: [Text], first_verb: Str) -> Bool {
  for at, word in part {
    if word_classes.opens_any_clause(word) { break }
    is_helper = match (word.lower_ascii(), part.get(at + 1)) {
      ("are" | "does" | "has" | "is" | "was" | "were", _) => true
      (_, none) => false
      ("do", some(next)) => verbs.is_known(next)
      ("have", some(next)) => tenses.is_participle(next)
      ("had", _) => first_verb != "have"
      ("never" | "not", _) => true
      else => verbs.is_modal(word) and (at == 0 or clauses.is_modal(part, at))
    }

    if is_helper { return true }
  }

  false
}

fn has_infinitive(words: [Text]) -> Bool {
  for at in 1..words.size {
    if words[at - 1].lower_ascii() == "to" and verbs.is_known(words[at]) { return true }
  }

  false
}

// Refuses "are no geese", but not "are no taller than Mum". The words begin with a plural verb.
pub fn check_no_for_not(said: [Text]) {
  if said[0].lower_ascii() is not "are" | "were" { return }
  lower = said[phrases.after_adverbs(said, 1)..].map(word => word.lower_ascii())
  is_a_denial = match lower {
    ["no", "good"] | ["no", _, "than", ..] => false
    ["no", "good", next, ..] => not phrases.continues(next)
    ["no", next, ..] => not word_classes.is_comparative(next)
    else => false
  }

  if is_a_denial { fail Puzzlement.no_for_not }
}

// Refuses "no one is perfect", which would be about "ones". The words are a whole line.
pub fn check_no_one(words: [Text]) {
  opening = words.first_items(4).map(word => punctuation.without_ending(word).lower_ascii())
  if opening is ["no", "one", ..] | ["there", "is", "no", "one"] { fail Puzzlement.no_one }
}
