// Finds where a statement's subject ends, and which word is its verb.
import ./english
import ./grammar { Puzzlement }
import ./phrases
import ./verbs

// What the words before the subject say about its number.
pub type Number =
  | plural         // "all ducks"
  | likely_plural  // "some ducks", or seldom "some duck"
  | either         // "no ducks" or "no duck"
  | members        // "none of the ducks", whose verb may be singular
  | singular       // "every duck"

pub data Split { subject_size: Size, is_singular: Bool }

// The words begin with the subject.
pub fn split(words: [Text], number: Number) -> Split {
  verb_at = find_verb(words.map(word => word.lower_ascii())) else fail Puzzlement.incomplete
  subject = words[..verb_at]
  verb = words[verb_at]
  is_singular = verbs.is_singular(verb) or (verbs.is_modal(verb) and is_one(subject, number))
  Split { subject_size: subject.size, is_singular }
}

// Whether the subject is singular, when a verb such as "can" doesn't show it.
fn is_one(subject: [Text], number: Number) -> Bool {
  if number is :plural | :members { return false }
  if number is :singular { return phrases.can_be_singular(subject) }
  core = phrases.core(subject)
  if core.last() is some(noun) and english.is_uncounted(noun) { return false }
  not phrases.is_plural(subject)
}

// The position of the main verb, in words that begin with the subject.
fn find_verb(lower: [Text]) -> Int? {
  var first_verb: Int? = none, known = List<Int>()
  for at in 1..lower.size {
    word = lower[at]
    previous = lower[at - 1]
    if word is "are" | "is" and not english.is_relative(previous) { return at }
    if grammar.leads_into_a_verb(previous) or previous == "not" { continue }

    is_verb = verbs.is_modal(word)
      or verbs.is_common(word)
      or (english.looks_plural(previous)
        and not english.is_link(word)
        and not english.is_preposition(word)
        and not english.looks_plural(word))
    if is_verb and first_verb is none { first_verb = at }
    if verbs.is_known(word) and not verbs.is_singular(word) and phrases.is_plural(lower[..at]) {
      known.push(at)
    }
  }

  // As in "kings of France snore".
  if first_verb is none and known is [only] { return only }

  // A singular verb is the last resort, since "flies" may well be a noun.
  at = try (first_verb else lower.find_last_where(word => verbs.is_singular(word)))
  if at > 0 { at } else { none }
}
