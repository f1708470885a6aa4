// Finds where a statement's subject ends, and which word is its verb. The words that each function
// takes begin with the subject.
import ./english
import ./grammar { Puzzlement }
import ./phrases
import ./verbs

// What the words before the subject say about its number.
pub type Number =
  | plural         // "all ducks"
  | likely_plural  // "some ducks", or seldom "some duck"
  | either         // "no ducks" or "no duck"
  | members        // "none of the ducks", whose verb may be singular
  | singular       // "every duck"

// Any words between the subject and the verb are adverbs.
pub data Split { subject_size: Size, verb_at: Size, is_singular: Bool }

pub fn split(words: [Text], number: Number) -> Split {
  verb_at = find_copula(words) else choose_verb(words)
  subject = words[..subject_size(words, verb_at)]
  verb = words[verb_at]
  is_singular = verbs.is_singular(verb) or (verbs.is_modal(verb) and is_one(subject, number))
  Split { subject_size: subject.size, verb_at, is_singular }
}

// Whether the subject is singular, when a verb such as "can" doesn't show it.
fn is_one(subject: [Text], number: Number) -> Bool {
  if number is :plural | :members { return false }
  if number is :singular { return phrases.can_be_singular(subject) }
  core = phrases.core(subject)
  if core.last() is some(noun) and english.is_uncounted(noun) { return false }
  not phrases.is_plural(subject)
}

// Adverbs before the verb go with it, unless the subject has a verb of its own that they suit, as
// in "ducks that sing loudly eat bread".
pub fn subject_size(words: [Text], verb_at: Size) -> Size {
  start = phrases.adverbs_start(words, verb_at)
  verb = words[verb_at]
  is_copula = verbs.is_copula(verb)
  if not is_copula and english.looks_plural(words[start - 1]) { return start }
  if not has_clause(words[..start], verb) { return start }

  first = words[start..verb_at].find_where(
    adverb => english.precedes_its_verb(adverb) and (not is_copula or adverb is "always" | "never")
  )
  if first is some(at) { start + at } else { verb_at }
}

// As in "ducks that sing", "cakes baked" and "things cats eat".
fn has_clause(subject: [Text], verb: Str) -> Bool {
  if subject.size == 1 { return false }
  from_noun = subject[phrases.core(subject).size - 1..]
  phrases.has_relative(subject)
    or from_noun.any(word => verbs.has_ending(word, "ing") or verbs.has_ending(word, "ed"))
    or (verb.lower_ascii() == "are" and not phrases.is_plural(subject))
}

// Whether the words before that position could be a whole subject, and any adverbs.
fn could_be_verb(words: [Text], at: Size) -> Bool {
  word = words[at]
  if phrases.continues(word) or english.is_determiner(word) { return false }

  previous_at = phrases.adverbs_start(words, at) - 1
  previous = words[previous_at].lower_ascii()
  if english.is_relative(previous) or english.is_conjunction(previous) { return false }
  if english.is_common_adverb(words[at - 1]) and verbs.is_auxiliary(previous) { return false }
  if verbs.is_copula(word) { return true }
  if previous is "to" | "not" or english.is_determiner(words[previous_at]) { return false }
  if is_modal(words, previous_at) { return false }

  // A preposition can end a clause, as in "cats that live outside".
  not english.is_preposition(previous) or phrases.has_relative(words[..at])
}

// Not so in "the can", "in May" or "trash can holds".
fn is_modal(words: [Text], at: Size) -> Bool {
  if at == 0 or not verbs.is_modal(words[at]) { return false }
  previous = words[at - 1]
  if english.is_determiner(previous) or previous.lower_ascii() is "in" | "of" { return false }
  next = words.get(phrases.after_adverbs(words, at + 1)) else return true
  not verbs.is_modal(next) and not english.has_added_s(next)
}

fn find_copula(words: [Text]) -> Size? {
  for at in 1..words.size {
    if verbs.is_copula(words[at]) and could_be_verb(words, at) { return at }
  }

  none
}

fn choose_verb(words: [Text]) -> Size {
  // A singular verb is the last resort, since "flies" may well be a noun.
  at = find_plural_verb(words)
    else words.find_last_where(word => verbs.is_singular(word))
    else fail Puzzlement.incomplete
  if at > 0 { at } else { fail Puzzlement.incomplete }
}

// The first modal or common verb, or the first word that follows a plural and isn't one.
fn find_plural_verb(words: [Text]) -> Size? {
  var known = List<Size>()
  for at in 1..words.size {
    if not could_be_verb(words, at) { continue }
    word = words[at]
    if is_modal(words, at) or verbs.is_common(word) { return at }

    // "Never" may come next, or "always", which only looks plural.
    verb_at = min(phrases.after_adverbs(words, at), words.size - 1)
    verb = words[verb_at]
    if english.has_added_s(verb) or verbs.is_singular(verb) { continue }
    previous = words[at - 1]
    follows_plural = english.looks_plural(previous) and not verbs.is_auxiliary(previous)
    if follows_plural and (verb_at > at or not english.looks_plural(verb)) { return verb_at }
    if verbs.is_known(word) and phrases.is_plural(before_adverbs(words, at)) { known.push(at) }
  }

  // As in "kings of France snore".
  if known is [at] { at } else { none }
}

fn before_adverbs(words: [Text], at: Size) -> [Text] { words[..phrases.adverbs_start(words, at)] }
