// Rewrites what's said of many so that it's said of one. There's no answer where that can't be done
// for certain.
import unicode
import ./exceptions
import ./nouns
import ./phrases
import ./prose
import ./punctuation
import ./stuffs
import ./verbs
import ./word_classes

// Gives "is an owl and wears hats" for "are owls and wear hats".
pub fn verb_phrase(words: [Text]) -> List<Text>? {
  if is_tied_to_the_plural(words) { return none }
  var singular = List<Text>(), start = 0
  for at in 1..words.size {
    joiner = words[at - 1]
    if not (word_classes.is_conjunction(joiner) or joiner.ends_with(",")) { continue }
    if word_classes.is_conjunction(words[at]) { continue }
    end = if word_classes.is_conjunction(joiner) { at - 1 } else { at }
    match sequel(words[start..end], words[at..]) {
      :same_verb => {}
      :new_verb => {
        singular += (try one_verb_phrase(words[start..end])) + words[end..at]
        start = at
      }
      :unclear => return none
    }
  }

  singular + (try one_verb_phrase(words[start..]))
}

// As in "wag their tails" and "want to be kings".
fn is_tied_to_the_plural(words: [Text]) -> Bool {
  lower = words.map(word => punctuation.without_ending(word).lower_ascii())
  for at, word in lower {
    if word is "their" | "theirs" | "them" | "themselves" | "they" { return true }
    if lower[at..] is ["each", "other", ..] | ["one", "another", ..] { return true }
    if word is "be" | "become" | "been" | "being" and names_many(words[at + 1..]) { return true }
  }

  false
}

fn one_verb_phrase(words: [Text]) -> List<Text>? {
  at = phrases.after_adverbs(words, 0)
  verb = (try words.get(at)).lower_ascii()
  if verbs.is_modal(verb) { return copy words }
  if not is_plural_verb(verb) { return none }

  rest = words[at + 1..]
  words[..at]
    + [verbs.singular_form(verb)]
    + if verb is "are" | "were" { try complement(rest) } else { copy rest }
}

fn is_plural_verb(word: Str) -> Bool { verbs.is_known(word) and not verbs.is_singular(word) }

// What the words after an "and", an "or" or a comma belong to.
type Sequel = same_verb | new_verb | unclear

fn sequel(before: [Text], after: [Text]) -> Sequel {
  first_verb_at = phrases.after_adverbs(before, 0)
  first_verb = (before.get(first_verb_at) else return :unclear).lower_ascii()
  at = phrases.after_adverbs(after, 0)
  word = after.get(at) else return :same_verb
  has_object = after.get(at + 1) is some(next) and not word_classes.is_link(next)
  is_bare_verb = first_verb_at + 1 == before.size

  if not is_plural_verb(word) {
    // "are green and round", "can sing and galumph", "eat fish and chips", but not "sing and
    // galumph"
    is_description = first_verb is "are" | "were" and not has_object
    could_be_verb = is_bare_verb or not is_no_verb(word)
    return if is_description or verbs.is_modal(first_verb) or not could_be_verb {
      :same_verb
    } else {
      :unclear
    }
  }

  // "like cats that sing and dance"
  if before.any(each => word_classes.is_relative_or_subordinator(each)) { return :unclear }

  if verbs.is_modal(word) or word.lower_ascii() is "are" | "were" { return :new_verb }

  // "can sing and dance", "like to sing and dance", but maybe not "make cats sing and dance"
  rest = before[first_verb_at + 1..]
  if verbs.is_modal(first_verb) or (rest is ["to", verb, ..] and verbs.is_known(verb)) {
    return :same_verb
  }

  if rest.any(each => each == "to" or is_plural_verb(each)) { return :unclear }

  // "eat bread and drink"
  if verbs.is_only_a_verb(word) or is_bare_verb or has_object { :new_verb } else { :unclear }
}

// Whether a word that isn't a known verb is surely something else.
fn is_no_verb(word: Str) -> Bool {
  nouns.is_plural_and_a_noun(word)
    or is_capitalized(word)
    or stuffs.known.has(word)
    or word_classes.is_adjective(word)
    or word_classes.is_determiner(word)
    or word_classes.is_preposition(word)
    or word_classes.is_pronoun(word)
}

fn is_capitalized(word: Str) -> Bool {
  word.chars.first() is some(initial) and unicode.is_upper(initial)
}

// What follows "are". "Always spies" gives "always a spy", and "fond of cats" stays as it is.
fn complement(words: [Text]) -> List<Text>? {
  if not names_many(words) { return copy words }
  start = noun_start(words)
  phrase = try noun_phrase(words[start..])
  words[..start] + [try nouns.article(phrase[0])] + phrase
}

fn noun_start(words: [Text]) -> Size {
  words.find_where(
    word => not word_classes.is_common_adverb(word)
      or word.lower_ascii() is "very" | "really" | "quite" | "rather"
  ) else words.size
}

// Whether the words, coming after "are", have a plural noun that's about the subject.
fn names_many(words: [Text]) -> Bool {
  phrase = words[noun_start(words)..]
  first = phrase.first() else return false
  not word_classes.is_preposition(first)
    and first.lower_ascii() != "like"
    and phrases.up_to_main_noun(phrase).any(word => nouns.is_plural_and_a_noun(word))
}

// Gives "large duck that sings" for "large ducks that sing".
pub fn noun_phrase(phrase: [Text]) -> List<Text>? {
  core = phrases.up_to_main_noun(phrase)
  noun = try nouns.singular(try core.last())
  modifiers = core[..core.size - 1]
  if modifiers.any(word => is_no_modifier(word)) { return none }

  // "secretly spies", but not "friendly spies"
  if modifiers.last() is some(last)
      and phrases.is_adverb(core, core.size - 2)
      and not word_classes.is_adjective(last) {
    return none
  }

  // Nobody is "a bird but penguins".
  if exceptions.could_begin(phrase, core.size) { return none }

  rest = phrase[core.size..]
  if rest.first() is some(link) and word_classes.is_relative(link) {
    return modifiers + [noun, link] + (try verb_phrase(rest[1..]))
  }

  // In "kings of countries that are hot", either could be hot.
  if phrases.has_relative(rest) or is_tied_to_the_plural(rest) { return none }
  modifiers + [noun] + rest
}

const no_modifiers = prose.words("""
  all both called considered few her his many more most named no not only several some these those
  worth two three four five six seven eight nine ten
  """)

// Whether an "a" would be wrong before the word, as in "my friends" and "wearing hats".
fn is_no_modifier(word: Str) -> Bool {
  no_modifiers.has(word.lower_ascii())
    or word_classes.is_determiner(word)
    or word_classes.is_conjunction(word)
    or word_classes.is_pronoun(word)
    or word_classes.is_subordinator(word)
    or verbs.is_known_with_ending(word, "ing")
    or word.replace("’", "'").ends_with("'s")
    // but "sports cars" will do
    or (nouns.is_plural_and_a_noun(word) and nouns.plural(word) != word)
}

// Whether "does not" can take the place of "do not". The verb needn't be known, as in "galumph".
pub fn can_follow_does_not(words: [Text]) -> Bool {
  at = phrases.after_adverbs(words, 0)
  verb = words.get(at) else return false
  (is_plural_verb(verb) or not is_no_verb(verb))
    and not words[..at].has("never")
    and not is_tied_to_the_plural(words)
}

// Chooses between two singulars of one kind. The player knows that it's "a fez" and not "a feze",
// and that James isn't "a Jame". But "is ducks", "is a owl", "is a DUCK" and "is a purple thing"
// are no improvement.
pub fn better_of(worked_out: Str, typed: Str) -> Str {
  words = prose.words(typed)
  ["is", first, ..] = words else return worked_out
  is_plural = names_many(words[1..]) and not is_article(first) and not is_capitalized(first)
  is_longer = words.count(word => not is_article(word))
    > prose.words(worked_out).count(word => not is_article(word))
  if is_plural or is_longer or roughly(typed) == roughly(worked_out) { worked_out } else { typed }
}

fn is_article(word: Str) -> Bool { word.lower_ascii() is "a" | "an" }

fn roughly(text: Str) -> Text { unicode.name_key(text).replace(" an ", " a ") }
