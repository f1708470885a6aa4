// Finds the words that leave out some of a kind, as in "birds but penguins".
import ./nouns
import ./phrases
import ./prose
import ./punctuation
import ./stuffs
import ./verbs
import ./word_classes

// How many words there are in the "but", "apart from" or the like that begins at that position.
fn opening_size(words: [Text], at: Size) -> Size? {
  match words[at..].first_items(4).map(word => word.trim_prefix("(").lower_ascii()) {
    ["barring" | "besides" | "but" | "except" | "excepting" | "excluding", _, ..] => 1
    ["other", "than", _, ..] | ["apart" | "aside", "from", _, ..] => 2
    ["with", "the", "exception", "of"] => 4
    else => none
  }
}

pub fn could_begin(words: [Text], at: Size) -> Bool { opening_size(words, at) is not none }

// Whether the word at that position is the "except" or the "penguins" of "except penguins".
pub fn is_at_the_start(words: [Text], at: Size) -> Bool {
  could_begin(words, at) or opening_size(words, at - 1) == 1
}

// Whether an exception follows the noun just before that position. None does in "poor but honest
// ducks".
pub fn follows_a_noun(words: [Text], at: Size) -> Bool {
  if not could_begin(words, at) { return false }
  not word_classes.is_conjunction(words[at])
    or nouns.is_plural_and_a_noun(words[at - 1])
    or nouns.is_familiar_plural(nouns.plural(words[at - 1]))
    or nouns.is_plural_and_a_noun(words[at + 1])
}

// "Nothing but fish" leaves the fish out of the nothing.
const indefinite_pronouns = prose.words("""
  all anybody anyone anything else everybody everyone everything nobody no-one none nothing
  """)

// Whether what's said of a subject could leave some of it out, as "can fly except penguins" does.
pub fn could_narrow_the_subject(said: [Text]) -> Bool {
  for at in 1..said.size {
    size = opening_size(said, at) else continue
    previous = said[at - 1]
    if indefinite_pronouns.has(previous.lower_ascii()) or said[..at] is [.., "no", "one"] {
      continue
    }

    after = said[at + size..]
    rest = after[..after.find_where(word => word.lower_ascii() == "but") else after.size]
    is_exception = if said[at].trim_prefix("(").lower_ascii() == "but" {
      is_left_out_by_but(said[..at], rest)
    } else {
      not is_circumstance(rest)
    }

    if is_exception { return true }
  }

  false
}

// As in "on Sundays" and "when it snows", but not "for penguins".
fn is_circumstance(words: [Text]) -> Bool {
  first = words.first() else return false
  (word_classes.is_preposition(first) and first.lower_ascii() != "for")
    or word_classes.is_subordinator(first)
}

// "But" mostly makes a contrast, as in "like dogs but not mice" and "small but fierce animals".
fn is_left_out_by_but(before: [Text], rest: [Text]) -> Bool {
  previous = before[before.size - 1]
  next = rest.first() else return false
  if next.lower_ascii() == "not" {
    follows_an_object =
      is_noun(previous) and (not verbs.is_copula(before[0]) or phrases.has_relative(before))
    return not follows_an_object and names_things(rest[1..])
  }

  not (word_classes.is_adjective(previous) and word_classes.is_adjective(next))
    and names_things(rest)
}

// Whether the words could be a noun phrase, as "emperor penguins" could and "hate mice" couldn't.
fn names_things(words: [Text]) -> Bool {
  first = words.first() else return false
  if first.lower_ascii() is "one" | "the" | "those" or phrases.is_letter(words) { return true }
  is_something_else = (verbs.is_known(first) and not verbs.is_singular(first))
    or is_circumstance(words)
    or word_classes.is_common_adverb(first)
    or word_classes.is_pronoun(first)
    or first.lower_ascii() is "no" | "only"
  not is_something_else and phrases.up_to_main_noun(words).last() is some(last) and is_noun(last)
}

// Whether it's a plural, a stuff or a name.
fn is_noun(word: Str) -> Bool {
  bare = punctuation.without_ending(word).trim_chars(ascii_set("()"))
  nouns.is_plural_and_a_noun(bare)
    or stuffs.known.has(bare)
    or (bare == prose.capitalized(bare) and bare != bare.upper_ascii())
}
