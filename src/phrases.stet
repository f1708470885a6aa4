// Finds the parts of a noun phrase, such as "large ducks in hats".
import unicode
import ./exceptions
import ./nouns
import ./verbs
import ./word_classes

// Whether the word carries a phrase on past its noun, as "near" and "wearing" do.
pub fn continues(word: Str) -> Bool {
  word_classes.is_link(word)
    or word_classes.is_preposition(word)
    or verbs.is_known_with_ending(word, "ing")
}

// The core of a noun phrase, such as "black and white cats" in "black and white cats near Rome".
pub fn up_to_main_noun(phrase: [Text]) -> [Text] {
  for at in 1..phrase.size {
    word = phrase[at]
    if exceptions.follows_a_noun(phrase, at) { return phrase[..at] }
    if word_classes.is_conjunction(word) { continue }
    if word_classes.is_link(word)
        or word_classes.is_preposition(word)
        or word.lower_ascii() == "like" {
      return phrase[..at]
    }

    if nouns.is_plural_if_a_noun(phrase[at - 1]) and verbs.is_known_with_ending(word, "ing") {
      return phrase[..at]
    }
  }

  phrase
}

// For words that may not be a noun phrase at all. Unlike up_to_main_noun, it stops at "and", goes
// on past "near", and leaves nothing of "in boxes".
pub fn up_to_first_link(phrase: [Text]) -> [Text] {
  phrase[..phrase.find_where(word => word_classes.is_link(word)) else phrase.size]
}

// A letter that's a kind's whole name, as in "all S is P", is the same in both numbers.
pub fn is_letter(phrase: [Text]) -> Bool {
  phrase is [word] and word.char_list() is [letter] and unicode.is_letter(letter)
}

pub fn is_plural(phrase: [Text]) -> Bool {
  is_letter(phrase)
    or (up_to_main_noun(phrase).last() is some(noun) and nouns.is_plural_if_a_noun(noun))
}

// "Sheep" is plural, but it can be singular too.
pub fn can_be_singular(phrase: [Text]) -> Bool {
  noun = up_to_main_noun(phrase).last() else return false
  is_letter(phrase) or not nouns.is_plural_if_a_noun(noun) or nouns.plural(noun) == noun
}

pub fn has_relative(phrase: [Text]) -> Bool { phrase.any(word => word_classes.is_relative(word)) }

// A word in "-ly" that follows "in" or "the" is a name or an adjective.
pub fn is_adverb(words: [Text], at: Size) -> Bool {
  if word_classes.is_common_adverb(words[at]) { return true }
  if not word_classes.looks_like_adverb(words[at]) { return false }
  previous = words.get(at - 1) else return true
  not word_classes.is_preposition(previous) and not word_classes.is_determiner(previous)
}

// Where the adverbs just before that position begin. The first word never counts as one.
pub fn adverbs_start(words: [Text], end: Size) -> Size {
  var at = end
  while at > 1 and is_adverb(words, at - 1) { at -= 1 }
  at
}

// The position of the first word from there on that isn't an adverb.
pub fn after_adverbs(words: [Text], start: Size) -> Size {
  var at = start
  while at < words.size and is_adverb(words, at) { at += 1 }
  at
}
