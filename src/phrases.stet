// Finds the parts of a noun phrase, such as "large ducks in hats".
import ./english

// The phrase as far as its main noun. "And" doesn't end that, as in "black and white cats".
pub fn core(phrase: [Text]) -> [Text] {
  for at in 1..phrase.size {
    word = phrase[at]
    if english.is_conjunction(word) { continue }
    if english.is_link(word) or english.is_preposition(word) or word.lower_ascii() == "like" {
      return phrase[..at]
    }
  }

  phrase
}

pub fn is_plural(phrase: [Text]) -> Bool {
  core(phrase).last() is some(noun) and english.is_plural(noun)
}

// "Sheep" is plural, but it can be singular too.
pub fn can_be_singular(phrase: [Text]) -> Bool {
  core(phrase).last() is some(noun)
    and (not english.is_plural(noun) or english.plural(noun) == noun)
}
