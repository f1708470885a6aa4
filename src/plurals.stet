// Rewrites singular phrases in the plural, so that a kind has one name however it was typed.
import ./english
import ./phrases
import ./verbs

// Gives "cups of tea" for "cup of tea".
pub fn noun_phrase(phrase: [Text]) -> List<Text> {
  core = phrases.core(phrase)
  var words = copy phrase
  words[core.size - 1] = english.plural(core[core.size - 1])
  words
}

// Gives "always sing" for "always sings".
pub fn verb_phrase(phrase: [Text]) -> List<Text> {
  var words = copy phrase
  verb_at = phrases.after_adverbs(words, 0)
  words[verb_at] = verbs.plural_form(words.get(verb_at) else "") else return words
  words
}

expect noun_phrase(english.words("large cup of tea")) == english.words("large cups of tea")
