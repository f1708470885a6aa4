// Tells a verb's plain form from its past, by endings and by lists of the irregular verbs.
import ./phrases
import ./punctuation
import ./verbs

// Whether "do not" can go before the deed, as it can't before "wore hats" or "have eaten".
pub fn can_follow_do_not(deed: [Text]) -> Bool {
  words = deed.map(word => punctuation.without_ending(word).lower_ascii())
  at = phrases.after_adverbs(words, 0)
  verb = words.get(at) else return false
  if verbs.is_past(verb) or verbs.is_modal(verb) or verb is "are" | "were" { return false }

  // "have eaten" and "have run", or an unknown word that may be an adverb, as in "later wore"
  if words.get(phrases.after_adverbs(words, at + 1)) is some(next) {
    if verb == "have" and verbs.is_its_own_participle(next) { return false }
    if (verb == "have" or not verbs.is_known(verb)) and verbs.is_past(next) { return false }
  }

  // "sing or danced"
  for later in at + 1..words.size {
    if words[later - 1] == "or" and verbs.is_past(words[later]) { return false }
  }

  true
}
