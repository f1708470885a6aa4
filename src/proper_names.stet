// Finds the name that a statement begins with, such as "Dad" or "Mr. Smith".
import unicode
import ./nouns
import ./phrases
import ./prose
import ./punctuation
import ./stuffs
import ./verbs
import ./word_classes

// Any word has a capital at the start of a sentence, but these don't make it about one thing.
const never_names = prose.words("""
  absolutely all an another any anybody anyone anything anywhere both certainly clearly each either
  enough every everybody everyone everything everywhere few fewer half hence here him how less lots
  many me more most much nearly neither no no-one nobody none noone nor not nothing nowhere
  obviously one only other others plenty probably several so some somebody someone something
  somewhere such surely that them there therefore these this those tomorrow us what whatever which
  whichever who whoever whom why yes yesterday
  """)

// How many of the first words are a name, if a verb that could be singular comes next.
pub fn size_before_a_verb(words: [Text]) -> Size? {
  size = try name_size(words)
  verb_at = phrases.after_adverbs(words, size)
  verb = punctuation.without_ending(try words.get(verb_at))
  is_singular = if verbs.is_modal(verb) {
    not is_a_familiar_plural(words[..size])
  } else if verbs.is_singular(verb) {
    true
  } else {
    // "Dad gnaws wood", but not "Big ducks quack"
    nouns.has_added_s(verb) and not (words.get(verb_at + 1) is some(next) and verbs.is_known(next))
  }

  if is_singular { size } else { none }
}

fn name_size(words: [Text]) -> Size? {
  size = words.find_where(word => not is_name_word(word)) else words.size
  if is_name(words[..size]) { size } else { none }
}

// "Is" has to be left out for the sake of "DAD IS A DUCK".
pub fn is_name_word(word: Str) -> Bool {
  word.bytes.decode_char(0) is some((initial, _))
    and unicode.is_upper(initial)
    and word.find_in(ascii_set(",;:!?\"()[]")) is none
    and not verbs.is_copula(word)
}

fn is_name(words: [Text]) -> Bool {
  first = (words.first() else return false).trim_chars(".").lower_ascii()
  if words.any(word => word_classes.is_conjunction(word)) { return false }
  if cannot_begin_a_name(first.replace("’", "'").cut('\'').0) { return false }

  // "The Queen" and "Francis Bacon" are names, though neither "The" nor "Bacon" is.
  words.size > 1
    or not (phrases.is_letter([first]) or stuffs.known.has(first) or points_to_a_noun(first))
}

fn cannot_begin_a_name(word: Str) -> Bool {
  never_names.has(word)
    or word_classes.is_pronoun(word)
    or word_classes.is_preposition(word)
    or word_classes.is_common_adverb(word)
    or word_classes.is_subordinator(word)
}

fn points_to_a_noun(word: Str) -> Bool {
  word_classes.is_determiner(word) or word.lower_ascii() is "his" | "her"
}

// "Socrates can swim" and "Penguins can swim" look alike, so only a familiar plural gives it away.
fn is_a_familiar_plural(name: [Text]) -> Bool {
  noun = if points_to_a_noun(name[0]) { name[1..] } else { name }
  noun is [word] and nouns.is_familiar_plural(word)
}

// Whether capitals would make the subject a name, as in "aunt may".
pub fn lacks_capitals(subject: [Text]) -> Bool {
  name = subject.map(word => prose.capitalized(word))
  name != subject and name_size(name) == name.size and not points_to_a_noun(name[0].lower_ascii())
}
