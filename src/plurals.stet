// Rewrites singular phrases in the plural, so that a kind has one name however it was typed. What
// can't be rewritten for certain is refused.
import ./nouns
import ./phrases
import ./prose
import ./puzzlements { Puzzlement }
import ./stuffs
import ./tenses
import ./verbs
import ./word_classes

// Gives "ducks that wear a hat" for "duck that wears a hat".
pub fn noun_phrase(phrase: [Text]) -> List<Text> {
  if phrases.is_letter(phrase) { return phrase }
  core = phrases.up_to_main_noun(phrase)
  relative_at = phrase.find_where(word => word_classes.is_relative(word)) else phrase.size
  if not is_plain_noun(core, phrase.get(core.size))
      or phrase[..relative_at].any(word => word_classes.is_subordinator(word)) {
    fail Puzzlement.needs_plural
  }

  if may_follow_the_noun(phrase, core.size - 1) { fail Puzzlement.unclear_noun }

  var words = copy phrase
  words[core.size - 1] = nouns.plural(core[core.size - 1])

  // In "king of a country that is hot", it's the country that is hot.
  if relative_at + 1 >= words.size
      or words[..relative_at].any(word => word_classes.is_determiner(word)) {
    return words
  }

  words[..=relative_at] + relative_clause(words[relative_at + 1..])
}

pub fn name(singular: [Text]) -> Text { noun_phrase(singular).join(" ") }

// Whether the core's last word is surely the one to make plural. `next` is the word after it.
fn is_plain_noun(core: [Text], next: Text?) -> Bool {
  // "Duck:s" would be typed back as two words, and "duck,s" is no plural either.
  if core.last() is some(last) and (last.ends_with(":") or last.ends_with(",")) { return false }
  [.., previous, noun] = core else return not core.is_empty()

  // "duck fond of jam", "duck singing loudly", "duck taller than Bob"
  if word_classes.is_adjective(noun) or phrases.is_adverb(core, core.size - 1) { return false }
  if next == "than" { return false }

  // "duck Bob owns", "thing cats eat"
  if verbs.is_singular(noun) { return false }
  if verbs.familiarity(noun) is :only_verb and nouns.is_plural_if_a_noun(previous) { return false }

  // "duck living in Paris", but not "oil painting of a duck"
  is_participle = verbs.is_known_with_ending(noun, "ed")
    or (verbs.is_known_with_ending(noun, "ing") and next != "of")
  if is_participle and next is not none { return false }

  for at in 1..core.size {
    if breaks_a_name(core[at]) { return false }

    // "duck wearing lipstick", but not "wild dancing bear"
    has_object = verbs.is_known_with_ending(core[at], "ing") and at < core.size - 1
    if has_object and not word_classes.is_adjective(core[at - 1]) { return false }
  }

  true
}

const trailing_adjectives = prose.words("""
  aboard abroad absent adept afloat ahead akin alike alone apart ashore aside asleep awake aware
  away certain close due eager east enough equal exempt far free guilty keen next north open
  opposite parallel prone proud ready safe sick south sure unaware unfit unworthy wary weary west
  worthy
  """)

const adjective_endings = prose.words("able ful ible less ous")

// Many nouns end so too, but seldom before "to", as "similar" and "allergic" do.
const doubtful_endings = prose.words("al ant ar ent ic ior ive")

// These only end as an adjective or a participle does.
const lookalike_nouns = prose.words("""
  being bible cable ceiling constable crucible darling duckling dumpling earring evening fable
  gosling handful herring mandible morning mouthful parable sapling seedling shilling sibling
  spoonful stable starling syllable table timetable turntable variable vegetable viking wedding
  """)

// Whether the word at that position may only describe an earlier noun, as in "number divisible by
// four" and "man born in Paris".
fn may_follow_the_noun(phrase: [Text], at: Size) -> Bool {
  if phrase[..at].all(word => word_classes.is_adjective(word)) { return false }
  word = phrase[at].lower_ascii()
  if lookalike_nouns.has(word) or stuffs.known.has(word) { return false }
  next = phrase.get(at + 1)?.lower_ascii()
  trailing_adjectives.has(word)
    or adjective_endings.any(ending => word.ends_with(ending))
    or (next == "to" and doubtful_endings.any(ending => word.ends_with(ending)))
    or tenses.is_participle(word)
    or tenses.may_be_passive(phrase, at)
    or (tenses.has_a_syllable_before(word, "ing")
      and next is not none | some("of" | "that" | "which" | "who"))
}

// As in "cat or dog", "duck I know" and "duck named Bob".
fn breaks_a_name(word: Str) -> Bool {
  word_classes.is_conjunction(word)
    or word_classes.is_determiner(word)
    or word_classes.is_pronoun(word)
    or word.lower_ascii() is "no" | "not" | "named" | "called" | "made"
}

// The words after "that". They may have a subject of their own, as in "that cats like".
fn relative_clause(words: [Text]) -> List<Text> {
  at = phrases.after_adverbs(words, 0)
  first = words.get(at) else return words
  if verbs.is_singular(first) or verbs.is_modal(first) { return verb_phrase(words) }

  is_subject = words.get(at + 1) is some(next) and verbs.is_known(next)
  if nouns.has_added_s(first) and not is_subject { fail Puzzlement.needs_plural }
  words
}

// Gives "always sing and are bishops" for "always sings and is a bishop".
pub fn verb_phrase(phrase: [Text]) -> List<Text> {
  if phrase.any(
    word => word.lower_ascii() is "its" | "his" | "her" | "itself" | "himself" | "herself"
  ) {
    fail Puzzlement.needs_plural
  }

  var words = List<Text>(), rest = phrase
  while not rest.is_empty() {
    size = next_verb_phrase(rest) else rest.size
    joiner = if size < rest.size and word_classes.is_conjunction(rest[size - 1]) { 1 } else { 0 }
    words += one_verb_phrase(rest[..size - joiner]) + rest[size - joiner..size]
    rest = rest[size..]
  }

  words
}

fn one_verb_phrase(phrase: [Text]) -> List<Text> {
  var words = copy phrase
  verb_at = phrases.after_adverbs(words, 0)
  verb = verbs.plural_form(words.get(verb_at) else "") else return words
  words[verb_at] = verb
  if verb is not "are" | "were" { return words }

  var at = phrases.after_adverbs(words, verb_at + 1)
  if words.get(at)?.lower_ascii() == "not" { at = phrases.after_adverbs(words, at + 1) }
  if at + 1 < words.size and words[at].lower_ascii() is "a" | "an" {
    words[..at] + noun_phrase(words[at + 1..])
  } else {
    words
  }
}

// Where a second singular verb's phrase begins, after an "and", an "or" or a comma.
fn next_verb_phrase(words: [Text]) -> Size? {
  first_verb_at = phrases.after_adverbs(words, 0)
  for start in first_verb_at + 1..words.size {
    joiner = words[start - 1]
    if not word_classes.is_conjunction(joiner) and not joiner.ends_with(",") { continue }
    at = phrases.after_adverbs(words, start)
    word = words.get(at) else break
    if not nouns.has_added_s(word) and not verbs.is_singular(word) { continue }

    has_object = words.get(at + 1) is some(next) and not word_classes.is_link(next)
    seems_a_verb = has_object or at > start or start == first_verb_at + 2
    if not verbs.is_known(word) and not seems_a_verb { continue }  // "eats fish and chips"

    // "Eats spiders and flies" could go either way, and so could "likes a dog that sings and
    // swims".
    is_sure = verbs.familiarity(word) is :only_verb or (verbs.is_known(word) and seems_a_verb)
    if not is_sure or phrases.has_relative(words[..start]) { fail Puzzlement.needs_plural }
    return start
  }

  none
}

expect noun_phrase(prose.words("large cup of tea")) == prose.words("large cups of tea")
