// Tells adjectives, adverbs and the small words that join phrases, by lists and endings.
import ./prose

// None of these is likely to be a noun too, as "orange" and "human" are.
const adjectives = prose.words("""
  able afraid alive ancient angry bad bald basic beautiful big black blue brave brown clever cold
  dead evil famous fat fierce fizzy fond friendly full funny good gray great green grey grumpy happy
  here honest hot huge hungry large lazy little long mad new nice odd old pink polar polite poor
  purple red rich rude sad sensible short silly sleepy slow small soft special strong stupid tall
  tame there thin tiny true ugly wet white wild wise yellow young
  """)

pub fn is_adjective(word: Str) -> Bool { adjectives.has(word.lower_ascii()) }

pub fn is_comparative(word: Str) -> Bool {
  lower = word.lower_ascii()
  if lower is "better" | "different" | "fewer" | "further" | "less" | "more" | "worse" {
    return true
  }

  stem = lower.strip_suffix("er") else return false
  shorter = stem.first_bytes(max(stem.size - 1, 0))
  [copy stem, "{stem}e", copy shorter, "{shorter}y"].any(adjective => adjectives.has(adjective))
}

const leading_adverbs =
  prose.words("almost also always ever hardly never perhaps rarely seldom sometimes usually")

const other_adverbs = prose.words("""
  afterwards already anyway even indeed just maybe nevertheless now nowadays often oftentimes once
  quite rather really somehow soon still then thus today too very
  """)

pub fn is_common_adverb(word: Str) -> Bool {
  precedes_its_verb(word) or other_adverbs.has(word.lower_ascii())
}

// Between two verbs, such an adverb goes with the second.
pub fn precedes_its_verb(adverb: Str) -> Bool { leading_adverbs.has(adverb.lower_ascii()) }

const not_adverbs = prose.words("""
  ally anomaly assembly bully doily elderly family filly grizzly gully homily italy july lily
  monopoly orderly rally rely sully tally
  """)

const not_adverb_endings = ["dally", "elly", "fly", "olly", "pply", "reply", "mply", "iply"]

// A word with a capital letter is a name, like "Emily".
pub fn looks_like_adverb(word: Str) -> Bool {
  word.ends_with("ly")
    and word == word.lower_ascii()
    and not not_adverbs.has(word)
    and not not_adverb_endings.any(ending => word.ends_with(ending))
}

const prepositions = prose.words("""
  about above across after against along among around as at before behind below beneath beside
  between beyond by during for from in including inside into near of on outside over than through to
  towards under unlike with within without worth
  """)

pub fn is_preposition(word: Str) -> Bool { prepositions.has(word.lower_ascii()) }

pub fn is_conjunction(word: Str) -> Bool { word.lower_ascii() is "and" | "or" | "but" }

// A capital "A" is a name, as in "grade A eggs".
pub fn is_determiner(word: Str) -> Bool {
  word == "a" or word.lower_ascii() is "an" | "the" | "my" | "your" | "our" | "their" | "its"
}

pub fn is_pronoun(word: Str) -> Bool {
  word == "I" or word.lower_ascii() is "you" | "he" | "she" | "it" | "we" | "they" | "itself"
}

pub fn is_relative(word: Str) -> Bool { word.lower_ascii() is "that" | "who" | "which" }

pub fn is_subordinator(word: Str) -> Bool {
  word.lower_ascii() is "because" | "if" | "unless" | "until" | "when" | "where" | "while" | "whose"
}

// Whether the word opens a clause that describes what came before it.
pub fn is_relative_or_subordinator(word: Str) -> Bool { is_relative(word) or is_subordinator(word) }

// This adds the clauses that can stand for a noun, as in "eat whatever Dad can cook".
pub fn opens_any_clause(word: Str) -> Bool {
  is_relative_or_subordinator(word) or word is "what" | "whatever" | "whom"
}

// Whether an earlier "not" may stop short of the word or change its sense, as in "cannot swim and
// are sad" and "do not eat anything".
pub fn escapes_a_not(word: Str) -> Bool {
  is_subordinator(word)
    or word.lower_ascii() is "and" | "but" | "any" | "anybody" | "anyone" | "anything"
    or word.lower_ascii() is "some" | "somebody" | "someone" | "something"
}

// Whether the word carries a phrase on past its noun, as in "cups of tea".
pub fn is_link(word: Str) -> Bool {
  is_relative(word)
    or word.lower_ascii() is "of" | "in" | "on" | "at" | "to" | "by" | "for" | "from" | "with"
    or word.lower_ascii() is "without" | "under" | "than" | "and" | "or"
}
