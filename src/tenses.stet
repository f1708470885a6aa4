// Tells a verb's plain form from its past, by endings and by lists of the irregular verbs.
import ./phrases
import ./prose
import ./punctuation
import ./verbs
import ./word_classes

// The irregular past tenses that aren't participles too.
const past_tenses = prose.words("""
  abode arose ate awoke bade began begat bit blew bore broke came chose clove dove drank drew drove
  fell flew forsook froze gave grew hid hove knew ran rang rode rose sang sank saw shook shrank slew
  smote spake spoke sprang stank stole strode strove swam swore threw throve took tore went woke
  wore wove wrote
  """)

// As in "have eaten" and "ducks stuck in mud". Many are past tenses too.
const irregular_participles = prose.words("""
  arisen awoken beaten been begotten begun bent bereft besought bidden bitten bled blown born borne
  bought bound bred broken brought built burnt caught chosen clad cleft clung crept dealt done drawn
  dreamt driven drunk dug dwelt eaten fallen fed felt fled flown flung forgotten forsaken fought
  found frozen given gone got gotten ground grown had heard held hewn hidden hung kept knelt known
  laden laid lain leant leapt learnt led left lent lit lost made meant met mown paid proven ridden
  risen rung said sat sawn seen sent sewn shaken shaven shod shone shorn shot shown shrunk slain
  slept slid slung slunk smelt smitten snuck sold sought sown spat sped spelt spent spilt spoilt
  spoken sprung spun stolen stood strewn stricken stridden striven struck strung stuck stung stunk
  sung sunk swept swollen sworn swum swung taken taught thought thrown told torn trod trodden wept
  withstood woken won worn wound woven written wrought wrung
  """)

const unchanging_participles = prose.words("""
  become bet burst cast come cost cut fit hit hurt let put quit read run set shut slit split spread
  thrust
  """)

// These end in "ed", but are plain verbs or nouns.
const false_participles = prose.words("""
  biped breed embed exceed flatbed heed hotbed hundred moped proceed quadruped reed seaweed seed speed
  steed succeed watershed weed
  """)

// As in "outgrown" and "misunderstood".
const prefixes = prose.words("be for fore mis misunder out over re un under up with")

// Whether the word looks like "divided" or "eaten", whether or not its verb is a known one.
pub fn is_participle(word: Str) -> Bool {
  lower = word.lower_ascii()
  (has_a_syllable_before(lower, "ed")
      and not verbs.is_known(lower)
      and not false_participles.has(lower))
    or is_among(irregular_participles, lower)
}

// Whether the word is a past tense and no participle, as "wore" is.
pub fn is_only_past(word: Str) -> Bool {
  is_among(past_tenses, word.lower_ascii()) or word.lower_ascii() is "outdid" | "overdid" | "undid"
}

pub fn is_past(word: Str) -> Bool { is_only_past(word) or is_participle(word) }

// Whether the word is both a verb's plain form and its participle, as "hit" is.
pub fn is_its_own_participle(word: Str) -> Bool {
  is_among(unchanging_participles, word.lower_ascii())
}

// "Divided" has one before its ending, but "shed" and "king" don't. The verb needn't be known.
pub fn has_a_syllable_before(word: Str, ending: Str) -> Bool {
  word.strip_suffix(ending) is some(stem) and stem.find_in(ascii_set("aeiouy")) is not none
}

fn is_among(forms: [Text], word: Str) -> Bool {
  forms.has(word)
    or prefixes.any(prefix => word.strip_prefix(prefix) is some(rest) and forms.has(rest))
}

// As in "hit by cars", but not "cut of meat".
pub fn may_be_passive(words: [Text], at: Size) -> Bool {
  words.get(at + 1) is some(next)
    and word_classes.is_preposition(next)
    and next.lower_ascii() != "of"
    and is_its_own_participle(words[at])
}

// Whether "do not" can go before the deed, as it can't before "wore hats" or "have eaten".
pub fn can_follow_do_not(deed: [Text]) -> Bool {
  words = deed.map(word => punctuation.without_ending(word).lower_ascii())
  at = phrases.after_adverbs(words, 0)
  verb = words.get(at) else return false
  if is_past(verb) or verbs.is_modal(verb) or verb is "are" | "were" { return false }

  // "have eaten" and "have run", or an unknown word that may be an adverb, as in "later wore"
  if words.get(phrases.after_adverbs(words, at + 1)) is some(next) {
    if verb == "have" and is_its_own_participle(next) { return false }
    if (verb == "have" or not verbs.is_known(verb)) and is_past(next) { return false }
  }

  // "sing or danced"
  for later in at + 1..words.size {
    if words[later - 1] == "or" and is_past(words[later]) { return false }
  }

  true
}
