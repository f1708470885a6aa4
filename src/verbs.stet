// The verbs that the game knows. Any verb will do after a plural, but in "no cat likes water" only
// a list can say that "likes" is the verb and "water" isn't.
import ./nouns
import ./prose

const modals = [
  "can", "could", "did", "may", "might", "must", "ought", "shall", "should", "will", "would",
]

// These are taken for the verb even where no plural comes before them.
const commonest = [
  "dance", "do", "drink", "eat", "fear", "fly", "hate", "have", "know", "like", "live", "love",
  "need", "own", "play", "quack", "sing", "swim", "want", "wear",
]

// With an "s", these are hardly ever nouns. Any that could be belongs in the next list, or else
// "all magic tricks fail" would be about magic.
const only_verbs = prose.words("""
  admire admit adore agree allow amuse announce annoy appear argue arrive ask assume avoid bake
  bathe become beg begin behave believe belong bleat bleed borrow breathe bring build bury buy
  carry chew choose collect come complain contain crave croak declare deny deserve despise destroy
  detest devour disappear dislike eat enjoy explode fail feel follow forget frighten get give glow
  go graze grow hate hear help hibernate hum hurt ignore imagine insist involve juggle keep kill
  know learn lend lick like listen lose love make marry meet melt meow migrate moo need nibble obey
  oink own pay pray prefer pretend purr read realise realize recite reckon remember require
  resemble respect say scare see seek seem sell send shine sing sit sleep snore speak spend steal
  stink suppose swim take teach tell think trust try understand waddle wag want wear weep weigh
  write yodel
  """)

const also_nouns = prose.words("""
  attack bark bite blow boo bounce break burn burp buzz catch chase cheat cheer clap climb cluck
  cost count crawl cry cut dance dig dive draw dream drink drive end exercise fall fear feed fight
  find fit fizz flap float fly freeze frown gallop giggle grin growl grumble grunt hide hiss hit
  hold honk hoot hop howl hug hunt jump kick kiss knit last laugh lay leap leave lie live look
  matter move paint play pull push quack rest ride ring roar roll rot run rust scratch scream
  shake shave shout sink skip smell smile smoke sneeze sound sparkle spin squeak stand stay sting
  stop study swear talk taste throw tick travel use visit vote wait walk wash watch whisper
  whistle win wobble work worry yawn yell
  """)

// These can be nouns, or have a whole statement after them, as in "cats hope dogs are silly".
const reporting_verbs = prose.words("""
  bet boast claim doubt dream fear guess hope shout suspect swear whisper wish wonder worry yell
  """)

pub type Familiarity = unknown | also_noun | only_verb

// By each verb's plural form, such as "like".
const familiarities = Map.of_pairs(
  (only_verbs + ["are", "do", "have", "were"]).map(verb => (copy verb, Familiarity.only_verb))
    + also_nouns.map(verb => (copy verb, Familiarity.also_noun))
)

const plural_forms = Map.of(familiarities.keys(), verb => (singular_form(verb), copy verb))

pub fn singular_form(verb: Str) -> Text {
  match verb {
    "are" => "is"
    "do" | "go" => "{verb}es"
    "have" => "has"
    "were" => "was"
    else => nouns.plural(verb)
  }
}

// Gives "like" for "likes". Returns none unless the word is known as a singular verb.
pub fn plural_form(word: Str) -> Text? { plural_forms.get(word.lower_ascii()) }

pub fn is_singular(word: Str) -> Bool { plural_forms.has(word.lower_ascii()) }

pub fn is_modal(word: Str) -> Bool { modals.has(word.lower_ascii()) }

pub fn is_common(word: Str) -> Bool { commonest.has(word.lower_ascii()) }

pub fn is_copula(word: Str) -> Bool { word.lower_ascii() is "are" | "is" }

pub fn is_auxiliary(word: Str) -> Bool {
  (plural_form(word) else word.lower_ascii()) is "are" | "do" | "have" | "were"
}

// What a "not" does after a verb.
pub type Negation =
  | denies     // "cannot sing" is just the opposite of "can sing"
  | forbids    // "must not sing" rules out "must sing", and says more
  | qualifies  // "might not sing" and "pretend not to sing" rule out nothing

// The verb is in the plural.
pub fn negation(verb: Str) -> Negation {
  match verb.lower_ascii() {
    "are" | "can" | "could" | "did" | "do" | "have" | "were" | "will" | "would" => :denies
    "must" | "ought" | "shall" | "should" => :forbids
    else => :qualifies
  }
}

// The word may be singular or plural.
pub fn familiarity(word: Str) -> Familiarity {
  if is_modal(word) { return :only_verb }
  familiarities.get(plural_form(word) else word.lower_ascii()) else :unknown
}

pub fn is_known(word: Str) -> Bool { familiarity(word) is not :unknown }

// Such a word needn't be a verb in "flies like a bird" or "finds love".
pub fn can_follow_a_verb(word: Str) -> Bool {
  word.lower_ascii() is "help" | "like" | "love" | "sleep"
}

pub fn is_only_a_verb(word: Str) -> Bool {
  familiarity(word) is :only_verb and not can_follow_a_verb(word)
}

// The word may be singular or plural.
pub fn can_report(word: Str) -> Bool {
  lower = word.lower_ascii()
  reporting_verbs.any(verb => lower == verb or lower == singular_form(verb))
}

// Whether a second verb can follow this one's object, as in "make cats sing".
pub fn takes_a_verb(word: Str) -> Bool {
  word.lower_ascii() is "hear" | "help" | "let" | "make" | "see" | "watch"
}

// Whether the word is a known verb with that ending, as "swimming" is with "ing".
pub fn is_known_with_ending(word: Str, ending: Str) -> Bool {
  lower = word.lower_ascii()
  stem = lower.strip_suffix(ending) else return false
  stem.size > 2
    and [copy stem, "{stem}e", stem.first_bytes(stem.size - 1)].any(verb => familiarities.has(verb))
}

test "no verb is in both lists, and the commonest are in one" {
  expect not only_verbs.any(verb => also_nouns.has(verb))
  expect commonest.all(verb => is_known(verb))
}

expect plural_form("Watches") == "watch"
  and plural_form("goes") == "go"
  and plural_form("hats") is none
