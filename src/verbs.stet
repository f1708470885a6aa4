// The verbs that the game knows. Any verb will do after a plural, but in "no cat likes water" only
// a list can say that "likes" is the verb and "water" isn't.
import ./nouns
import ./prose

const modals = [
  "can", "could", "did", "may", "might", "must", "ought", "shall", "should", "will", "would",
]

// These are taken for the verb even where no plural comes before them.
const commonest = [
  "dance", "do", "drink", "eat", "fear", "fly", "hate", "have", "know", "like", "live", "love",
  "need", "own", "play", "quack", "sing", "swim", "want", "wear",
]

// With an "s", these are hardly ever nouns. Any that could be belongs in the next list, or else
// "all magic tricks fail" would be about magic.
const only_verbs = prose.words("""
  admire admit adore agree allow amuse announce annoy appear argue arrive ask assume avoid bake
  bathe become beg begin behave believe belong bleat bleed borrow breathe bring build bury buy
  carry chew choose collect come complain contain crave croak declare deny deserve despise destroy
  detest devour disappear dislike eat enjoy explode fail feel follow forget frighten get give glow
  go graze grow hate hear help hibernate hum hurt ignore imagine insist involve juggle keep kill
  know learn lend lick like listen lose love make marry meet melt meow migrate moo need nibble obey
  oink own pay pray prefer pretend purr read realise realize recite reckon remember require
  resemble respect say scare see seek seem sell send shine sing sit sleep snore speak spend steal
  stink suppose swim take teach tell think trust try understand waddle wag want wear weep weigh
  write yodel
  """)

const also_nouns = prose.words("""
  attack bark bite blow boo bounce break burn burp buzz catch chase cheat cheer clap climb cluck
  cost count crawl cry cut dance dig dive draw dream drink drive end exercise fall fear feed fight
  find fit fizz flap float fly freeze frown gallop giggle grin growl grumble grunt hide hiss hit
  hold honk hoot hop howl hug hunt jump kick kiss knit last laugh lay leap leave lie live look
  matter move paint play pull push quack rest ride ring roar roll rot run rust scratch scream
  shake shave shout sink skip smell smile smoke sneeze sound sparkle spin squeak stand stay sting
  stop study swear talk taste throw tick travel use visit vote wait walk wash watch whisper
  whistle win wobble work worry yawn yell
  """)

// These can be nouns, or have a whole statement after them, as in "cats hope dogs are silly".
const reporting_verbs = prose.words("""
  bet boast claim doubt dream fear guess hope shout suspect swear whisper wish wonder worry yell
  """)

// The irregular past tenses that aren't participles too.
const past_tenses = prose.words("""
  abode arose ate awoke bade began begat bit blew bore broke came chose clove dove drank drew drove
  fell flew forsook froze gave grew hid hove knew ran rang rode rose sang sank saw shook shrank slew
  smote spake spoke sprang stank stole strode strove swam swore threw throve took tore went woke
  wore wove wrote
  """)

// As in "have eaten" and "ducks stuck in mud". Many are past tenses too.
const irregular_participles = prose.words("""
  arisen awoken beaten been begotten begun bent bereft besought bidden bitten bled blown born borne
  bought bound bred broken brought built burnt caught chosen clad cleft clung crept dealt done drawn
  dreamt driven drunk dug dwelt eaten fallen fed felt fled flown flung forgotten forsaken fought
  found frozen given gone got gotten ground grown had heard held hewn hidden hung kept knelt known
  laden laid lain leant leapt learnt led left lent lit lost made meant met mown paid proven ridden
  risen rung said sat sawn seen sent sewn shaken shaven shod shone shorn shot shown shrunk slain
  slept slid slung slunk smelt smitten snuck sold sought sown spat sped spelt spent spilt spoilt
  spoken sprung spun stolen stood strewn stricken stridden striven struck strung stuck stung stunk
  sung sunk swept swollen sworn swum swung taken taught thought thrown told torn trod trodden wept
  withstood woken won worn wound woven written wrought wrung
  """)

const unchanging_participles = prose.words("""
  become bet burst cast come cost cut fit hit hurt let put quit read run set shut slit split spread
  thrust
  """)

// These end in "ed", but are plain verbs or nouns.
const false_participles = prose.words("""
  biped breed embed exceed flatbed heed hotbed hundred moped proceed quadruped reed seaweed seed speed
  steed succeed watershed weed
  """)

// As in "outgrown" and "misunderstood".
const prefixes = prose.words("be for fore mis misunder out over re un under up with")

pub type Familiarity = unknown | also_noun | only_verb

// By each verb's plural form, such as "like".
const familiarities = Map.of_pairs(
  (only_verbs + ["are", "do", "have", "were"]).map(verb => (copy verb, Familiarity.only_verb))
    + also_nouns.map(verb => (copy verb, Familiarity.also_noun))
)

const plural_forms = Map.of(familiarities.keys(), verb => (singular_form(verb), copy verb))

pub fn singular_form(verb: Str) -> Text {
  match verb {
    "are" => "is"
    "do" | "go" => "{verb}es"
    "have" => "has"
    "were" => "was"
    else => nouns.plural(verb)
  }
}

// Gives "like" for "likes". Returns none unless the word is known as a singular verb.
pub fn plural_form(word: Str) -> Text? { plural_forms.get(word.lower_ascii()) }

pub fn is_singular(word: Str) -> Bool { plural_forms.has(word.lower_ascii()) }

pub fn is_modal(word: Str) -> Bool { modals.has(word.lower_ascii()) }

pub fn is_common(word: Str) -> Bool { commonest.has(word.lower_ascii()) }

pub fn is_copula(word: Str) -> Bool { word.lower_ascii() is "are" | "is" }

pub fn is_auxiliary(word: Str) -> Bool {
  (plural_form(word) else word.lower_ascii()) is "are" | "do" | "have" | "were"
}

// What a "not" does after a verb.
pub type Negation =
  | denies     // "cannot sing" is just the opposite of "can sing"
  | forbids    // "must not sing" rules out "must sing", and says more
  | qualifies  // "might not sing" and "pretend not to sing" rule out nothing

// The verb is in the plural.
pub fn negation(verb: Str) -> Negation {
  match verb.lower_ascii() {
    "are" | "can" | "could" | "did" | "do" | "have" | "were" | "will" | "would" => :denies
    "must" | "ought" | "shall" | "should" => :forbids
    else => :qualifies
  }
}

// The word may be singular or plural.
pub fn familiarity(word: Str) -> Familiarity {
  if is_modal(word) { return :only_verb }
  familiarities.get(plural_form(word) else word.lower_ascii()) else :unknown
}

pub fn is_known(word: Str) -> Bool { familiarity(word) is not :unknown }

// Such a word needn't be a verb in "flies like a bird" or "finds love".
pub fn can_follow_a_verb(word: Str) -> Bool {
  word.lower_ascii() is "help" | "like" | "love" | "sleep"
}

pub fn is_only_a_verb(word: Str) -> Bool {
  familiarity(word) is :only_verb and not can_follow_a_verb(word)
}

// The word may be singular or plural.
pub fn can_report(word: Str) -> Bool {
  lower = word.lower_ascii()
  reporting_verbs.any(verb => lower == verb or lower == singular_form(verb))
}

// Whether a second verb can follow this one's object, as in "make cats sing".
pub fn takes_a_verb(word: Str) -> Bool {
  word.lower_ascii() is "hear" | "help" | "let" | "make" | "see" | "watch"
}

// Whether the word is a known verb with that ending, as "swimming" is with "ing".
pub fn has_ending(word: Str, ending: Str) -> Bool {
  lower = word.lower_ascii()
  stem = lower.strip_suffix(ending) else return false
  stem.size > 2
    and [copy stem, "{stem}e", stem.first_bytes(stem.size - 1)].any(verb => familiarities.has(verb))
}

// Whether the word looks like "divided" or "eaten", whether or not its verb is a known one.
pub fn is_participle(word: Str) -> Bool {
  lower = word.lower_ascii()
  (has_a_stem(lower, "ed") and not is_known(lower) and not false_participles.has(lower))
    or is_among(irregular_participles, lower)
}

// Whether the word is a past tense and no participle, as "wore" is.
pub fn is_only_past(word: Str) -> Bool {
  is_among(past_tenses, word.lower_ascii()) or word.lower_ascii() is "outdid" | "overdid" | "undid"
}

pub fn is_past(word: Str) -> Bool { is_only_past(word) or is_participle(word) }

// Whether the word is both a verb's plain form and its participle, as "hit" is.
pub fn is_its_own_participle(word: Str) -> Bool {
  is_among(unchanging_participles, word.lower_ascii())
}

// "Divided" has a stem before its ending, but "shed" and "king" don't.
pub fn has_a_stem(word: Str, ending: Str) -> Bool {
  word.strip_suffix(ending) is some(stem) and stem.find_in(ascii_set("aeiouy")) is not none
}

fn is_among(forms: [Text], word: Str) -> Bool {
  forms.has(word)
    or prefixes.any(prefix => word.strip_prefix(prefix) is some(rest) and forms.has(rest))
}

test "no verb is in both lists, and the commonest are in one" {
  expect not only_verbs.any(verb => also_nouns.has(verb))
  expect commonest.all(verb => is_known(verb))
}

expect plural_form("Watches") == "watch"
  and plural_form("goes") == "go"
  and plural_form("hats") is none
