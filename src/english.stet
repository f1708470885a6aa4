// Just enough English to tell that "a duck" is one of the "ducks", and to write a sentence.
import unicode

pub const irregular_plurals: Map<Text, Text> = Map.of_pairs([
  ("alga", "algae"),
  ("alumnus", "alumni"),
  ("bacterium", "bacteria"),
  ("cactus", "cacti"),
  ("caiman", "caimans"),
  ("child", "children"),
  ("criterion", "criteria"),
  ("czech", "czechs"),
  ("die", "dice"),
  ("echo", "echoes"),
  ("epoch", "epochs"),
  ("fife", "fifes"),
  ("foot", "feet"),
  ("fungus", "fungi"),
  ("german", "germans"),
  ("goose", "geese"),
  ("gulf", "gulfs"),
  ("hero", "heroes"),
  ("human", "humans"),
  ("larva", "larvae"),
  ("leaf", "leaves"),
  ("loaf", "loaves"),
  ("loch", "lochs"),
  ("louse", "lice"),
  ("matriarch", "matriarchs"),
  ("monarch", "monarchs"),
  ("mouse", "mice"),
  ("norman", "normans"),
  ("nucleus", "nuclei"),
  ("oligarch", "oligarchs"),
  ("ottoman", "ottomans"),
  ("ox", "oxen"),
  ("patriarch", "patriarchs"),
  ("person", "people"),
  ("phenomenon", "phenomena"),
  ("potato", "potatoes"),
  ("quiz", "quizzes"),
  ("radius", "radii"),
  ("roman", "romans"),
  ("shaman", "shamans"),
  ("sheaf", "sheaves"),
  ("stimulus", "stimuli"),
  ("stomach", "stomachs"),
  ("talisman", "talismans"),
  ("thief", "thieves"),
  ("tomato", "tomatoes"),
  ("tooth", "teeth"),
  ("torpedo", "torpedoes"),
  ("vertebra", "vertebrae"),
  ("veto", "vetoes"),
  ("volcano", "volcanoes"),
  ("woodlouse", "woodlice"),
])

pub const unchanging_endings = ["deer", "fish", "moose", "salmon", "sheep", "species", "squid"]

// Plurals that don't look it, and words that are the same in the singular.
const hidden_plurals = words("""
  aircraft alumni arts bacteria bison bureaus cattle chinese clergy criteria data dice dutch emus
  english french gnus gurus haikus hippopotami irish japanese livestock maths media menus news
  octopi offspring phenomena physics platypi police poultry sales samurai series spacecraft sports
  swine swiss trout tutus vermin
  """)

const hidden_plural_endings = ["ae", "children", "folk", "mice", "people"]

// Singulars that look plural.
pub const hidden_singulars = words("""
  abdomen alias atlas axis bias canvas christmas cosmos gas ibis iris lens mantis metropolis omen
  pancreas pelvis rhinoceros specimen tennis thermos trellis
  """)

// "No water can burn" isn't made plural.
const uncounted_nouns = words("""
  advice air bread butter equipment furniture gold homework honey ice information knowledge luggage
  milk money mud music rain rice sand snow staff water
  """)

// These stuffs have a plural that means the same. "Glass" and "iron" don't, so they aren't here.
const other_stuffs = words("""
  bacon beef beer blood broccoli cake candy cereal chalk cheese chocolate clay clothing coal coffee
  cotton cream custard dirt dust electricity flour fog food fruit garbage garlic gas glue grass
  gravy hay ink jam jelly juice junk ketchup lava leather lemonade lettuce magic meat medicine metal
  mustard nonsense oil oxygen pasta plastic poetry poison pork porridge pudding rubbish salad salt
  sauce silk silver slime smoke soap soup spaghetti spinach steam steel sugar syrup tea toast tofu
  trash vinegar wax wheat wine wisdom wool yogurt
  """)

pub const stuffs = uncounted_nouns + other_stuffs

// One of the cakes is "a cake", though one of the waters is just "water".
pub const counted_stuffs = words("cake candy fruit pudding salad")

// An orange cat isn't an orange, so these are never taken for stuffs.
const never_stuffs = words("human mortal orange round square")

// Each is the end of a singular and the end of its plural. The first that fits is used.
const plural_endings = [
  ("child", "children"),
  ("mouse", "mice"),
  ("hero", "heroes"),
  ("sis", "ses"),
  ("human", "humans"),
  ("man", "men"),
  ("lf", "lves"),
  ("ife", "ives"),
  ("ay", "ays"),
  ("ey", "eys"),
  ("oy", "oys"),
  ("uy", "uys"),
  ("y", "ies"),
  ("s", "ses"),
  ("x", "xes"),
  ("z", "zes"),
  ("ch", "ches"),
  ("sh", "shes"),
]

pub fn plural(noun: Str) -> Text {
  lower = noun.lower_ascii()
  if irregular_plurals.get(lower) is some(irregular) { return "{noun[..1]}{irregular[1..]}" }
  if unchanging_endings.any(ending => lower.ends_with(ending)) { return noun }
  if hidden_plurals.has(lower) { return noun }
  if noun.cut_text("-in-") is (first, some(rest)) { return "{plural(first)}-in-{rest}" }
  for (singular, replacement) in plural_endings {
    if lower.ends_with(singular) { return "{noun[..noun.size - singular.size]}{replacement}" }
  }

  "{noun}s"
}

pub fn looks_plural(word: Str) -> Bool {
  lower = word.lower_ascii()
  (lower.ends_with("s") and not lower.ends_with("ss") and not lower.ends_with("us"))
    or lower.ends_with("men")
    or unchanging_endings.any(ending => lower.ends_with(ending))
    or irregular_plurals.any((_, irregular) => irregular == lower)
}

// More exact than looks_plural, for a word that's known to be a noun.
pub fn is_plural(noun: Str) -> Bool {
  lower = noun.cut_text("-in-").0.lower_ascii()
  hidden_plurals.has(lower)
    or hidden_plural_endings.any(ending => lower.ends_with(ending))
    or (looks_plural(lower) and not hidden_singulars.has(lower) and not lower.ends_with("sis"))
}

pub fn is_uncounted(noun: Str) -> Bool { uncounted_nouns.has(noun.lower_ascii()) }

pub fn can_be_stuff(noun: Str) -> Bool { not never_stuffs.has(noun.lower_ascii()) }

// Whether the word ends as both a plural noun and a singular verb do.
pub fn has_added_s(word: Str) -> Bool {
  word.lower_ascii().ends_with("s")
    and looks_plural(word)
    and is_plural(word)
    and not is_common_adverb(word)
}

const common_nouns = words("""
  animals ants bees birds boys cakes cars cats cows dogs ducks fans frogs girls hats horses kings
  lions owls pieces pigs players rats songs students teachers things trees
  """)

const compound_nouns = [
  "energy drinks", "folk dances", "fruit flies", "house flies", "school plays", "sports drinks",
  "stage plays", "tea leaves", "teddy bears",
]

// Whether a word that ends in "s" is surely a noun, after that other word.
pub fn is_known_noun(previous: Str, word: Str) -> Bool {
  common_nouns.has(word.lower_ascii()) or compound_nouns.has("{previous} {word}".lower_ascii())
}

pub fn is_familiar_plural(word: Str) -> Bool {
  lower = word.lower_ascii()
  common_nouns.has(lower)
    or lower is "men" | "women"
    or irregular_plurals.any((_, irregular) => irregular == lower)
}

// None of these is likely to be a noun too, as "orange" and "human" are.
const adjectives = words("""
  able afraid alive ancient angry bad bald basic beautiful big black blue brave brown clever cold
  dead evil famous fat fierce fizzy fond friendly full funny good gray great green grey grumpy happy
  here honest hot huge hungry large lazy little long mad new nice odd old pink polar polite poor
  purple red rich rude sad sensible short silly sleepy slow small soft special strong stupid tall
  tame there thin tiny true ugly wet white wild wise yellow young
  """)

pub fn is_adjective(word: Str) -> Bool { adjectives.has(word.lower_ascii()) }

pub fn is_comparative(word: Str) -> Bool {
  lower = word.lower_ascii()
  if lower is "better" | "different" | "fewer" | "further" | "less" | "more" | "worse" {
    return true
  }

  stem = lower.strip_suffix("er") else return false
  shorter = stem.first_bytes(max(stem.size - 1, 0))
  [copy stem, "{stem}e", copy shorter, "{shorter}y"].any(adjective => adjectives.has(adjective))
}

const leading_adverbs =
  words("almost also always ever hardly never perhaps rarely seldom sometimes usually")

const other_adverbs = words("""
  afterwards already anyway even indeed just maybe nevertheless now nowadays often oftentimes once
  quite rather really somehow soon still then thus today too very
  """)

pub fn is_common_adverb(word: Str) -> Bool {
  precedes_its_verb(word) or other_adverbs.has(word.lower_ascii())
}

// Between two verbs, such an adverb goes with the second.
pub fn precedes_its_verb(adverb: Str) -> Bool { leading_adverbs.has(adverb.lower_ascii()) }

const not_adverbs = words("""
  ally anomaly assembly bully doily elderly family filly grizzly gully homily italy july lily
  monopoly orderly rally rely sully tally
  """)

const not_adverb_endings = ["dally", "elly", "fly", "olly", "pply", "reply", "mply", "iply"]

// A word with a capital letter is a name, like "Emily".
pub fn looks_like_adverb(word: Str) -> Bool {
  word.ends_with("ly")
    and word == word.lower_ascii()
    and not not_adverbs.has(word)
    and not not_adverb_endings.any(ending => word.ends_with(ending))
}

const prepositions = words("""
  about above across after against along among around as at before behind below beneath beside
  between beyond by during for from in including inside into near of on outside over than through to
  towards under unlike with within without worth
  """)

pub fn is_preposition(word: Str) -> Bool { prepositions.has(word.lower_ascii()) }

pub fn is_conjunction(word: Str) -> Bool { word.lower_ascii() is "and" | "or" | "but" }

// A capital "A" is a name, as in "grade A eggs".
pub fn is_determiner(word: Str) -> Bool {
  word == "a" or word.lower_ascii() is "an" | "the" | "my" | "your" | "our" | "their" | "its"
}

pub fn is_pronoun(word: Str) -> Bool {
  word == "I" or word.lower_ascii() is "you" | "he" | "she" | "it" | "we" | "they" | "itself"
}

pub fn begins_clause(word: Str) -> Bool {
  word.lower_ascii() is "because" | "if" | "unless" | "until" | "when" | "where" | "while" | "whose"
}

// Whether an earlier "not" may stop short of the word or change its sense, as in "cannot swim and
// are sad" and "do not eat anything".
pub fn escapes_a_not(word: Str) -> Bool {
  begins_clause(word)
    or word.lower_ascii() is "and" | "but" | "any" | "anybody" | "anyone" | "anything"
    or word.lower_ascii() is "some" | "somebody" | "someone" | "something"
}

pub fn is_relative(word: Str) -> Bool { word.lower_ascii() is "that" | "who" | "which" }

pub fn opens_a_clause(word: Str) -> Bool {
  is_relative(word) or begins_clause(word) or word is "what" | "whatever" | "whom"
}

// Whether the word carries a phrase on past its noun, as in "cups of tea".
pub fn is_link(word: Str) -> Bool {
  is_relative(word)
    or word.lower_ascii() is "of" | "in" | "on" | "at" | "to" | "by" | "for" | "from" | "with"
    or word.lower_ascii() is "without" | "under" | "than" | "and" | "or"
}

// The position of a phrase's main word, unless it has none, like "in Paris".
pub fn head(phrase: [Text]) -> Size? {
  Size.of((phrase.find_where(word => is_link(word)) else phrase.size) - 1)
}

pub fn words(text: Str) -> List<Text> { unicode.words(text).map(word => copy word) }

const closing_marks = ascii_set(" .,;:!?\"")

// The text without the marks at its end, or a statement's number such as "[3]".
pub fn without_ending(text: Str) -> Str {
  var rest = text
  loop {
    while rest.bytes.last() is some(last) and closing_marks.has(last) {
      rest = rest[..rest.size - 1]
    }

    (before, some(word)) = rest.cut_last(' ') else return rest
    if word.strip_prefix("[")?.strip_suffix("]")?.parse_digits(10) is none { return rest }
    rest = before
  }
}

pub fn capitalized(text: Str) -> Text {
  (first, size) = text.bytes.decode_char(0) else return text
  "{unicode.upper_char(first)}{text[size..]}"
}

// Joins the items as in "a, b and c".
pub fn listed(items: [Text]) -> Text {
  if items.size < 2 { return items.join("") }
  "{items[..items.size - 1].join(", ")} and {items[items.size - 1]}"
}

test "nouns have plurals, which look plural" {
  (one, many) = each(
    ("duck", "ducks"),
    ("Goose", "Geese"),
    ("spy", "spies"),
    ("Monday", "Mondays"),
    ("walrus", "walruses"),
    ("goldfish", "goldfish"),
    ("werewolf", "werewolves"),
    ("woman", "women"),
    ("human", "humans"),
    ("café", "cafés"),
    ("superhero", "superheroes"),
  )
  expect plural(one) == many and looks_plural(many)
}

expect not looks_plural("pompous") and not looks_plural("hopeless")
expect listed(words("a b c")) == "a, b and c" and listed(words("a")) == "a"
expect capitalized("éclairs exist") == "Éclairs exist"
