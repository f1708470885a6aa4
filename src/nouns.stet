// A noun in both numbers: "owl" gives "owls", and "owls" gives "an owl".
import unicode
import ./prose
import ./punctuation
import ./stuffs
import ./verbs
import ./word_classes

const irregular_plurals: Map<Text, Text> = Map.of_pairs([
  ("alga", "algae"),
  ("alumnus", "alumni"),
  ("bacterium", "bacteria"),
  ("cactus", "cacti"),
  ("caiman", "caimans"),
  ("child", "children"),
  ("criterion", "criteria"),
  ("czech", "czechs"),
  ("die", "dice"),
  ("echo", "echoes"),
  ("epoch", "epochs"),
  ("fife", "fifes"),
  ("foot", "feet"),
  ("fungus", "fungi"),
  ("german", "germans"),
  ("goose", "geese"),
  ("gulf", "gulfs"),
  ("hero", "heroes"),
  ("human", "humans"),
  ("larva", "larvae"),
  ("leaf", "leaves"),
  ("loaf", "loaves"),
  ("loch", "lochs"),
  ("louse", "lice"),
  ("matriarch", "matriarchs"),
  ("monarch", "monarchs"),
  ("mouse", "mice"),
  ("norman", "normans"),
  ("nucleus", "nuclei"),
  ("oligarch", "oligarchs"),
  ("ottoman", "ottomans"),
  ("ox", "oxen"),
  ("patriarch", "patriarchs"),
  ("person", "people"),
  ("phenomenon", "phenomena"),
  ("potato", "potatoes"),
  ("quiz", "quizzes"),
  ("radius", "radii"),
  ("roman", "romans"),
  ("shaman", "shamans"),
  ("sheaf", "sheaves"),
  ("stimulus", "stimuli"),
  ("stomach", "stomachs"),
  ("talisman", "talismans"),
  ("thief", "thieves"),
  ("tomato", "tomatoes"),
  ("tooth", "teeth"),
  ("torpedo", "torpedoes"),
  ("vertebra", "vertebrae"),
  ("veto", "vetoes"),
  ("volcano", "volcanoes"),
  ("woodlouse", "woodlice"),
])

const unchanging_endings = ["deer", "fish", "moose", "salmon", "sheep", "species", "squid"]

// Plurals that don't look it, and words that are the same in the singular.
const hidden_plurals = prose.words("""
  aircraft alumni arts bacteria bison bureaus cattle chinese clergy criteria data dice dutch emus
  english french gnus gurus haikus hippopotami irish japanese livestock maths media menus news
  octopi offspring phenomena physics platypi police poultry sales samurai series spacecraft sports
  swine swiss trout tutus vermin
  """)

const hidden_plural_endings = ["ae", "children", "folk", "mice", "people"]

// Singulars that look plural.
const hidden_singulars = prose.words("""
  abdomen alias atlas axis bias canvas christmas cosmos gas ibis iris lens mantis metropolis omen
  pancreas pelvis rhinoceros specimen tennis thermos trellis
  """)

// Each is the end of a singular and the end of its plural. The first that fits is used.
const plural_endings = [
  ("child", "children"),
  ("mouse", "mice"),
  ("hero", "heroes"),
  ("sis", "ses"),
  ("human", "humans"),
  ("man", "men"),
  ("lf", "lves"),
  ("ife", "ives"),
  ("ay", "ays"),
  ("ey", "eys"),
  ("oy", "oys"),
  ("uy", "uys"),
  ("y", "ies"),
  ("s", "ses"),
  ("x", "xes"),
  ("z", "zes"),
  ("ch", "ches"),
  ("sh", "shes"),
]

pub fn plural(noun: Str) -> Text {
  lower = noun.lower_ascii()
  if irregular_plurals.get(lower) is some(irregular) { return "{noun[..1]}{irregular[1..]}" }
  if unchanging_endings.any(ending => lower.ends_with(ending)) { return noun }
  if hidden_plurals.has(lower) { return noun }
  if noun.cut_text("-in-") is (first, some(rest)) { return "{plural(first)}-in-{rest}" }
  for (singular, replacement) in plural_endings {
    if lower.ends_with(singular) { return "{noun[..noun.size - singular.size]}{replacement}" }
  }

  "{noun}s"
}

// Goes by the spelling alone, so "gas" and "always" pass, and "cattle" doesn't.
pub fn is_spelled_like_a_plural(word: Str) -> Bool {
  lower = word.lower_ascii()
  (lower.ends_with("s") and not lower.ends_with("ss") and not lower.ends_with("us"))
    or lower.ends_with("men")
    or unchanging_endings.any(ending => lower.ends_with(ending))
    or irregular_plurals.any((_, irregular) => irregular == lower)
}

// For a word that stands where a noun would. It knows that "cattle" is a plural and "gas" isn't,
// but "always" still passes.
pub fn is_plural_if_a_noun(noun: Str) -> Bool {
  lower = noun.cut_text("-in-").0.lower_ascii()
  hidden_plurals.has(lower)
    or hidden_plural_endings.any(ending => lower.ends_with(ending))
    or (is_spelled_like_a_plural(lower)
      and not hidden_singulars.has(lower)
      and not lower.ends_with("sis"))
}

// These look plural, but can be said of one just as they are.
const false_plurals = prose.words("""
  backwards bonkers chaos chinese downstairs dutch elfish english french hers his indoors irish
  japanese news oafish ours outdoors overseas pumice raffish ramen selfish sideways standoffish swiss
  this unselfish upstairs wolfish yours
  """)

// For any word. It leaves out those that only look like plural nouns, such as "French", "Dad's" and
// "always", so whatever passes has to change before it's said of one.
pub fn is_plural_and_a_noun(word: Str) -> Bool {
  lower = punctuation.without_ending(word).lower_ascii().replace("’", "'")
  is_plural_if_a_noun(lower)
    and not false_plurals.has(lower)
    and not lower.ends_with("'s")
    and not word_classes.is_common_adverb(lower)
    and not verbs.is_auxiliary(lower)
}

// Whether the word ends as both a plural noun and a singular verb do.
pub fn has_added_s(word: Str) -> Bool {
  word.lower_ascii().ends_with("s")
    and is_spelled_like_a_plural(word)
    and is_plural_if_a_noun(word)
    and not word_classes.is_common_adverb(word)
}

const common_nouns = prose.words("""
  animals ants bees birds boys cakes cars cats cows dogs ducks fans frogs girls hats horses kings
  lions owls pieces pigs players rats songs students teachers things trees
  """)

const compound_nouns = [
  "energy drinks", "folk dances", "fruit flies", "house flies", "school plays", "sports drinks",
  "stage plays", "tea leaves", "teddy bears",
]

// Whether a word that ends in "s" is surely a noun, after that other word.
pub fn is_known_noun(previous: Str, word: Str) -> Bool {
  common_nouns.has(word.lower_ascii()) or compound_nouns.has("{previous} {word}".lower_ascii())
}

pub fn is_familiar_plural(word: Str) -> Bool {
  lower = word.lower_ascii()
  common_nouns.has(lower)
    or lower is "men" | "women"
    or irregular_plurals.any((_, irregular) => irregular == lower)
}

// The endings alone would leave these in doubt, or get them wrong.
const listed_nouns = prose.words("""
  ache alibi ally army auntie avalanche axe baby beauty bikini bivalve bonus brownie buddy budgie
  bully bunny bus calorie canoe case cherry circus collie cookie country crisis cry curve daddy daisy
  disease dummy duty enemy fairy family ferry foe genie genius granny guppy headache hippopotamus
  hippie kitty kiwi lady lie life lily lorry magpie menagerie mousse moustache movie mummy nanny
  nerve niche oboe octopus olive party penny pickaxe pie pixie platypus pony poppy prairie premise
  puppy quiche rabbi reverie rookie ruby shoe ski sky smoothie spy suitcase surprise taxi teddy tie
  toe tortoise trophy valve vase virus walrus yeti zombie
  """)

const unchanging_nouns = prose.words("aircraft bison samurai series spacecraft swine trout")

// By the plural.
const singulars = Map.of(
  listed_nouns + unchanging_nouns + stuffs.known + hidden_singulars + irregular_plurals.keys(),
  noun => (plural(noun), copy noun),
)

// Each is the end of a plural and the end of its singular, with a slash between them.
const sure_endings = prose.words("""
  children/child men/man mice/mouse heroes/hero knives/knife wives/wife lves/lf flies/fly
  berries/berry aries/ary eries/ery ories/ory ities/ity ncies/ncy logies/logy sses/ss auses/ause
  ouses/ouse nses/nse oses/ose rses/rse eaches/each eeches/eech iches/ich nches/nch oaches/oach
  ouches/ouch rches/rch tches/tch shes/sh xes/x tzes/tz zzes/zz
  """)

const doubtful_endings = prose.words("ches ies is lives oes ooves rves ses eaves ieves oaves")

const only_plurals = prose.words("""
  binoculars clothes goggles jeans pajamas pants pliers pyjamas remains scissors shorts sunglasses
  tights tongs trousers tweezers underpants
  """)

// A plural often hides its singular, as "spies" and "pies" show, and then there's no answer unless
// the noun is in a list.
pub fn singular(noun: Str) -> Text? {
  if noun.cut_text("-in-") is (first, some(rest)) { return "{try singular(first)}-in-{rest}" }
  lower = noun.lower_ascii()
  if not is_plural_and_a_noun(noun) or only_plurals.has(lower) { return none }
  if singulars.get(lower) is some(known) { return "{noun[..1]}{known[1..]}" }
  if unchanging_endings.any(ending => lower.ends_with(ending)) { return noun }

  for pair in sure_endings {
    (many, some(one)) = pair.cut('/') else panic("an ending is given in both numbers")

    // They begin alike, and "Men" keeps its capital.
    if lower.ends_with(many) { return "{noun[..=noun.size - many.size]}{one[1..]}" }
  }

  is_sure = lower.size > 1
    and lower.ends_with("s")
    and not doubtful_endings.any(ending => lower.ends_with(ending))
  if is_sure { noun[..noun.size - 1] } else { none }
}

// Beginnings that don't sound as their first letter suggests.
const silent_beginnings = prose.words("heir honest honor honour hour")
const y_or_w_beginnings = prose.words("""
  eu ewe once one- ouija ukr unanim unic unif union uniq unit univ
  """)

// The "a" or "an" that goes before the word, unless the spelling doesn't settle it.
pub fn article(word: Str) -> Text? {
  spelled = unicode.nfd(word)
  letters = spelled[..spelled.bytes.find_where(byte => not byte.is_letter()) else spelled.size]
  lower = letters.lower_ascii()
  by_letter = if "aefhilmnorsx".has(try lower.get(0)) { "an" } else { "a" }
  if letters.size == 1 and spelled.is_ascii() { return by_letter }  // "X-ray"

  // "MP" is said letter by letter, but "MOUSE" isn't.
  by_sound = try article_by_sound(spelled.lower_ascii())
  may_be_initials = letters.size > 1
    and (letters == letters.upper_ascii() or not lower.bytes.any(byte => "aeiouy".has(byte)))
  if may_be_initials and by_sound != by_letter { none } else { by_sound }
}

fn article_by_sound(word: Str) -> Text? {
  if silent_beginnings.any(beginning => word.starts_with(beginning)) { return "an" }
  if y_or_w_beginnings.any(beginning => word.starts_with(beginning)) or word == "one" { return "a" }
  match word.bytes {
    ['u', 'n', 'i', ..] => none  // "unimportant", "unisex"
    ['u', 'n' | 'p', ..] => "an"
    ['u', _, 'a' | 'e' | 'i' | 'o' | 'u', ..] => "a"  // "ukulele"
    ['a' | 'e' | 'i' | 'o' | 'u', ..] => "an"
    else => "a"
  }
}
