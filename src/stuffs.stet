// The stuffs, such as water and cheese, that the game knows from the start. A lexicon learns
// others.
import ./prose

// These are hardly ever plural.
const always_singular = prose.words("""
  advice air bread butter equipment furniture gold homework honey ice information knowledge luggage
  milk money mud music rain rice sand snow staff water
  """)

// These stuffs have a plural that means the same. "Glass" and "iron" don't, so they aren't here.
const other_stuffs = prose.words("""
  bacon beef beer blood broccoli cake candy cereal chalk cheese chocolate clay clothing coal coffee
  cotton cream custard dirt dust electricity flour fog food fruit garbage garlic gas glue grass
  gravy hay ink jam jelly juice junk ketchup lava leather lemonade lettuce magic meat medicine metal
  mustard nonsense oil oxygen pasta plastic poetry poison pork porridge pudding rubbish salad salt
  sauce silk silver slime smoke soap soup spaghetti spinach steam steel sugar syrup tea toast tofu
  trash vinegar wax wheat wine wisdom wool yogurt
  """)

pub const known = always_singular + other_stuffs

// One of the cakes is "a cake", though one of the waters is just "water".
pub const with_an_article = prose.words("cake candy fruit pudding salad")

// An orange cat isn't an orange, so these are never taken for stuffs.
const never_stuffs = prose.words("human mortal orange round square")

// "No water can burn" isn't made plural, though "no cheese can burn" is.
pub fn stays_singular(noun: Str) -> Bool { always_singular.has(noun.lower_ascii()) }

pub fn can_be_stuff(noun: Str) -> Bool { not never_stuffs.has(noun.lower_ascii()) }
