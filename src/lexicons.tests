import ./grammar

fn Lexicon.parse(edit self, text: Str) -> Statement { @read(grammar.parse(text)) }

test "a statement is said as it was typed" {
  text = each(
    "all ducks are bishops",
    "no Mondays are purple",
    "some ducks wear hats",
    "some ducks do not yodel",
    "some ducks cannot fly",
    "there are no ducks",
    "there are purple things",
    "some ducks are things that are not bishops",
  )
  var lexicon = Lexicon()
  statement = lexicon.parse(text)
  expect lexicon.say(statement) == text
}

test "a \"not\" that isn't a plain denial is said in full, as it was taken" {
  (typed, said) = each(
    ("some ducks must not sing", "some ducks are not things that must sing"),
    ("some ducks may not sing", "some ducks are things that may not sing"),
    ("all ducks try not to sing", "all ducks are things that try not to sing"),
    ("some ducks can't swim and are sad", "some ducks are not things that can swim and are sad"),
  )
  var lexicon = Lexicon()
  statement = lexicon.parse(typed)
  expect lexicon.say(statement) == said
}

test "a kind is the same however it's written" {
  (first, second) = each(
    ("all ducks are Éclairs", "every éclair is a spy"),
    ("all ducks are very purple", "all very purple things are spies"),
    ("all ducks are fond of jam", "all things that are fond of jam are spies"),
    ("all ducks are things that are purple things", "all purple things are spies"),
    ("all ducks are things that are things that are bishops", "all bishops are spies"),
    ("all ducks can fly", "all things which can fly are spies"),
    ("all ducks are S", "every s is a spy"),
    ("all ducks are S", "all S things are spies"),
  )
  var lexicon = Lexicon()
  middle = lexicon.parse(first).predicate
  expect lexicon.parse(second).subject == middle
}

test "a description or a deed can become a subject" {
  var lexicon = Lexicon()
  purple = lexicon.parse("no ducks are purple")
  yodel = lexicon.parse("some purple things yodel")
  expect lexicon.say(purple.reworded()) == "no purple things are ducks"
  expect lexicon.say(yodel.reworded()) == "some things that yodel are purple"
}

test "orange things only look like oranges" {
  var lexicon = Lexicon()
  statement = lexicon.parse("all oranges {each("are", "is")} orange")
  expect statement.subject != statement.predicate
  expect lexicon.lookalike(statement.subject) == statement.predicate
}

// What's said of Dad if he's of the kind, and if he isn't.
fn Lexicon.said_of_dad(edit self, kind: Kind) -> (Text, Text) {
  dad = @parse("Dad is P").subject
  (@say(Statement(:is_a, dad, kind)), @say(Statement(:is_not_a, dad, kind)))
}

test "an individual is spoken of in the singular, though the kind was typed in the plural" {
  (many, affirmed, denied) = each(
    ("are owls", "is an owl", "is not an owl"),
    ("are purple", "is purple", "is not purple"),
    ("are purple things", "is purple", "is not purple"),
    ("are bison", "is a bison", "is not a bison"),
    ("are people who sing", "is a person who sings", "is not a person who sings"),
    ("are M", "is M", "is not M"),
    ("are hot water", "is hot water", "is not hot water"),
    ("are waters", "is water", "is not water"),
    ("are cakes", "is a cake", "is not a cake"),
    ("were kings", "was a king", "was not a king"),
    ("wear hats", "wears hats", "does not wear hats"),
    ("have a tail", "has a tail", "does not have a tail"),
    ("can swim", "can swim", "cannot swim"),
    ("galumph", "is one of the (things that galumph)", "does not galumph"),
    ("must sing", "must sing", "is not one of the (things that must sing)"),
    ("sing and dance", "sings and dances", "is not one of the (things that sing and dance)"),
    ("try not to sing", "tries not to sing", "is not one of the (things that try not to sing)"),
  )
  var lexicon = Lexicon()
  kind = lexicon.parse("all ducks {many}").predicate
  expect lexicon.said_of_dad(kind) == ("Dad {affirmed}", "Dad {denied}")
}

test "where the singular is unsure, or would be read another way, it's one of the kind" {
  name = each(
    "cattle",
    "cherubim",
    "sorties",
    "the Beatles",
    "things that exist",
    "things that do not fly",
    "things that wag their tails",
    "things that are one of the bishops",
  )
  var lexicon = Lexicon()
  kind = lexicon.parse("all ({name}) are (ducks)").subject
  expect lexicon.said_of_dad(kind)
    == ("Dad is one of the ({name})", "Dad is not one of the ({name})")
}

test "a singular that the game couldn't have worked out is said as it was typed" {
  typed =
    each("a sortie", "a fez", "an MP", "James", "wearing hats", "cake", "a poison", "ten feet tall")
  var lexicon = Lexicon()
  kind = lexicon.parse("Mum {each("is", "isn't", "IS NOT")} {typed}").predicate
  expect lexicon.said_of_dad(kind) == ("Dad is {typed}", "Dad is not {typed}")
}

test "a deed that was typed after a name is said as it was typed" {
  var lexicon = Lexicon()
  statement = lexicon.parse("Dad likes peace and quiet")
  expect lexicon.say(statement) == "Dad likes peace and quiet"
}

test "a slip in a typed singular isn't repeated" {
  var lexicon = Lexicon()
  kind = lexicon.parse("all owls are wise").subject
  expect lexicon.parse("Mum is {each("owls", "a owl", "AN OWL")}").predicate == kind
  expect lexicon.said_of_dad(kind) == ("Dad is an owl", "Dad is not an owl")
}

test "a roundabout singular, such as a purple thing, isn't repeated" {
  (typed, said) = each(("is a purple thing", "is purple"), ("is a thing that snores", "snores"))
  var lexicon = Lexicon()
  kind = lexicon.parse("Mum {typed}").predicate
  expect lexicon.said_of_dad(kind).0 == "Dad {said}"
}
