fn said_of_one(plural: Str) -> Text? { verb_phrase(prose.words(plural))?.join(" ") }

test "a verb agrees with one, and so does a noun after it" {
  (many, one) = each(
    ("wear hats", "wears hats"),
    ("have a tail", "has a tail"),
    ("always watch birds fly", "always watches birds fly"),
    ("are owls", "is an owl"),
    ("were old kings of France", "was an old king of France"),
    ("are always spies", "is always a spy"),
    ("are very big ducks", "is a very big duck"),
    ("are friendly sports fans", "is a friendly sports fan"),
    ("are ducks near a pond", "is a duck near a pond"),
    ("are people who never sing", "is a person who never sings"),
    ("are ducks that are bishops", "is a duck that is a bishop"),
  )
  expect said_of_one(many) == one
}

test "a description stays as it is" {
  description = each(
    "purple",
    "selfish",
    "French",
    "upstairs",
    "fond of cats",
    "in boxes",
    "like cats",
    "green and round",
    "P",
  )
  expect said_of_one("are {description}") == "is {description}"
}

test "each verb that belongs to the subject agrees, and no other does" {
  (many, one) = each(
    ("sing and dance", "sings and dances"),
    ("eat bread, drink tea and never swim", "eats bread, drinks tea and never swims"),
    ("have a hat but are spies", "has a hat but is a spy"),
    ("are big and have hats", "is big and has hats"),
    ("eat fish and chips", "eats fish and chips"),
    ("can sing and dance", "can sing and dance"),
    ("can swim and are sad", "can swim and is sad"),
    ("like to sing and dance", "likes to sing and dance"),
  )
  expect said_of_one(many) == one
}

test "there's no singular where it would be a guess" {
  many = each(
    "galumph",
    "sing and galumph",
    "cats eat",
    "make cats sing and dance",
    "eat bread and drink",
    "like cats that sing and dance",
    "wag their tails",
    "love each other",
    "want to be kings",
    "are cattle",
    "are wearing hats",
    "are secretly spies",
    "are my friends",
    "are Dad's friends",
    "are cakes baked daily",
    "are cats and dogs",
    "are kings of countries that are hot",
  )
  expect said_of_one(many) is none
}

test "does not goes only before a verb's plain form" {
  expect can_follow_does_not(prose.words(each("snore", "galumph", "always need love")))
  expect not can_follow_does_not(prose.words(each("cats eat", "never sing", "wag their tails")))
}
