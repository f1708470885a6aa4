fn one_of(plural: Str) -> Text? {
  noun = try singular(plural)
  "{try article(noun)} {noun}"
}

// Each entry is an article, a noun and its plural, as a dictionary gives them.
fn entries(text: Str) -> List<(Text, Text)> {
  text.split(',').map(entry => {
    [a, one, many] = prose.words(entry) else panic("an entry has three words")
    ("{a} {one}", many)
  })
}

const familiar = """
  a duck ducks, an owl owls, a spy spies, a pie pies, a zombie zombies, a fairy fairies,
  a butterfly butterflies, a city cities, a monkey monkeys, a goose geese, a Man Men, a woman women,
  a human humans, a child children, a person people, a mouse mice, an ox oxen, a sheep sheep,
  a goldfish goldfish, a bison bison, a series series, an emu emus, a horse horses, a house houses,
  a rose roses, a bus buses, a walrus walruses, a princess princesses, a lens lenses, a gas gases,
  a rhinoceros rhinoceroses, a crisis crises, a witch witches, an ostrich ostriches, a niche niches,
  a monarch monarchs, a fox foxes, an axe axes, a prize prizes, a quiz quizzes, a waltz waltzes,
  a wolf wolves, an elf elves, a valve valves, a knife knives, an olive olives, a dove doves,
  a thief thieves, a detective detectives, a hero heroes, a shoe shoes, a piano pianos, a taxi taxis,
  a bacterium bacteria, a larva larvae, a cactus cacti, a mother-in-law mothers-in-law,
  a Greek Greeks, a unicorn unicorns, an uncle uncles, an umbrella umbrellas, a ukulele ukuleles,
  a European Europeans, a ewe ewes, an hour hours, an heir heirs, a hat hats, an éclair éclairs,
  an X-ray X-rays, a U-boat U-boats, a UFO UFOs, an OWL OWLS, an onion onions, a yak yaks
  """

test "a familiar plural has its singular, with the right article" {
  for (one, many) in entries(familiar) { expect one_of(many) == one }
}

const rare = """
  a sortie sorties, a gully gullies, a sinus sinuses, an oasis oases, a phrase phrases,
  an excuse excuses, a cache caches, a mosquito mosquitoes, an aloe aloes, a dwarf dwarves,
  a hoof hooves, a groove grooves, a sleeve sleeves, a lowlife lowlives, a safari safaris,
  an MP MPs, an mp3 mp3s, an 8-ball 8-balls, a unisex unisexes, an octopus octopi, a datum data
  """

test "a rare plural has the right singular or none" {
  for (one, many) in entries(rare) { expect (one_of(many) else one) == one }
}

test "a word that isn't the plural of one thing has no singular" {
  word = each(
    "cattle",
    "police",
    "trousers",
    "selfish",
    "upstairs",
    "French",
    "Dad's",
    "duck",
    "Paris",
    "s",
  )
  expect singular(word) is none
}

test "any word can be tried, and a singular is never empty" (word: Text) {
  for ending in ["", "s", "es", "men"] {
    one = singular(word + ending) else continue
    _ = article(one)
    expect not one.is_empty()
  }
}

test "nouns have plurals, which look plural" {
  (one, many) = each(
    ("duck", "ducks"),
    ("Goose", "Geese"),
    ("spy", "spies"),
    ("Monday", "Mondays"),
    ("walrus", "walruses"),
    ("goldfish", "goldfish"),
    ("werewolf", "werewolves"),
    ("woman", "women"),
    ("human", "humans"),
    ("café", "cafés"),
    ("superhero", "superheroes"),
  )
  expect plural(one) == many and is_spelled_like_a_plural(many)
}

expect not is_spelled_like_a_plural("pompous") and not is_spelled_like_a_plural("hopeless")
