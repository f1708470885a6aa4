// Checks that a singular says what its plural does, or is refused. Most of these tests build
// sentences from parts whose meaning is known, and check that each is read as those parts.
import ./games { Game }
import ./grammar
import ./logic { Form }
import ./parts { meaning, openings, subjects }
import ./playing { answer, play }
import ./reading { read }
import ./sentences { Sentence }

test "a subject is the same kind in either number before can, will and the like" {
  modal = each("can", "could", "may", "might", "must", "shall", "should", "will", "would")
  for (opening, plural_opening, form) in openings {
    for (one, many) in subjects {
      expected = meaning(form, many, "{modal} swim")
      expect grammar.parse("{opening} {one} {modal} swim") == expected
      expect grammar.parse("{plural_opening} {many} {modal} swim") == expected
    }
  }
}

// For each ending that can take two sorts of plural, some nouns of each sort, in both numbers.
const dictionary = [
  "snowman snowmen, human humans, superhuman superhumans, shaman shamans, talisman talismans",
  "caiman caimans, Norman Normans, ottoman ottomans, Frenchman Frenchmen",
  "witch witches, monarch monarchs, patriarch patriarchs, oligarch oligarchs, arch arches",
  "stomach stomachs, epoch epochs, Czech Czechs, loch lochs, beach beaches",
  "wolf wolves, gulf gulfs, knife knives, fife fifes, sheaf sheaves, chief chiefs",
  "quiz quizzes, waltz waltzes, echo echoes, torpedo torpedoes, veto vetoes, piano pianos",
  "bacterium bacteria, museum museums, criterion criteria, phenomenon phenomena, lemon lemons",
  "larva larvae, alga algae, vertebra vertebrae, panda pandas",
  "alumnus alumni, nucleus nuclei, stimulus stimuli, radius radii, virus viruses",
  "woodlouse woodlice, blouse blouses, mongoose mongooses, die dice, pie pies",
]

test "a singular has the plural that a dictionary gives, as a subject or a predicate" {
  for entry in each(dictionary).split(',') {
    [one, many] = prose.words(entry) else panic("an entry has two words")
    for (opening, _, form) in openings {
      expect grammar.parse("{opening} {one} is a {one}")
        == Sentence { form, subject: many, predicate: many }
    }

    expect grammar.parse("no {many} can swim") == meaning(:none_are, many, "can swim")
  }
}

test "one of a group is a member of that group" {
  (opening, form) = each(
    ("each of the", Form.all_are),
    ("every one of the", Form.all_are),
    ("none of the", Form.none_are),
  )
  for (_, many) in subjects {
    expect grammar.parse("{opening} {many} can swim") == meaning(form, many, "can swim")
    expect grammar.parse("{opening} {many} is late")
      == Sentence { form, subject: many, predicate: "late" }
  }
}

// Each is what one does and what many do.
const deeds = [
  ("likes water", "like water"),
  ("likes fish", "like fish"),
  ("has a tail", "have a tail"),
  ("wears hats", "wear hats"),
  ("eats flies", "eat flies"),
  ("drinks milk", "drink milk"),
  ("needs love", "need love"),
  ("does homework", "do homework"),
  ("barks", "bark"),
  ("sings loudly", "sing loudly"),
  ("lives in a pond", "live in a pond"),
  ("loves to dance", "love to dance"),
  ("makes cats sing", "make cats sing"),
  ("always sleeps", "always sleep"),
  ("quietly drinks tea", "quietly drink tea"),
]

test "a subject and a known verb mean the same in either number" {
  (opening, plural_opening, form) = each(openings)
  for (one, many) in subjects {
    for (does, do) in deeds {
      expected = meaning(form, many, do)
      expect grammar.parse("{opening} {one} {does}") == expected
      expect grammar.parse("{plural_opening} {many} {do}") == expected
    }
  }
}

// These have a noun that could be a verb, or a plural that isn't the main noun.
const hard_subjects = [
  ("fruit fly", "fruit flies"),
  ("sports fan", "sports fans"),
  ("tin can", "tin cans"),
  ("love song", "love songs"),
  ("soft drink", "soft drinks"),
  ("duck in party hats", "ducks in party hats"),
  ("owner of fruit flies", "owners of fruit flies"),
]

// These have a verb that the game doesn't know, or a second word that could be the verb.
const hard_deeds = [
  ("galumphs", "galumph"),
  ("gnaws wood", "gnaw wood"),
  ("gnaws the furniture", "gnaw the furniture"),
  ("stalks flies", "stalk flies"),
  ("never galumphs loudly", "never galumph loudly"),
  ("plays catch", "play catch"),
  ("flies like a bird", "fly like a bird"),
  ("watches birds fly", "watch birds fly"),
  ("can swim", "can swim"),
]

// The words alone don't show which of them to make plural.
const unclear_subjects = [
  ("cat or dog", "cats or dogs"),
  ("black and white cat", "black and white cats"),
  ("duck wearing lipstick", "ducks wearing lipstick"),
  ("duck living in Paris", "ducks living in Paris"),
  ("duck named Bob", "ducks named Bob"),
  ("duck fond of jam", "ducks fond of jam"),
  ("duck taller than Bob", "ducks taller than Bob"),
  ("duck I know", "ducks I know"),
  ("duck whose hat is red", "ducks whose hats are red"),
  ("duck that gnaws wood", "ducks that gnaw wood"),
]

const unclear_deeds = [
  ("wags its tail", "wag their tails"),
  ("sings and galumphs", "sing and galumph"),
  ("eats spiders and flies", "eat spiders and flies"),
  ("eats fish and gnaws wood", "eat fish and gnaw wood"),
]

test "a singular sentence says what its plural does, or is refused" {
  (opening, plural_opening, form) = each(openings.filter(((word, _, _)) => word != "some"))
  for (one, many) in subjects[..] + hard_subjects + long_nouns + unclear_subjects {
    for (does, do) in deeds[..] + hard_deeds + long_deeds + unclear_deeds {
      sentence = grammar.parse("{opening} {one} {does}") catch _ { continue }

      // In "ducks that sing quietly drink tea", it may be the singing that's quiet.
      if do.starts_with("quietly") and long_nouns.has((one, many)) {
        expect sentence == grammar.parse("{plural_opening} {many} {do}")
      } else {
        expect sentence == meaning(form, many, do)
      }
    }
  }
}

test "a plural that could hide a singular verb is still a plural" {
  (_, opening, form) = each(openings)
  for (_, many) in hard_subjects {
    for deed in ["like bananas", "shout", "yodel", "eat flies", "can swim"] {
      expect grammar.parse("{opening} {many} {deed}") == meaning(form, many, deed)
    }
  }
}

// These have a second verb or noun to make plural.
const long_nouns = [
  ("duck that sings", "ducks that sing"),
  ("duck that wears a hat", "ducks that wear a hat"),
  ("duck that is a bishop", "ducks that are bishops"),
  ("duck that can fly", "ducks that can fly"),
  ("cat who never drinks milk", "cats who never drink milk"),
  ("sheep that eats meat", "sheep that eat meat"),
  ("king of France who is bald", "kings of France who are bald"),
  ("king of a country that is hot", "kings of a country that is hot"),
]

const long_deeds = [
  ("sings and dances", "sing and dance"),
  ("likes fish and chips", "like fish and chips"),
  ("eats bread, drinks tea and never swims", "eat bread, drink tea and never swim"),
  ("has a hat but is a spy", "have a hat but are spies"),
]

test "the whole of a singular sentence is made plural" {
  (opening, _, form) = each(openings)
  for (one, many) in long_nouns {
    expect grammar.parse("{opening} {one} can swim") == meaning(form, many, "can swim")
    expect grammar.parse("{opening} {one} is always a spy")
      == Sentence { form, subject: many, predicate: "always spies" }
    expect grammar.parse("{opening} spy is a {one}")
      == Sentence { form, subject: "spies", predicate: many }
    expect grammar.parse("there is a {one}") == grammar.parse("there are {many}")
  }

  for (does, do) in long_deeds {
    expect grammar.parse("{opening} duck {does}") == meaning(form, "ducks", do)
  }
}

test "a singular that ends in a stuff says what its plural does, or is refused" {
  (opening, _, form) = each(openings)
  for stuff in stuffs.known {
    for link in ["drinking", "eating cold", "named", "called", "made of", "that likes", "with"] {
      sentence = grammar.parse("{opening} cat {link} {stuff} can swim") catch _ { continue }
      expect sentence == meaning(form, "cats {link.replace("likes", "like")} {stuff}", "can swim")
    }
  }
}

test "what follows a name is read or refused as it is after every duck" {
  name = each("Dad", "Aunt May", "Socrates")
  var said = (deeds[..] + hard_deeds + long_deeds + unclear_deeds).map(((does, _)) => copy does)
  for (one, _) in subjects[..] + hard_subjects + long_nouns + unclear_subjects {
    said += ["is a {one}", "always is a {one}", "is {one}", "was a {one}", "thinks a {one} is late"]
  }

  for words in said {
    of_ducks = grammar.parse("every duck {words}") catch _ {
      expect grammar.parse("{name} {words}") fails _
      continue
    }

    expect grammar.parse("{name} {words}")
      == Sentence { ..of_ducks, form: :is_a, subject: name, singular: words }
  }
}

test "a noun that ends as an adjective does is still made plural" {
  (one, many) = each(
    ("root vegetable in Paris", "root vegetables in Paris"),
    ("kitchen table by the door", "kitchen tables by the door"),
    ("big convertible in Paris", "big convertibles in Paris"),
    ("farm animal in Paris", "farm animals in Paris"),
    ("train ticket to Paris", "train tickets to Paris"),
    ("wedding ring in Paris", "wedding rings in Paris"),
    ("plum pudding in Paris", "plum puddings in Paris"),
    ("human being in Paris", "human beings in Paris"),
    ("garden shed", "garden sheds"),
    ("dog breed", "dog breeds"),
  )
  expect grammar.parse("every {one} is dear").subject == many
}

test "a subject that isn't singular is left as it is before can" {
  subject = each("sheep", "ducks", "cattle", "larvae", "water", "black and white cats")
  expect read("no {subject} can fly") == "{subject} / none_are / things that can fly"
}

test "a singular that can't be made plural is refused" {
  expect grammar.parse(each("every dog wags its tail", "no cat or dog can fly")) fails :needs_plural
}

test "a word in -ing or -ed can be part of a name" {
  (one, many) = each(
    ("wild dancing bear", "wild dancing bears"),
    ("oil painting of a duck", "oil paintings of a duck"),
    ("hand painted vase", "hand painted vases"),
  )
  expect read("every {one} is dear") == "{many} / all_are / dear"
}

test "a letter is never made plural, unless it's only part of a name" {
  expect read(each("every S is an M", "every S are M", "all S are an M")) == "S / all_are / M"
  expect read("no M can swim") == "M / none_are / things that can swim"
  expect read("every S yodels") == "S / all_are / things that yodel"
  expect read(each("there is an A", "there are A")) == "A / some_are / A"
  expect read("every duck is A") == "ducks / all_are / A"
  expect read("every B movie is a plan B") == "B movies / all_are / plan Bs"
}

test "no duck and no ducks are one kind before can" {
  var game = Game(seed: 0)
  expect play(edit game, "A: no duck can swim") == """
    You whisper to Aristotle that no ducks can swim [1].
    New to the table: (ducks) and (things that can swim).
    """
  expect play(edit game, "B: some ducks can swim")
    == "You whisper to Beauvoir that some ducks can swim [2]."
  expect play(edit game, "pass").contains("Premises [1] and [2] can't both be true.")
  expect answer("A: not every duck can fly") == """
    You whisper to Aristotle that some ducks cannot fly [1].
    New to the table: (ducks) and (things that can fly).
    """
}

test "what every dog has, all poodles have" {
  var game = Game(seed: 0)
  expect play(edit game, "A: every dog has a tail") == """
    You whisper to Aristotle that all dogs have a tail [1].
    New to the table: (dogs) and (things that have a tail).
    """
  expect play(edit game, "B: all poodles are dogs; pass")
    .lines()
    .any(line => line.starts_with("  Beauvoir:") and line.contains("all poodles have a tail [3]"))
  expect play(edit game, "why every poodle has a tail")
    .contains("[3] All poodles have a tail. (From [1] and [2], by Barbara.)")
}

test "a singular is its plural in a whisper, a question, a dare and a retraction" {
  var game = Game(seed: 0)
  expect play(edit game, "A: all children like cheese; B: every child likes cheese")
    == "You have already told Aristotle that all children like cheese [1]."
  expect play(edit game, "every child likes cheese?").contains("[1] All children like cheese.")
  expect play(edit game, "dare C: no child likes cheese")
    .starts_with("Your dare: make Confucius announce that no children like cheese.")
  expect play(edit game, "retract every child likes cheese")
    == "You tap your glass, and take back the premise that all children like cheese [1]."
}

test "a singular is whispered as its plural" {
  expect answer("B: no sheep eats meat") == """
    You whisper to Beauvoir that no sheep eat meat [1].
    New to the table: (sheep) and (things that eat meat).
    """
  expect answer("C: every duck wears a hat") == """
    You whisper to Confucius that all ducks wear a hat [1].
    New to the table: (ducks) and (things that wear a hat).
    """
}

test "a duck that wears a hat is one of the ducks that wear a hat" {
  expect answer(
    "every duck that wears a hat is a spy; some ducks that wear a hat are not spies; pass"
  ).contains("Premises [1] and [2] can't both be true.")
  expect answer("every duck sings and dances; all ducks sing and dance")
    == "You have already told Aristotle that all ducks sing and dance [1]."
}

test "a bacterium is one of the bacteria" {
  expect answer("every bacterium is small; some bacteria are not small; dine")
    .ends_with("Premises [1] and [2] can't both be true. Retract one.")
}
