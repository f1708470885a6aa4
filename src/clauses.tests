// Checks where a subject is taken to end, and which word is taken for its verb.
import ./games { Game }
import ./grammar
import ./minutes
import ./parts { meaning, openings, subjects }
import ./playing { after, answer, play, smooth_transcript }
import ./prose
import ./reading { read }
import ./sentences { Sentence }

const adverbs = [
  "always", "sometimes", "never", "often", "perhaps", "still", "quietly", "almost always",
]

test "the words between a subject and its verb belong to the verb" {
  adverb = each(adverbs)
  for (_, opening, form) in openings {
    for (_, many) in subjects {
      for deed in ["sleep", "eat fish", "like dogs", "can swim"] {
        expect grammar.parse("{opening} {many} {adverb} {deed}")
          == meaning(form, many, "{adverb} {deed}")
      }

      expect grammar.parse("{opening} {many} {adverb} are late")
        == Sentence { form, subject: many, predicate: "{adverb} late" }
    }
  }
}

test "a statement inside another doesn't become part of the subject" {
  (does, do) = each(
    ("thinks", "think"),
    ("knows that", "know that"),
    ("can see that", "can see that"),
    ("dances when", "dance when"),
  )
  inner = each("dogs are silly", "Bob is late", "ghosts exist")
  for (opening, plural_opening, form) in openings {
    for (one, many) in subjects {
      for text in ["{opening} {one} {does} {inner}", "{plural_opening} {many} {do} {inner}"] {
        sentence = grammar.parse(text) catch _ { continue }
        expect sentence == meaning(form, many, "{do} {inner}")
      }
    }
  }
}

const ways_of_saying = prose.words("""
  admit announce argue assume believe bet boast claim complain declare doubt dream fear feel guess
  hope imagine insist know pretend realize reckon say shout suppose suspect swear think whisper wish
  wonder yell
  """)

test "a statement after a common verb of saying or thinking doesn't become part of the subject" {
  do = each(ways_of_saying)
  does = nouns.plural(do)
  for inner in [
    "dogs are silly",
    "that dogs are silly",
    "they are tigers",
    "dogs can swim",
    "ghosts exist",
  ] {
    for (opening, plural_opening, form) in openings {
      for text in ["{opening} cat {does} {inner}", "{plural_opening} cats {do} {inner}"] {
        sentence = grammar.parse(text) catch _ { continue }
        expect sentence == meaning(form, "cats", "{do} {inner}")
      }
    }
  }
}

test "a word of saying or thinking can be part of a subject" {
  subject = each(
    "insurance claims",
    "insurance claims that involve dogs",
    "wedding wishes from cats",
    "dream teams",
    "things cats dream about",
    "people who hope dogs win",
    "ducks that think they are geese",
  )
  expect grammar.parse("all {subject} are dull")
    == Sentence { form: :all_are, subject, predicate: "dull" }
}

// Each has a word that could be the sentence's verb, if the subject ended before it.
const long_subjects = [
  "things that look like ducks",
  "things that look like a duck",
  "things that fly like birds",
  "things that smell like cheese",
  "ducks that sing loudly like frogs",
  "things that are like cats",
  "people who eat worms like birds",
  "things that need love",
  "things that get help",
  "things that make cats sing",
  "people who watch birds fly",
  "people who let dogs bark",
  "animals like cats",
]

test "a plural sentence isn't split inside its subject" {
  (_, opening, form) = each(openings)
  for subject in long_subjects {
    for deed in ["quack", "sing", "drink rum", "can swim", "always sleep", "wear hats"] {
      sentence = grammar.parse("{opening} {subject} {deed}") catch _ { continue }
      expect sentence == meaning(form, subject, deed)
    }

    expect grammar.parse("{opening} {subject} are things that quack")
      == meaning(form, subject, "quack")
  }
}

test "help, love and sleep can be the object of need" {
  deed = "need {each("help", "love", "sleep")}"
  expect grammar.parse("all people who make hats {deed}")
    == meaning(:all_are, "people who make hats", deed)
}

test "like and love are verbs where nothing later could be" {
  subject = each("ducks", "ducks that sing", "people who own cats")
  for object in [
    "cats", "a cold drink", "to watch birds fly", "watching birds fly", "cats that sing",
  ] {
    for deed in ["like {object}", "love {object}"] {
      expect grammar.parse("all {subject} {deed}") == meaning(:all_are, subject, deed)
    }
  }
}

test "can and may can be nouns" {
  expect read("every tin can is round") == "tin cans / all_are / round"
  expect read("all days in May are warm") == "days in May / all_are / warm"
}

test "a known verb needn't follow a plural" {
  expect read("all kings of France snore") == "kings of France / all_are / things that snore"
  expect read("no dog barks") == "dogs / none_are / things that bark"
}

test "an adverb may belong to a verb inside the subject" {
  (subject, deed) = each(
    ("ducks that sing loudly", "eat bread"),
    ("cats that always eat fish", "sleep"),
    ("ducks that are always late", "eat bread"),
    ("ducks that are ugly", "eat bread"),
    ("cats that live outside", "eat mice"),
    ("ducks wearing hats", "can swim"),
    ("cats that purr", "always sleep"),
    ("cats that eat fish", "often sleep"),
  )
  expect read("all {subject} {deed}") == "{subject} / all_are / things that {deed}"
}

test "an adverb that ends the subject stays in it" {
  subject = each("ducks that sing loudly", "cakes baked daily", "ducks fed regularly")
  expect read("all {subject} are good") == "{subject} / all_are / good"
}

test "a plural is read whatever its verb" {
  (subject, deed) = each(
    ("sports fans", "shout"),
    ("kings of France", "eat snails"),
    ("purple ducks", "galumph"),
    ("guide dogs", "gnaw wood"),
    ("frogs", "gobble flies"),
    ("special needs teachers", "shout"),
  )
  (opening, form) = each(("all", "all_are"), ("some", "some_are"), ("no", "none_are"))
  expect read("{opening} {subject} {deed}") == "{subject} / {form} / things that {deed}"
}

test "a sentence whose verb can't be told is refused" {
  expect grammar.parse(
    each("no dog gnaws wood", "no duck flies like a bird", "every duck are bishops")
  ) fails :unclear_verb
}

test "a word that could be a verb can still be in the subject before are" {
  subject =
    each("things cats eat", "animals like cats", "tin can openers", "special needs teachers")
  expect read("no {subject} are dull") == "{subject} / none_are / dull"
}

test "always is part of what cats do, and not of what they are" {
  var game = after("A: all cats always sleep; B: all tigers are cats; C: no robots sleep")
  expect play(edit game, "dine").ends_with("strictly proved that all tigers always sleep [4].")
  discoveries = minutes.discoveries(game.sitting.dinner.minutes.events)
  expect Set.of(discoveries.map(argument => argument.conclusion)).size == 1
}

test "no cat likes water is about cats" {
  expect answer("A: no cat likes water") == """
    You whisper to Aristotle that no cats like water [1].
    New to the table: (cats) and (things that like water).
    """
  expect answer("A: no cat likes water; B: some cats like water; pass")
    .contains("Premises [1] and [2] can't both be true.")

  var game = Game(seed: 0)
  expect not play(edit game, "A: no cat likes water; B: all gardeners water; dine")
    .contains("A toast")
  expect minutes.discoveries(game.sitting.dinner.minutes.events).is_empty()
}

test "what cats think isn't a kind of cat" {
  expect answer(each("all cats think dogs are silly", "no cat thinks dogs are silly"))
    == Puzzlement.unclear_verb.advice
  expect answer("all cats are things that think dogs are silly") == """
    You whisper to Aristotle that all cats are things that think dogs are silly [1].
    New to the table: (cats) and (things that think dogs are silly).
    """
}

test "what cats hope or dream isn't a kind of cat" {
  expect answer("all cats hope dogs are silly") == Puzzlement.unclear_verb.advice
  expect answer("no cat reckons dogs can swim") == """
    You whisper to Aristotle that no cats reckon dogs can swim [1].
    New to the table: (cats) and (things that reckon dogs can swim).
    """
  expect answer("all cats dream they are tigers; all tigers are fierce; dine")
    .ends_with("Everything has been said.")
}

test "to fly like a bird isn't to like birds" {
  expect answer("all things that fly like birds sing") == Puzzlement.unclear_verb.advice
  expect smooth_transcript(
    "all things that fly like birds are things that sing; all bats fly; dine"
  ).ends_with("Everything has been said.")
}
