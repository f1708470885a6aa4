// Checks that a word names one kind wherever it stands, by playing every syllogism with it and
// comparing the evening with the one about ducks, bishops and spoons.
import ./games { Game }
import ./grammar
import ./lexicons { Lexicon }
import ./logic { Form, Kind, forms_about_kinds }
import ./playing { answer, play, play_smoothly, smooth_transcript, transcript }
import ./prose
import ./reading { expect_to_read_back }

// The two kinds are given by their positions in a list of three names.
type Premise { form: Form, subject: Size, predicate: Size }

// Each says a premise in the forms' order: all, no, some, and some not.
const with_are = ["all _ are #", "no _ are #", "some _ are #", "some _ are not #"]
const with_is = ["all _ is #", "no _ is #", "some _ is #", "some _ is not #"]
const with_every = ["every _ is #", "no _ is a #", "some _ is a #", "not every _ is #"]

fn Premise.typed(self, names: [Str], wordings: [Str]) -> Text {
  wordings[Int(@form)].replace("_", names[@subject]).replace("#", names[@predicate])
}

// All 256 moods and figures. The third premise agrees with the others or starts a quarrel.
fn syllogisms() -> List<List<Premise>> {
  var found = List<List<Premise>>()
  for major in forms_about_kinds.flat_map(form => both_ways(form, 1, 2)) {
    for minor in forms_about_kinds.flat_map(form => both_ways(form, 0, 1)) {
      for form in forms_about_kinds {
        found.push([major, minor, Premise { form, subject: 0, predicate: 2 }])
      }
    }
  }

  found
}

fn both_ways(form: Form, a: Size, b: Size) -> List<Premise> {
  [Premise { form, subject: a, predicate: b }, Premise { form, subject: b, predicate: a }]
}

// All that the game says as the three are dared, whispered, asked about and retracted.
fn played_out(typed: [Text]) -> Text {
  [major, minor, last] = typed else panic("a syllogism has three statements")
  transcript("dare B: {last}; {major}; {minor}; dine; why {last}; {last}; dine; retract {major}")
}

fn about_ducks(premises: [Premise]) -> Text {
  played_out(premises.map(premise => premise.typed(["ducks", "bishops", "spoons"], with_are)))
}

fn renamed(said: Str, names: [Str]) -> Text {
  said.replace("ducks", names[0]).replace("bishops", names[1]).replace("spoons", names[2])
}

test "a syllogism about letters goes just as the one about ducks does" {
  letters = each(["S", "M", "P"], ["A", "I", "Y"], ["x", "a", "é"])
  wordings = each(with_are, with_is, with_every)
  for premises in syllogisms() {
    expect played_out(premises.map(premise => premise.typed(letters, wordings)))
      == renamed(about_ducks(premises), letters)
  }
}

const predicates = [
  "ducks",
  "purple",
  "things that can swim",
  "things that yodel",
  "things that gnaw bones daily",
]

test "whatever is printed about a letter can be typed back" {
  letter = each("ABCDEFGHIJKLMNOPQRSTUVWXYZais".char_list())
  for predicate in predicates[..] + ["{letter}"] {
    var lexicon = Lexicon()
    statement = lexicon.read(grammar.parse("every {letter} is {predicate}"))
    expect lexicon.name(statement.subject) == "{letter}"
    expect_to_read_back(lexicon, statement.subject, statement.predicate)
  }
}

// A stuff may be printed in the plural, or as a description.
fn in_singular(said: Str, stuffs: [Str]) -> Text {
  var text: Text = said
  for stuff in stuffs {
    text = text.replace("{stuff}s", stuff).replace("{stuff} things", stuff)
  }

  text
}

test "a syllogism about stuffs goes just as the one about ducks does" {
  stuffs = each(["broccoli", "poison", "homework"], ["snow", "water", "cheese"])
  for premises in syllogisms() {
    expect in_singular(played_out(premises.map(premise => premise.typed(stuffs, with_is))), stuffs)
      == renamed(about_ducks(premises), stuffs)
  }
}

const places = [
  "all _ is dry",
  "all of the _ is dry",
  "no _ is dry",
  "none of the _ is dry",
  "some _ is not dry",
  "all _ can melt",
  "no _ can melt",
  "some _ cannot melt",
  "some _ glows",
  "there is no _",
  "all ducks are _",
  "every duck is _",
  "some mud is not _",
]

// The kind that the name has in that place.
fn Lexicon.kind_at(edit self, place: Str, name: Str) -> Kind {
  statement = @read(grammar.parse(place.replace("_", name)))
  if place.ends_with("_") { statement.predicate } else { statement.subject }
}

test "a stuff is one kind wherever it stands, and whatever is printed about it can be typed back" {
  (one, many) = each(
    ("water", "waters"),
    ("Cheese", "cheeses"),
    ("grass", "grasses"),
    ("hot water", "hot waters"),
    ("grade A milk", "grade A milks"),
    ("tea that is hot", "teas that are hot"),
    ("gloop", "gloops"),
    ("hot gloop", "hot gloops"),
    ("green slop", "green slops"),
  )
  var taught = Lexicon()
  for hint in ["all gloop is wet", "all the green slop can melt"] {
    _ = taught.read(grammar.parse(hint))
  }

  for first in places {
    for second in places {
      var lexicon = copy taught
      kind = lexicon.kind_at(first, one)
      expect lexicon.kind_at(second, one) == kind
      for predicate in predicates {
        other = lexicon.kind_at("all spies are _", predicate)
        expect_to_read_back(lexicon, kind, other)
        expect_to_read_back(lexicon, other, kind)
      }

      expect lexicon.kind_at("there are _", many) == kind
    }
  }
}

// Whispers and dines for each premise. Then says which statements about the three names have a
// proof, and whether there's a quarrel, both before and after the retraction.
fn outcome(whispers: [Text], retracted: Str, names: [Str], wordings: [Str]) -> List<Bool> {
  var game = Game(seed: 0), found = List<Bool>()
  for line in whispers.flat_map(whisper => [copy whisper, "dine"]) { _ = game.respond(line) }
  for line in ["dine", "retract {retracted}"] {
    _ = game.respond(line)
    found.push(game.respond("table").any(said => said.starts_with("A quarrel rages on.")))
    for form in forms_about_kinds {
      for premise in both_ways(form, 0, 1) + both_ways(form, 1, 2) + both_ways(form, 0, 2) {
        found.push(game.respond("why {premise.typed(names, wordings)}").has("  Q.E.D."))
      }
    }
  }

  found
}

// After that many of the premises, each of the three is said to be nice.
fn outcome_with_hints(premises: [Premise], at: Size, names: [Str], wordings: [Str]) -> List<Bool> {
  typed = premises.map(premise => premise.typed(names, wordings))
  hints = names.map(name => wordings[0].replace("_", name).replace("#", "nice"))
  outcome(typed[..at] + hints + typed[at..], typed[0], names, wordings)
}

test "a syllogism about new stuffs ends as the one about ducks does, however late they're shown" {
  at = each(0..=3)
  for premises in syllogisms() {
    expect outcome_with_hints(premises, at, ["gloop", "green slop", "chaos"], with_is)
      == outcome_with_hints(premises, at, ["ducks", "bishops", "spoons"], with_are)
  }
}

test "no way of speaking about orange makes an orange of an orange cat" {
  place = each(places)
  whispers: List<Text> = ["every cat is orange", "all oranges are fruits", "no orange is furry"]
  at = each(0..=whispers.size)
  var game = Game(seed: 0)
  for line in whispers[..at] + [place.replace("_", "orange")] + whispers[at..] + ["dine"] {
    _ = game.respond(line)
  }

  expect game.respond("why all cats are fruits")[0].starts_with("Nobody has a proof")
}

const relatives = ["that", "who", "which"]

test "a kind is the same with any word for \"that\", and only there" {
  noun = each("things", "people", "large ducks", "sheep", "waters")
  deed = each("sing", "do not sing", "cannot fly", "are purple", "are not bishops", "are spies")
  for place in ["all _ are dry", "all cats are _", "there are no _"] {
    var lexicon = Lexicon()
    kind = lexicon.kind_at("there are _", "{noun} that {deed}")
    for relative in relatives {
      expect lexicon.kind_at(place, "{noun} {relative} {deed}") == kind
    }

    // To know which cats sing isn't to know that cats sing.
    for knower in ["{noun} that know", "things that are sure"] {
      kinds = relatives.map(word => lexicon.kind_at("there are _", "{knower} {word} cats {deed}"))
      expect Set.of(kinds).size == relatives.size
    }
  }
}

test "a syllogism can be copied from the textbook" {
  var game = Game(seed: 0)
  expect play_smoothly(edit game, "Aristotle: all M is P; Beauvoir: all S is M; pass")
    .lines()
    .any(line => line.starts_with("  Beauvoir:") and line.contains("all S are P [3]"))
  expect play(edit game, each("why all S is P", "why all S are P"))
    .contains("[3] All S are P. (From [1] and [2], by Barbara.)")
}

test "A is a letter like any other" {
  expect smooth_transcript("Aristotle: no A is B; Beauvoir: some C is A; pass; why some C is not B")
    .contains("Some C are not B. (From [1] and [2], by Ferio.)")
}

test "letters start a quarrel, and are never made plural" {
  said = smooth_transcript(
    "Aristotle: all P is M; Beauvoir: some S is not M; Confucius: every S is P; dine"
  )
  expect said.contains("Premises [1], [2] and [3] can't all be true.")
  expect not prose.words(said).any(word => word is "ses" | "Ses" | "Ms" | "Ps")
}

test "people who sing are people that sing" {
  expect smooth_transcript("all poets are people who sing; all people that sing are spies; dine")
    .ends_with("proved that all poets are spies [3].")
  expect answer("all things which do not fly are sad; all things that do not fly are sad")
    .starts_with("You have already told")
}

test "the diners don't look inside a kind's name" {
  expect not smooth_transcript("there are no ducks that are bishops; some ducks are bishops; dine")
    .contains("quarrel")
  expect answer("all things are cats; there are ducks; dine; why some ducks are cats")
    == "Nobody has a proof that some ducks are cats."
}

test "a noun's two plurals are two kinds" {
  expect answer("every octopus is a poet; some octopi are not poets; dine")
    .ends_with("proved that some octopi are not octopuses [4].")
}
