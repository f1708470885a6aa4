// Words after a subject's noun narrow the kind, as in "birds but penguins" and "number divisible by
// four". Nothing may be proved of the wider kind.
import ./grammar
import ./parts { meaning, openings }
import ./playing { after, transcript }
import ./puzzlements { Puzzlement }
import ./sentences { Sentence }

const pingu = "all penguins are birds; Pingu is a penguin; dine"

// Whether Pingu is proved to be a bird, and nothing about flying is believed of him or his kind.
fn are_penguins_left_out(first: Str) -> Bool {
  var game = after("{first}; {pingu}")
  beliefs = game.respond("ask A").map(line => copy line.trim())
  beliefs.any(belief => belief.starts_with("Pingu is a bird ["))
    and not beliefs.any(
      belief => belief.contains("fly")
        and (belief.contains("Pingu") or belief.contains("l penguins"))
    )
}

test "all birds but penguins isn't about penguins" {
  but = each("but", "except", "other than", "apart from")
  expect transcript("all birds {but} penguins can fly")
    .ends_with("New to the table: (birds {but} penguins) and (things that can fly).")
  expect are_penguins_left_out("all birds {but} penguins can fly")
}

test "all birds can fly but penguins proves nothing about penguins' flying" {
  but = each("but", "except", "other than", "apart from")
  expect are_penguins_left_out("all birds can fly {but} penguins")
}

test "but needn't make an exception" {
  expect transcript("all ducks are poor but honest")
    .ends_with("New to the table: (ducks) and (things that are poor but honest).")
  expect transcript("all cats eat nothing but fish")
    .ends_with("New to the table: (cats) and (things that eat nothing but fish).")
}

test "a number divisible by four isn't a divisible" {
  said = transcript(
    "every number divisible by four is even; some numbers divisible by four are not even; dine"
  )
  expect said.count("You whisper") == 1 or said.contains("A quarrel breaks out!")
}

test "a refused exception or description whispers nothing, and its advice can be followed" {
  (line, puzzlement) = each(
    ("all cats eat all meat but pork", Puzzlement.stray_exception),
    ("all but penguins can fly", Puzzlement.stray_exception),
    ("all ducks named Bob moo", Puzzlement.unclear_subject),
    ("every man born in Paris is French", Puzzlement.unclear_noun),
    ("Dad is a man born in Paris", Puzzlement.unclear_noun),
  )
  expect transcript(line) == puzzlement.advice
  for at, quoted in puzzlement.advice.split('"').list() {
    if at % 2 == 1 and quoted != "are" { expect transcript(quoted).starts_with("You whisper") }
  }
}

test "a kind with an exception is printed so that it can't be taken for the subject's" {
  expect transcript("all (robins) are (birds but penguins); Bob is a robin; dine")
    .contains("It is strictly proved that Bob is one of the (birds but penguins) [")
  expect transcript("no birds but penguins swim; no (fish) are (birds but penguins)")
    .contains("that no (fish) are (birds but penguins) [2].")
}

test "a statement that's refused for an exception or a description can't be joined to another" {
  other = each("all cats purr", "all cats are pets", "Mum snores")
  refused = each(
    "all birds sing except penguins",
    "all birds named Bob sing",
    "every number divisible by four is even",
    "Dad is a man born in Paris",
  )
  expect transcript("{other} and {refused}") == Puzzlement.two_statements.advice
}

const sample_exceptions = [
  "but penguins",
  "but Pingu",
  "but the penguins",
  "but not penguins",
  "but emperor penguins",
  "but those in cages",
  "except penguins",
  "except Pingu",
  "except for penguins",
  "excepting the penguin",
  "excluding penguins",
  "besides penguins",
  "other than penguins",
  "other than Pingu",
  "apart from penguins",
  "aside from Pingu",
  "with the exception of penguins",
  "(except penguins)",
]

// Each picks out just some of a kind, and is the same after a singular and a plural.
const narrowings = [
  "divisible by four",
  "evenly divisible by four",
  "equal to four",
  "adjacent to France",
  "allergic to nuts",
  "capable of flight",
  "guilty of theft",
  "jealous of cats",
  "fond of jam",
  "able to sing",
  "old enough to vote",
  "taller than Bob",
  "worth money",
  "born in Paris",
  "stuck in mud",
  "hit by cars",
  "bitten by dogs",
  "divided by four",
  "residing in Paris",
  "named Bob",
  "along the river",
  "along rivers",
  "unlike penguins",
  "not in cages",
  "afraid of cats that sing",
]

// Each is what's said of one, what's said of many, and the kind that it names.
const predicates = [
  ("can fly", "can fly", "things that can fly"),
  ("swims", "swim", "things that swim"),
  ("floats", "float", "things that float"),
  ("likes bread", "like bread", "things that like bread"),
  ("always eats worms", "always eat worms", "things that always eat worms"),
  ("wore hats", "wore hats", "things that wore hats"),
  ("invented hats", "invented hats", "things that invented hats"),
  ("is purple", "are purple", "purple"),
]

test "the words after a subject's noun stay in its kind, or the sentence is refused" {
  (opening, plural_opening, form) = each(openings)
  (one, many) = each(("bird", "birds"), ("guide dog", "guide dogs"), ("big child", "big children"))
  for narrowing in sample_exceptions[..] + narrowings {
    for (does, do, predicate) in predicates {
      for text in [
        "{opening} {one} {narrowing} {does}",
        "{plural_opening} {many} {narrowing} {do}",
      ] {
        sentence = grammar.parse(text) catch _ { continue }
        expect (text, sentence.form, sentence.subject, sentence.predicate)
          == (text, form, "{many} {narrowing}", predicate)
      }
    }
  }
}

test "the words after a singular noun that isn't the subject stay in its kind" {
  narrowing = each(sample_exceptions[..] + narrowings)
  for opening in ["there is a", "Dad is a", "every spy is a"] {
    sentence = grammar.parse("{opening} bird {narrowing}") catch _ { continue }
    expect sentence.predicate == "birds {narrowing}"
  }
}

test "a sentence whose exception comes last is never taken to be about the whole kind" {
  (opening, plural_opening, _) = each(openings)
  for exception in sample_exceptions {
    for (does, do, _) in predicates {
      // After an object, "but not" contrasts it with another.
      has_object = ["bread", "hats", "worms"].any(object => do.ends_with(object))
      if has_object and exception.starts_with("but not") { continue }
      for text in ["{opening} bird {does}", "{plural_opening} birds {do}"] {
        for joint in [" ", ", "] { expect grammar.parse("{text}{joint}{exception}") fails _ }
      }
    }

    expect grammar.parse("{plural_opening} (birds) are (fliers) {exception}") fails _
  }
}

test "an exception or a description is part of a deed where it can't be about the subject" {
  (_, opening, form) = each(openings)
  for deed in [
    "eat nothing but fish",
    "eat everything except fish",
    "trust no one other than Bob",
    "swim except on Sundays",
    "swim except when it snows",
    "like dogs but not mice",
    "like dogs but hate mice",
    "have hats but no shoes",
    "sing but badly",
    "galumph like frogs",
    "gnaw things that can swim",
    "wanted help",
    "took a long walk",
    "tried to sing",
    "invented painted hats",
    "wore hats made of wood",
    "saw birds fly",
  ] {
    expect grammar.parse("{opening} cats {deed}") == meaning(form, "cats", deed)
    expect grammar.parse("{opening} cats are things that {deed}") == meaning(form, "cats", deed)
  }

  for predicate in ["poor but honest", "small but fierce animals", "poor but in boxes"] {
    expect grammar.parse("{opening} cats are {predicate}")
      == Sentence { form, subject: "cats", predicate }
  }
}

test "an exception that's said of an individual is part of the deed" {
  expect grammar.parse("Dad likes all fruit except pears").predicate
    == "things that like all fruit except pears"
}

test "a long list is read without looking through all the rest after each but" {
  deed = "like {"odd but strange ".repeat(3000)}music loudly"
  expect grammar.parse("all ducks {deed}") == meaning(:all_are, "ducks", deed)
}
