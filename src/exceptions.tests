// Words after a subject's noun narrow the kind, as in "birds but penguins" and "number divisible by
// four". Nothing may be proved of the wider kind.
import ./playing { after, transcript }
import ./puzzlements { Puzzlement }

const pingu = "all penguins are birds; Pingu is a penguin; dine"

// Whether Pingu is proved to be a bird, and nothing about flying is believed of him or his kind.
fn are_penguins_left_out(first: Str) -> Bool {
  var game = after("{first}; {pingu}")
  beliefs = game.respond("ask A").map(line => copy line.trim())
  beliefs.any(belief => belief.starts_with("Pingu is a bird ["))
    and not beliefs.any(
      belief => belief.contains("fly")
        and (belief.contains("Pingu") or belief.contains("l penguins"))
    )
}

test "all birds but penguins isn't about penguins" {
  but = each("but", "except", "other than", "apart from")
  expect transcript("all birds {but} penguins can fly")
    .ends_with("New to the table: (birds {but} penguins) and (things that can fly).")
  expect are_penguins_left_out("all birds {but} penguins can fly")
}

test "nor is it when the exception comes last" {
  but = each("but", "except", "other than", "apart from")
  expect are_penguins_left_out("all birds can fly {but} penguins")
}

test "but needn't make an exception" {
  expect transcript("all ducks are poor but honest")
    .ends_with("New to the table: (ducks) and (things that are poor but honest).")
  expect transcript("all cats eat nothing but fish")
    .ends_with("New to the table: (cats) and (things that eat nothing but fish).")
}

test "a number divisible by four isn't a divisible" {
  said = transcript(
    "every number divisible by four is even; some numbers divisible by four are not even; dine"
  )
  expect said.count("You whisper") == 1 or said.contains("A quarrel breaks out!")
}

test "a refusal whispers nothing, and its advice can be followed" {
  (line, puzzlement) = each(
    ("all cats eat all meat but pork", Puzzlement.stray_exception),
    ("all but penguins can fly", Puzzlement.stray_exception),
    ("all ducks named Bob moo", Puzzlement.unclear_subject),
    ("every man born in Paris is French", Puzzlement.unclear_noun),
    ("Dad is a man born in Paris", Puzzlement.unclear_noun),
  )
  expect transcript(line) == puzzlement.advice
  for at, quoted in puzzlement.advice.split('"').list() {
    if at % 2 == 1 and quoted != "are" { expect transcript(quoted).starts_with("You whisper") }
  }
}

test "a kind with an exception is printed so that it can't be taken for the subject's" {
  expect transcript("all (robins) are (birds but penguins); Bob is a robin; dine")
    .contains("It is strictly proved that Bob is one of the (birds but penguins) [")
  expect transcript("no birds but penguins swim; no (fish) are (birds but penguins)")
    .contains("that no (fish) are (birds but penguins) [2].")
}

test "a statement that's refused for such words can't be joined to another" {
  other = each("all cats purr", "all cats are pets", "Mum snores")
  refused = each(
    "all birds sing except penguins",
    "all birds named Bob sing",
    "every number divisible by four is even",
    "Dad is a man born in Paris",
  )
  expect transcript("{other} and {refused}") == Puzzlement.two_statements.advice
}
