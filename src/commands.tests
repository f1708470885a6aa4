import ./puzzlements { Puzzlement }

const ducks_are_bishops = Sentence { form: :all_are, subject: "ducks", predicate: "bishops" }

test "a whisper may name its hearer in several ways" {
  opening = each("Descartes: ", "d:", "D ", "whisper to descartes, ", "tell Descartes that ")
  expect parse("{opening}all ducks are bishops") == :whisper(:descartes, ducks_are_bishops)
  expect parse("all ducks are bishops") == :whisper(none, ducks_are_bishops)
}

test "an empty line passes the forks" { expect parse(each("", " \t", "Pass the fork")) == :pass }

test "a stranger or a garbled line is refused" {
  expect parse("Kant: all ducks are bishops") fails Stranger { name: "Kant" }
  expect parse("all ducks are \u{1b}[31mred") fails Unreadable {}
  expect parse([0xff]) fails Unreadable {}
}

// The diner that the command names, and the subject of its statement.
fn parties(line: Str) -> (Diner?, Text) {
  match parse(line) {
    :whisper(diner, sentence)
      | :why(diner, some(:sentence(sentence)))
      | :dare(diner, some(sentence)) => (diner, sentence.subject)
    :retract(:sentence(sentence)) => (none, sentence.subject)
    else => panic("the line has no statement")
  }
}

test "a diner's name is the subject, unless a whole statement follows it" {
  command = each("", "whisper ", "why ", "dare ")
  for said in [
    "is a duck",
    "isn't a duck",
    "quietly snores",
    "eats flies",
    "cannot swim",
    "is one of the (ducks)",
  ] {
    expect parties("{command}Aristotle {said}") == (none, "Aristotle")
    expect parties("{command}Descartes Aristotle {said}") == (:descartes, "Aristotle")
    expect parties("{command}C: Aristotle {said}") == (:confucius, "Aristotle")
    expect parties("{command}E Aunt May {said}") == (:epicurus, "Aunt May")
    expect parties("retract Aristotle {said}") == (none, "Aristotle")
    expect parties("Aristotle {said}?") == (none, "Aristotle")
  }

  expect parties("{command}Epicurus all ducks quack") == (:epicurus, "ducks")
  expect parties("{command}Epicurus ghosts exist") == (:epicurus, "ghosts")
}

test "a diner's name gets the advice that any other does" {
  expect parse("aristotle is a duck") fails Puzzlement.needs_capital
  expect parse("Aristotle exists") fails Puzzlement.always_exists
  expect parse(
    each("Aristotle: is a duck", "A is a duck", "Aristotle exist", "Aristotle Nobody is perfect")
  ) fails Puzzlement.no_quantity
}

test "a name is refused if its first word would be lost when it's typed back" {
  word = each(
    "Aristotle",
    "B",
    "Ask",
    "Challenge",
    "Dare",
    "Proof",
    "Prove",
    "Retract",
    "TELL",
    "Whisper",
  )
  expect parse("A: {word} Smith is rich") fails ReservedWord { word }
  expect parties("Mr. {word} Smith is rich") == (none, "Mr. {word} Smith")
}

test "Undo can't begin a name" {
  command = each("", "A: ", "why ", "retract ", "dare ")
  expect parse("{command}{each("Undo", "Undo Smith")} is rich") fails ReservedWord { word: "Undo" }
  expect parties("{command}Mr. Undo is rich").1 == "Mr. Undo"
}

test "a command such as Pass or Dine can be a name" {
  name = each("Pass", "Dine", "Menu", "Help", "Quit", "Table", "Look")
  expect parties("{name} is a duck") == (none, name)
}
