const ducks_are_bishops = Sentence { form: :all_are, subject: "ducks", predicate: "bishops" }

test "a whisper may name its hearer in several ways" {
  opening = each("Descartes: ", "d:", "D ", "whisper to descartes, ", "tell Descartes that ")
  expect parse("{opening}all ducks are bishops") == :whisper(:descartes, ducks_are_bishops)
  expect parse("all ducks are bishops") == :whisper(none, ducks_are_bishops)
}

test "an empty line passes the forks" { expect parse(each("", " \t", "Pass the fork")) == :pass }

test "a stranger or a garbled line is refused" {
  expect parse("Kant: all ducks are bishops") fails Stranger { name: "Kant" }
  expect parse("all ducks are \u{1b}[31mred") fails Unreadable {}
  expect parse([0xff]) fails Unreadable {}
}
