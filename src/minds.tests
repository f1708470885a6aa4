import ./samples { all_are, bishops, ducks, none_are, poets, some_are, spies, teapots }

fn having_heard(premises: [Statement]) -> Mind {
  var mind = Mind()
  for premise in premises { mind.hear(premise) }
  mind
}

fn Mind.next_thoughts(edit self) -> List<Statement> {
  @think().map(argument => argument.conclusion)
}

test "each thought goes one step further" {
  var mind =
    having_heard([all_are(ducks, bishops), all_are(bishops, teapots), all_are(teapots, spies)])
  expect mind.next_thoughts() == [all_are(ducks, teapots), all_are(bishops, spies)]
  expect mind.next_thoughts() == [all_are(ducks, spies)]
  expect mind.next_thoughts().is_empty()
  expect mind.is_settled()
}

test "turning a statement around is no discovery" {
  var mind =
    having_heard([all_are(ducks, bishops), none_are(bishops, poets), none_are(poets, ducks)])
  expect mind.next_thoughts().is_empty()
  expect mind.believes(none_are(ducks, poets))
}

test "a listener learns only what's new, and doesn't think yet" {
  var listener = having_heard([some_are(ducks, bishops)])
  speaker = having_heard([some_are(bishops, ducks), all_are(bishops, teapots)])
  expect listener.listen_to(speaker) == [all_are(bishops, teapots)]
  expect listener.listen_to(speaker).is_empty()
  expect not listener.believes(some_are(ducks, teapots))
}
