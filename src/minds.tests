import ./samples { all_are, bishops, ducks, none_are, poets, some_are, spies, teapots }

fn having_heard(premises: [Statement]) -> Mind {
  var mind = Mind()
  for premise in premises { mind.hear(premise) }
  mind
}

fn Mind.next_thoughts(edit self) -> List<Statement> {
  @think().map(argument => argument.conclusion)
}

test "each thought goes one step further" {
  var mind =
    having_heard([all_are(ducks, bishops), all_are(bishops, teapots), all_are(teapots, spies)])
  expect mind.next_thoughts() == [all_are(ducks, teapots), all_are(bishops, spies)]
  expect mind.next_thoughts() == [all_are(ducks, spies)]
  expect mind.next_thoughts().is_empty()
  expect mind.is_settled()
}

test "turning a statement around is no discovery" {
  var mind =
    having_heard([all_are(ducks, bishops), none_are(bishops, poets), none_are(poets, ducks)])
  expect mind.next_thoughts().is_empty()
  expect mind.believes(none_are(ducks, poets))
}

test "a listener learns only what's new, and doesn't think yet" {
  var listener = having_heard([some_are(ducks, bishops)])
  speaker = having_heard([some_are(bishops, ducks), all_are(bishops, teapots)])
  expect listener.listen_to(speaker) == [all_are(bishops, teapots)]
  expect listener.listen_to(speaker).is_empty()
  expect not listener.believes(some_are(ducks, teapots))
}

fn having_considered(premises: [Statement]) -> Mind {
  var mind = having_heard(premises)
  while not mind.is_settled() { _ = mind.think() }
  mind
}

test "a conclusion goes when its last proof does" {
  var mind = having_considered([
    all_are(ducks, bishops),
    all_are(bishops, teapots),
    all_are(ducks, spies),
    all_are(spies, teapots),
  ])
  expect mind.retract(all_are(ducks, bishops)) == [all_are(ducks, bishops)]
  expect mind.retract(all_are(ducks, spies)) == [all_are(ducks, spies), all_are(ducks, teapots)]
}

test "conclusions can't hold each other up in a circle" {
  var mind = having_considered([
    all_are(ducks, bishops),
    all_are(bishops, teapots),
    all_are(teapots, bishops),
  ])
  expect mind.retract(all_are(ducks, bishops)) == [all_are(ducks, bishops), all_are(ducks, teapots)]
}

test "a retracted premise stays as a conclusion if it can be proved" {
  var mind =
    having_considered([all_are(ducks, teapots), all_are(ducks, bishops), all_are(bishops, teapots)])
  expect mind.retract(all_are(ducks, teapots)).is_empty()
  expect mind.argument_for(all_are(ducks, teapots))?.last_step is not none
}

test "a proof that hasn't been spoken saves a conclusion, and its steps are discovered later" {
  var mind = having_considered([all_are(ducks, bishops), all_are(bishops, teapots)])
  for premise in [all_are(ducks, spies), all_are(spies, poets), all_are(poets, teapots)] {
    mind.hear(premise)
  }

  expect mind.retract(all_are(ducks, bishops)) == [all_are(ducks, bishops)]
  expect mind.next_thoughts() == [all_are(ducks, poets), all_are(spies, teapots)]
}
