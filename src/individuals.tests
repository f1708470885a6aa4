import ./grammar
import ./reading { read }

test "what follows a name may be denied" {
  expect read("Dad {each("is not", "isn't", "ISN’T")} a duck") == "Dad / is_not_a / ducks"
  expect read("Dad {each("does not", "doesn't")} galumph") == "Dad / is_not_a / things that galumph"
  expect read("Dad must not sing") == "Dad / is_not_a / things that must sing"
  expect read("Dad might not sing") == "Dad / is_a / things that might not sing"
  expect grammar.parse("Dad is not not a duck") fails :double_negative
}

test "somebody can be one of any kind" {
  (typed, kind) = each(
    ("bishops", "bishops"),
    ("things that galumph", "things that galumph"),
    ("(things that think dogs are silly)", "things that think dogs are silly"),
    (
      "(ducks (large) that hope Tom snores and Mum is a goose)",
      "ducks (large) that hope Tom snores and Mum is a goose",
    ),
  )
  expect read("Dad is one of the {typed}") == "Dad / is_a / {kind}"
  expect read("Dad isn't one of the {typed}.") == "Dad / is_not_a / {kind}"
}

test "a statement that can't be read after a name gets advice that suits one" {
  said = each("gnaws wood", "wags his tail", "is", "is a", "is one of the", "is one of the ( )")
  expect grammar.parse("Dad {said}") fails :needs_one_of
}

test "a name always names somebody" {
  said = each("exists", "does exist", "does not exist", "doesn't exist")
  expect grammar.parse("Santa {said}") fails :always_exists
  expect read("Ghosts exist") == "Ghosts / some_are / Ghosts"
  expect read("Ghosts don't exist") == "Ghosts / none_are / Ghosts"
}
