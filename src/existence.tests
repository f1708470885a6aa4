// Checks the ways to say that a kind exists, or doesn't.
import ./grammar
import ./parts { subjects }
import ./playing { answer }
import ./reading { read }

test "a kind can be said to exist, or not to" {
  expect read(each("there are ducks", "there is a duck", "ducks exist", "some ducks exist"))
    == "ducks / some_are / ducks"
  expect read(
    each("there are no ducks", "there aren't any ducks", "no ducks exist", "ducks don't exist")
  ) == "ducks / none_are / ducks"
}

test "a statement that merely ends in exist isn't about existence" {
  expect read("some cats are things that exist") == "cats / some_are / things that exist"
  expect read("no ghosts want to exist") == "ghosts / none_are / things that want to exist"
  expect read("no ghosts really exist") == "ghosts / none_are / things that really exist"
  expect grammar.parse("every ghost does not exist") fails :all_not
  expect grammar.parse("ghosts cannot exist") fails :no_quantity
}

// The words around a subject, and what they say of it.
const existence_wordings = [
  ("_ exist", Form.some_are),
  ("some _ exist", Form.some_are),
  ("some of the _ exist", Form.some_are),
  ("_ do not exist", Form.none_are),
  ("no _ exist", Form.none_are),
  ("none of the _ exist", Form.none_are),
]

test "every way to say that a kind exists, or doesn't, is about just that kind" {
  (wording, form) = each(existence_wordings)
  for (_, many) in subjects {
    expect grammar.parse(wording.replace("_", many))
      == Sentence { form, subject: many, predicate: many }
  }
}

test "no other word of a sentence with exist gets into its subject" {
  (wording, _) = each(existence_wordings)
  for (_, many) in subjects {
    for words in ["{many} really", "{many} still", "{many} think ghosts"] {
      sentence = grammar.parse(wording.replace("_", words)) catch _ { continue }
      expect sentence.subject == many
    }

    expect grammar.parse("do {many} exist") fails :no_quantity
  }
}

test "if none of the ghosts exist, there are none" {
  expect answer("there are ghosts; none of the ghosts exist; dine")
    .ends_with("Premises [1] and [2] can't both be true. Retract one.")
  expect answer("some of the ghosts exist") == """
    You whisper to Aristotle that there are ghosts [1].
    New to the table: (ghosts).
    """
}
