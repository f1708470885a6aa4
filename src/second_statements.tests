// Checks that a line with two statements is refused, and that one which only looks so isn't.
import ./commands
import ./games { Game }
import ./grammar
import ./parts { meaning }
import ./playing { answer, play }
import ./reading { read }

const whole_statements = [
  "all ducks are bishops",
  "All ducks quack",
  "no cats can swim",
  "some spies are not poets",
  "every dog has a tail",
  "not all ducks fly",
  "there are geese",
]

test "two statements are refused, however they're joined" {
  joint = each(". ", "! ", "; ", ", ", " and ", ", and ", " but ", " or ", ", so ", ". Therefore, ")
  for first in whole_statements {
    for second in whole_statements {
      expect grammar.parse("{first}{joint}{second}") fails :two_statements
    }
  }
}

test "a long list is read without trying each half of it as a statement" {
  deed = "like {"cats and no ".repeat(2000)}dogs"
  expect grammar.parse("all ducks {deed}") == meaning(:all_are, "ducks", deed)
}

test "a second all or no needn't begin a statement" {
  (subject, deed) = each(
    ("ducks", "eat bread and no fish"),
    ("ducks", "like all cats and some dogs"),
    ("ducks with hats and no shoes", "sing"),
  )
  expect grammar.parse("all {subject} {deed}") == meaning(:all_are, subject, deed)
}

test "a second statement after a name is refused" {
  first = each("Dad is a duck", "Dad is purple", "Dad snores", "Dad is one of the (ducks)")
  for joint in [". ", "; ", ", ", " and ", " but ", ", so ", ". Therefore, "] {
    for second in [
      "Mum is a goose",
      "Mr. Smith never snores",
      "Mum is one of the (geese)",
      "all ducks quack",
    ] {
      expect grammar.parse("{first}{joint}{second}") fails :two_statements
    }
  }
}

const about_kinds = [
  "all men are mortal",
  "All ducks quack",
  "no cats can swim",
  "some spies are not poets",
  "every dog has a tail",
  "every duck is a bishop",
  "not all ducks fly",
  "there are geese",
  "there is a goose",
  "no ghosts exist",
  "all M is P",
  "all ducks love Mum",
  "all ducks love Aunt May",
  "all ducks love Mum and Dad",
  "all men who love Mum and Dad can swim",
  "all ducks are things that Mum likes",
  "all (ducks) are (birds)",
]

const about_individuals = [
  "Socrates is a man",
  "Dad snores",
  "Dad cannot",
  "Aristotle snores",
  "Mr. Smith never snores",
  "J. R. Hartley can't swim",
  "Aunt May doesn't galumph",
  "The Queen is not purple",
  "Mum is one of the (geese)",
]

test "a statement about somebody can't be joined to any other, in either order" {
  joint = each(". ", "! ", "; ", ", ", " and ", ", and ", " but ", " or ", ", so ", ". Therefore, ")
  for personal in about_individuals {
    for other in about_kinds[..] + about_individuals {
      expect commands.parse("{other}{joint}{personal}") fails :two_statements
      expect commands.parse("{personal}{joint}{other}") fails :two_statements
    }
  }
}

test "a name inside a statement about kinds needn't begin another" {
  (subject, said) = each(
    ("ducks", "love Mum and Dad"),
    ("ducks", "like cakes and French cheeses"),
    ("ducks", "eat whatever Mr. Smith can cook"),
    ("ducks", "eat whatever Mum or Dad can cook"),
    ("ducks", "sing when Mum, Aunt May and Dad can hear"),
    ("ducks", "fear things that Mum and Dad can see"),
    ("ducks", "fear things that J. R. Hartley can see"),
    ("men who love Mum and Dad", "can swim"),
    ("friends of Mum and Dad", "can swim"),
    ("fans of J. R. Hartley", "can swim"),
  )
  expect read("all {subject} {said}") == "{subject} / all_are / things that {said}"
}

test "a name that follows Aunt May needn't begin a second statement" {
  expect read("every friend of Aunt May and Dad is a duck")
    == "friends of Aunt May and Dad / all_are / ducks"
}

test "a second name needn't begin a statement" {
  object = each("Tom and Jerry", "cakes and French cheeses", "whatever Mr. Smith sings")
  expect read("Dad likes {object}") == "Dad / is_a / things that like {object}"
}

test "two statements on a line aren't taken for one" {
  expect answer("All ducks quack. All ducks are birds.") == Puzzlement.two_statements.advice
}

test "a statement about kinds and one about somebody are two statements" {
  var game = Game(seed: 0)
  line = each(
    "all men are mortal and Socrates is a man",
    "all men are mortal. Socrates is a man.",
    "all ducks quack, Dad snores",
  )
  expect play(edit game, line) == Puzzlement.two_statements.advice
  expect game.sitting.dinner.premises.is_empty()
}
