import ./games { Game }
import ./reading { read }

test "each form can be typed in several ways" {
  expect read(
    each("all ducks are bishops", "Every duck is a bishop.", " ALL of the  ducks ARE bishops!")
  ) == "ducks / all_are / bishops"
  expect read(each("no ducks are bishops", "no duck is a bishop", "none of the ducks are bishops"))
    == "ducks / none_are / bishops"
  expect read(each("some ducks are bishops", "some duck is a bishop"))
    == "ducks / some_are / bishops"
  expect read(
    each(
      "some ducks are not bishops",
      "some ducks aren’t bishops",
      "some ducks ain't bishops",
      "not every duck is a bishop",
    )
  ) == "ducks / some_are_not / bishops"
}

test "a kind can be a phrase or a description" {
  expect read("every cup of tea is very rude") == "cups of tea / all_are / very rude"
  expect read("no ducks that are late are sports cars")
    == "ducks that are late / none_are / sports cars"
}

test "a verb names the things that do it" {
  expect read(each("all ducks wear hats", "every duck wears hats"))
    == "ducks / all_are / things that wear hats"
  expect read("some ducks don't wear hats") == "ducks / some_are_not / things that wear hats"
  expect read("some ducks can't fly") == "ducks / some_are_not / things that can fly"
  expect read("all fruit flies like bananas") == "fruit flies / all_are / things that like bananas"
  expect read("no ducks in hats yodel") == "ducks in hats / none_are / things that yodel"
  expect read("all things that can fly have opinions")
    == "things that can fly / all_are / things that have opinions"
}

test "kinds in parentheses are taken as they stand" {
  expect read("Some (things that think dogs are silly) aren't (the Beatles).")
    == "things that think dogs are silly / some_are_not / the Beatles"
  expect read("all ducks (large) are (mostly) spies (retired)")
    == "ducks (large) / all_are / (mostly) spies (retired)"
  expect parse("all (ducks) are not (spies)") fails :all_not
  expect parse("all () are (spies)") fails :incomplete
}

test "a kind that couldn't be printed and typed back is refused" {
  expect parse("there are (big) are (small)") fails :unclear_verb
  expect parse("every duck: is a spy") fails :needs_plural
}

test "an unclear statement is refused" {
  expect parse(each("", "ducks are bishops", "Nobody is a man", "there are no")) fails :no_quantity
  expect parse(
    each(
      "all",
      "all ducks",
      "all ducks are",
      "all are bishops",
      "every duck is a",
      "some ducks are not",
    )
  ) fails :incomplete
  expect parse(each("all ducks are not bishops", "all ducks may not sing")) fails :all_not
  expect parse(
    each("no ducks aren't bishops", "some ducks are not not bishops")
  ) fails :double_negative
}

test "won't, shan't and each one of the are echoed in the game's own words" {
  var game = Game(seed: 0)
  for (typed, echo) in [
    ("some ducks won't sing", "some ducks will not sing [1]"),
    ("Dad shan't sing", "Dad is not one of the (things that shall sing) [2]"),
    ("each one of the ducks is a bishop", "all ducks are bishops [3]"),
  ] {
    expect game.respond(typed)[0].ends_with(" that {echo}.")
  }
}
