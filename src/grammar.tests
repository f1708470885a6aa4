import ./reading { read }

test "each form can be typed in several ways" {
  expect read(
    each("all ducks are bishops", "Every duck is a bishop.", " ALL of the  ducks ARE bishops!")
  ) == "ducks / all_are / bishops"
  expect read(each("no ducks are bishops", "no duck is a bishop", "none of the ducks are bishops"))
    == "ducks / none_are / bishops"
  expect read(each("some ducks are bishops", "some duck is a bishop"))
    == "ducks / some_are / bishops"
  expect read(
    each(
      "some ducks are not bishops",
      "some ducks aren’t bishops",
      "some ducks ain't bishops",
      "not every duck is a bishop",
    )
  ) == "ducks / some_are_not / bishops"
}

test "a kind can be a phrase or a description" {
  expect read("every cup of tea is very rude") == "cups of tea / all_are / very rude"
  expect read("no ducks that are late are sports cars")
    == "ducks that are late / none_are / sports cars"
}

test "a verb names the things that do it" {
  expect read(each("all ducks wear hats", "every duck wears hats"))
    == "ducks / all_are / things that wear hats"
  expect read("some ducks don't wear hats") == "ducks / some_are_not / things that wear hats"
  expect read("some ducks can't fly") == "ducks / some_are_not / things that can fly"
  expect read("all fruit flies like bananas") == "fruit flies / all_are / things that like bananas"
  expect read("no ducks in hats yodel") == "ducks in hats / none_are / things that yodel"
  expect read("all things that can fly have opinions")
    == "things that can fly / all_are / things that have opinions"
}

test "kinds in parentheses are taken as they stand" {
  expect read("Some (things that think dogs are silly) aren't (the Beatles).")
    == "things that think dogs are silly / some_are_not / the Beatles"
  expect read("all ducks (large) are (mostly) spies (retired)")
    == "ducks (large) / all_are / (mostly) spies (retired)"
  expect parse("all (ducks) are not (spies)") fails :all_not
  expect parse("all () are (spies)") fails :incomplete
}

test "a kind that couldn't be printed and typed back is refused" {
  expect parse("there are (big) are (small)") fails :unclear_verb
  expect parse("every duck: is a spy") fails :needs_plural
}

test "an unclear statement is refused" {
  expect parse(each("", "ducks are bishops", "Nobody is a man", "there are no")) fails :no_quantity
  expect parse(
    each(
      "all",
      "all ducks",
      "all ducks are",
      "all are bishops",
      "every duck is a",
      "some ducks are not",
    )
  ) fails :incomplete
  expect parse(each("all ducks are not bishops", "all ducks may not sing")) fails :all_not
  expect parse(
    each("no ducks aren't bishops", "some ducks are not not bishops")
  ) fails :double_negative
}

test "a subject that isn't singular is left as it is before can" {
  subject = each("sheep", "ducks", "cattle", "larvae", "water", "black and white cats")
  expect read("no {subject} can fly") == "{subject} / none_are / things that can fly"
}

test "a singular that can't be made plural is refused" {
  expect parse(each("every dog wags its tail", "no cat or dog can fly")) fails :needs_plural
}

test "a word in -ing or -ed can be part of a name" {
  (one, many) = each(
    ("wild dancing bear", "wild dancing bears"),
    ("oil painting of a duck", "oil paintings of a duck"),
    ("hand painted vase", "hand painted vases"),
  )
  expect read("every {one} is dear") == "{many} / all_are / dear"
}

test "a letter is never made plural, unless it's only part of a name" {
  expect read(each("every S is an M", "every S are M", "all S are an M")) == "S / all_are / M"
  expect read("no M can swim") == "M / none_are / things that can swim"
  expect read("every S yodels") == "S / all_are / things that yodel"
  expect read(each("there is an A", "there are A")) == "A / some_are / A"
  expect read("every duck is A") == "ducks / all_are / A"
  expect read("every B movie is a plan B") == "B movies / all_are / plan Bs"
}
