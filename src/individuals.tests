import ./commands
import ./grammar
import ./reading { read }

const sample_names = "Dad|DAD|Aunt May|Mr. Smith|Socrates|Will|Éowyn|R2-D2|O'Brien|Francis Bacon|"
  + "The Queen|Malcolm X|J. R. Hartley|Dr. No|Emily"

test "a name is the capitalized words that begin a statement" {
  name = each(sample_names.split('|').list())
  expect read("{name} is a duck.") == "{name} / is_a / ducks"
  expect read("{name} always snores") == "{name} / is_a / things that always snore"
  expect read("{name} can't swim") == "{name} / is_not_a / things that can swim"
}

expect read("DAD IS PURPLE") == "DAD / is_a / PURPLE"

const not_names = "M|M.|I|Water|CHEESE|Nobody|Everyone|Something|It|This|Most|He|No-one|The|My|"
  + "Nobody's Dad|Everybody Else|Most Greeks|An Owl|If Dad|So Dad|Maybe Dad|Dad and Mum|"
  + "Dad And Mum|Dad, Mum|water|nobody|the cat"

test "what isn't a name gets the usual advice" {
  subject = each(not_names.split('|').list())
  expect grammar.parse("{subject} {each("is wet", "snores", "can swim")}") fails :no_quantity
}

test "so does a plural, unless nothing shows it to be one" {
  expect grammar.parse(
    each(
      "Ducks are bishops",
      "Ducks quack",
      "Dad snore",
      "Dad",
      "Big ducks quack",
      "Most ducks fly",
      "Dad and Mum are ducks",
      "Ducks can swim",
      "Men cannot fly",
      "The Geese will sing",
      "penguins can swim",
      "Does Dad snore",
    )
  ) fails :no_quantity
  expect read("Penguins can swim") == "Penguins / is_a / things that can swim"
}

test "a name without its capitals gets advice" {
  subject = each("dad", "aunt may", "Aunt mary", "mr. smith")
  expect grammar.parse("{subject} {each("is a duck", "isn't purple")}") fails :needs_capital
  expect grammar.parse(each("socrates is a man", "dad snores", "dad can swim")) fails :needs_capital
}

test "a line that's all capitals isn't told to add one" {
  expect grammar.parse("DAD SNORES") fails :no_quantity
}

test "what follows a name may be denied" {
  expect read("Dad {each("is not", "isn't", "ISN’T")} a duck") == "Dad / is_not_a / ducks"
  expect read("Dad {each("does not", "doesn't")} galumph") == "Dad / is_not_a / things that galumph"
  expect read("Dad must not sing") == "Dad / is_not_a / things that must sing"
  expect read("Dad might not sing") == "Dad / is_a / things that might not sing"
  expect grammar.parse("Dad is not not a duck") fails :double_negative
}

test "somebody can be one of any kind" {
  (typed, kind) = each(
    ("bishops", "bishops"),
    ("things that galumph", "things that galumph"),
    ("(things that think dogs are silly)", "things that think dogs are silly"),
    (
      "(ducks (large) that hope Tom snores and Mum is a goose)",
      "ducks (large) that hope Tom snores and Mum is a goose",
    ),
  )
  expect read("Dad is one of the {typed}") == "Dad / is_a / {kind}"
  expect read("Dad isn't one of the {typed}.") == "Dad / is_not_a / {kind}"
}

test "a statement that can't be read after a name gets advice that suits one" {
  said = each("gnaws wood", "wags his tail", "is", "is a", "is one of the", "is one of the ( )")
  expect grammar.parse("Dad {said}") fails :needs_one_of
}

test "a name always names somebody" {
  said = each("exists", "does exist", "does not exist", "doesn't exist")
  expect grammar.parse("Santa {said}") fails :always_exists
  expect read("Ghosts exist") == "Ghosts / some_are / Ghosts"
  expect read("Ghosts don't exist") == "Ghosts / none_are / Ghosts"
}

test "a second statement after a name is refused" {
  first = each("Dad is a duck", "Dad is purple", "Dad snores", "Dad is one of the (ducks)")
  for joint in [". ", "; ", ", ", " and ", " but ", ", so ", ". Therefore, "] {
    for second in [
      "Mum is a goose",
      "Mr. Smith never snores",
      "Mum is one of the (geese)",
      "all ducks quack",
    ] {
      expect grammar.parse("{first}{joint}{second}") fails :two_statements
    }
  }
}

const about_kinds = [
  "all men are mortal",
  "All ducks quack",
  "no cats can swim",
  "some spies are not poets",
  "every dog has a tail",
  "every duck is a bishop",
  "not all ducks fly",
  "there are geese",
  "there is a goose",
  "no ghosts exist",
  "all M is P",
  "all ducks love Mum",
  "all ducks love Aunt May",
  "all ducks love Mum and Dad",
  "all men who love Mum and Dad can swim",
  "all ducks are things that Mum likes",
  "all (ducks) are (birds)",
]

const about_individuals = [
  "Socrates is a man",
  "Dad snores",
  "Dad cannot",
  "Aristotle snores",
  "Mr. Smith never snores",
  "J. R. Hartley can't swim",
  "Aunt May doesn't galumph",
  "The Queen is not purple",
  "Mum is one of the (geese)",
]

test "a statement about somebody can't be joined to any other, in either order" {
  joint = each(". ", "! ", "; ", ", ", " and ", ", and ", " but ", " or ", ", so ", ". Therefore, ")
  for personal in about_individuals {
    for other in about_kinds[..] + about_individuals {
      expect commands.parse("{other}{joint}{personal}") fails :two_statements
      expect commands.parse("{personal}{joint}{other}") fails :two_statements
    }
  }
}

test "a name inside a statement about kinds needn't begin another" {
  (subject, said) = each(
    ("ducks", "love Mum and Dad"),
    ("ducks", "like cakes and French cheeses"),
    ("ducks", "eat whatever Mr. Smith can cook"),
    ("ducks", "eat whatever Mum or Dad can cook"),
    ("ducks", "sing when Mum, Aunt May and Dad can hear"),
    ("ducks", "fear things that Mum and Dad can see"),
    ("ducks", "fear things that J. R. Hartley can see"),
    ("men who love Mum and Dad", "can swim"),
    ("friends of Mum and Dad", "can swim"),
    ("fans of J. R. Hartley", "can swim"),
  )
  expect read("all {subject} {said}") == "{subject} / all_are / things that {said}"
}

test "nor need one that follows Aunt May" {
  expect read("every friend of Aunt May and Dad is a duck")
    == "friends of Aunt May and Dad / all_are / ducks"
}

test "a second name needn't begin a statement" {
  object = each("Tom and Jerry", "cakes and French cheeses", "whatever Mr. Smith sings")
  expect read("Dad likes {object}") == "Dad / is_a / things that like {object}"
}
