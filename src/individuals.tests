import ./grammar { Puzzlement, Sentence }

fn read(text: Str) -> Text {
  Sentence { form, subject, predicate, .. } = grammar.parse(text)
  "{subject} / {form.name} / {predicate}"
}

const sample_names = "Dad|DAD|Aunt May|Mr. Smith|Socrates|Will|Éowyn|R2-D2|O'Brien|Francis Bacon|"
  + "The Queen|Malcolm X|J. R. Hartley|Dr. No|Emily"

test "a name is the capitalized words that begin a statement" {
  name = each(sample_names.split('|').list())
  expect read("{name} is a duck.") == "{name} / is_a / ducks"
  expect read("{name} always snores") == "{name} / is_a / things that always snore"
  expect read("{name} can't swim") == "{name} / is_not_a / things that can swim"
}

expect read("DAD IS PURPLE") == "DAD / is_a / PURPLE"

const not_names = "M|M.|I|Water|CHEESE|Nobody|Everyone|Something|It|This|Most|He|No-one|The|My|"
  + "Nobody's Dad|Everybody Else|Most Greeks|An Owl|If Dad|So Dad|Maybe Dad|Dad and Mum|"
  + "Dad And Mum|Dad, Mum|water|nobody|the cat"

test "what isn't a name gets the usual advice" {
  subject = each(not_names.split('|').list())
  expect grammar.parse("{subject} {each("is wet", "snores", "can swim")}") fails :no_quantity
}

test "so does a plural, unless nothing shows it to be one" {
  expect grammar.parse(
    each(
      "Ducks are bishops",
      "Ducks quack",
      "Dad snore",
      "Dad",
      "Big ducks quack",
      "Most ducks fly",
      "Dad and Mum are ducks",
      "Ducks can swim",
      "Men cannot fly",
      "The Geese will sing",
      "penguins can swim",
      "Does Dad snore",
    )
  ) fails :no_quantity
  expect read("Penguins can swim") == "Penguins / is_a / things that can swim"
}

test "a name without its capitals gets advice" {
  subject = each("dad", "aunt may", "Aunt mary", "mr. smith")
  expect grammar.parse("{subject} {each("is a duck", "isn't purple")}") fails :needs_capital
  expect grammar.parse(each("socrates is a man", "dad snores", "dad can swim")) fails :needs_capital
}

test "a line that's all capitals isn't told to add one" {
  expect grammar.parse("DAD SNORES") fails :no_quantity
}

test "what follows a name may be denied" {
  expect read("Dad {each("is not", "isn't", "ISN’T")} a duck") == "Dad / is_not_a / ducks"
  expect read("Dad {each("does not", "doesn't")} galumph") == "Dad / is_not_a / things that galumph"
  expect read("Dad must not sing") == "Dad / is_not_a / things that must sing"
  expect read("Dad might not sing") == "Dad / is_a / things that might not sing"
  expect grammar.parse("Dad is not not a duck") fails :double_negative
}

test "somebody can be one of any kind" {
  (typed, kind) = each(
    ("bishops", "bishops"),
    ("things that galumph", "things that galumph"),
    ("(things that think dogs are silly)", "things that think dogs are silly"),
    (
      "(ducks (large) that hope Tom snores and Mum is a goose)",
      "ducks (large) that hope Tom snores and Mum is a goose",
    ),
  )
  expect read("Dad is one of the {typed}") == "Dad / is_a / {kind}"
  expect read("Dad isn't one of the {typed}.") == "Dad / is_not_a / {kind}"
}

test "a statement that can't be read after a name gets advice that suits one" {
  said = each("gnaws wood", "wags his tail", "is", "is a", "is one of the", "is one of the ( )")
  expect grammar.parse("Dad {said}") fails :needs_one_of
}

test "a name always names somebody" {
  said = each("exists", "does exist", "does not exist", "doesn't exist")
  expect grammar.parse("Santa {said}") fails :always_exists
  expect read("Ghosts exist") == "Ghosts / some_are / Ghosts"
  expect read("Ghosts don't exist") == "Ghosts / none_are / Ghosts"
}

test "a second statement after a name is refused" {
  first = each("Dad is a duck", "Dad is purple", "Dad snores", "Dad is one of the (ducks)")
  for joint in [". ", "; ", ", ", " and ", " but ", ", so ", ". Therefore, "] {
    for second in [
      "Mum is a goose",
      "Mr. Smith never snores",
      "Mum is one of the (geese)",
      "all ducks quack",
    ] {
      expect grammar.parse("{first}{joint}{second}") fails :two_statements
    }
  }
}

test "a second name needn't begin a statement" {
  object = each("Tom and Jerry", "cakes and French cheeses", "whatever Mr. Smith sings")
  expect read("Dad likes {object}") == "Dad / is_a / things that like {object}"
}
