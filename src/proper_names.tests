// Checks which words are taken for a name.
import ./grammar
import ./reading { read }

const sample_names = "Dad|DAD|Aunt May|Mr. Smith|Socrates|Will|Éowyn|R2-D2|O'Brien|Francis Bacon|"
  + "The Queen|Malcolm X|J. R. Hartley|Dr. No|Emily"

test "a name is the capitalized words that begin a statement" {
  name = each(sample_names.split('|').list())
  expect read("{name} is a duck.") == "{name} / is_a / ducks"
  expect read("{name} always snores") == "{name} / is_a / things that always snore"
  expect read("{name} can't swim") == "{name} / is_not_a / things that can swim"
}

expect read("DAD IS PURPLE") == "DAD / is_a / PURPLE"

const not_names = "M|M.|I|Water|CHEESE|Nobody|Everyone|Something|It|This|Most|He|No-one|The|My|"
  + "Nobody's Dad|Everybody Else|Most Greeks|An Owl|If Dad|So Dad|Maybe Dad|Dad and Mum|"
  + "Dad And Mum|Dad, Mum|water|nobody|the cat"

test "what isn't a name gets the usual advice" {
  subject = each(not_names.split('|').list())
  expect grammar.parse("{subject} {each("is wet", "snores", "can swim")}") fails :no_quantity
}

test "a capitalized plural isn't a name, unless nothing shows that it's a plural" {
  expect grammar.parse(
    each(
      "Ducks are bishops",
      "Ducks quack",
      "Dad snore",
      "Dad",
      "Big ducks quack",
      "Most ducks fly",
      "Dad and Mum are ducks",
      "Ducks can swim",
      "Men cannot fly",
      "The Geese will sing",
      "penguins can swim",
      "Does Dad snore",
    )
  ) fails :no_quantity
  expect read("Penguins can swim") == "Penguins / is_a / things that can swim"
}

test "a name without its capitals gets advice" {
  subject = each("dad", "aunt may", "Aunt mary", "mr. smith")
  expect grammar.parse("{subject} {each("is a duck", "isn't purple")}") fails :needs_capital
  expect grammar.parse(each("socrates is a man", "dad snores", "dad can swim")) fails :needs_capital
}

test "a line that's all capitals isn't told to add one" {
  expect grammar.parse("DAD SNORES") fails :no_quantity
}
