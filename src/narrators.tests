import ./grammar

fn Narrator.premise(edit self, text: Str) -> Argument {
  statement = @read(grammar.parse(text))
  _ = @introduce(statement)
  arguments.assume(statement)
}

test "a discovery is announced with its grounds, in the speaker's voice" {
  var narrator = Narrator()
  minor = narrator.premise("all ducks are bishops")
  major = narrator.premise("no bishops can fly")
  expect narrator.narrate([:announced(:descartes, arguments.combine(minor, major)[0])]) == [
    `  Descartes: "I perceive, clearly and distinctly, that all ducks are bishops [1] and `
      + `no bishops can fly [2]. I think, therefore no ducks can fly [3]!"`,
  ]
}

test "both wordings of a statement have one number" {
  var narrator = Narrator()
  statement = narrator.premise("no ducks are bishops").conclusion
  expect narrator.cite(statement.reworded()) == "no ducks are bishops [1]"
  expect narrator.numbered(1) == statement and narrator.numbered(each(0, 2)) is none
}

test "a long piece of news is summed up" {
  var narrator = Narrator()
  news =
    ["ants", "bees", "cows", "dogs"].map(name => narrator.premise("there are {name}").conclusion)
  expect narrator.summary(news)
    == "there are bees [2], there are cows [3] and there are dogs [4], besides 1 lesser truth"
}
