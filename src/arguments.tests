import ./samples { all_are, bishops, ducks, some_are, spies, teapots }

fn ducks_are_spies() -> Argument {
  half = combine(assume(some_are(bishops, ducks)), assume(all_are(bishops, teapots)))[0]
  combine(half, assume(all_are(teapots, spies)))[0]
}

test "an argument knows its premises" {
  expect ducks_are_spies().premises()
    == Set.of([some_are(ducks, bishops), all_are(bishops, teapots), all_are(teapots, spies)])
}

test "a written proof has each statement after those it needs" {
  expect ducks_are_spies().lines().map(line => line.conclusion) == [
    some_are(bishops, ducks),
    all_are(bishops, teapots),
    some_are(ducks, teapots),
    all_are(teapots, spies),
    some_are(ducks, spies),
  ]
}

test "a statement that's used twice is written once" {
  premise = assume(some_are(ducks, bishops))
  expect combine(premise, premise)[0].lines().map(line => line.conclusion)
    == [some_are(ducks, bishops), some_are(ducks, ducks)]
}
