import ./samples {
  all_are, bishops, dad, ducks, is_a, is_not_a, mum, none_are, some_are, some_are_not, teapots,
}

fn conclusions(minor: Statement, major: Statement) -> List<Statement> {
  inferences(minor, major).map(inference => inference.conclusion)
}

test "each syllogism draws its conclusion" {
  expect conclusions(all_are(ducks, bishops), all_are(bishops, teapots))
    == [all_are(ducks, teapots)]
  expect conclusions(all_are(ducks, bishops), none_are(teapots, bishops))
    == [none_are(ducks, teapots)]
  expect conclusions(some_are(bishops, ducks), all_are(bishops, teapots))
    == [some_are(ducks, teapots)]
  expect conclusions(some_are(ducks, bishops), none_are(bishops, teapots))
    == [some_are_not(ducks, teapots)]
  expect conclusions(some_are_not(ducks, bishops), all_are(teapots, bishops))
    == [some_are_not(ducks, teapots)]
  expect conclusions(all_are(ducks, bishops), some_are_not(ducks, teapots))
    == [some_are_not(bishops, teapots)]
}

test "the classic fallacies prove nothing" {
  expect conclusions(all_are(ducks, bishops), all_are(teapots, bishops)).is_empty()
  expect conclusions(some_are(ducks, bishops), some_are(bishops, teapots)).is_empty()
  expect conclusions(none_are(ducks, bishops), none_are(bishops, teapots)).is_empty()
}

test "some implies that any exist, and all doesn't" {
  expect conclusions(some_are(ducks, bishops), some_are(ducks, bishops))
    == [some_are(ducks, ducks), some_are(bishops, bishops)]
  expect conclusions(some_are_not(ducks, bishops), some_are_not(ducks, bishops))
    == [some_are(ducks, ducks)]
  expect conclusions(all_are(ducks, bishops), all_are(ducks, each(bishops, teapots))).is_empty()
}

test "each step about an individual draws its conclusion" {
  (rule, minor, major, conclusion) = each(
    (Rule.application, is_a(dad, ducks), all_are(ducks, bishops), is_a(dad, bishops)),
    (Rule.exclusion, is_a(dad, ducks), none_are(ducks, bishops), is_not_a(dad, bishops)),
    (Rule.exclusion, is_a(dad, ducks), none_are(bishops, ducks), is_not_a(dad, bishops)),
    (Rule.contraposition, is_not_a(dad, bishops), all_are(ducks, bishops), is_not_a(dad, ducks)),
    (Rule.example, is_a(dad, ducks), is_a(dad, bishops), some_are(ducks, bishops)),
    (Rule.example, is_a(dad, ducks), is_a(dad, ducks), some_are(ducks, ducks)),
    (Rule.counterexample, is_a(dad, ducks), is_not_a(dad, bishops), some_are_not(ducks, bishops)),
  )
  expect inferences(minor, major) == [Inference { rule, conclusion }]
}

test "the fallacies about an individual prove nothing" {
  (first, second) = each(
    (is_a(dad, bishops), all_are(ducks, bishops)),
    (is_not_a(dad, ducks), all_are(ducks, bishops)),
    (is_not_a(dad, ducks), none_are(ducks, bishops)),
    (is_a(dad, ducks), some_are(ducks, bishops)),
    (is_a(dad, ducks), is_a(mum, bishops)),
    (is_a(dad, ducks), is_not_a(mum, ducks)),
    (is_not_a(dad, ducks), is_not_a(dad, ducks)),
    (is_a(dad, ducks), none_are(teapots, teapots)),
  )
  expect conclusions(first, second).is_empty() and conclusions(second, first).is_empty()
}
