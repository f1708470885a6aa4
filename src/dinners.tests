import ./samples { all_are, bishops, ducks, none_are, some_are, some_are_not, spies, teapots }

fn Dinner.finish(edit self) {
  while not @is_quiet() { @pass_forks() }
}

fn Dinner.announcements(self) -> List<(Diner, Statement)> {
  @minutes.events.filter_map(event => if event is :announced(diner, argument) {
    (diner, argument.conclusion)
  } else {
    none
  })
}

test "a whisper travels only over shared forks" {
  var dinner = Dinner()
  premise = all_are(ducks, bishops)
  dinner.whisper(:aristotle, premise)
  expect dinner.believers(premise) == [:aristotle]
  dinner.pass_forks()
  expect dinner.believers(premise) == [:aristotle, :beauvoir]
  dinner.pass_forks()
  expect dinner.believers(premise) == [:aristotle, :beauvoir, :confucius]
  dinner.pass_forks()
  expect dinner.believers(premise) == Diner.all and dinner.is_quiet()
}

test "nobody reasons without a fork" {
  var dinner = Dinner()
  dinner.whisper(:epicurus, all_are(ducks, bishops))
  dinner.whisper(:epicurus, all_are(bishops, teapots))
  dinner.pass_forks()
  expect dinner.minutes.events.is_empty()
  dinner.pass_forks()
  expect dinner.announcements() == [(:epicurus, all_are(ducks, teapots))]
}

test "a discovery that's lost and proved again isn't announced again" {
  var dinner = Dinner()
  dinner.whisper(:aristotle, all_are(ducks, bishops))
  for _ in 0..2 {
    dinner.whisper(:aristotle, all_are(bishops, teapots))
    dinner.finish()
    expect dinner.retract(all_are(bishops, teapots)).losses[all_are(ducks, teapots)] == Diner.all
  }

  expect dinner.announcements() == [(:aristotle, all_are(ducks, teapots))]
}

test "a premise is whispered once and retracted once, in either wording" {
  var dinner = Dinner()
  dinner.whisper(:confucius, none_are(ducks, bishops))
  expect dinner.whisper(:beauvoir, none_are(bishops, ducks)) fails AlreadyWhispered {
    hearer: :confucius,
  }

  expect dinner.retract(none_are(bishops, ducks)).losses.values() == [[:confucius]]
  expect dinner.retract(none_are(ducks, bishops)) fails NotAPremise {}
}

test "a contradiction starts one quarrel when its halves meet, and the quarrel spreads" {
  var dinner = Dinner()
  dinner.whisper(:aristotle, all_are(ducks, bishops))
  dinner.whisper(:confucius, some_are_not(ducks, bishops))
  dinner.pass_forks()
  expect dinner.quarrels.open.is_empty()
  dinner.finish()
  expect dinner.quarrels.open.map(quarrel => quarrel.diners.size) == [5]
  expect dinner.retract(all_are(ducks, bishops)).ended_quarrels.size == 1
  expect dinner.quarrels.open.is_empty()
}

test "all and no contradict each other only if there are any" {
  var dinner = Dinner()
  dinner.whisper(:aristotle, all_are(ducks, bishops))
  dinner.whisper(:beauvoir, none_are(ducks, bishops))
  dinner.finish()
  expect dinner.believers(none_are(ducks, ducks)) == Diner.all and dinner.quarrels.open.is_empty()
  dinner.whisper(:confucius, some_are(ducks, ducks))
  dinner.finish()
  expect dinner.quarrels.open.size == 1
}

test "a quarrel outlasts a retraction if both sides still have proofs" {
  var dinner = Dinner()
  for middle in [bishops, spies] {
    dinner.whisper(:aristotle, all_are(ducks, middle))
    dinner.whisper(:aristotle, all_are(middle, teapots))
  }

  dinner.finish()
  dinner.whisper(:beauvoir, some_are_not(ducks, teapots))
  dinner.finish()
  _ = dinner.retract(all_are(ducks, bishops))
  cause = dinner.quarrels.open[0].cause
  expect cause.statement == some_are_not(ducks, teapots)
  expect cause.blame == Set.of([cause.statement, all_are(ducks, spies), all_are(spies, teapots)])
}
