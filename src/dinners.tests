import ./samples { all_are, bishops, ducks, none_are, teapots }

fn Dinner.finish(edit self) {
  while not @is_quiet() { @pass_forks() }
}

fn Dinner.announcements(self) -> List<(Diner, Statement)> {
  @minutes.events.filter_map(event => if event is :announced(diner, argument) {
    (diner, argument.conclusion)
  } else {
    none
  })
}

test "a whisper travels only over shared forks" {
  var dinner = Dinner()
  premise = all_are(ducks, bishops)
  dinner.whisper(:aristotle, premise)
  expect dinner.believers(premise) == [:aristotle]
  dinner.pass_forks()
  expect dinner.believers(premise) == [:aristotle, :beauvoir]
  dinner.pass_forks()
  expect dinner.believers(premise) == [:aristotle, :beauvoir, :confucius]
  dinner.pass_forks()
  expect dinner.believers(premise) == Diner.all and dinner.is_quiet()
}

test "nobody reasons without a fork" {
  var dinner = Dinner()
  dinner.whisper(:epicurus, all_are(ducks, bishops))
  dinner.whisper(:epicurus, all_are(bishops, teapots))
  dinner.pass_forks()
  expect dinner.minutes.events.is_empty()
  dinner.pass_forks()
  expect dinner.announcements() == [(:epicurus, all_are(ducks, teapots))]
}

test "a discovery that's lost and proved again isn't announced again" {
  var dinner = Dinner()
  dinner.whisper(:aristotle, all_are(ducks, bishops))
  for _ in 0..2 {
    dinner.whisper(:aristotle, all_are(bishops, teapots))
    dinner.finish()
    expect dinner.retract(all_are(bishops, teapots))[all_are(ducks, teapots)] == Diner.all
  }

  expect dinner.announcements() == [(:aristotle, all_are(ducks, teapots))]
}

test "a premise is whispered once and retracted once, in either wording" {
  var dinner = Dinner()
  dinner.whisper(:confucius, none_are(ducks, bishops))
  expect dinner.whisper(:beauvoir, none_are(bishops, ducks)) fails AlreadyWhispered {
    hearer: :confucius,
  }

  expect dinner.retract(none_are(bishops, ducks)).values() == [[:confucius]]
  expect dinner.retract(none_are(ducks, bishops)) fails NotAPremise {}
}
