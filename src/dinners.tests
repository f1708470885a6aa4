import random
import ./logic { Form, Kind, forms_about_kinds }
import ./meaning
import ./samples {
  all_are, bishops, dad, ducks, is_a, is_not_a, mum, none_are, poets, some_are, some_are_not, spies,
  teapots,
}

fn Dinner.finish(edit self) {
  while not @has_no_business() { @pass_forks() }
}

fn Dinner.announcements(self) -> List<(Diner, Statement)> {
  @minutes.events.filter_map(event => if event is :announced(diner, argument) {
    (diner, argument.conclusion)
  } else {
    none
  })
}

test "a whisper travels only over shared forks" {
  var dinner = Dinner()
  premise = all_are(ducks, bishops)
  dinner.whisper(:aristotle, premise)
  expect dinner.believers(premise) == [:aristotle]
  dinner.pass_forks()
  expect dinner.believers(premise) == [:aristotle, :beauvoir]
  dinner.pass_forks()
  expect dinner.believers(premise) == [:aristotle, :beauvoir, :confucius]
  dinner.pass_forks()
  expect dinner.believers(premise) == Diner.all and dinner.has_no_business()
}

test "nobody reasons without a fork" {
  var dinner = Dinner()
  dinner.whisper(:epicurus, all_are(ducks, bishops))
  dinner.whisper(:epicurus, all_are(bishops, teapots))
  dinner.pass_forks()
  expect dinner.minutes.events.is_empty()
  dinner.pass_forks()
  expect dinner.announcements() == [(:epicurus, all_are(ducks, teapots))]
}

test "a discovery that's lost and proved again isn't announced again" {
  var dinner = Dinner()
  dinner.whisper(:aristotle, all_are(ducks, bishops))
  for _ in 0..2 {
    dinner.whisper(:aristotle, all_are(bishops, teapots))
    dinner.finish()
    expect dinner.retract(all_are(bishops, teapots)).losses[all_are(ducks, teapots)] == Diner.all
  }

  expect dinner.announcements() == [(:aristotle, all_are(ducks, teapots))]
}

test "a premise is whispered once and retracted once, in either wording" {
  var dinner = Dinner()
  dinner.whisper(:confucius, none_are(ducks, bishops))
  expect dinner.whisper(:beauvoir, none_are(bishops, ducks)) fails AlreadyWhispered {
    hearer: :confucius,
  }

  expect dinner.retract(none_are(bishops, ducks)).losses.values() == [[:confucius]]
  expect dinner.retract(none_are(ducks, bishops)) fails NotAPremise {}
}

test "a contradiction starts one quarrel when its halves meet, and the quarrel spreads" {
  var dinner = Dinner()
  dinner.whisper(:aristotle, all_are(ducks, bishops))
  dinner.whisper(:confucius, some_are_not(ducks, bishops))
  dinner.pass_forks()
  expect dinner.quarrels.open.is_empty()
  dinner.finish()
  expect dinner.quarrels.open.map(quarrel => quarrel.diners.size) == [5]
  expect dinner.retract(all_are(ducks, bishops)).ended_quarrels.size == 1
  expect dinner.quarrels.open.is_empty()
}

test "all and no contradict each other only if there are any" {
  var dinner = Dinner()
  dinner.whisper(:aristotle, all_are(ducks, bishops))
  dinner.whisper(:beauvoir, none_are(ducks, bishops))
  dinner.finish()
  expect dinner.believers(none_are(ducks, ducks)) == Diner.all and dinner.quarrels.open.is_empty()
  dinner.whisper(:confucius, some_are(ducks, ducks))
  dinner.finish()
  expect dinner.quarrels.open.size == 1
}

test "an individual starts a quarrel only by being and not being the same thing" {
  var dinner = Dinner()
  dinner.whisper(:aristotle, is_a(dad, ducks))
  dinner.whisper(:beauvoir, is_not_a(mum, ducks))
  dinner.finish()
  expect dinner.quarrels.open.is_empty()
  dinner.whisper(:confucius, is_not_a(dad, ducks))
  dinner.finish()
  expect dinner.quarrels.open.map(quarrel => quarrel.cause.statement) == [is_a(dad, ducks)]
}

test "a quarrel outlasts a retraction if both sides still have proofs" {
  var dinner = Dinner()
  for middle in [bishops, spies] {
    dinner.whisper(:aristotle, all_are(ducks, middle))
    dinner.whisper(:aristotle, all_are(middle, teapots))
  }

  dinner.finish()
  dinner.whisper(:beauvoir, some_are_not(ducks, teapots))
  dinner.finish()
  _ = dinner.retract(all_are(ducks, bishops))
  cause = dinner.quarrels.open[0].cause
  expect cause.statement == some_are_not(ducks, teapots)
  expect cause.blame == Set.of([cause.statement, all_are(ducks, spies), all_are(spies, teapots)])
}

test "when two kinds merge, nothing is forgotten or announced again, and more may follow" {
  var dinner = Dinner()
  for premise in [all_are(ducks, bishops), all_are(bishops, teapots), all_are(spies, poets)] {
    dinner.whisper(:aristotle, premise)
  }

  dinner.finish()
  dinner.merge(Map.of_pairs([(teapots, spies)]))
  expect dinner.believers(all_are(ducks, spies)) == Diner.all
  expect dinner.minutes.has_announced(:aristotle, all_are(ducks, spies))
  expect dinner.believers(all_are(ducks, poets)).is_empty()

  announced = dinner.announcements().size
  dinner.finish()
  expect Set.of(dinner.announcements()[announced..].map(((_, discovery)) => discovery))
    == Set.of([all_are(ducks, poets), all_are(bishops, poets)])
}

test "a discovery isn't announced again under the name that two mergers have given it" {
  var dinner = Dinner()
  dinner.whisper(:aristotle, all_are(ducks, bishops))
  dinner.whisper(:aristotle, all_are(bishops, poets))
  dinner.finish()
  _ = dinner.retract(all_are(bishops, poets))
  dinner.merge(Map.of_pairs([(poets, spies)]))
  dinner.merge(Map.of_pairs([(spies, teapots)]))
  dinner.whisper(:aristotle, all_are(bishops, teapots))
  while dinner.round.leader != :aristotle { dinner.pass_forks() }
  dinner.finish()
  expect dinner.minutes.events.has(:recalled(:aristotle, all_are(ducks, teapots)))
  expect dinner.announcements() == [(:aristotle, all_are(ducks, poets))]
}

test "two quarrels become one when their kinds merge" {
  var dinner = Dinner()
  for kind in [bishops, spies] {
    dinner.whisper(:aristotle, all_are(ducks, kind))
    dinner.whisper(:beauvoir, some_are_not(ducks, kind))
  }

  dinner.finish()
  dinner.merge(Map.of_pairs([(spies, bishops)]))
  expect dinner.quarrels.open.map(quarrel => quarrel.cause.blame)
    == [Set.of([all_are(ducks, bishops), some_are_not(ducks, bishops)])]
}

test "going back to a snapshot forgets a discovery, but not that it was announced" {
  var dinner = Dinner()
  dinner.whisper(:aristotle, all_are(ducks, bishops))
  dinner.whisper(:beauvoir, all_are(bishops, teapots))
  snapshot = dinner.snapshot()
  dinner.finish()
  dinner.restore(snapshot)
  expect dinner.believers(all_are(ducks, bishops)) == [:aristotle]
  expect dinner.believers(all_are(ducks, teapots)).is_empty() and dinner.round == Round {}

  dinner.finish()
  expect dinner.believers(all_are(ducks, teapots)) == Diner.all
  expect dinner.announcements() == [(:beauvoir, all_are(ducks, teapots))]
}

type SmallKind = Int where 0 <= it < meaning.kind_count

type Move =
  | whisper(Diner, Form, SmallKind, SmallKind)
  | pass
  | retract(u8)
  | merge(SmallKind, SmallKind)

// A dinner, beside a plain account of which premises each seat should have heard.
type Audit {
  dinner: Dinner = Dinner(),
  standing: List<Statement> = [],
  heard: List<List<Statement>> = [[], [], [], [], []],
  rounds: Int = 0,
}

fn Audit.whisper(edit self, hearer: Diner, premise: Statement) {
  if @standing.any(other => meaning.say_the_same(other, premise)) {
    expect @dinner.whisper(hearer, premise) fails AlreadyWhispered { .. }
    return
  }

  @dinner.whisper(hearer, premise)
  @standing.push(premise)
  @heard[Int(hearer)].push(premise)
}

fn Audit.pass(edit self) {
  said = @dinner.minutes.events.size
  @dinner.pass_forks()
  for seat in [@rounds % 5, (@rounds + 2) % 5] {
    pooled = Set.of(@heard[seat] + @heard[(seat + 1) % 5]).keys()
    expected = meaning.every_statement().filter(each => meaning.is_worth_proving(pooled, each))
    for sharer in [seat, (seat + 1) % 5] {
      @heard[sharer] = pooled
      for statement in expected { expect @dinner.minds[sharer].believes(statement) }
      expect @dinner.quarrels.open.any(quarrel => quarrel.diners.has(Diner.all[sharer]))
        == not meaning.are_consistent(pooled)
    }
  }

  @rounds += 1
  for event in @dinner.minutes.events[said..] {
    :announced(speaker, argument) = event else continue
    expect meaning.entail(@heard[Int(speaker)], argument.conclusion)
  }
}

fn Audit.retract(edit self, choice: u8) {
  if @standing.is_empty() { return }
  premise = @standing.remove(Int(choice) % @standing.size)
  before = copy @dinner.minds
  _ = @dinner.retract(premise)
  for seat, mind in before {
    @heard[seat].retain(other => other != premise)
    for belief, _ in mind.beliefs {
      is_kept = @dinner.minds[seat].believes(belief)
      if meaning.is_worth_proving(@heard[seat], belief) { expect is_kept }
      if is_kept { expect meaning.entail(@heard[seat], belief) }
    }
  }
}

fn Audit.merge(edit self, lost: Kind, kept: Kind) {
  before = copy @dinner.minds
  @dinner.merge(Map.of_pairs([(lost, kept)]))
  @standing = renamed(@standing, lost, kept)
  for seat, mind in before {
    @heard[seat] = renamed(@heard[seat], lost, kept)

    // Each believes what they did, but for what's now too obvious, and nothing more.
    beliefs = renamed(mind.beliefs.keys(), lost, kept)
    after = @dinner.minds[seat]
    expect beliefs.all(belief => after.believes(belief) or belief.is_truism())
    expect after.beliefs.all((key, _) => beliefs.has(key))
  }
}

fn renamed(statements: [Statement], lost: Kind, kept: Kind) -> List<Statement> {
  Set.of(
    statements.map(
      each => Statement(
        each.form,
        if each.subject == lost { kept } else { each.subject },
        if each.predicate == lost { kept } else { each.predicate },
      ).key()
    )
  ).keys()
}

// Reads a written proof as a student would, checking each line against those above it.
fn check_proof(argument: Argument, heard: [Statement]) {
  var shown = List<Statement>()
  for line in argument.lines() {
    if line.last_step is some(step) {
      grounds = [step.minor.conclusion, step.major.conclusion]
      expect grounds.all(ground => shown.any(above => meaning.say_the_same(above, ground)))
      expect meaning.entail(grounds, line.conclusion)
    } else {
      expect heard.any(premise => meaning.say_the_same(premise, line.conclusion))
    }

    shown.push(line.conclusion)
  }

  expect meaning.say_the_same(shown[shown.size - 1], argument.conclusion)
}

fn audit(moves: [Move]) {
  var run = Audit {}
  for move in moves {
    match move {
      :whisper(hearer, form, subject, predicate) =>
        run.whisper(hearer, meaning.numbered(form, subject, predicate))
      :pass => run.pass()
      :retract(choice) => run.retract(choice)
      :merge(lost, kept) => run.merge(Kind(lost), Kind(kept))
    }

    for quarrel in run.dinner.quarrels.open {
      expect not meaning.are_consistent(quarrel.cause.blame.keys())
      expect quarrel.cause.blame.all(premise => run.dinner.premises.has(premise))
    }
  }

  for seat, mind in run.dinner.minds {
    for _, argument in mind.beliefs { check_proof(argument, run.heard[seat]) }
  }

  for _ in 0..5 { run.pass() }
  expect run.dinner.has_no_business()
  expect run.dinner.quarrels.open.is_empty() == meaning.are_consistent(run.standing)
}

test "beliefs, proofs and quarrels agree with what the premises mean" (moves: List<Move>) {
  audit(moves)
}

// Generated lists retract as often as they whisper, so few premises ever stand together.
fn long_dinner(edit rng: random.Rng, forms: [Form]) -> List<Move> {
  List.filled_by(40, _ => match rng.below(9) {
    0..=3 => Move.whisper(
      Diner.all[rng.below(5)],
      forms[rng.below(forms.size)],
      rng.below(meaning.kind_count),
      rng.below(meaning.kind_count),
    )
    4..=6 => Move.pass
    else => Move.retract(u8(rng.below(256)))
  })
}

test "beliefs, proofs and quarrels agree with the model at long dinners" {
  var rng = random.new(each(0..300))
  audit(long_dinner(edit rng, forms_about_kinds))
}

test "beliefs, proofs and quarrels agree with the model when two kinds merge" {
  var rng = random.new(each(0..150)), moves = long_dinner(edit rng, forms_about_kinds)
  merger = Move.merge(rng.below(meaning.kind_count), rng.below(meaning.kind_count))
  moves.insert(rng.below(moves.size), merger)
  audit(moves)
}

test "beliefs about individuals agree with the model, whether or not two kinds merge" {
  var rng = random.new(each(0..300)), moves = long_dinner(edit rng, Form.all)
  merger = Move.merge(rng.below(meaning.kind_count), rng.below(meaning.kind_count))
  if rng.below(2) == 0 { moves.insert(rng.below(moves.size), merger) }
  audit(moves)
}
