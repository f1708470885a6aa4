// What one philosopher has heard, and has come to believe.
import ./arguments { Argument, are_true, rests_on }
import ./logic { Inference, Mergers, Statement, World, follows, is_true }

// Each belief is kept under its statement's key, in the order that they were learned.
type Beliefs = Map<Statement, Argument>

pub type Mind {
  // the keys of those that were heard and still stand
  pub readonly premises: Set<Statement> = Set(),
  pub readonly beliefs: Beliefs = Map(),
  weighed: Size = 0,  // how many of the first beliefs have been tried against each other
  // by a retraction or a merger, which may bring a contradiction to light at the next fork
  is_shaken: Bool = false,
}
  // Every belief has a proof from premises that this philosopher has heard.
  claim are_founded(@beliefs, @premises)
  claim every premise in @premises { @beliefs.has(premise) }
  claim @weighed <= @beliefs.size
  claim are_weighed(@beliefs, @weighed)

spec fn are_founded(beliefs: Beliefs, premises: Set<Statement>) -> Bool {
  every key, argument in beliefs {
    key == argument.conclusion.key() and rests_on(argument, premises)
  }
}

// Whether all that follows from the two statements in one step is believed.
spec fn is_exhausted(beliefs: Beliefs, minor: Statement, major: Statement) -> Bool {
  every inference: Inference {
    if follows(inference, minor, major) { beliefs.has(inference.conclusion.key()) }
  }
}

spec fn are_weighed(beliefs: Beliefs, count: Int) -> Bool {
  count <= beliefs.size and every i in 0..count {
    every j in 0..count { is_exhausted(beliefs, beliefs.key_at(i), beliefs.key_at(j)) }
  }
}

pub fn Mind.new() -> Mind { Mind {} }

pub fn Mind.believes(self, statement: Statement) -> Bool { @beliefs.has(statement.key()) }

pub fn Mind.argument_for(self, statement: Statement) -> Argument? { @beliefs.get(statement.key()) }

// Whether there's nothing left to think about.
pub fn Mind.is_settled(self) -> Bool { @weighed == @beliefs.size and not @is_shaken }

// Whether just that statement has been gained, as a premise and a belief, and nothing has been
// lost.
pub spec fn has_heard(before: Mind, after: Mind, premise: Statement) -> Bool {
  every key: Statement {
    after.premises.has(key) == (before.premises.has(key) or key == premise.key())
      and after.beliefs.has(key) == (before.beliefs.has(key) or key == premise.key())
  }
}

pub fn Mind.hear(edit self, premise: Statement) {
  claim has_heard(old self, self, premise)

  @premises.add(premise.key())
  adopt(edit @beliefs, arguments.assume(premise))
}

// A belief keeps the first argument that was found for it.
fn adopt(edit beliefs: Beliefs, argument: Argument) {
  key = argument.conclusion.key()
  if not beliefs.has(key) { beliefs[key] = argument }
}

// Whether this mind has every premise and every belief that the other has.
pub spec fn Mind.knows_all_of(self, other: Mind) -> Bool {
  @premises.has_all(other.premises) and every key, _ in other.beliefs { @beliefs.has(key) }
}

// Whether the two have just the same premises and beliefs.
pub spec fn Mind.is_like(self, other: Mind) -> Bool {
  every key: Statement {
    @premises.has(key) == other.premises.has(key) and @beliefs.has(key) == other.beliefs.has(key)
  }
}

// Draws every new conclusion that's one step from what's believed, and returns them.
pub fn Mind.think(edit self) -> List<Argument> {
  claim @knows_all_of(old self)
  claim identical(@premises, old @premises)
  claim every argument in result { rests_on(argument, @premises) }
  claim every key, _ in @beliefs {
    (old @beliefs).has(key) or any argument in result { argument.conclusion.key() == key }
  }

  known = @beliefs.size
  for newer in @weighed..known {
    for older in 0..newer + 1 {
      invariant known <= @beliefs.size and are_founded(@beliefs, @premises)
      invariant extends(@beliefs, old @beliefs)
      invariant are_weighed(@beliefs, newer)
      invariant every i in 0..older {
        is_exhausted(@beliefs, @beliefs.key_at(i), @beliefs.key_at(newer))
          and is_exhausted(@beliefs, @beliefs.key_at(newer), @beliefs.key_at(i))
      }

      // Most pairs have no term in common, so this saves most of the work.
      if not @beliefs.key_at(older).shares_a_term(@beliefs.key_at(newer)) { continue }

      weigh(edit @beliefs, older, newer)
      weigh(edit @beliefs, newer, older)
    }
  }

  @weighed = known
  @is_shaken = false
  found = List.filled_by(@beliefs.size - known, i => @beliefs.value_at(known + i))

  found
}

// Adds what follows from the beliefs at two positions.
fn weigh(edit beliefs: Beliefs, minor: Size, major: Size) {
  require minor < beliefs.size, major < beliefs.size
  claim extends(beliefs, old beliefs)
  claim every premises: Set<Statement> {
    if are_founded(old beliefs, premises) {
      are_founded(beliefs, premises)
        and is_exhausted(beliefs, beliefs.key_at(minor), beliefs.key_at(major))
    }
  }

  found = arguments.combine(beliefs.value_at(minor), beliefs.value_at(major))
  for argument in found { adopt(edit beliefs, argument) }
}

spec fn extends(later: Beliefs, earlier: Beliefs) -> Bool {
  earlier.size <= later.size
    and (every i in 0..earlier.size { later.key_at(i) == earlier.key_at(i) })
    and (every key, _ in earlier { later.has(key) })
}

// Learns all that the speaker believes, with the proofs and their premises. Returns what was news.
pub fn Mind.listen_to(edit self, speaker: Mind) -> List<Statement> {
  claim every key: Statement {
    @premises.has(key) == ((old @premises).has(key) or speaker.premises.has(key))
  }

  claim every key: Statement {
    @beliefs.has(key) == ((old @beliefs).has(key) or speaker.beliefs.has(key))
  }

  news = speaker.news_for(self)
  @premises.add_all(speaker.premises)
  for _, argument in speaker.beliefs { adopt(edit @beliefs, argument) }
  news
}

// A premise is news even to one who had proved it, since it gives them another reason to believe
// it.
pub fn Mind.news_for(self, listener: Mind) -> List<Statement> {
  claim if result.is_empty() { listener.knows_all_of(self) }

  @beliefs.keys().filter(
    key => not listener.beliefs.has(key) or (@premises.has(key) and not listener.premises.has(key))
  )
}

pub spec fn are_agreed(a: Mind, b: Mind) -> Bool {
  a.is_settled() and b.is_settled() and a.knows_all_of(b) and b.knows_all_of(a)
}

// Whether the later mind has just the premises that either of the two had, and is settled. Then it
// believes all that they prove, as nothing_is_overlooked shows.
pub spec fn has_pooled(a: Mind, b: Mind, after: Mind) -> Bool {
  after.is_settled() and every key: Statement {
    after.premises.has(key) == (a.premises.has(key) or b.premises.has(key))
  }
}

// Whether just that premise has gone, nothing has been gained, and every belief that has another
// proof has stayed. Mind's own claim says that no other belief has.
pub spec fn has_retracted(before: Mind, after: Mind, premise: Statement) -> Bool {
  (every key: Statement {
    after.premises.has(key) == (before.premises.has(key) and key != premise.key())
  })
    and (every key, _ in after.beliefs { before.beliefs.has(key) })
    and every other: Argument {
      if before.believes(other.conclusion) and rests_on(other, after.premises) {
        after.believes(other.conclusion)
      }
    }
}

// Returns the beliefs that were lost.
pub fn Mind.retract(edit self, premise: Statement) -> List<Statement> {
  claim has_retracted(old self, self, premise)
  claim every key: Statement {
    result.has(key) == ((old @beliefs).has(key) and not @beliefs.has(key))
  }

  if not @premises.has(premise.key()) { return [] }
  premises = @premises.filter(key => key != premise.key())
  provable = thought_through(premises)
  beliefs = salvage(@beliefs, provable)
  lost = @beliefs.keys().filter(key => not beliefs.has(key))
  self = shaken(beliefs, provable)
  lost
}

// The mind that's left with these of the provable beliefs. Any others are to be discovered over a
// fork, and then everything has to be weighed again.
fn shaken(take beliefs: Beliefs, provable: Mind) -> Mind {
  proved require provable.is_settled() and are_founded(beliefs, provable.premises)
  proved require every premise in provable.premises { beliefs.has(premise) }
  claim identical(result.premises, provable.premises) and identical(result.beliefs, old beliefs)

  has_them_all = provable.beliefs.all((key, _) => beliefs.has(key))
  weighed = if has_them_all { beliefs.size } else { 0 }
  is_shaken = not beliefs.is_empty()
  prove every key, argument in beliefs { provable.beliefs.has(key) } by {
    nothing_is_overlooked(provable, argument)
  }

  Mind { premises: provable.premises, beliefs, weighed, is_shaken }
}

// Whether the later premises are just the earlier ones, put in terms of the kinds that remain.
pub spec fn are_merged(before: Set<Statement>, after: Set<Statement>, mergers: Mergers) -> Bool {
  (every premise in before { after.has(premise.merged(mergers).key()) }) and every key in after {
    any premise in before { key == premise.merged(mergers).key() }
  }
}

// Whether the later beliefs are just the earlier ones, put in terms of the kinds that remain. One
// that has become like "all ducks are ducks" may have gone.
pub spec fn keeps_beliefs(before: Mind, after: Mind, mergers: Mergers) -> Bool {
  (every key, _ in before.beliefs {
    after.believes(key.merged(mergers)) or key.merged(mergers).is_truism()
  })
    and every key, _ in after.beliefs {
      any earlier, _ in before.beliefs { key == earlier.merged(mergers).key() }
    }
}

// Puts what's believed in terms of the kinds that remain. Whatever now follows is left to be
// discovered over a fork.
pub fn Mind.merge(edit self, mergers: Mergers) {
  claim are_merged(old @premises, @premises, mergers)
  claim keeps_beliefs(old self, self, mergers)

  if @premises.all(premise => premise.merged(mergers) == premise) {
    prove every key, argument in @beliefs { key.merged(mergers) == key } by {
      merger_passes_by(argument, @premises, mergers)
    }

    return
  }

  premises = Set.of(@premises.map(premise => premise.merged(mergers).key()))
  provable = thought_through(premises)
  var beliefs: Beliefs = Map()
  for key, argument in @beliefs {
    invariant are_founded(beliefs, premises)
    invariant every premise in @premises {
      _rest.has(premise) or beliefs.has(premise.merged(mergers).key())
    }

    invariant every earlier, _ in @beliefs {
      _rest.has(earlier)
        or beliefs.has(earlier.merged(mergers).key())
        or earlier.merged(mergers).is_truism()
    }

    invariant every later, _ in beliefs {
      any earlier, _ in @beliefs { later == earlier.merged(mergers).key() }
    }

    // Only a belief that has become like "all ducks are ducks" has no proof now.
    proof proofs_survive_a_merger(argument, @premises, mergers, provable)
    other = provable.argument_for(key.merged(mergers)) else continue
    is_untouched = key.merged(mergers) == key and premises.has_all(argument.premises())
    adopt(edit beliefs, if is_untouched { argument } else { other })
  }

  self = shaken(beliefs, provable)
}

// A mind that has drawn every conclusion from the premises.
fn thought_through(premises: Set<Statement>) -> Mind {
  proved require every premise in premises { premise == premise.key() }
  claim result.premises == premises and result.is_settled()
  claim every argument: Argument {
    if rests_on(argument, premises) { result.believes(argument.conclusion) }
  }

  var mind = Mind()
  for premise in premises {
    invariant every key: Statement {
      mind.premises.has(key) == (premises.has(key) and not _rest.has(key))
    }

    mind.hear(premise)
  }

  while not mind.is_settled() { _ = mind.think() }

  prove every argument: Argument {
    if rests_on(argument, mind.premises) { mind.believes(argument.conclusion) }
  } by {
    nothing_is_overlooked(mind, argument)
  }

  mind
}

// The beliefs that are still provable. Each keeps its own proof, unless that has lost a premise.
fn salvage(beliefs: Beliefs, provable: Mind) -> Beliefs {
  proved require every key, argument in beliefs { key == argument.conclusion.key() }
  claim are_founded(result, provable.premises)
  claim every key: Statement {
    result.has(key) == (beliefs.has(key) and provable.beliefs.has(key))
  }

  var kept: Beliefs = Map()
  for key, argument in beliefs {
    other = provable.beliefs.get(key) else continue
    kept[key] = if provable.premises.has_all(argument.premises()) { argument } else { other }
  }

  kept
}

// A settled mind believes whatever can be proved from its premises.
pub proof fn nothing_is_overlooked(mind: Mind, argument: Argument) {
  require mind.is_settled(), rests_on(argument, mind.premises)
  claim mind.believes(argument.conclusion)

  if argument.last_step is some(step) {
    nothing_is_overlooked(mind, step.minor.value)
    nothing_is_overlooked(mind, step.major.value)
    minor = step.minor.conclusion.key()
    major = step.major.conclusion.key()
    prove follows(Inference { rule: step.rule, conclusion: argument.conclusion }, minor, major)
  }
}

// A merger that changes no premise changes no conclusion.
proof fn merger_passes_by(argument: Argument, premises: Set<Statement>, mergers: Mergers) {
  require rests_on(argument, premises)
  require every premise in premises { premise.merged(mergers) == premise }
  claim argument.conclusion.merged(mergers) == argument.conclusion

  if argument.last_step is some(step) {
    merger_passes_by(step.minor.value, premises, mergers)
    merger_passes_by(step.major.value, premises, mergers)
  }
}

// What was proved before a merger can be proved after it, unless it's now too obvious.
proof fn proofs_survive_a_merger(
  argument: Argument,
  premises: Set<Statement>,
  mergers: Mergers,
  mind: Mind,
) {
  require rests_on(argument, premises), mind.is_settled()
  require every premise in premises { mind.believes(premise.merged(mergers)) }
  claim mind.believes(argument.conclusion.merged(mergers))
    or argument.conclusion.merged(mergers).is_truism()

  if argument.last_step is some(step) {
    proofs_survive_a_merger(step.minor.value, premises, mergers, mind)
    proofs_survive_a_merger(step.major.value, premises, mergers, mind)
    inference = Inference { rule: step.rule, conclusion: argument.conclusion }
    logic.rules_survive_a_merger(inference, step.minor.conclusion, step.major.conclusion, mergers)
  }
}

// In any world where all that a philosopher has heard is true, so is all that they believe.
pub proof fn beliefs_are_valid(mind: Mind, statement: Statement, world: World) {
  require mind.believes(statement), are_true(mind.premises, world)
  claim is_true(statement, world)

  arguments.arguments_are_valid(mind.beliefs[statement.key()], mind.premises, world)
}

proof fn names_come_from_premises(argument: Argument, premises: Set<Statement>) {
  require rests_on(argument, premises), argument.conclusion.is_about_an_individual()
  claim any premise in premises {
    premise.is_about_an_individual() and premise.subject == argument.conclusion.subject
  }

  if argument.last_step is some(step) { names_come_from_premises(step.minor.value, premises) }
}

// Nobody believes anything of an individual, even a denial, without a premise about that one.
pub proof fn nobody_is_judged_unheard_of(mind: Mind, statement: Statement) {
  require mind.believes(statement), statement.form is :is_a | :is_not_a
  claim any premise in mind.premises {
    premise.form is :is_a | :is_not_a and premise.subject == statement.subject
  }

  names_come_from_premises(mind.beliefs[statement.key()], mind.premises)
}

// One who has heard only "all" and "no" never believes that anything exists, or anything of anyone.
pub proof fn all_never_implies_some(mind: Mind, statement: Statement) {
  require mind.believes(statement)
  require every premise in mind.premises { premise.form is :all_are | :none_are }
  claim statement.form is :all_are | :none_are

  if statement.is_about_an_individual() { nobody_is_judged_unheard_of(mind, statement) }

  // Such premises are all true of a world with nothing in it.
  beliefs_are_valid(mind, statement, World { things: [], individuals: Map() })
}
