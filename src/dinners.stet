// The five philosophers together: how premises reach them, and how they talk over the forks.
import ./arguments { Argument, rests_on }
import ./logic { Mergers, Statement, Term }
import ./minds { Mind }
import ./minutes { Event, Minutes }
import ./quarrels { Quarrel, Quarrels }
import ./seating { Diner, Fork, Round, are_partners, shares }

pub type Dinner {
  minds: [Mind; 5],
  // each one's key, and whom it was whispered to
  pub readonly premises: Map<Statement, Diner> = Map(),
  pub readonly round: Round = Round {},  // the one that comes next
  pub readonly minutes: Minutes = Minutes(),
  pub readonly quarrels: Quarrels = Quarrels(),
}
  // Nobody relies on a premise that was never whispered, or has been retracted.
  claim every mind in @minds {
    every premise in mind.premises { @premises.has(premise) }
  }

  // Whoever is named as a premise's hearer has heard it.
  claim every premise, hearer in @premises { @minds[Int(hearer)].premises.has(premise) }

  // The minutes cover the whole evening.
  claim every method { (old @minutes.events).is_prefix_of(@minutes.events) }

pub data AlreadyWhispered { hearer: Diner }
pub data NotAPremise {}

pub fn Dinner.new() -> Dinner { Dinner { minds: [Mind(), Mind(), Mind(), Mind(), Mind()] } }

pub fn Dinner.mind(self, diner: Diner) -> read Mind { @minds[Int(diner)] }

pub fn Dinner.believers(self, statement: Statement) -> List<Diner> {
  Diner.all.filter(diner => @mind(diner).believes(statement))
}

// The table refuses a premise that already stands.
pub fn Dinner.check_whisper(self, premise: Statement) {
  claim fails == @premises.has(premise.key())

  if @premises.get(premise.key()) is some(earlier) { fail AlreadyWhispered { hearer: earlier } }
}

pub fn Dinner.whisper(edit self, hearer: Diner, premise: Statement) {
  claim fails == (old @premises).has(premise.key())
  claim if fails { identical(self, old self) }
  claim if succeeds {
    minds.has_heard((old self).mind(hearer), @mind(hearer), premise)
  }

  claim every other: Diner {
    other == hearer or identical(@mind(other), (old self).mind(other))
  }

  // The table remembers whom it was whispered to, and nobody says anything yet.
  claim if succeeds { @premises.get(premise.key()) == hearer }
  claim every key: Statement {
    key == premise.key() or @premises.get(key) == (old @premises).get(key)
  }

  claim identical(@minutes, old @minutes)

  @check_whisper(premise)
  @premises[premise.key()] = hearer
  @minds[Int(hearer)].hear(premise)
}

// The premise's kinds, and its individual if it has one, that no other standing premise is about.
pub fn Dinner.new_terms(self, premise: Statement) -> List<Term> {
  claim every term: Term {
    result.has(term)
      == (is_about(premise, term)
        and every other, _ in @premises { other == premise.key() or not is_about(other, term) })
  }

  // Each is given once, and the subject comes first.
  claim result.size <= 1
    or (result == [premise.subject, premise.predicate] and premise.subject != premise.predicate)

  var terms: List<Term> = [premise.subject]
  terms.push_unique(premise.predicate)
  terms.filter(
    term => not @premises.any((other, _) => other != premise.key() and other.mentions(term))
  )
}

spec fn is_about(statement: Statement, term: Term) -> Bool {
  term == statement.subject or term == statement.predicate
}

fn Dinner.has_business(self, fork: Fork) -> Bool {
  claim result or minds.are_agreed(@mind(fork.opener), @mind(fork.replier()))

  opener = @mind(fork.opener)
  replier = @mind(fork.replier())
  not (opener.is_settled()
    and replier.is_settled()
    and opener.news_for(replier).is_empty()
    and replier.news_for(opener).is_empty())
}

// Whether no two diners would even share a fork.
pub fn Dinner.has_no_business(self) -> Bool {
  not Diner.all.any(opener => @has_business(Fork { opener }))
}

// Whether talking to the end would change nothing but whose turn it is. There may be business all
// the same: after a retraction or a merger, diners who agree still share a fork, and then start a
// quarrel or find nothing to add. To tell which, the talk is tried out on a copy.
pub fn Dinner.would_only_move_forks(self) -> Bool {
  // No news is ever kept from a neighbor.
  claim if result {
    every diner: Diner { @mind(diner.next()).knows_all_of(@mind(diner)) }
  }

  if Diner.all.any(diner => not @mind(diner).news_for(@mind(diner.next())).is_empty()) {
    return false
  }

  if @has_no_business() { return true }

  // A snapshot has no minutes, so all that's in these was said in the rehearsal.
  var rehearsal = @snapshot()
  while not rehearsal.has_no_business() {
    rehearsal.pass_forks()
    if rehearsal.minutes.events.any(event => event is not :shared_fork(_)) { return false }
  }

  true
}

// Plays one round.
pub fn Dinner.pass_forks(edit self) {
  // Two who share a fork end up with just the premises that either had, and all that follows.
  claim every fork in (old @round).forks() { have_conversed(fork, old @minds, @minds) }

  // A diner learns a premise only from the neighbor who shares their fork.
  claim every diner: Diner {
    every premise in @mind(diner).premises {
      any source: Diner {
        (source == diner or are_partners(old @round, diner, source))
          and (old self).mind(source).premises.has(premise)
      }
    }
  }

  // Nobody forgets a premise or a belief.
  claim every diner: Diner { @mind(diner).knows_all_of((old self).mind(diner)) }

  // The diner who has no fork draws no conclusions.
  claim every diner: Diner {
    (any fork in (old @round).forks() { shares(fork, diner) })
      or identical(@mind(diner), (old self).mind(diner))
  }

  // No conclusion is drawn in silence, unless it has been announced before.
  claim every fork in (old @round).forks() {
    are_spoken(fork.opener, fork.replier(), old @minds, @minds, @minutes)
  }

  // All that goes into the minutes is justified by what its speaker has heard.
  claim are_justified(@minutes.events, old @minutes.events.size, @minds)
  claim identical(@premises, old @premises) and @round == (old @round).next()

  [first, second] = @round.forks()
  @converse(first)
  @converse(second)
  @round = @round.next()
}

// The two take turns until neither has anything to add.
fn Dinner.converse(edit self, fork: Fork) {
  claim is_private(fork.opener, fork.replier(), old @minds, @minds)
  claim have_conversed(fork, old @minds, @minds)
  claim are_spoken(fork.opener, fork.replier(), old @minds, @minds, @minutes)
  claim @minutes.remembers(old @minutes)
  claim are_justified(@minutes.events, old @minutes.events.size, @minds)

  if not @has_business(fork) { return }
  @minutes.record(:shared_fork(fork))
  while @has_business(fork) {
    invariant is_private(fork.opener, fork.replier(), old @minds, @minds)
    invariant are_spoken(fork.opener, fork.replier(), old @minds, @minds, @minutes)
    invariant @minutes.remembers(old @minutes)
    invariant are_justified(@minutes.events, old @minutes.events.size, @minds)

    @speak(fork.opener, fork.replier())
    @speak(fork.replier(), fork.opener)
  }
}

spec fn have_conversed(fork: Fork, before: [Mind; 5], after: [Mind; 5]) -> Bool {
  a = Int(fork.opener)
  b = Int(fork.replier())
  minds.has_pooled(before[a], before[b], after[a])
    and minds.has_pooled(before[a], before[b], after[b])
}

// Whether nothing came to or from anyone but these two diners, and they forgot nothing.
spec fn is_private(a: Diner, b: Diner, before: [Mind; 5], after: [Mind; 5]) -> Bool {
  every seat in 0..after.size {
    if seat == Int(a) or seat == Int(b) {
      after[seat].knows_all_of(before[seat]) and every premise in after[seat].premises {
        before[Int(a)].premises.has(premise) or before[Int(b)].premises.has(premise)
      }
    } else {
      identical(after[seat], before[seat])
    }
  }
}

// Whether each belief of the two was held by one of them before, or has been announced by one.
spec fn are_spoken(
  a: Diner,
  b: Diner,
  before: [Mind; 5],
  after: [Mind; 5],
  record: Minutes,
) -> Bool {
  every key: Statement {
    if after[Int(a)].beliefs.has(key) or after[Int(b)].beliefs.has(key) {
      before[Int(a)].beliefs.has(key)
        or before[Int(b)].beliefs.has(key)
        or record.has_announced(a, key)
        or record.has_announced(b, key)
    }
  }
}

// Whether, from that event on, each announcement is proved from premises that its speaker has
// heard, and each quarrel is started by premises that its offender has heard and can't all be true.
spec fn are_justified(events: [Event], since: Int, minds: [Mind; 5]) -> Bool {
  every at, event in events {
    at < since or match event {
      :announced(speaker, argument) => rests_on(argument, minds[Int(speaker)].premises)
      :objected(objection) => quarrels.is_fair(objection, minds)
      else => true
    }
  }
}

// The speaker passes on any news, and then takes the reasoning one step further.
fn Dinner.speak(edit self, speaker: Diner, listener: Diner) {
  claim is_private(speaker, listener, old @minds, @minds)
  claim are_spoken(speaker, listener, old @minds, @minds, @minutes)
  claim @minutes.remembers(old @minutes)
  claim are_justified(@minutes.events, old @minutes.events.size, @minds)

  news = @tell(speaker, listener)
  if not news.is_empty() { @minutes.record(:told(speaker, news)) }
  @take_offense(speaker, listener)

  discoveries = @minds[Int(speaker)].think()
  for argument in discoveries { @announce(speaker, argument) }
  _ = @tell(speaker, listener)
  @take_offense(speaker, listener)
}

fn Dinner.take_offense(edit self, speaker: Diner, listener: Diner) {
  claim @minutes.remembers(old @minutes)
  claim are_justified(@minutes.events, old @minutes.events.size, @minds)

  for event in @quarrels.provoke(@minds, speaker, listener) { @minutes.record(event) }
}

fn Dinner.tell(edit self, speaker: Diner, listener: Diner) -> List<Statement> {
  require speaker != listener
  claim is_private(speaker, listener, old @minds, @minds)
  claim are_spoken(speaker, listener, old @minds, @minds, @minutes)

  @minds.edit_two(
    Int(speaker),
    Int(listener),
    (speaking, listening) => listening.listen_to(speaking),
  )
}

fn Dinner.announce(edit self, speaker: Diner, argument: Argument) {
  // Every announcement is proved from premises that its speaker has heard.
  proved require rests_on(argument, @mind(speaker).premises)
  claim @minutes.has_announced(speaker, argument.conclusion) and @minutes.remembers(old @minutes)

  @minutes.record(:announced(speaker, argument))
}

// The keys of the beliefs for which somebody's present proof uses the premise.
pub fn Dinner.beliefs_resting_on(self, premise: Statement) -> List<Statement> {
  var found = Set<Statement>()
  for mind in @minds {
    for key, argument in mind.beliefs {
      if not found.has(key) and argument.premises().has(premise.key()) { found.add(key) }
    }
  }

  found.into_list()
}

pub data Retraction {
  losses: Map<Statement, List<Diner>>,  // each belief that was lost, and who lost it
  ended_quarrels: List<Quarrel>,
}

// Only a premise that stands can be retracted.
pub fn Dinner.check_retraction(self, premise: Statement) {
  claim fails == not @premises.has(premise.key())

  if not @premises.has(premise.key()) { fail NotAPremise {} }
}

// The whole table hears a retraction at once.
pub fn Dinner.retract(edit self, premise: Statement) -> Retraction {
  claim fails == not (old @premises).has(premise.key())
  claim not @premises.has(premise.key())
  claim if succeeds {
    every diner: Diner {
      minds.has_retracted((old self).mind(diner), @mind(diner), premise)
    }
  }

  @check_retraction(premise)
  var losses = Map<Statement, List<Diner>>()
  for seat, diner in Diner.all {
    invariant every i in 0..seat { minds.has_retracted((old @minds)[i], @minds[i], premise) }
    invariant every i in seat..@minds.size { identical(@minds[i], (old @minds)[i]) }

    for lost in @minds[seat].retract(premise) { losses.get_or_insert(lost, []).push(diner) }
  }

  @premises.retain((key, _) => key != premise.key())
  Retraction { losses, ended_quarrels: @quarrels.reconcile(@minds) }
}

// The whole table learns at once that some kinds are the same. If two premises become one, it
// counts as whispered to the earlier hearer.
pub fn Dinner.merge(edit self, mergers: Mergers) {
  // Nobody hears a premise this way, or forgets one.
  claim every diner: Diner {
    minds.are_merged((old self).mind(diner).premises, @mind(diner).premises, mergers)
  }

  // Nor does anybody gain a belief, or lose one that's worth having.
  claim every diner: Diner {
    minds.keeps_beliefs((old self).mind(diner), @mind(diner), mergers)
  }

  // The minutes have to know, or an old discovery could be announced under its new name.
  claim identical(@minutes.events, old @minutes.events + [:merged(mergers)])

  var premises = Map<Statement, Diner>()
  for premise, hearer in @premises {
    invariant every key, diner in premises {
      any earlier in @minds[Int(diner)].premises { key == earlier.merged(mergers).key() }
    }

    _ = premises.get_or_insert(premise.merged(mergers).key(), hearer)
  }

  @premises = premises
  for edit mind in @minds { mind.merge(mergers) }
  @minutes.record(:merged(mergers))
  @quarrels.merge(mergers)
}

// The dinner as it stands, but without its minutes.
pub fn Dinner.snapshot(self) -> Dinner {
  claim stand_alike(result, self) and result.minutes.events.is_empty()

  Dinner { minds: @minds, premises: @premises, round: @round, quarrels: @quarrels }
}

// Goes back to a snapshot. What has been said since stays said, so that nobody announces it again.
pub fn Dinner.restore(edit self, take snapshot: Dinner) {
  claim stand_alike(self, old snapshot)
  claim identical(@minutes, old @minutes)

  self = Dinner { ..snapshot, minutes: replace(edit @minutes, Minutes()) }
}

// Whether each diner has the same premises and beliefs at both, and the hearers, the forks and the
// quarrels are the same.
pub spec fn stand_alike(a: Dinner, b: Dinner) -> Bool {
  (every diner: Diner { a.mind(diner).is_like(b.mind(diner)) })
    and (every key: Statement { a.premises.get(key) == b.premises.get(key) })
    and a.round == b.round
    and identical(a.quarrels, b.quarrels)
}

// Whether a new premise was whispered to that diner, and nothing else has changed.
pub spec fn is_one_whisper_on(
  before: Dinner,
  after: Dinner,
  hearer: Diner,
  premise: Statement,
) -> Bool {
  not before.premises.has(premise.key())
    and minds.has_heard(before.mind(hearer), after.mind(hearer), premise)
    and (every other: Diner {
      other == hearer or after.mind(other).is_like(before.mind(other))
    })
    and (every key: Statement {
      after.premises.get(key)
        == if key == premise.key() { some(hearer) } else { before.premises.get(key) }
    })
    and before.round == after.round
    and identical(before.quarrels, after.quarrels)
}
