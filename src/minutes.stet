// The record of all that's said at the table. The dialogue is printed from it.
import ./arguments { Argument }
import ./logic { Mergers, Statement }
import ./seating { Diner, Fork }

pub type Event =
  | shared_fork(Fork)
  | told(Diner, List<Statement>)  // passed news to a neighbor
  | announced(Diner, Argument)
  | recalled(Diner, Statement)  // proved again what they had announced before a retraction
  | objected(Objection)
  | joined_quarrel(Diner, Statement)
  | merged(Mergers)  // some kinds turned out to be the same

// The start of a quarrel. The premises in `blame` can't all be true.
pub data Objection { objector: Diner, offender: Diner, offense: Statement, blame: List<Statement> }

pub fn discoveries(events: [Event]) -> List<Argument> {
  events.filter_map(event => if event is :announced(_, argument) { argument } else { none })
}

pub type Minutes {
  pub readonly events: List<Event> = [],
  discoveries: Set<(Diner, Statement)> = Set(),
}
  // Nobody announces the same discovery twice, in either wording, even if kinds merge in between.
  claim every j in 0..@events.size {
    every i in 0..j { not is_repeat(@events[i], @events[i..j], @events[j]) }
  }
  claim every i in 0..@events.size {
    if @events[i] is :announced(diner, argument) {
      @discoveries.has((diner, argument.conclusion.key()))
        and @discoveries.has((diner, restated(argument.conclusion, @events[i..]).key()))
    }
  }

spec fn is_repeat(earlier: Event, between: [Event], later: Event) -> Bool {
  earlier is :announced(speaker, first)
    and later is :announced(repeater, second)
    and speaker == repeater
    and (say_the_same(first.conclusion, second.conclusion)
      or say_the_same(restated(first.conclusion, between), second.conclusion))
}

spec fn say_the_same(a: Statement, b: Statement) -> Bool { a == b or a == b.reworded() }

// The statement in terms of the kinds that remain after these events.
spec fn restated(statement: Statement, events: [Event]) -> Statement {
  last = events.last() else return statement
  earlier = restated(statement, events[..events.size - 1])
  if last is :merged(mergers) { earlier.merged(mergers) } else { earlier }
}

pub fn Minutes.new() -> Minutes { Minutes {} }

pub fn Minutes.has_announced(self, diner: Diner, statement: Statement) -> Bool {
  @discoveries.has((diner, statement.key()))
}

// Whether all that had been announced by then still counts as announced.
pub spec fn Minutes.remembers(self, earlier: Minutes) -> Bool {
  @discoveries.has_all(earlier.discoveries)
}

// An announcement that would be a repeat is recorded as a recollection. After a merger the earlier
// events stay as they were, but what was announced of a kind counts for its replacement.
pub fn Minutes.record(edit self, take event: Event) {
  claim if event is :announced(diner, argument)
      and (old self).has_announced(diner, argument.conclusion) {
    identical(@events, old @events + [:recalled(diner, argument.conclusion)])
  } else {
    identical(@events, old @events + [event])
  }

  claim @remembers(old self)
  claim if event is :announced(diner, argument) { @has_announced(diner, argument.conclusion) }

  // Nothing else comes to count as announced, so no real discovery is hushed up.
  claim every (diner, key) in @discoveries {
    (old @discoveries).has((diner, key)) or match event {
      :announced(speaker, argument) => speaker == diner and argument.conclusion.key() == key
      :merged(mergers) => any (speaker, earlier) in old @discoveries {
        speaker == diner and earlier.merged(mergers).key() == key
      }
      else => false
    }
  }

  if event is :merged(mergers) {
    @discoveries.extend(@discoveries.map(((diner, key)) => (diner, key.merged(mergers).key())))
  }

  if event is :announced(diner, argument)
      and not @discoveries.add((diner, argument.conclusion.key())) {
    @events.push(:recalled(diner, argument.conclusion))
  } else {
    @events.push(event)
  }
}
