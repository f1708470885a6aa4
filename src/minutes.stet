// The record of all that's said at the table. The dialogue is printed from it.
import ./arguments { Argument }
import ./logic { Mergers, Statement }
import ./seating { Diner, Fork }

pub type Event =
  | shared_fork(Fork)
  | told(Diner, List<Statement>)  // passed news to a neighbor
  | announced(Diner, Argument)
  | recalled(Diner, Statement)  // proved again what they had announced before a retraction
  | objected(Objection)
  | joined_quarrel(Diner, Statement)

// The start of a quarrel. The premises in `blame` can't all be true.
pub data Objection { objector: Diner, offender: Diner, offense: Statement, blame: List<Statement> }

pub fn discoveries(events: [Event]) -> List<Argument> {
  events.filter_map(event => if event is :announced(_, argument) { argument } else { none })
}

pub type Minutes {
  pub readonly events: List<Event> = [],
  discoveries: Set<(Diner, Statement)> = Set(),
}
  // Nobody announces the same discovery twice, in either wording.
  claim every j in 0..@events.size {
    every i in 0..j { not is_repeat(@events[i], @events[j]) }
  }
  claim every event in @events {
    if event is :announced(diner, argument) { @discoveries.has((diner, argument.conclusion.key())) }
  }

spec fn is_repeat(earlier: Event, later: Event) -> Bool {
  earlier is :announced(speaker, first)
    and later is :announced(repeater, second)
    and speaker == repeater
    and (first.conclusion == second.conclusion or first.conclusion == second.conclusion.reworded())
}

pub fn Minutes.new() -> Minutes { Minutes {} }

pub fn Minutes.has_announced(self, diner: Diner, statement: Statement) -> Bool {
  @discoveries.has((diner, statement.key()))
}

// The events stay as they were, but what was announced of a kind now counts for its replacement.
pub fn Minutes.merge(edit self, mergers: Mergers) {
  for (diner, statement) in @discoveries.keys() {
    @discoveries.add((diner, statement.merged(mergers).key()))
  }
}

// An announcement that would be a repeat is recorded as a recollection.
pub fn Minutes.record(edit self, take event: Event) {
  if event is :announced(diner, argument)
      and not @discoveries.add((diner, argument.conclusion.key())) {
    @events.push(:recalled(diner, argument.conclusion))
  } else {
    @events.push(event)
  }
}
