// Quarrels start where contradictions meet, and last until a retraction resolves them.
import ./logic { Mergers, Statement, World, is_true }
import ./minds { Mind }
import ./minutes { Event, Objection }
import ./seating { Diner }

// A statement that's believed along with its denial, and the premises behind the two. It's the side
// that's like "some ducks ..." or "Dad is a duck".
pub data Contradiction { statement: Statement, blame: Set<Statement> }

pub data Quarrel { cause: Contradiction, diners: Set<Diner> }

pub type Quarrels { pub readonly open: List<Quarrel> = [] }

pub fn Quarrels.new() -> Quarrels { Quarrels {} }

// Whether the offender has heard the premises that are blamed, and they can't all be true.
pub spec fn is_fair(objection: Objection, minds: [Mind; 5]) -> Bool {
  is_to_blame(objection.blame, minds[Int(objection.offender)])
}

spec fn is_to_blame(blame: [Statement], mind: Mind) -> Bool {
  (every premise in blame { mind.premises.has(premise) }) and every world: World {
    any premise in blame { not is_true(premise, world) }
  }
}

fn contradiction_over(mind: Mind, statement: Statement) -> Contradiction? {
  claim if result is some(found) { is_to_blame(found.blame.keys(), mind) }

  if statement.form is :all_are | :none_are | :is_not_a { return none }
  defense = try mind.argument_for(statement)

  // "Some ducks are not ducks" needs nobody to deny it.
  if statement.denial().is_truism() {
    return Contradiction { statement, blame: defense.premises() }
  }

  attack = try mind.argument_for(statement.denial())
  Contradiction { statement, blame: defense.premises().union(attack.premises()) }
}

// Starts or joins a quarrel over each of the speaker's contradictions, which the listener has just
// heard. Returns what happened.
pub fn Quarrels.provoke(
  edit self,
  minds: [Mind; 5],
  speaker: Diner,
  listener: Diner,
) -> List<Event> {
  claim every event in result {
    event is :joined_quarrel(_, _) or (event is :objected(objection) and is_fair(objection, minds))
  }

  speaking = minds[Int(speaker)]
  found = speaking.beliefs.filter_map((key, _) => contradiction_over(speaking, key))
  var events = List<Event>()

  // One bad set of premises leads to many contradictions, and only the plainest is worth a quarrel.
  for cause in found.sorted_by(each => (each.blame.size, each.statement.denial().is_truism())) {
    if edit @open.first_where(each => each.cause.statement == cause.statement) is some(quarrel) {
      for diner in [speaker, listener] {
        if quarrel.diners.add(diner) { events.push(:joined_quarrel(diner, cause.statement)) }
      }
    } else if not @open.any(quarrel => cause.blame.has_all(quarrel.cause.blame)) {
      @open.push(Quarrel { cause, diners: Set.of([speaker, listener]) })
      offense = later_side(minds[Int(listener)], cause.statement)
      events.push(:objected(Objection {
        objector: listener,
        offender: speaker,
        offense,
        blame: cause.blame.keys(),
      }))
    }
  }

  events
}

// Philosophers stand by what they believed first, and object to the other side.
fn later_side(mind: Mind, statement: Statement) -> Statement {
  denied_at = mind.beliefs.position(statement.denial().key()) else return statement
  asserted_at = mind.beliefs.position(statement.key()) else panic("the listener has heard it")
  if asserted_at > denied_at { statement } else { statement.denial() }
}

// After a retraction, ends each quarrel that no longer troubles two diners, and returns those.
pub fn Quarrels.reconcile(edit self, minds: [Mind; 5]) -> List<Quarrel> {
  var ended = List<Quarrel>()
  for quarrel in replace(edit @open, []) {
    statement = quarrel.cause.statement
    troubled = quarrel.diners.filter_map(
      diner => contradiction_over(minds[Int(diner)], statement).map(cause => (diner, cause))
    )
    if troubled is [(_, cause), _, ..] {
      @open.push(Quarrel { cause, diners: Set.of(troubled.map(((diner, _)) => diner)) })
    } else {
      ended.push(quarrel)
    }
  }

  ended
}

// Puts the quarrels in terms of the kinds that remain, so two may become one.
pub fn Quarrels.merge(edit self, mergers: Mergers) {
  for quarrel in replace(edit @open, []) {
    cause = Contradiction {
      statement: quarrel.cause.statement.merged(mergers).key(),
      blame: Set.of(quarrel.cause.blame.map(premise => premise.merged(mergers).key())),
    }

    if edit @open.first_where(each => each.cause.statement == cause.statement) is some(same) {
      same.diners.add_all(quarrel.diners)
    } else {
      @open.push(Quarrel { cause, diners: quarrel.diners })
    }
  }
}
