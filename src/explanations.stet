// Answers "why": picks the statement and the diner to prove it, or says why there's no proof.
import ./arguments { Argument }
import ./dinners { Dinner }
import ./lexicons { Lexicon }
import ./logic { Mergers, Statement }
import ./minutes { Event }
import ./narrators { Narrator }
import ./refusals { Refusal, too_obvious }
import ./seating { Diner }

// With no diner named, whoever has the shortest proof gives it, and a real proof beats a whisper.
pub fn why(
  edit narrator: Narrator,
  dinner: Dinner,
  asked: Diner?,
  statement: Statement,
) -> List<Text> {
  candidates = Diner.all.filter(diner => asked is none or asked == diner)
  proofs = candidates.filter_map(
    diner => dinner.mind(diner).argument_for(statement).map(argument => (diner, argument))
  )
  (prover, best) = proofs.min_by(
    ((_, argument)) => (argument.last_step is none, argument.lines().size)
  ) else return why_not(narrator.lexicon, dinner, candidates, statement)

  narrator.demonstrate(prover, best, dinner.premises)
}

fn why_not(lexicon: Lexicon, dinner: Dinner, asked: [Diner], statement: Statement) -> List<Text> {
  if statement.is_truism() { return [too_obvious] }

  who = if asked is [diner] { "{diner.title} has no" } else { "Nobody has a" }
  var lines: List<Text> = ["{who} proof that {lexicon.say(statement)}."]
  believers = dinner.believers(statement)
  if not believers.is_empty() {
    lines.push("Ask {believers[0].title}, or pass the forks.")
  } else if not dinner.believers(statement.denial()).is_empty() {
    lines.push("On the contrary, it is held that {lexicon.say(statement.denial())}.")
  } else if not dinner.would_only_move_forks() {
    lines.push("The talk isn't over, though. Try: dine")
  } else if statement.generalized() is some(general) and not dinner.believers(general).is_empty() {
    lines.push(
      "It is held that {lexicon.say(general)}, but there may be no {lexicon.name(statement.subject)} at all."
    )
  }

  lines
}

// Says why the statement can't be retracted.
pub fn why_not_a_premise(edit narrator: Narrator, dinner: Dinner, statement: Statement) -> Text {
  proofs = Diner.all.filter_map(diner => dinner.mind(diner).argument_for(statement))
  argument = proofs.first() else return "There's no premise that {narrator.lexicon.say(statement)}."
  "That's a conclusion, and only a premise can be retracted. It rests on {narrator.numbers(argument.premises().keys())}."
}

// The conclusion that took the most premises is likely to be the most outrageous, and all the
// more if it's about somebody.
pub fn finest_discovery(events: [Event]) -> Statement? {
  minutes.discoveries(events)
    .max_by(
      argument => (argument.premises().size, argument.conclusion.is_about_an_individual())
    )?.conclusion
}

// What "why" asks about when it names no statement. That's the highlight, unless a diner is asked
// or nobody believes it any longer.
pub fn recent_discovery(
  dinner: Dinner,
  mergers: Mergers,
  asked: Diner?,
  highlight: Statement?,
) -> Statement {
  if asked is none and highlight is some(statement) and not dinner.believers(statement).is_empty() {
    return statement
  }

  latest = latest_discovery(dinner, mergers, asked, _ => true) else fail Refusal {
    reason: "There's no discovery to explain. Whisper some premises, and dine.",
  }

  if asked is not none { return latest.conclusion.merged(mergers) }

  size = latest.premises().size
  personal = latest_discovery(
    dinner,
    mergers,
    asked,
    argument => argument.conclusion.is_about_an_individual() and argument.premises().size == size,
  )
  (personal else latest).conclusion.merged(mergers)
}

// The last such announcement that its speaker still believes.
fn latest_discovery(
  dinner: Dinner,
  mergers: Mergers,
  asked: Diner?,
  is_wanted: fn(Argument) -> Bool,
) -> Argument? {
  for event in reverse dinner.minutes.events {
    :announced(speaker, argument) = event else continue
    if not (asked is none or asked == speaker) or not is_wanted(argument) { continue }
    if dinner.mind(speaker).believes(argument.conclusion.merged(mergers)) { return argument }
  }

  none
}
