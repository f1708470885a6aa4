// An evening's play. It takes each line that the player types, and returns the lines to print.
import random
import ./commands { Command, Missing, Reference, ReservedWord, Stranger, Unreadable }
import ./dares { Dare }
import ./explanations
import ./grammar
import ./logic { Statement }
import ./moves { Move, Sitting }
import ./narrators { Narrator, names, sharers }
import ./prose { listed }
import ./puzzlements { Puzzlement }
import ./refusals { Refusal }
import ./seating { Diner }
import ./sentences { Sentence }

pub const welcome = """
  THEREFORE, PASS THE FORK

  Aristotle, Beauvoir, Confucius, Descartes and Epicurus sit at a round table.
  They believe whatever you whisper, and they reason without mercy, but only
  with a neighbor, and only while the two of them share a fork.

  Type help for the commands, menu for some ready-made premises, or try this:
    Aristotle: all ducks are bishops
    Confucius: no bishops can swim
    dine
  """

pub type Game {
  pub readonly sitting: Sitting = Sitting(),
  narrator: Narrator = Narrator(),
  highlight: Statement? = none,  // what "why" by itself asks about
  dare: Dare? = none,
  rng: random.Rng,
  pub readonly is_over: Bool = false,
}

// Reading a statement can merge kinds, and then Sitting.undo says less about where it goes back to.
spec fn is_undoable(move: Move, before: Sitting, after: Sitting) -> Bool {
  after.has_just_merged(before) or after.can_go_back(move, before)
}

pub fn Game.new(seed: Int) -> Game { Game { rng: random.new(seed) } }

pub fn Game.respond(edit self, line: [u8]) -> List<Text> {
  since = @sitting.dinner.minutes.events.size
  was_spoiled = @dare is some(dare) and dare.is_spoiled(@sitting.dinner)
  answer = @obey(commands.parse(line)) catch e {
    reason: Text = match e {
      Refusal(refusal) => refusal.reason
      Puzzlement(puzzlement) => puzzlement.advice
      Stranger(stranger) => "{stranger.name} wasn't invited. The diners are {names(Diner.all)}."
      ReservedWord(reserved) => "A name can't begin with \"{reserved.word}\", which would be taken for a command or a diner. Try putting a title first."
      Missing(:diner) => "Say which diner. They are {names(Diner.all)}."
      Missing(:premise) => "Say which premise, by its number or in words."
      Unreadable(_) => "Nobody at the table can pronounce that. Please use plain text."
    }

    [reason]
  }

  answer + @judge_dare(since, was_spoiled)
}

fn Game.obey(edit self, command: Command) -> List<Text> {
  claim if succeeds {
    match command {
      :whisper(_, _) => is_undoable(:whisper, old @sitting, @sitting)
      :retract(_) => is_undoable(:retraction, old @sitting, @sitting)
      :pass => @sitting.can_go_back(:pass, old @sitting)
      :dine if not (old @sitting.dinner).would_only_move_forks() =>
        @sitting.can_go_back(:dine, old @sitting)
      :menu => is_undoable(:menu, old @sitting, @sitting)
      :undo => not @sitting.can_undo()
      else => @sitting.keeps_last_move(old @sitting)
    }
  } else {
    @sitting.keeps_last_move(old @sitting)
  }

  match command {
    :whisper(hearer, sentence) => @whisper(hearer else @sitting.next_hearer, sentence)
    :pass => @pass()
    :dine => @dine()
    :why(diner, reference) => @why(diner, reference)
    :retract(reference) => @retract(reference)
    :survey => @survey()
    :ask(diner) => @ask(diner)
    :dare(diner, sentence) => @set_dare(diner, sentence)
    :menu => @serve_menu()
    :undo => @undo()
    :help => commands.help.lines().map(line => copy line)
    :quit => {
      @is_over = true
      ["All dinners end. This was a dinner. Therefore, good night."]
    }
  }
}

// The sentence may show that two kinds are one stuff, and then all that was said of them is merged.
fn Game.read(edit self, sentence: Sentence) -> Statement {
  claim @sitting.keeps_last_move(old @sitting)
  claim @sitting.has_just_merged(old @sitting) or identical(@sitting, old @sitting)

  merged = @narrator.lexicon.mergers.size
  statement = @narrator.read(sentence)
  if @narrator.lexicon.mergers.size == merged { return statement }

  mergers = copy @narrator.lexicon.mergers
  @narrator.merge(mergers)
  @sitting.merge(mergers)
  @highlight = @highlight.map(highlight => highlight.merged(mergers))
  if edit @dare is some(dare) { dare.absurdity = dare.absurdity.merged(mergers) }
  statement
}

// The dare, the statements' numbers and the stuffs aren't part of a move, so they stay as they are.
fn Game.undo(edit self) -> List<Text> {
  claim succeeds == (old @sitting).can_undo() and not @sitting.can_undo()
  claim if succeeds {
    @sitting.has_gone_back(old @sitting, @narrator.lexicon.mergers)
  }

  // Nothing is unsaid, and no dare is lost or offered again.
  claim identical(@sitting.dinner.minutes, old @sitting.dinner.minutes) and @dare == old @dare

  move = @sitting.undo(@narrator.lexicon.mergers)
    else fail Refusal { reason: "There's nothing to undo." }
  ["Your last {move.name} is undone.", @next_pairs()]
}

fn Game.whisper(edit self, hearer: Diner, sentence: Sentence) -> List<Text> {
  claim if fails {
    @sitting.keeps_last_move(old @sitting)
  } else {
    is_undoable(:whisper, old @sitting, @sitting)
  }

  premise = @read(sentence)
  @sitting.whisper(hearer, premise) catch earlier {
    fail Refusal { reason: @already_told(earlier.hearer, premise) }
  }

  echo = @echo(hearer, premise)
  [echo] + @introductions(premise) + @lookalike_warnings(premise)
}

fn Game.echo(edit self, hearer: Diner, premise: Statement) -> Text {
  "You whisper to {hearer.title} that {@narrator.introduce(premise)}."
}

fn Game.already_told(edit self, hearer: Diner, premise: Statement) -> Text {
  "You have already told {hearer.title} that {@narrator.cite(premise)}."
}

// Shows how the sentence was split, and gives away a slip that has made a kind of its own.
fn Game.introductions(self, premise: Statement) -> List<Text> {
  labels = @sitting.dinner.new_terms(premise).map(term => @narrator.lexicon.label(term))
  if labels.is_empty() { [] } else { ["New to the table: {listed(labels)}."] }
}

fn Game.lookalike_warnings(self, premise: Statement) -> List<Text> {
  lexicon = @narrator.lexicon
  for kind in [premise.subject, premise.predicate] {
    other = lexicon.lookalike(kind) else continue
    if @sitting.dinner.premises.any((standing, _) => standing.mentions(other)) {
      return [
        "(To these pedants, \"{lexicon.name(kind)}\" and \"{lexicon.name(other)}\" are different kinds.)",
      ]
    }
  }

  []
}

fn Game.serve_menu(edit self) -> List<Text> {
  claim is_undoable(:menu, old @sitting, @sitting)

  var lines = List<Text>()
  for seat, text in @sitting.begin_menu() { lines.append(@serve(Diner.all[seat], text)) }
  lines + ["Press Enter to pass the forks once, or type dine to hear it all."]
}

// Whispers one of a menu's premises. If it already stands, the menu goes on without it.
fn Game.serve(edit self, hearer: Diner, text: Str) -> List<Text> {
  claim @sitting.keeps_last_move(old @sitting)
  claim @sitting.has_just_merged(old @sitting)
    or identical(@sitting.dinner.minutes, old @sitting.dinner.minutes)

  premise = @read(grammar.parse(text) catch _ { panic("the menus are in plain English") })
  @sitting.whisper_from_menu(hearer, premise) catch earlier {
    return [@already_told(earlier.hearer, premise)]
  }

  echo = @echo(hearer, premise)
  [echo] + @lookalike_warnings(premise)
}

fn Game.pass(edit self) -> List<Text> {
  claim @sitting.can_go_back(:pass, old @sitting)

  since = @sitting.dinner.minutes.events.size
  @sitting.pass()
  events = @sitting.dinner.minutes.events[since..]
  @highlight = explanations.finest_discovery(events) else @highlight
  var lines = @narrator.narrate(events)
  lines.push(
    if lines.is_empty() { "The forks move on. There is only the sound of chewing." } else { "" }
  )
  lines.push(
    if @sitting.dinner.has_no_business() { "Everything has been said." } else { @next_pairs() }
  )
  lines
}

fn Game.next_pairs(self) -> Text {
  [first, second] = @sitting.dinner.round.forks()
  "Next to share forks: {sharers(first)}; {sharers(second)}."
}

fn Game.dine(edit self) -> List<Text> {
  claim if (old @sitting.dinner).would_only_move_forks() {
    identical(self, old self)
  } else {
    @sitting.can_go_back(:dine, old @sitting)
  }

  since = @sitting.dinner.minutes.events.size
  if not @sitting.dine() {
    return ["Nobody has anything new to say. Whisper a premise."]
  }

  events = @sitting.dinner.minutes.events[since..]
  var lines = @narrator.narrate(events)
  lines.append(["", "Everything has been said."])

  if explanations.finest_discovery(events) is some(finest) {
    @highlight = finest
    lines.push("A toast! It is strictly proved that {@narrator.cite(finest)}.")
  }

  lines + @quarrel_reminders()
}

fn Game.quarrel_reminders(edit self) -> List<Text> {
  @sitting.dinner.quarrels.open.map(
    quarrel => "A quarrel rages on. {@narrator.verdict(quarrel.cause.blame.keys())}"
  )
}

fn Game.look_up(edit self, reference: Reference) -> Statement {
  match reference {
    :number(number) => @narrator.numbered(number)
      else fail Refusal { reason: "No statement has the number {number}." }
    :sentence(sentence) => @read(sentence)
  }
}

fn Game.why(edit self, asked: Diner?, reference: Reference?) -> List<Text> {
  statement = if reference is some(given) {
    @look_up(given)
  } else {
    explanations.recent_discovery(@sitting.dinner, @narrator.lexicon.mergers, asked, @highlight)
  }

  explanations.why(edit @narrator, @sitting.dinner, asked, statement)
}

fn Game.retract(edit self, reference: Reference) -> List<Text> {
  claim if fails {
    @sitting.keeps_last_move(old @sitting)
  } else {
    is_undoable(:retraction, old @sitting, @sitting)
  }

  premise = @look_up(reference)
  shaken = @sitting.dinner.beliefs_resting_on(premise)
  retraction = @sitting.retract(premise) catch _ {
    fail Refusal {
      reason: explanations.why_not_a_premise(edit @narrator, @sitting.dinner, premise),
    }
  }

  var lines: List<Text> = [
    "You tap your glass, and take back the premise that {@narrator.cite(premise)}.",
  ]
  for belief in @narrator.in_order(shaken) {
    believers = @sitting.dinner.believers(belief)
    if believers.is_empty() {
      if belief != premise.key() { lines.push("  Cleared away: {@narrator.cite(belief)}.") }
    } else {
      extent = if retraction.losses.has(belief) { ", but only for {names(believers)}" } else { "" }
      lines.push("  Saved by another proof{extent}: {@narrator.cite(belief)}.")
    }
  }

  for quarrel in retraction.ended_quarrels {
    lines.push(
      "  The quarrel over whether {@narrator.cite(quarrel.cause.statement)} ends. Everyone claims to have won."
    )
  }

  lines + @quarrel_reminders()
}

fn Game.survey(edit self) -> List<Text> {
  var lines: List<Text> = [
    "Around the table, with a fork between each two and the last beside the first:",
  ]
  for diner in Diner.all {
    lines.push(
      "  {diner.title} believes {@sitting.dinner.mind(diner).beliefs.size.with_noun("thing", "things")}."
    )
    for premise, hearer in @sitting.dinner.premises {
      if hearer == diner {
        lines.push("    You whispered that {@narrator.cite(premise)}.")
      }
    }
  }

  lines.append(@quarrel_reminders())
  if @dare is some(dare) { lines.push(dare.describe(@narrator.lexicon)) }
  lines + [@next_pairs()]
}

fn Game.ask(edit self, diner: Diner) -> List<Text> {
  beliefs = @sitting.dinner.mind(diner).beliefs.keys()
  if beliefs.is_empty() {
    return ["{diner.title} believes nothing, and is rather proud of it."]
  }

  var lines: List<Text> = ["{diner.title} believes that:"]
  for belief in @narrator.in_order(beliefs) {
    source = if @sitting.dinner.premises.get(belief) == diner {
      "your whisper"
    } else if @sitting.dinner.minutes.has_announced(diner, belief) {
      "own discovery"
    } else {
      "hearsay"
    }

    lines.push("  {@narrator.cite(belief)} ({source})")
  }

  lines
}

fn Game.set_dare(edit self, chosen: Diner?, sentence: Sentence?) -> List<Text> {
  diner = chosen else dares.pick_diner(edit @rng)
  dare = Dare { diner, absurdity: @read(sentence else dares.pick_absurdity(edit @rng)) }
  dare.check_winnable(edit @narrator, @sitting.dinner)
  @dare = dare
  [dare.describe(@narrator.lexicon), dare.hint(), @next_pairs()]
}

// Reports whether the dare has been won or spoiled since that many events were in the minutes.
fn Game.judge_dare(edit self, since: Size, was_spoiled: Bool) -> List<Text> {
  dare = @dare else return []
  outcome = dare.outcome(@sitting.dinner, since, was_spoiled) else return []
  if outcome is :won(_) { @highlight = dare.absurdity }
  if outcome is not :spoiled { @dare = none }
  [""] + dare.report(edit @narrator, @sitting.dinner, outcome)
}
