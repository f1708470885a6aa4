// An evening's play. It takes each line that the player types, and returns the lines to print.
import random
import ./commands { Command, Missing, Reference, ReservedWord, Stranger, Unreadable }
import ./dares { Dare }
import ./dinners { Dinner }
import ./explanations
import ./grammar
import ./logic { Statement }
import ./menus { menus }
import ./minds
import ./narrators { Narrator, names, sharers }
import ./prose { listed }
import ./puzzlements { Puzzlement }
import ./refusals { Refusal }
import ./seating { Diner }
import ./sentences { Sentence }

pub const welcome = """
  THEREFORE, PASS THE FORK

  Aristotle, Beauvoir, Confucius, Descartes and Epicurus sit at a round table.
  They believe whatever you whisper, and they reason without mercy, but only
  with a neighbor, and only while the two of them share a fork.

  Type help for the commands, menu for some ready-made premises, or try this:
    Aristotle: all ducks are bishops
    Confucius: no bishops can swim
    dine
  """

pub type Game {
  pub readonly dinner: Dinner = Dinner(),
  narrator: Narrator = Narrator(),
  next_hearer: Diner = :aristotle,
  next_menu: Size = 0,
  highlight: Statement? = none,  // what "why" by itself asks about
  dare: Dare? = none,
  last_move: LastMove? = none,  // what "undo" takes back
  rng: random.Rng,
  pub readonly is_over: Bool = false,
}
  // After a whisper, the snapshot lacks that and nothing else.
  claim if @last_move is some(last) { lacks_just_its_whisper(last, @dinner) }

type Move = whisper | retraction | pass | dine | menu

// A move, and how things stood before it.
type LastMove {
  move: Move,
  dinner: Dinner,
  next_hearer: Diner,
  next_menu: Size,
  has_missed_a_merger: Bool = false,
  whisper: (Diner, Statement)? = none,  // the move, if it was a whisper
}

spec fn lacks_just_its_whisper(last: LastMove, now: Dinner) -> Bool {
  (hearer, premise) = last.whisper else return true
  last.has_missed_a_merger or dinners.is_one_whisper_on(last.dinner, now, hearer, premise)
}

// Whether the game is ready to undo that move, and go back to how the earlier game stood.
spec fn can_go_back(game: Game, move: Move, earlier: Game) -> Bool {
  game.last_move is some(last)
    and last.move == move
    and not last.has_missed_a_merger
    and dinners.stand_alike(last.dinner, earlier.dinner)
    and last.next_hearer == earlier.next_hearer
    and last.next_menu == earlier.next_menu
}

// Whether "undo" would still take back the same move, to the same place.
spec fn keeps_last_move(game: Game, earlier: Game) -> Bool {
  last = game.last_move else return earlier.last_move is none
  earlier.last_move is some(same)
    and last.move == same.move
    and identical(last.dinner, same.dinner)
    and last.next_hearer == same.next_hearer
    and last.next_menu == same.next_menu
    and (last.has_missed_a_merger == same.has_missed_a_merger or has_more_minutes(game, earlier))
}

// Whether the minutes have grown. Unless forks were shared, that means that kinds have merged.
spec fn has_more_minutes(game: Game, earlier: Game) -> Bool {
  game.dinner.minutes.events.size > earlier.dinner.minutes.events.size
}

pub fn Game.new(seed: Int) -> Game { Game { rng: random.new(seed) } }

pub fn Game.respond(edit self, line: [u8]) -> List<Text> {
  since = @dinner.minutes.events.size
  was_spoiled = @dare is some(dare) and dare.is_spoiled(@dinner)
  answer = @obey(commands.parse(line)) catch e {
    reason: Text = match e {
      Refusal(refusal) => refusal.reason
      Puzzlement(puzzlement) => puzzlement.advice
      Stranger(stranger) => "{stranger.name} wasn't invited. The diners are {names(Diner.all)}."
      ReservedWord(reserved) => "A name can't begin with \"{reserved.word}\", which would be taken for a command or a diner. Try putting a title first."
      Missing(:diner) => "Say which diner. They are {names(Diner.all)}."
      Missing(:premise) => "Say which premise, by its number or in words."
      Unreadable(_) => "Nobody at the table can pronounce that. Please use plain text."
    }

    [reason]
  }

  answer + @judge_dare(since, was_spoiled)
}

fn Game.obey(edit self, command: Command) -> List<Text> {
  claim if succeeds {
    match command {
      :whisper(_, _) => has_more_minutes(self, old self) or can_go_back(self, :whisper, old self)
      :retract(_) => has_more_minutes(self, old self) or can_go_back(self, :retraction, old self)
      :pass => can_go_back(self, :pass, old self)
      :dine if not (old @dinner).would_only_move_forks() => can_go_back(self, :dine, old self)
      :menu => has_more_minutes(self, old self) or can_go_back(self, :menu, old self)
      :undo => @last_move is none
      else => keeps_last_move(self, old self)
    }
  } else {
    keeps_last_move(self, old self)
  }

  match command {
    :whisper(hearer, sentence) => @whisper(hearer else @next_hearer, sentence)
    :pass => @pass()
    :dine => @dine()
    :why(diner, reference) => @why(diner, reference)
    :retract(reference) => @retract(reference)
    :survey => @survey()
    :ask(diner) => @ask(diner)
    :dare(diner, sentence) => @set_dare(diner, sentence)
    :menu => @serve_menu()
    :undo => @undo()
    :help => commands.help.lines().map(line => copy line)
    :quit => {
      @is_over = true
      ["All dinners end. This was a dinner. Therefore, good night."]
    }
  }
}

// The sentence may show that two kinds are one stuff, and then all that was said of them is merged.
fn Game.read(edit self, sentence: Sentence) -> Statement {
  claim keeps_last_move(self, old self)
  claim has_more_minutes(self, old self) or identical(@dinner, old @dinner)

  merged = @narrator.lexicon.mergers.size
  statement = @narrator.read(sentence)
  if @narrator.lexicon.mergers.size == merged { return statement }

  mergers = copy @narrator.lexicon.mergers
  @narrator.merge(mergers)
  @dinner.merge(mergers)
  @highlight = @highlight.map(highlight => highlight.merged(mergers))
  if edit @dare is some(dare) { dare.absurdity = dare.absurdity.merged(mergers) }
  if edit @last_move is some(last) { last.has_missed_a_merger = true }
  statement
}

// This comes just before the move, once it's sure that it won't be refused.
fn Game.begin_move(edit self, move: Move) {
  claim can_go_back(self, move, old self) and @last_move?.whisper is none

  dinner = catch_up(@last_move.take()) else @dinner.snapshot()
  @last_move = LastMove { move, dinner, next_hearer: @next_hearer, next_menu: @next_menu }
}

// Copying every belief takes far longer than a whisper does. So if one whisper is all that the last
// snapshot lacks, it's repeated there.
fn catch_up(take last_move: LastMove?) -> Dinner? {
  var last = try last_move
  (hearer, premise) = try last.whisper
  if last.has_missed_a_merger { return none }
  last.dinner.whisper(hearer, premise) catch _ { panic("it was whispered to just such a dinner") }
  take last.dinner
}

// The dare, the statements' numbers and the stuffs aren't part of a move, so they stay as they are.
fn Game.undo(edit self) -> List<Text> {
  claim fails == (old @last_move is none) and @last_move is none
  claim if old @last_move is some(last) and not last.has_missed_a_merger {
    dinners.stand_alike(@dinner, last.dinner)
  }

  claim if old @last_move is some(last) and last.has_missed_a_merger {
    every diner: Diner {
      before = last.dinner.mind(diner)
      minds.are_merged(before.premises, @dinner.mind(diner).premises, @narrator.lexicon.mergers)
        and minds.keeps_beliefs(before, @dinner.mind(diner), @narrator.lexicon.mergers)
    }
  }

  claim if old @last_move is some(last) {
    @next_hearer == last.next_hearer and @next_menu == last.next_menu
  }

  // Nothing is unsaid, and no dare is lost or offered again.
  claim identical(@dinner.minutes, old @dinner.minutes) and @dare == old @dare

  var last = @last_move.take() else fail Refusal { reason: "There's nothing to undo." }
  if last.has_missed_a_merger { last.dinner.merge(@narrator.lexicon.mergers) }
  @dinner.restore(take last.dinner)
  @next_hearer = last.next_hearer
  @next_menu = last.next_menu
  ["Your last {last.move.name} is undone.", @next_pairs()]
}

fn Game.whisper(
  edit self,
  hearer: Diner,
  sentence: Sentence,
  is_from_menu: Bool = false,
) -> List<Text> {
  claim if fails or is_from_menu {
    keeps_last_move(self, old self)
  } else {
    has_more_minutes(self, old self) or can_go_back(self, :whisper, old self)
  }

  premise = @read(sentence)
  @deliver(hearer, premise, is_from_menu) catch earlier {
    fail Refusal {
      reason: "You have already told {earlier.hearer.title} that {@narrator.cite(premise)}.",
    }
  }

  @next_hearer = hearer.next()
  var lines: List<Text> = ["You whisper to {hearer.title} that {@narrator.introduce(premise)}."]
  if not is_from_menu { lines.append(@introductions(premise)) }
  lines + @lookalike_warnings(premise)
}

// A whisper is a move of its own, unless it's part of a menu.
fn Game.deliver(edit self, hearer: Diner, premise: Statement, is_from_menu: Bool) {
  claim if fails or is_from_menu {
    keeps_last_move(self, old self)
  } else {
    can_go_back(self, :whisper, old self)
  }

  if not is_from_menu and not @dinner.premises.has(premise.key()) { @begin_move(:whisper) }
  @dinner.whisper(hearer, premise)
  if edit @last_move is some(last) {
    last.whisper = if is_from_menu { none } else { (hearer, premise) }
  }
}

// Shows how the sentence was split, and gives away a slip that has made a kind of its own.
fn Game.introductions(self, premise: Statement) -> List<Text> {
  labels = @dinner.new_terms(premise).map(term => @narrator.lexicon.label(term))
  if labels.is_empty() { [] } else { ["New to the table: {listed(labels)}."] }
}

fn Game.lookalike_warnings(self, premise: Statement) -> List<Text> {
  lexicon = @narrator.lexicon
  for kind in [premise.subject, premise.predicate] {
    other = lexicon.lookalike(kind) else continue
    if @dinner.premises.any((standing, _) => standing.mentions(other)) {
      return [
        "(To these pedants, \"{lexicon.name(kind)}\" and \"{lexicon.name(other)}\" are different kinds.)",
      ]
    }
  }

  []
}

fn Game.serve_menu(edit self) -> List<Text> {
  claim has_more_minutes(self, old self) or can_go_back(self, :menu, old self)

  @begin_move(:menu)
  var lines = List<Text>()
  for seat, text in menus[@next_menu] {
    sentence = grammar.parse(text) catch _ { panic("the menus are in plain English") }
    lines.append(@whisper(Diner.all[seat], sentence, is_from_menu: true) catch refusal {
      [refusal.reason]
    })
  }

  @next_menu = (@next_menu + 1) % menus.size
  lines + ["Press Enter to pass the forks once, or type dine to hear it all."]
}

fn Game.pass(edit self) -> List<Text> {
  claim can_go_back(self, :pass, old self)

  @begin_move(:pass)
  since = @dinner.minutes.events.size
  @dinner.pass_forks()
  events = @dinner.minutes.events[since..]
  @highlight = explanations.finest_discovery(events) else @highlight
  var lines = @narrator.narrate(events)
  lines.push(
    if lines.is_empty() { "The forks move on. There is only the sound of chewing." } else { "" }
  )
  lines.push(if @dinner.has_no_business() { "Everything has been said." } else { @next_pairs() })
  lines
}

fn Game.next_pairs(self) -> Text {
  [first, second] = @dinner.round.forks()
  "Next to share forks: {sharers(first)}; {sharers(second)}."
}

fn Game.dine(edit self) -> List<Text> {
  claim if (old @dinner).would_only_move_forks() {
    identical(self, old self)
  } else {
    can_go_back(self, :dine, old self)
  }

  if @dinner.would_only_move_forks() {
    return ["Nobody has anything new to say. Whisper a premise."]
  }

  @begin_move(:dine)
  since = @dinner.minutes.events.size
  while not @dinner.has_no_business() { @dinner.pass_forks() }
  events = @dinner.minutes.events[since..]
  var lines = @narrator.narrate(events)
  lines.append(["", "Everything has been said."])

  if explanations.finest_discovery(events) is some(finest) {
    @highlight = finest
    lines.push("A toast! It is strictly proved that {@narrator.cite(finest)}.")
  }

  lines + @quarrel_reminders()
}

fn Game.quarrel_reminders(edit self) -> List<Text> {
  @dinner.quarrels.open.map(
    quarrel => "A quarrel rages on. {@narrator.verdict(quarrel.cause.blame.keys())}"
  )
}

fn Game.look_up(edit self, reference: Reference) -> Statement {
  match reference {
    :number(number) => @narrator.numbered(number)
      else fail Refusal { reason: "No statement has the number {number}." }
    :sentence(sentence) => @read(sentence)
  }
}

fn Game.why(edit self, asked: Diner?, reference: Reference?) -> List<Text> {
  statement = if reference is some(given) {
    @look_up(given)
  } else {
    explanations.recent_discovery(@dinner, @narrator.lexicon.mergers, asked, @highlight)
  }

  explanations.why(edit @narrator, @dinner, asked, statement)
}

fn Game.retract(edit self, reference: Reference) -> List<Text> {
  claim if fails {
    keeps_last_move(self, old self)
  } else {
    has_more_minutes(self, old self) or can_go_back(self, :retraction, old self)
  }

  premise = @look_up(reference)
  if @dinner.premises.has(premise.key()) { @begin_move(:retraction) }
  shaken = @dinner.beliefs_resting_on(premise)
  retraction = @dinner.retract(premise) catch _ {
    fail Refusal { reason: explanations.why_not_a_premise(edit @narrator, @dinner, premise) }
  }

  var lines: List<Text> = [
    "You tap your glass, and take back the premise that {@narrator.cite(premise)}.",
  ]
  for belief in @narrator.in_order(shaken) {
    believers = @dinner.believers(belief)
    if believers.is_empty() {
      if belief != premise.key() { lines.push("  Cleared away: {@narrator.cite(belief)}.") }
    } else {
      extent = if retraction.losses.has(belief) { ", but only for {names(believers)}" } else { "" }
      lines.push("  Saved by another proof{extent}: {@narrator.cite(belief)}.")
    }
  }

  for quarrel in retraction.ended_quarrels {
    lines.push(
      "  The quarrel over whether {@narrator.cite(quarrel.cause.statement)} ends. Everyone claims to have won."
    )
  }

  lines + @quarrel_reminders()
}

fn Game.survey(edit self) -> List<Text> {
  var lines: List<Text> = [
    "Around the table, with a fork between each two and the last beside the first:",
  ]
  for diner in Diner.all {
    lines.push(
      "  {diner.title} believes {@dinner.mind(diner).beliefs.size.with_noun("thing", "things")}."
    )
    for premise, hearer in @dinner.premises {
      if hearer == diner {
        lines.push("    You whispered that {@narrator.cite(premise)}.")
      }
    }
  }

  lines.append(@quarrel_reminders())
  if @dare is some(dare) { lines.push(dare.describe(@narrator.lexicon)) }
  lines + [@next_pairs()]
}

fn Game.ask(edit self, diner: Diner) -> List<Text> {
  beliefs = @dinner.mind(diner).beliefs.keys()
  if beliefs.is_empty() {
    return ["{diner.title} believes nothing, and is rather proud of it."]
  }

  var lines: List<Text> = ["{diner.title} believes that:"]
  for belief in @narrator.in_order(beliefs) {
    source = if @dinner.premises.get(belief) == diner {
      "your whisper"
    } else if @dinner.minutes.has_announced(diner, belief) {
      "own discovery"
    } else {
      "hearsay"
    }

    lines.push("  {@narrator.cite(belief)} ({source})")
  }

  lines
}

fn Game.set_dare(edit self, chosen: Diner?, sentence: Sentence?) -> List<Text> {
  diner = chosen else dares.pick_diner(edit @rng)
  dare = Dare { diner, absurdity: @read(sentence else dares.pick_absurdity(edit @rng)) }
  dare.check_winnable(edit @narrator, @dinner)
  @dare = dare
  [dare.describe(@narrator.lexicon), dare.hint(), @next_pairs()]
}

// Reports whether the dare has been won or spoiled since that many events were in the minutes.
fn Game.judge_dare(edit self, since: Size, was_spoiled: Bool) -> List<Text> {
  dare = @dare else return []
  outcome = dare.outcome(@dinner, since, was_spoiled) else return []
  if outcome is :won(_) { @highlight = dare.absurdity }
  if outcome is not :spoiled { @dare = none }
  [""] + dare.report(edit @narrator, @dinner, outcome)
}
