// Plays drawn games, and checks every printed line as a suspicious player would: against the
// record, against what was printed before, and against what the statements mean.
import random
import ./arguments { Argument }
import ./dares { Dare }
import ./dinners { Dinner }
import ./games { Game }
import ./logic { Form, Kind, Statement, forms_about_kinds }
import ./meaning
import ./minutes { Event }
import ./printouts { Citation, Line, in_words }
import ./seating { Diner, Fork }

// Apart from the game, all of this comes from what was typed and printed. Statements are keys.
type Player {
  game: Game,
  numbered: Map<Int, Statement> = Map(),
  hearers: Map<Statement, Diner> = Map(),  // of the premises that stand, oldest first
  heard: List<Set<Statement>> = [Set(), Set(), Set(), Set(), Set()],
  announced: Set<(Diner, Statement)> = Set(),
  news: List<(Diner, Statement)> = [],  // what was announced since the last line was typed
  sharers: List<Diner> = [],
  dare: Dare? = none,
  is_gloop_a_stuff: Bool = false,
  last_move: Recollection? = none,
  unread: Deque<Line> = Deque(),
  unprinted: Deque<Event> = Deque(),
}

// What the player knew just before a move, and a whole copy of the dinner as it was then.
type Recollection {
  move: Text,
  hearers: Map<Statement, Diner>,
  heard: List<Set<Statement>>,
  dinner: Dinner,
  was_gloop_a_stuff: Bool,
}

// Some idle questions make the game number the terms as printouts.tests does.
fn Player.new() -> Player {
  var game = Game(seed: 0)
  for line in [
    "all ducks are spies",
    "all gloops are gloop",
    "Dad is a gloop",
    "Aunt May is a spy",
  ] {
    _ = game.respond("why {line}")
  }

  Player { game }
}

fn Player.enter(edit self, typed: Str) {
  since = @game.sitting.dinner.minutes.events.size
  @news.clear()
  for printed in @game.respond(typed) {
    if not printed.is_empty() { @unread.push_back(printouts.take_apart(printed)) }
  }

  for event in @game.sitting.dinner.minutes.events[since..] { @unprinted.push_back(event) }
}

fn Player.before(self, move: Str) -> Recollection {
  Recollection {
    move,
    hearers: @hearers,
    heard: @heard,
    dinner: @game.sitting.dinner,
    was_gloop_a_stuff: @is_gloop_a_stuff,
  }
}

// A number never changes its statement, and a statement is always cited by its first number.
fn Player.next_line(edit self) -> Line {
  line = @unread.pop_front() else panic("a line is missing")
  for citation in line.citations {
    key = citation.statement.key()
    expect @numbered.get_or_insert(citation.number, key) == key
    expect @number(key) == citation.number
  }

  line
}

fn Player.number(self, key: Statement) -> Int? {
  @numbered.filter_map((number, each) => if each == key { number } else { none }).min()
}

fn Player.is_next(self, opening: Str) -> Bool {
  @unread.first() is some(line) and line.shape.starts_with(opening)
}

fn Player.read(edit self, shape: Str) -> Line {
  line = @next_line()
  expect line.shape == shape
  line
}

fn Player.next_event(edit self) -> Event {
  @unprinted.pop_front() else panic("more was printed than the record has")
}

fn Player.whisper(edit self, hearer: Diner, premise: Statement) {
  key = @restated(premise).key()
  if not @hearers.has(key) { @last_move = @before("whisper") }
  @enter("{hearer.title}: {in_words(premise)}")
  if @hearers.get(key) is some(earlier) {
    line = @read("You have already told @ that _.")
    expect line.diners == [earlier] and line.statements() == [key]
    return
  }

  line = @read("You whisper to @ that _.")
  expect line.diners == [hearer] and line.statements() == [key]
  @read_new_kinds(line.citations[0].statement)
  if @is_next("(To these pedants") { _ = @next_line() }
  @hearers[key] = hearer
  @heard[Int(hearer)].add(key)
}

// The premise is as it was echoed, and isn't yet among those that stand.
fn Player.read_new_kinds(edit self, premise: Statement) {
  var seen = Set.of(@hearers.keys().flat_map(other => [other.subject, other.predicate]))
  var labels = List<Text>()
  for term in [premise.subject, premise.predicate] {
    if seen.add(term) { labels.push(printouts.label(term)) }
  }

  if not labels.is_empty() { _ = @read("New to the table: {labels.join(" and ")}.") }
}

fn Player.pass(edit self) {
  @last_move = @before("pass")
  @enter("pass")
  if @unprinted.is_empty() {
    _ = @read("The forks move on. There is only the sound of chewing.")
  }

  @follow_talk()
  if @game.sitting.dinner.has_no_business() {
    _ = @read("Everything has been said.")
  } else {
    @read_next_pairs()
  }
}

fn Player.read_next_pairs(edit self) {
  expect @read("Next to share forks: @; @.").diners
    == @game.sitting.dinner.round.forks().flat_map(fork => [fork.opener, fork.replier()])
}

// Whether passing the forks for as long as anybody likes would change a premise that a diner has
// heard, a belief or a quarrel.
fn would_talk_matter(before: Dinner) -> Bool {
  var after = before.snapshot()
  while not after.has_no_business() { after.pass_forks() }
  after.quarrels.open != before.quarrels.open
    or Diner.all.any(
      diner => after.mind(diner).premises != before.mind(diner).premises
        or after.mind(diner).beliefs.keys() != before.mind(diner).beliefs.keys()
    )
}

fn Player.dine(edit self) {
  before = @before("dine")
  @enter("dine")
  if not would_talk_matter(before.dinner) {
    _ = @read("Nobody has anything new to say. Whisper a premise.")
    expect @game.sitting.dinner.round == before.dinner.round
    return
  }

  @last_move = before
  discoveries = minutes.discoveries(@unprinted.map(event => copy event))
  @follow_talk()
  _ = @read("Everything has been said.")
  if not @news.is_empty() {
    toast = @read("A toast! It is strictly proved that _.")
    expect @news.any(((_, key)) => toast.statements() == [key])
    expect_finest(toast.statements()[0], discoveries)
  }

  expect @game.sitting.dinner.quarrels.open.is_empty() == meaning.are_consistent(@hearers.keys())
  @read_reminders()
}

// No discovery took more premises, nor as many and is about an individual when the toast isn't.
fn expect_finest(toast: Statement, discoveries: [Argument]) {
  most = discoveries.map(argument => argument.premises().size).max()
  finest = discoveries
    .filter(argument => argument.premises().size == most)
    .map(argument => argument.conclusion.key())
  expect finest.has(toast)
  expect meaning.individuals.has(toast.subject)
    == finest.any(each => meaning.individuals.has(each.subject))
}

// Each line has to use up the next events of the record, until none is left.
fn Player.follow_talk(edit self) {
  while not @unprinted.is_empty() {
    line = @next_line()
    if line.shape.starts_with("--E") {
      @share_fork(line)
    } else if line.shape == "  ** A quarrel breaks out! **" {
      @read_quarrel()
    } else {
      expect line.diners is [speaker] and @sharers.has(speaker)
      @read_remark(line, line.diners[0])
    }
  }
}

fn Player.share_fork(edit self, line: Line) {
  [opener, replier] = line.diners else panic("a fork is shared by two")
  expect @next_event() == :shared_fork(Fork { opener }) and Int(replier) == (Int(opener) + 1) % 5
  is_silent = @unprinted.first() is none | some(:shared_fork(_))
  expect line.shape
    == "--E @ share a fork{if is_silent { ", and find nothing to add" } else { "" }}."

  @sharers = [opener, replier]
  pooled = @heard[Int(opener)].union(@heard[Int(replier)])
  for sharer in [opener, replier] { @heard[Int(sharer)] = pooled }
}

fn Player.read_remark(edit self, line: Line, speaker: Diner) {
  said = line.statements()
  for statement in said {
    expect meaning.entail(@heard[Int(speaker)].keys(), statement)
  }

  if line.is_speech([:tell]) {
    expect @next_event() is :told(teller, news) and teller == speaker and sums_up(line, news)
  } else if line.is_speech([:recite, :conclude]) {
    [first, second, conclusion] = said else panic("a syllogism has three statements")
    expect Set.of(@note_discovery(speaker, conclusion)) == Set.of([first, second])
  } else if line.is_speech([:find_existence]) {
    expect said is [conclusion] and @note_discovery(speaker, conclusion).size == 1
  } else if line.is_speech([:add]) {
    for conclusion in said { _ = @note_discovery(speaker, conclusion) }
  } else if line.shape == "  @ silently taps an old napkin: _." {
    recalled = List.filled_by(said.size + line.unspoken, _ => @note_recollection(speaker))
    expect sums_up(line, recalled)
  } else {
    expect line.shape == "  ** @ joins the quarrel. **"
    cry = @next_line()
    expect cry.is_speech([:join_quarrel]) and cry.diners == [speaker]
    expect @next_event() is :joined_quarrel(joiner, cause)
      and joiner == speaker
      and cry.statements() == [cause.key(), cause.denial().key()]
  }
}

// Whether the line spells out the last of the statements, and counts the others.
fn sums_up(line: Line, statements: [Statement]) -> Bool {
  line.unspoken < statements.size
    and line.statements() == statements[line.unspoken..].map(statement => statement.key())
}

// Returns the grounds that the record gives.
fn Player.note_discovery(edit self, speaker: Diner, key: Statement) -> List<Statement> {
  :announced(announcer, argument) = @next_event() else panic("the record has no such announcement")
  expect announcer == speaker and argument.conclusion.key() == key
  expect @announced.add((speaker, key))
  @news.push((speaker, key))
  step = argument.last_step else panic("a premise was announced")
  step.grounds().map(ground => ground.key())
}

fn Player.note_recollection(edit self, diner: Diner) -> Statement {
  :recalled(recaller, statement) = @next_event() else panic("the record has no such recollection")
  expect recaller == diner and @announced.has((diner, statement.key()))
  statement
}

fn Player.read_quarrel(edit self) {
  :objected(objection) = @next_event() else panic("the record has no such quarrel")
  expect Set.of([objection.objector, objection.offender]) == Set.of(@sharers)
  outcry = @next_line()
  expect outcry.is_speech([:object], ending: " _!") and outcry.diners == [objection.objector]
  expect outcry.statements() == [objection.offense.key(), objection.offense.denial().key()]
  retort = @next_line()
  expect retort.is_speech([:retort]) and retort.diners == [objection.offender]
  expect retort.statements() == [objection.offense.key()]
  expect @read_verdict("  ** Bread is thrown. ", " **") == Set.of(objection.blame)
}

fn Player.read_reminders(edit self) {
  for quarrel in copy @game.sitting.dinner.quarrels.open {
    expect @read_verdict("A quarrel rages on. ", "") == quarrel.cause.blame
  }
}

// Returns the premises that are blamed.
fn Player.read_verdict(edit self, opening: Str, ending: Str) -> Set<Statement> {
  line = @next_line()
  verdict = match line.numbers.size {
    1 => "Premise # can't be true. Retract it."
    2 => "Premises # can't both be true. Retract one."
    else => "Premises # can't all be true. Retract one."
  }

  expect line.shape == "{opening}{verdict}{ending}"
  blame = line.numbers.map(number => copy @numbered[number])
  expect blame.all(premise => @hearers.has(premise)) and not meaning.are_consistent(blame)
  Set.of(blame)
}

fn Player.refer_to(self, key: Statement, by_number: Bool) -> Text {
  if by_number and @number(key) is some(number) { "{number}" } else { in_words(key.reworded()) }
}

fn Player.ask_why(edit self, asked: Diner?, key: Statement, by_number: Bool) {
  @enter("why {asked?.title else ""} {@refer_to(key, by_number)}")
  believers = @game.sitting.dinner.believers(key).filter(diner => asked is none or asked == diner)
  if believers.is_empty() {
    expect not @unread.any(
      line => line.shape.contains("tablecloth") or line.shape.contains("Q.E.D.")
    )
    is_open = not key.is_truism()
      and [key, key.denial()].all(side => @game.sitting.dinner.believers(side).is_empty())
    expect @unread.any(line => line.shape.ends_with("Try: dine"))
      == (is_open and would_talk_matter(@game.sitting.dinner))
    @unread.clear()
    return
  }

  expect @read("@ writes on the tablecloth:").diners is [prover]
    and believers.has(prover)
    and @read_proof(prover) == key
}

// Returns what was proved. Every other line has to be needed.
fn Player.read_proof(edit self, prover: Diner) -> Statement {
  var shown = Map<Int, Statement>(), unused = Set<Statement>()
  while not @is_next("  Q.E.D.") {
    line = @next_line()
    [Citation { statement, number }] = line.citations else panic("a line has one statement")
    key = statement.key()
    if line.shape == "  _. (Whispered to @.)" {
      expect line.diners == [@hearers[key]] and @heard[Int(prover)].has(key)
    } else {
      expect line.numbers.all(above => shown.has(above))
      grounds = line.numbers.map(above => copy shown[above])
      rules = meaning.rules_that_give(statement, grounds)
      expect rules.any(rule => line.shape == "  _. (From #, by {rule}.)")
      unused.retain(each => not grounds.has(each))
    }

    expect shown.put(number, key) is none
    unused.add(key)
  }

  _ = @read("  Q.E.D.")
  [proved] = unused.keys() else panic("the proof has a line that it doesn't need")
  proved
}

fn Player.retract(edit self, premise: Statement, by_number: Bool) {
  before = copy @game.sitting.dinner
  if @hearers.has(premise) { @last_move = @before("retraction") }
  @enter("retract {@refer_to(premise, by_number)}")
  if not @hearers.has(premise) {
    refusal = @next_line()
    if before.believers(premise).is_empty() {
      expect refusal.shape.starts_with("There's no premise that")
    } else {
      expect refusal.shape
        == "That's a conclusion, and only a premise can be retracted. It rests on #."
      grounds = refusal.numbers.map(number => copy @numbered[number])
      expect grounds.all(ground => @hearers.has(ground)) and meaning.entail(grounds, premise)
    }

    return
  }

  @hearers.retain((key, _) => key != premise)
  for edit heard in @heard { heard.swap_remove(premise) }
  expect @read("You tap your glass, and take back the premise that _.").statements() == [premise]
  @read_fates(before, premise)
  for quarrel in before.quarrels.open {
    cause = quarrel.cause.statement
    if @game.sitting.dinner.quarrels.open.any(other => other.cause.statement == cause) { continue }
    expect @read("  The quarrel over whether _ ends. Everyone claims to have won.").statements()
      == [cause]
  }

  @read_reminders()
}

// Each belief that anybody lost, or had proved from the premise, gets one line, and no other does.
fn Player.read_fates(edit self, before: Dinner, premise: Statement) {
  var fates = Map<Statement, Line>()
  while @is_next("  Cleared") or @is_next("  Saved") {
    line = @next_line()
    expect fates.put(line.statements()[0], line) is none
  }

  expect fates.values().map(line => line.citations[0].number).is_sorted()
  for key in meaning.every_statement().filter(each => each == each.key()) {
    believed = before.believers(key)
    believers = @game.sitting.dinner.believers(key)
    was_shaken = believed.any(diner => before.mind(diner).beliefs[key].premises().has(premise))
    if believed.is_empty() or (believers.is_empty() and key == premise) {
      expect not fates.has(key)
    } else if believers.is_empty() {
      expect fates.get(key)?.shape == "  Cleared away: _."
    } else if believers != believed {
      expect fates.get(key)?.shape == "  Saved by another proof, but only for @: _."
      expect fates[key].diners == believers
    } else if was_shaken {
      expect fates.get(key)?.shape == "  Saved by another proof: _."
    } else {
      expect not fates.has(key)
    }
  }

  // What's said to be saved can be shown, and what's cleared away can't.
  rest = replace(edit @unread, Deque())
  for key in fates.keys() { @ask_why(none, key, by_number: true) }
  @unread = rest
}

// The numbers, the dare and what has been announced are left as they are, so later lines check that
// the game has kept them too.
fn Player.undo(edit self) {
  @enter("undo")
  last = @last_move.take() else {
    _ = @read("There's nothing to undo.")
    return
  }

  _ = @read("Your last {last.move} is undone.")
  @read_next_pairs()
  @hearers = last.hearers
  @heard = last.heard
  @restate_premises()

  dinner = @game.sitting.dinner
  expect dinner.premises == @hearers and dinner.round == last.dinner.round
  expect @quarrelers(dinner) == @quarrelers(last.dinner)
  for diner in Diner.all {
    mind = dinner.mind(diner)
    earlier = last.dinner.mind(diner)
    expect mind.premises == @heard[Int(diner)]
    if last.was_gloop_a_stuff == @is_gloop_a_stuff {
      expect mind.beliefs.keys() == earlier.beliefs.keys()
      expect mind.is_settled() == earlier.is_settled()
    } else {
      beliefs = Set.of(earlier.beliefs.map((key, _) => @restated(key).key()))
      expect beliefs.all(key => mind.believes(key) or key.is_truism())
      expect mind.beliefs.all((key, _) => beliefs.has(key))
    }
  }
}

// Who is quarreling over what.
fn Player.quarrelers(self, dinner: Dinner) -> Set<(Diner, Statement)> {
  Set.of(
    dinner.quarrels.open.flat_map(
      quarrel => quarrel.diners.map(diner => (diner, @restated(quarrel.cause.statement).key()))
    )
  )
}

fn Player.ask(edit self, diner: Diner) {
  @enter("ask {diner.title}")
  beliefs = copy @game.sitting.dinner.mind(diner).beliefs
  opening = if beliefs.is_empty() {
    "@ believes nothing, and is rather proud of it."
  } else {
    "@ believes that:"
  }

  expect @read(opening).diners == [diner]
  var listed = Set<Statement>()
  for _ in 0..beliefs.size {
    line = @next_line()
    key = line.statements()[0]
    expect beliefs.has(key) and listed.add(key)
    expect (line.shape == "  _ (your whisper)") == (@hearers.get(key) == diner)
    if @hearers.get(key) == diner { continue }
    expect line.shape
      == if @announced.has((diner, key)) { "  _ (own discovery)" } else { "  _ (hearsay)" }
  }
}

fn Player.set_dare(edit self, diner: Diner, key: Statement) {
  @enter("dare {diner.title}: {in_words(key)}")
  is_possible = not key.is_truism()
    and not @announced.has((diner, key))
    and not @game.sitting.dinner.mind(diner).believes(key)
  expect @is_next("Your dare: make @ announce that") == is_possible
  if is_possible { @dare = Dare { diner, absurdity: key } }
  @unread.clear()
}

// A dare is won by the move in which its diner is heard to announce the absurdity, and by no other.
fn Player.read_dare_outcome(edit self) {
  Dare { diner, absurdity } = @dare else return
  if not @news.has((diner, absurdity)) {
    if absurdity.is_truism() or @announced.has((diner, absurdity)) {
      expect @next_line().shape.starts_with("The dare is off.")
      @dare = none
    } else if @is_next("Alas!") {
      expect @next_line().statements() == [absurdity]
      expect @game.sitting.dinner.mind(diner).believes(absurdity)
    }

    return
  }

  @dare = none
  line = @read("DARE WON! @ has announced that _.")
  expect line.diners == [diner] and line.statements() == [absurdity]
  premises = @game.sitting.dinner.mind(diner).beliefs[absurdity].premises()
  helpers = Set.of(premises.map(premise => @hearers[premise]))
  forks = ["a tin fork", "a bronze fork", "a silver fork", "THE GOLDEN FORK"]
  prize = if helpers.has(diner) { "a wooden spoon" } else { forks[helpers.size - 1] }
  expect @next_line().shape.starts_with("You receive {prize},")
}

// From now on, whatever was said about gloop things is about gloops.
fn Player.show_stuff(edit self) {
  @enter("dare all gloop is gloop")
  _ = @read("That is too obvious even for a philosopher.")
  if @is_gloop_a_stuff { return }

  expect @next_event() is :merged(_)
  @is_gloop_a_stuff = true
  @numbered = Map.of_pairs(@numbered.map((number, key) => (number, @restated(key).key())))
  @announced = Set.of(@announced.map(((diner, key)) => (diner, @restated(key).key())))
  @dare = @dare.map(dare => Dare { ..dare, absurdity: @restated(dare.absurdity).key() })
  @restate_premises()
}

fn Player.restate_premises(edit self) {
  @heard = @heard.map(heard => Set.of(heard.map(key => @restated(key).key())))
  for key, hearer in replace(edit @hearers, Map()) {
    merged = @restated(key).key()
    _ = @hearers.get_or_insert(merged, hearer)
  }
}

fn Player.restated(self, statement: Statement) -> Statement {
  if not @is_gloop_a_stuff { return statement }
  terms = [statement.subject, statement.predicate].map(term => if term == Kind(3) {
    Kind(2)
  } else {
    term
  })

  Statement(statement.form, terms[0], terms[1])
}

type SmallKind = Int where 0 <= it < meaning.kind_count

type Move =
  | whisper(Diner, Form, SmallKind, SmallKind)
  | pass
  | dine
  | why(Diner?, u8, Bool)
  | retract(u8, Bool)
  | ask(Diner)
  | dare(Diner, u8)
  | show_stuff
  | undo

// Mostly a statement that has been mentioned.
fn Player.pick(self, choice: u8) -> Statement {
  statements = if choice >= 224 or @numbered.is_empty() {
    meaning.every_statement()
  } else {
    @numbered.values()
  }

  @restated(statements[Int(choice) % statements.size]).key()
}

// Mostly a premise that stands.
fn Player.pick_premise(self, choice: u8) -> Statement {
  if choice >= 200 or @hearers.is_empty() { return @pick(choice) }
  @hearers.key_at(Int(choice) % @hearers.size)
}

fn play(moves: [Move]) {
  var player = Player()
  for move in moves {
    match move {
      :whisper(hearer, form, subject, predicate) =>
        player.whisper(hearer, meaning.numbered(form, subject, predicate))
      :pass => player.pass()
      :dine => player.dine()
      :dare(diner, choice) => player.set_dare(diner, player.pick(choice))
      :ask(diner) => player.ask(diner)
      :show_stuff => player.show_stuff()
      :undo => player.undo()
      :retract(choice, by_number) => player.retract(player.pick_premise(choice), by_number)
      :why(asked, choice, by_number) => player.ask_why(asked, player.pick(choice), by_number)
    }

    player.read_dare_outcome()

    // Nothing more was printed, and nothing was recorded in silence.
    expect player.unread.is_empty() and player.unprinted.is_empty()
  }

  for key in player.game.sitting.dinner.mind(:aristotle).beliefs.keys() {
    player.ask_why(:aristotle, key, by_number: true)
  }
}

test "all that's printed is true to the record" (moves: List<Move>) { play(moves) }

fn draw_move(edit rng: random.Rng, forms: [Form]) -> Move {
  diner = Diner.all[rng.below(5)]
  form = forms[rng.below(forms.size)]
  subject = rng.below(meaning.kind_count)
  predicate = rng.below(meaning.kind_count)
  choice = u8(rng.below(256))
  by_number = rng.below(2) == 0
  match rng.below(26) {
    0..=6 => :whisper(diner, form, subject, predicate)
    7..=10 => :pass
    11..=12 => :why(diner, choice, by_number)
    13..=14 => :why(none, choice, by_number)
    15..=19 => :retract(choice, by_number)
    20 => :ask(diner)
    21..=23 => :dare(diner, choice)
    else => :dine
  }
}

test "what's printed is true to the record in long games with many premises" {
  var rng = random.new(each(0..200))
  play(List.filled_by(60, _ => draw_move(edit rng, forms_about_kinds)))
}

test "what's printed is true to the record when two kinds merge in a long game" {
  var rng = random.new(each(0..200))
  var moves = List.filled_by(60, _ => draw_move(edit rng, forms_about_kinds))
  moves.insert(rng.below(moves.size), :show_stuff)
  play(moves)
}

test "what's printed of individuals is true to the record, whether or not two kinds merge" {
  var rng = random.new(each(0..200)), moves = List.filled_by(60, _ => draw_move(edit rng, Form.all))
  if rng.below(2) == 0 { moves.insert(rng.below(moves.size), :show_stuff) }
  play(moves)
}

test "what's printed is true to the record when moves are undone, even across a merger" {
  var rng = random.new(each(0..200)), moves = List.filled_by(60, _ => draw_move(edit rng, Form.all))
  for _ in 0..12 { moves.insert(rng.below(moves.size), :undo) }

  // The merger comes just before an undo, or a move or two before.
  undoings = List.filled_by(moves.size, at => Int(at)).filter(at => moves[at] == :undo)
  moves.insert(max(undoings[rng.below(undoings.size)] - rng.below(3), 0), :show_stuff)
  play(moves)
}
