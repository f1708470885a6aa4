// Turns the minutes into dialogue, and numbers the statements so that the player can refer to them.
import ./arguments { Argument }
import ./lexicons { Lexicon }
import ./logic { Mergers, Statement }
import ./minutes { Event, Objection }
import ./prose { capitalized, listed }
import ./seating { Diner, Fork }
import ./sentences { Sentence }
import ./voices { Cue }

// A long speech gets plainer, and a long list is summed up, so that a busy table stays readable.
const flourishes_per_speech = 2
const corollaries_per_line = 8
const statements_per_list = 3

pub type Narrator {
  pub readonly lexicon: Lexicon = Lexicon(),
  wordings: List<Statement> = [],          // in the order of their numbers
  numbering: Map<Statement, Int> = Map(),  // by key
  times_cued: Map<(Diner, Cue), Int> = Map(),
}

pub fn Narrator.new() -> Narrator { Narrator {} }

pub fn Narrator.read(edit self, sentence: Sentence) -> Statement { @lexicon.read(sentence) }

// If two statements become one, either number refers to it, and it's cited by the earlier.
pub fn Narrator.merge(edit self, mergers: Mergers) {
  @wordings = @wordings.map(wording => wording.merged(mergers))
  @numbering.clear()
  for at, wording in @wordings { _ = @numbering.get_or_insert(wording.key(), at + 1) }
}

pub fn Narrator.numbered(self, number: Int) -> Statement? {
  if 1 <= number <= @wordings.size { @wordings[number - 1] } else { none }
}

// A statement gets its number when it's first mentioned, and keeps it all evening.
pub fn Narrator.number(edit self, statement: Statement) -> Int {
  if @numbering.get(statement.key()) is some(number) { return number }
  @wordings.push(statement)
  @numbering[statement.key()] = @wordings.size
  @wordings.size
}

// The statement and its number, in the wording that the table last gave it.
pub fn Narrator.cite(edit self, statement: Statement) -> Text {
  number = @number(statement)
  "{@lexicon.say(@wordings[number - 1])} [{number}]"
}

// Cites the statement in just this wording, now and from now on.
pub fn Narrator.introduce(edit self, statement: Statement) -> Text {
  number = @number(statement)
  @wordings[number - 1] = statement
  @cite(statement)
}

pub fn Narrator.numbers(edit self, statements: [Statement]) -> Text {
  listed(statements.map(statement => @number(statement)).sorted().map(number => "[{number}]"))
}

// The statements' keys, in the order of their numbers.
pub fn Narrator.in_order(edit self, statements: [Statement]) -> List<Statement> {
  statements
    .map(statement => @number(statement))
    .sorted()
    .map(number => @wordings[number - 1].key())
}

pub fn names(diners: [Diner]) -> Text { listed(diners.map(diner => copy diner.title)) }

pub fn sharers(fork: Fork) -> Text { names([fork.opener, fork.replier()]) }

pub fn Narrator.narrate(edit self, events: [Event]) -> List<Text> {
  var lines = List<Text>(), at = 0
  while at < events.size {
    run = first_run(events[at..])
    at += run.size
    match run[0] {
      :shared_fork(fork) => {
        if not lines.is_empty() { lines.push("") }
        is_silent = events.get(at) is none | some(:shared_fork(_))
        ending = if is_silent { ", and find nothing to add" } else { "" }
        lines.push("--E {sharers(fork)} share a fork{ending}.")
      }
      :told(speaker, news) => lines.push(@speech(speaker, :tell, @summary(news)))
      :announced(speaker, _) => lines.append(@oration(speaker, minutes.discoveries(run)))
      :recalled(speaker, _) => {
        old_news = run.filter_map(event => if event is :recalled(_, each) { each } else { none })
        lines.push("  {speaker.title} silently taps an old napkin: {@summary(old_news)}.")
      }
      :objected(objection) => lines.append(@quarrel(objection))
      :joined_quarrel(diner, statement) => {
        sides = "{@cite(statement)} and yet {@cite(statement.denial())}"
        lines.push("  ** {diner.title} joins the quarrel. **")
        lines.push(@speech(diner, :join_quarrel, sides))
      }
      :merged(_) => {}
    }
  }

  lines
}

// The events to narrate together: one diner's announcements or recollections, or any other alone.
fn first_run(events: [Event]) -> [Event] {
  end = events[1..].find_where(event => match (events[0], event) {
    (:announced(first, _), :announced(next, _)) | (:recalled(first, _), :recalled(next, _)) =>
      first != next
    else => true
  })

  events[..1 + (end else events.size - 1)]
}

// The latest news is the furthest from the premises, so that's the part to spell out.
fn Narrator.summary(edit self, news: [Statement]) -> Text {
  shown = listed(news.last_items(statements_per_list).map(statement => @cite(statement)))
  rest = news.size - statements_per_list
  if rest > 0 {
    "{shown}, besides {rest.with_noun("lesser truth", "lesser truths")}"
  } else {
    shown
  }
}

fn Narrator.oration(edit self, speaker: Diner, discoveries: [Argument]) -> List<Text> {
  grand = discoveries.first_items(flourishes_per_speech)
  var lines = grand.map(argument => @flourish(speaker, argument))
  for breath in discoveries[grand.size..].chunks(corollaries_per_line) {
    lines.push(
      @speech(speaker, :add, listed(breath.map(argument => @introduce(argument.conclusion))))
    )
  }

  lines
}

fn Narrator.flourish(edit self, speaker: Diner, argument: Argument) -> Text {
  step = argument.last_step else panic("a discovery is never a premise")
  if step.grounds().size == 1 {
    return @speech(speaker, :find_existence, @introduce(argument.conclusion))
  }

  recital = @phrase(speaker, :recite, listed(step.grounds().map(ground => @cite(ground))))
  quoted(speaker, "{recital} {@phrase(speaker, :conclude, @introduce(argument.conclusion))}")
}

fn Narrator.quarrel(edit self, objection: Objection) -> List<Text> {
  Objection { objector, offender, offense, blame } = objection
  outcry = @phrase(objector, :object, @cite(offense))
  [
    "  ** A quarrel breaks out! **",
    quoted(objector, "{outcry} {capitalized(@cite(offense.denial()))}!"),
    @speech(offender, :retort, @cite(offense)),
    "  ** Bread is thrown. {@verdict(blame)} **",
  ]
}

pub fn Narrator.verdict(edit self, blame: [Statement]) -> Text {
  match blame.size {
    1 => "Premise {@numbers(blame)} can't be true. Retract it."
    2 => "Premises {@numbers(blame)} can't both be true. Retract one."
    else => "Premises {@numbers(blame)} can't all be true. Retract one."
  }
}

// Writes out a proof. `hearers` says whom each premise was whispered to.
pub fn Narrator.demonstrate(
  edit self,
  diner: Diner,
  argument: Argument,
  hearers: Map<Statement, Diner>,
) -> List<Text> {
  var lines: List<Text> = ["{diner.title} writes on the tablecloth:"]
  for line in argument.lines() {
    key = line.conclusion.key()
    number = @number(line.conclusion)
    reason = match line.last_step {
      some(step) => "From {@numbers(step.grounds())}, by {step.rule.title}"
      none => "Whispered to {hearers[key].title}"
    }

    lines.push("  [{number}] {capitalized(@lexicon.say(@wordings[number - 1]))}. ({reason}.)")
  }

  lines + ["  Q.E.D."]
}

fn Narrator.speech(edit self, speaker: Diner, cue: Cue, topic: Str) -> Text {
  quoted(speaker, @phrase(speaker, cue, topic))
}

// Each diner goes through their phrasings in turn.
fn Narrator.phrase(edit self, speaker: Diner, cue: Cue, topic: Str) -> Text {
  phrasings = voices.phrasings(speaker, cue)
  edit times = @times_cued.get_or_insert((speaker, cue), 0)
  phrasing = phrasings[times % phrasings.size]
  times += 1
  phrasing.replace("_", topic)
}

fn quoted(speaker: Diner, words: Str) -> Text { "  {speaker.title}: \"{words}\"" }
