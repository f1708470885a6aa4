// Takes apart the lines that the game prints about four kinds and two individuals, without the
// narrator or the lexicon.
import ./logic { Kind, Statement, Term }
import ./meaning
import ./seating { Diner }
import ./voices { Cue }

// The last two turn out to be one kind if gloop is shown to be a stuff.
pub const subjects = ["ducks", "spies", "gloops", "gloop things"]
const predicates = ["ducks", "spies", "gloops", "gloop"]
const singulars = ["a duck", "a spy", "a gloop", "gloop"]
const individuals = ["Dad", "Aunt May"]

pub fn label(term: Term) -> Text {
  if subjects.get(Int(term)) is some(kind) {
    "({kind})"
  } else {
    individuals[Int(term) - subjects.size]
  }
}

pub fn in_words(statement: Statement) -> Text {
  subject = (subjects[..] + individuals)[Int(statement.subject)]
  predicate = predicates[Int(statement.predicate)]
  is_about_existence = statement.subject == statement.predicate
  match statement.form {
    :none_are if is_about_existence => "there are no {subject}"
    :some_are if is_about_existence => "there are {subject}"
    :all_are => "all {subject} are {predicate}"
    :none_are => "no {subject} are {predicate}"
    :some_are => "some {subject} are {predicate}"
    :some_are_not => "some {subject} are not {predicate}"
    :is_a => "{subject} is {singulars[Int(statement.predicate)]}"
    :is_not_a => "{subject} is not {singulars[Int(statement.predicate)]}"
  }
}

const wordings =
  Map.of(meaning.every_statement(), statement => (in_words(statement).lower_ascii(), statement))

pub data Citation { statement: Statement, number: Int }

// The shape has `_` for statements with their numbers, `#` for numbers alone and `@` for diners.
// One mark stands for a whole list, such as "[1], [2] and [3]".
pub data Line {
  shape: Text = "",
  citations: List<Citation> = [],
  numbers: List<Int> = [],
  diners: List<Diner> = [],
  unspoken: Int = 0,  // how many lesser truths were left out
}

pub fn Line.statements(self) -> List<Statement> { @citations.map(each => each.statement.key()) }

pub fn take_apart(printed: Str) -> Line {
  // A line of a proof has its number first.
  if printed.strip_prefix("  [")?.cut_text("] ") is some((number, some(words)))
      and words.cut('.') is (statement, some(reason)) {
    return take_apart("  {statement} [{number}].{reason}")
  }

  var line = Line {}, rest = printed
  while rest.cut('[') is (before, some(after)) {
    (digits, some(remainder)) = after.cut(']') else panic("a bracket is left open")
    line.add_numbered(before, digits.to_int() else panic("only numbers are in brackets"))
    rest = remainder
  }

  line.shape += rest
  for word in printed.split_in(ascii_set(" ,.:;")) {
    if Diner.all.first_where(diner => diner.title == word) is some(diner) {
      line.diners.push(diner)
      line.shape = line.shape.replace(word, "@")
    }
  }

  if line.shape.cut_text(", besides ") is (before, some(after)) {
    line.unspoken = after.cut(' ').0.to_int() else panic("lesser truths are counted")
    line.shape =
      before + after.trim_prefix(line.unspoken.with_noun("lesser truth", "lesser truths"))
  }

  line.shape = line.shape.replace("_ and yet _", "_")
  for mark in ["_", "#", "@"] {
    line.shape = line.shape.replace("{mark} and {mark}", mark)
    while line.shape.contains("{mark}, {mark}") {
      line.shape = line.shape.replace("{mark}, {mark}", mark)
    }
  }

  line
}

fn Line.add_numbered(edit self, before: Str, number: Int) {
  lower = before.trim_end().lower_ascii()
  for words, statement in wordings {
    if not lower.ends_with(words) { continue }
    @shape += "{before[..lower.size - words.size]}_"
    @citations.push(Citation { statement, number })
    return
  }

  @shape += "{before}#"
  @numbers.push(number)
}

// Whether the line is a speech that has one of the speaker's phrasings for each cue, and no more.
pub fn Line.is_speech(self, cues: [Cue], ending: Str = "") -> Bool {
  [speaker] = @diners else return false
  var speeches: List<Text> = [""]
  for cue in cues {
    speeches =
      speeches.flat_map(start => voices.phrasings(speaker, cue).map(next => "{start} {next}"))
  }

  speeches.any(speech => @shape == "  @: \"{speech.trim_start()}{ending}\"")
}

test "a line is taken apart into its shape and what fills it" {
  line = take_apart(
    "Epicurus: There are spies [2] and no ducks are gloop [7], besides 2 lesser truths. See [1]."
  )
  expect line == Line {
    shape: "@: _. See #.",
    citations: [
      Citation { statement: Statement(:some_are, Kind(1), Kind(1)), number: 2 },
      Citation { statement: Statement(:none_are, Kind(0), Kind(3)), number: 7 },
    ],
    numbers: [1],
    diners: [:epicurus],
    unspoken: 2,
  }
}
