// Refuses a line with two statements, such as "all ducks quack and no cats swim", which would be
// taken for a statement about one deed. Each check cuts the words where another statement could
// begin, and asks the readers about the pieces. That's why this module and they import each other.
import ./individuals
import ./parentheses
import ./phrases
import ./plain_statements
import ./proper_names
import ./prose
import ./punctuation
import ./puzzlements { Puzzlement }
import ./quantities
import ./typing
import ./verbs
import ./word_classes

// The words are a whole line that doesn't begin with a name.
pub fn check_line(words: [Text]) {
  parts = cut_before_quantities(words)
  are_two_about_kinds = parts.size > 1 and parts.count(part => is_about_kinds(part)) > 1
  if are_two_about_kinds or joins_an_individual(parts) { fail Puzzlement.two_statements }
}

// The words are what's said of somebody, as in "is tall and Mum is short". The first statement is
// already known to be there, so any later one is too many.
pub fn check_after_a_name(said: [Text]) {
  if cut_before_quantities(said)[1..].any(part => is_about_kinds(part)) {
    fail Puzzlement.two_statements
  }

  check_for_later_names(said)
}

// Looks only for a second statement that's about somebody.
pub fn check_for_later_names(said: [Text]) {
  if not later_names(said).is_empty() { fail Puzzlement.two_statements }
}

// Whether the text has two whole statements, and at least one is about an individual.
pub fn is_two_with_an_individual(text: Str) -> Bool {
  joins_an_individual(cut_before_quantities(typing.words_of(text)))
}

fn joins_an_individual(parts: [List<Text>]) -> Bool {
  pieces = parts.flat_map(part => cut_before_names(part))
  if pieces.size == 1 { return false }
  lines = pieces.filter_map(piece => as_a_line(piece))
  lines.any(words => is_about_an_individual(words))
    and lines.count(words => could_stand_alone(words)) > 1
}

// This is the quick test, for parts that were cut before "all", "there" and the like. Such words
// are good evidence by themselves, so a part is read just as it is, even with an "and" on its end.
fn is_about_kinds(part: [Text]) -> Bool {
  _ = plain_statements.parse(part) catch puzzlement { return puzzlement.is_about_a_statement() }
  true
}

fn is_about_an_individual(line: [Text]) -> Bool {
  sentence = individuals.parse(line) catch puzzlement { return puzzlement.is_about_a_statement() }

  sentence is not none
}

// This is the careful test, for a line that may have been cut before a name. A name can just as
// well be the middle of a statement, as in "all friends of Mum and | Dad can swim", so each piece
// has to be whole without its "and". Unlike is_about_kinds, it accepts a statement of any sort.
fn could_stand_alone(line: [Text]) -> Bool {
  sentence = (parentheses.parse(line)
      else individuals.parse(line)
      else plain_statements.parse(line)) catch puzzlement {
    return puzzlement.is_about_a_statement()
  }

  // "Every friend of Aunt May" doesn't say what they may do.
  last = line[line.size - 1]
  not (last is "May" | "Will" and sentence.predicate == "things that {last.lower_ascii()}")
}

// The words that the piece would have on a line of its own, without what joins it to the next.
fn as_a_line(piece: [Text]) -> List<Text>? {
  last = try piece.find_last_where(word => not joins_statements(punctuation.without_ending(word)))
  typing.words_of(piece[..last + 1].join(" "))
}

// Cuts the words wherever a statement could end, and one about kinds begin.
fn cut_before_quantities(words: [Text]) -> List<List<Text>> {
  lower = words.map(word => word.lower_ascii())
  var parts = List<List<Text>>(), start = 0
  for at in 1..words.size {
    can_begin = lower[at] == "there" or quantities.read(lower[at..]) is not none
    if can_begin and can_end_a_statement(words[at - 1]) {
      parts.push(copy words[start..at])
      start = at
    }
  }

  parts.push(copy words[start..])
  parts
}

// Cuts the words wherever a statement could end, and one about somebody begin.
fn cut_before_names(words: [Text]) -> List<List<Text>> {
  var parts = List<List<Text>>(), start = 0
  for at in later_names(words) {
    if ends_amid_a_subject(words[start..at]) { continue }
    parts.push(copy words[start..at])
    start = at
  }

  parts.push(copy words[start..])
  parts
}

// A full stop after one of these doesn't end a sentence.
const titles = prose.words("dr. mr. mrs. ms. prof. rev. st.")

// Each position, after the first, where a statement about somebody could begin.
fn later_names(words: [Text]) -> List<Size> {
  var starts = List<Size>()
  for at in 1..words.size {
    previous = words[at - 1]
    if not can_end_a_statement(previous) or titles.has(previous.lower_ascii()) { continue }

    // An unknown verb may well be a noun, as in "likes cakes and French cheeses".
    size = proper_names.size_before_a_verb(words[at..]) else continue
    verb = punctuation.without_ending(words[phrases.after_adverbs(words, at + size)])
    if verbs.is_known(verb) or verb == "exists" { starts.push(at) }
  }

  starts
}

// As in "things that Mum and | Dad can see" and "things that J. | Smith can see".
fn ends_amid_a_subject(words: [Text]) -> Bool {
  end = if word_classes.is_conjunction(words[words.size - 1]) { words.size - 1 } else { words.size }
  at = words[..end].find_last_where(word => not proper_names.is_name_word(word.trim_suffix(",")))
    else return false
  at + 1 < end and word_classes.opens_any_clause(words[at])
}

// Whether a second statement could begin after the word.
fn can_end_a_statement(word: Str) -> Bool {
  joins_statements(word) or punctuation.without_ending(word) != word
}

fn joins_statements(word: Str) -> Bool {
  word_classes.is_conjunction(word) or word.lower_ascii() is "so" | "therefore"
}
