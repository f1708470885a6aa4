// Reads a statement that a kind exists or doesn't, such as "there are ducks" or "no ghosts exist".
import ./clauses
import ./logic { Form }
import ./phrases
import ./plurals
import ./puzzlements { Puzzlement }
import ./quantities
import ./sentences { Sentence }
import ./verbs
import ./word_classes

// Returns none unless the words are such a statement. `lower` is the same words in lower case.
pub fn parse(words: [Text], lower: [Text]) -> Sentence? {
  (form, name) = match lower {
    ["there", "are" | "is", "no" | "not" | "some" | "an"] | ["there", "is", "a"] => return none
    ["there", "are", "not", "any", _, ..] => (Form.none_are, existing_kind(words[4..]))
    ["there", "are", "not", ..] => return none
    ["there", "are", "no", ..] => (Form.none_are, existing_kind(words[3..]))
    ["there", "are", "some", ..] => (Form.some_are, existing_kind(words[3..]))
    ["there", "are", _, ..] => (Form.some_are, existing_kind(words[2..]))
    ["there", "is", "no", "such", "thing", "as", ..] => (Form.none_are, existing_kind(words[3..]))
    ["there", "is", "no", ..] => (Form.none_are, plurals.name(words[3..]))
    ["there", "is", "a" | "an", ..] => (Form.some_are, plurals.name(words[3..]))
    [.., "exist"] => return parse_exist(words, lower)
    else => return none
  }

  Sentence { form, subject: name, predicate: name }
}

// As in "ghosts exist", "none of the ghosts exist" and "ghosts do not exist".
fn parse_exist(words: [Text], lower: [Text]) -> Sentence? {
  last = words.size - 1
  (form, subject) = match (quantities.read(lower), lower) {
    (_, ["do" | "not", ..]) => return none
    (none, [.., "do", "not", _]) => (Form.none_are, words[..last - 2])
    (none, _) => (Form.some_are, words[..last])
    (some((:particular, _, start)), _) => (Form.some_are, words[start..last])
    (some((:negative, _, start)), _) => (Form.none_are, words[start..last])
    else => return none
  }

  if not is_only_subject(subject) { return none }
  name = existing_kind(subject)
  Sentence { form, subject: name, predicate: name }
}

// The kind that's said to exist, or not to. "Such things as ghosts" are just ghosts.
fn existing_kind(words: [Text]) -> Text {
  lower = words.map(word => word.lower_ascii())
  ["such", "thing" | "things", "as", ..] = lower else return words.join(" ")
  kind = words[3..]
  match lower[3..] {
    [] => fail Puzzlement.incomplete
    ["a" | "an", _, ..] => plurals.name(kind[1..])
    _ if word_classes.is_determiner(kind[0]) => fail Puzzlement.needs_plural
    _ if lower[1] == "things" or phrases.is_plural(kind) => kind.join(" ")
    else => plurals.name(kind)
  }
}

// Whether all the words would be the subject of "exist". They aren't in "ghosts really", "ghosts
// want to" or "cats think ghosts".
fn is_only_subject(words: [Text]) -> Bool {
  last = words.last() else return false
  not leads_into_a_verb(last.lower_ascii())
    and clauses.subject_end(words + ["exist"], words.size) == words.size
    and not clauses.has_own_verb(words)
    and not clauses.reports_a_statement(words)
}

// A verb after such a word isn't the main one.
fn leads_into_a_verb(word: Str) -> Bool {
  word_classes.is_relative(word) or verbs.is_modal(word) or word is "to" | "do" | "does" | "not"
}
