// Short ways for tests to see how a line is read.
import ./commands { Command }
import ./grammar
import ./lexicons { Lexicon }
import ./logic { Kind, Statement, forms_about_kinds }
import ./sentences { Sentence }

// Gives "ducks / all_are / bishops" for "every duck is a bishop".
pub fn read(text: Str) -> Text {
  Sentence { form, subject, predicate, .. } = grammar.parse(text)
  "{subject} / {form.name} / {predicate}"
}

// The sentence that the line whispers, asks about or retracts.
pub fn sentence_in(line: Str) -> Sentence? {
  match commands.parse(line) catch _ { return none } {
    :whisper(_, sentence) | :why(_, some(:sentence(sentence))) | :retract(:sentence(sentence)) =>
      sentence
    else => none
  }
}

// Tries every form of statement about the two kinds.
pub fn expect_to_read_back(lexicon: Lexicon, subject: Kind, predicate: Kind) {
  for form in forms_about_kinds {
    expect_statement_to_read_back(lexicon, Statement(form, subject, predicate))
  }
}

// Checks that the statement means the same when it's printed and then typed back.
pub fn expect_statement_to_read_back(lexicon: Lexicon, statement: Statement) {
  said = lexicon.say(statement)
  sentence = sentence_in(said) else panic("\"{said}\" is refused")
  expect commands.parse(said) == Command.whisper(none, sentence)
  expect sentence_in("why {said}") == sentence and sentence_in("retract {said}") == sentence

  // Typing it mustn't merge any kinds either.
  var reader = copy lexicon
  expect (said, reader.read(sentence)) == (said, statement)
  expect reader.mergers == lexicon.mergers
}
