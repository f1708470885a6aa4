// Reads a statement as a player would type it, by trying each of the readers in turn.
import ./denials
import ./individuals
import ./parentheses
import ./plain_statements
import ./proper_names
import ./puzzlements { Puzzlement }
import ./second_statements
import ./sentences { Sentence }
import ./typing

pub fn parse(text: Str) -> Sentence {
  words = typing.words_of(text)
  sentence = parentheses.parse(words) else individuals.parse(words) else parse_about_kinds(words)

  // Parentheses are the last resort for printing a kind so that it can be typed back.
  if not (parentheses.can_enclose(sentence.subject)
      and parentheses.can_enclose(sentence.predicate)) {
    fail Puzzlement.unclear_verb
  }

  sentence
}

fn parse_about_kinds(words: [Text]) -> Sentence {
  second_statements.check_line(words)
  denials.check_no_one(words)
  plain_statements.parse(words)
}

// Whether the text begins as "Dad is ..." does, with a name of one word.
pub fn is_about_its_first_word(text: Str) -> Bool {
  proper_names.size_before_a_verb(typing.words_of(text)) == 1
}
