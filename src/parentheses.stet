// A kind in parentheses is taken as it stands. This reads such kinds, and writes them.
import ./denials
import ./exceptions
import ./prose
import ./puzzlements { Puzzlement }
import ./quantities
import ./second_statements
import ./sentences { Sentence }
import ./typing

// What stands between two kinds in parentheses, and whether it's negative.
const joints = [(") are (", false), (") are not (", true)]

// Returns none unless the words are like "some (things that think dogs are silly) are not (cats)".
pub fn parse(words: [Text]) -> Sentence? {
  text = words.join(" ")
  (opening, some(kinds)) = (try text.strip_suffix(")")).cut_text(" (") else return none
  (quantity, _, size) = try quantities.read(prose.words(opening.lower_ascii()))
  if size != prose.words(opening).size { return none }
  for (joint, is_negated) in joints {
    (subject, some(predicate)) = kinds.cut_text(joint) else continue
    if subject.is_blank() or predicate.is_blank() { fail Puzzlement.incomplete }
    if closes_early(predicate) { check_loose_end(predicate, is_negated) }
    return Sentence {
      form: quantities.form_of(quantity, is_negated),
      subject: subject.trim(),
      predicate: predicate.trim(),
    }
  }

  none
}

// In "are not (rich) or are (liars)", the last parenthesis doesn't match the first. So some of the
// predicate is plain English, and can be misread as that can.
fn check_loose_end(predicate: Str, is_negated: Bool) {
  second_statements.check_for_later_names(prose.words(predicate))
  said = prose.words("{if is_negated { "are not" } else { "are" }} ({predicate})")
  if exceptions.could_narrow_the_subject(said) { fail Puzzlement.stray_exception }
  if is_negated { denials.check_reach(said, is_singular: false) }
}

// As in "(ducks) and Mum is one of the (geese)". A space after the first parenthesis keeps it open
// to the end, so that even such a kind can be printed.
pub fn closes_early(inside: Str) -> Bool {
  var depth = 0
  for byte in inside.bytes {
    if byte == '(' { depth += 1 } else if byte == ')' { depth -= 1 }
    if depth < 0 { return not inside.starts_with(" ") }
  }

  false
}

// Whether parentheses could show where the kind ends. They can't if its name has a joint in it.
pub fn can_enclose(name: Str) -> Bool { not joints.any(((joint, _)) => name.contains(joint)) }

// Ways to type a kind's name, plainest first. A stray contraction in it mustn't be expanded again,
// and that depends on whether a parenthesis touches it.
pub fn ways_to_enclose(name: Str) -> List<Text> {
  words = prose.words(name)
  var text = ""
  for at, word in words {
    text += match words.get(at - 1) {
      // "Isn't not" can only be typed as "isn'tn't".
      some(previous) if word == "not" and typing.expanded(previous).size > 1 => "n't"
      some(_) => " {word}"
      none => word
    }
  }

  ["({text})", "( {text})", "({text} )", "( {text} )"]
}
