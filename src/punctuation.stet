// The marks that close a statement or a kind's name.

const closing_marks = ascii_set(" .,;:!?\"")

// The text without the marks at its end, or a statement's number such as "[3]".
pub fn without_ending(text: Str) -> Str {
  var rest = text
  loop {
    while rest.bytes.last() is some(last) and closing_marks.has(last) {
      rest = rest[..rest.size - 1]
    }

    (before, some(word)) = rest.cut_last(' ') else return rest
    if word.strip_prefix("[")?.strip_suffix("]")?.parse_digits(10) is none { return rest }
    rest = before
  }
}

pub fn is_question(text: Str) -> Bool { cut_ending(text).1.has('?') }

// Gives the sentence itself, and the marks that close it. A quotation inside it stays whole.
pub fn cut_ending(text: Str) -> (Str, Str) {
  line = text[text.skip(0, ascii_set(" .!\""))..]
  var size = without_ending(line).size
  if line[..size].count("\"") % 2 == 1 and line[size..].find('"') is some(at) { size += at + 1 }
  (line[..size], line[size..])
}
