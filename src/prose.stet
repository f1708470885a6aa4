// Cuts text into words, and puts words together for printing.
import unicode

pub fn words(text: Str) -> List<Text> { unicode.words(text).map(word => copy word) }

pub fn capitalized(text: Str) -> Text {
  (first, size) = text.bytes.decode_char(0) else return text
  "{unicode.upper_char(first)}{text[size..]}"
}

// Joins the items as in "a, b and c".
pub fn listed(items: [Text]) -> Text {
  if items.size < 2 { return items.join("") }
  "{items[..items.size - 1].join(", ")} and {items[items.size - 1]}"
}

expect listed(words("a b c")) == "a, b and c" and listed(words("a")) == "a"
expect capitalized("éclairs exist") == "Éclairs exist"
