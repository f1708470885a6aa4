// Cuts a typed statement into words, without its closing marks and with its contractions spelled
// out.
import ./english

pub fn words_of(text: Str) -> List<Text> {
  english.words(cut_ending(text).0).flat_map(word => expanded(word))
}

pub fn is_question(text: Str) -> Bool { cut_ending(text).1.has('?') }

// Gives the sentence itself, and the marks that close it. A quotation inside it stays whole.
fn cut_ending(text: Str) -> (Str, Str) {
  line = text[text.skip(0, ascii_set(" .!\""))..]
  var size = english.without_ending(line).size
  if line[..size].count("\"") % 2 == 1 and line[size..].find('"') is some(at) { size += at + 1 }
  (line[..size], line[size..])
}

// Gives "can" and "not" for "can't". Any word that isn't a contraction stays as it is.
pub fn expanded(word: Str) -> List<Text> {
  lower = word.lower_ascii().replace("’", "'")
  if lower is "can't" | "cannot" { return ["can", "not"] }
  if lower == "ain't" { return ["are", "not"] }
  if lower == "won't" { return ["will", "not"] }
  if lower == "shan't" { return ["shall", "not"] }
  if lower.strip_suffix("n't") is some(verb) and not verb.is_empty() {
    [verb, "not"]
  } else {
    [word]
  }
}
