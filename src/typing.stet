// Cuts a typed statement into words, without its closing marks and with its contractions spelled
// out.
import ./prose
import ./punctuation

pub fn words_of(text: Str) -> List<Text> {
  prose.words(punctuation.cut_ending(text).0).flat_map(word => expanded(word))
}

// Gives "can" and "not" for "can't". Any word that isn't a contraction stays as it is.
pub fn expanded(word: Str) -> List<Text> {
  lower = word.lower_ascii().replace("’", "'")
  if lower is "can't" | "cannot" { return ["can", "not"] }
  if lower == "ain't" { return ["are", "not"] }
  if lower == "won't" { return ["will", "not"] }
  if lower == "shan't" { return ["shall", "not"] }
  if lower.strip_suffix("n't") is some(verb) and not verb.is_empty() {
    [verb, "not"]
  } else {
    [word]
  }
}
