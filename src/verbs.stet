// The verbs that the game knows.
import ./english

const modals = [
  "can", "could", "did", "may", "might", "must", "ought", "shall", "should", "will", "would",
]

// Any verb is understood after a plural. These are also understood elsewhere.
const commonest = [
  "dance", "do", "drink", "eat", "fear", "fly", "hate", "have", "know", "like", "live", "love",
  "need", "own", "play", "quack", "sing", "swim", "want", "wear",
]

// Gives "like" for "likes". Returns none unless the word is known as a singular verb.
pub fn plural_form(word: Str) -> Text? {
  match word.lower_ascii() {
    "is" => "are"
    "has" => "have"
    "does" => "do"
    else => commonest.first_where(common => english.plural(common) == word.lower_ascii())
  }
}

pub fn is_singular(word: Str) -> Bool { plural_form(word) is not none }

pub fn is_modal(word: Str) -> Bool { modals.has(word.lower_ascii()) }

pub fn is_common(word: Str) -> Bool { commonest.has(word.lower_ascii()) }
