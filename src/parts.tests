// Parts whose meaning is known, from which tests build sentences.
import ./logic { Form }
import ./sentences { Sentence }

// The words that begin a singular sentence, those that begin its plural, and their form.
pub const openings = [
  ("every", "all", Form.all_are),
  ("each", "all the", Form.all_are),
  ("no", "no", Form.none_are),
  ("some", "some", Form.some_are),
  ("not every", "not all", Form.some_are_not),
]

// Each is a singular and its plural.
pub const subjects = [
  ("duck", "ducks"),
  ("spy", "spies"),
  ("child", "children"),
  ("grandchild", "grandchildren"),
  ("woman", "women"),
  ("sheep", "sheep"),
  ("bison", "bison"),
  ("emu", "emus"),
  ("walrus", "walruses"),
  ("rhinoceros", "rhinoceroses"),
  ("crisis", "crises"),
  ("butterfly", "butterflies"),
  ("mother-in-law", "mothers-in-law"),
  ("purple duck", "purple ducks"),
  ("guide dog", "guide dogs"),
  ("big family", "big families"),
  ("duck in hats", "ducks in hats"),
  ("duck near a pond", "ducks near a pond"),
  ("king of Italy", "kings of Italy"),
]

pub fn meaning(form: Form, subject: Str, deed: Str) -> Sentence {
  Sentence { form, subject, predicate: "things that {deed}" }
}
