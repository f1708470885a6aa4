// Finds where a statement's subject ends, and which word is its verb.
import ./english
import ./grammar
import ./verbs

// The position of the main verb, in words that begin with the subject.
pub fn find_verb(lower: [Text]) -> Int? {
  var first_verb: Int? = none
  for at in 1..lower.size {
    word = lower[at]
    previous = lower[at - 1]
    if grammar.leads_into_a_verb(previous) or previous == "not" { continue }
    if word is "are" | "is" { return at }

    is_verb = verbs.is_modal(word)
      or verbs.is_common(word)
      or (english.looks_plural(previous)
        and not english.is_link(word)
        and not english.looks_plural(word))
    if is_verb and first_verb is none { first_verb = at }
  }

  // A singular verb is the last resort, since "flies" may well be a noun.
  at = try (first_verb else lower.find_last_where(word => verbs.is_singular(word)))
  if at > 0 { at } else { none }
}
