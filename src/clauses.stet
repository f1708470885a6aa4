// Finds where a statement's subject ends, and which word is its verb. The words that each function
// takes begin with the subject.
import ./exceptions
import ./nouns
import ./phrases
import ./puzzlements { Puzzlement }
import ./stuffs
import ./tenses
import ./verbs
import ./word_classes

// What the words before the subject say about its number.
pub type Number =
  | plural         // "all ducks"
  | likely_plural  // "some ducks", or seldom "some duck"
  | either         // "no ducks" or "no duck"
  | members        // "none of the ducks", whose verb may be singular
  | singular       // "every duck"

// Any words between the subject and the verb are adverbs.
pub data Split { subject_size: Size, verb_at: Size, is_singular: Bool }

pub fn split(words: [Text], number: Number) -> Split {
  verb_at = find_copula(words) else choose_verb(words, number)
  subject = words[..subject_end(words, verb_at)]
  verb = words[verb_at]
  is_unclear = if verbs.is_copula(verb) {
    has_own_verb(subject)
  } else {
    may_run_on(words, verb_at)
  }

  if is_unclear or reports_a_statement(subject) { fail Puzzlement.unclear_verb }
  if may_describe_the_subject(words, verb_at) { fail Puzzlement.unclear_subject }

  hides_its_number = verbs.is_modal(verb) or tenses.is_past(verb)
  is_singular = verbs.is_singular(verb) or (hides_its_number and is_one(subject, number))

  // "Every ducks swim" is clear enough, but "every cat reckons dogs swim" isn't about dogs.
  is_bare_plural = phrases.up_to_main_noun(subject).size == 1 and phrases.is_plural(subject)
  if number is :singular and not is_singular and not is_bare_plural { fail Puzzlement.unclear_verb }
  Split { subject_size: subject.size, verb_at, is_singular }
}

// Whether the subject is singular, when a verb such as "can" or "wore" doesn't show it.
fn is_one(subject: [Text], number: Number) -> Bool {
  if number is :plural | :members { return false }
  if number is :singular { return phrases.can_be_singular(subject) }
  core = phrases.up_to_main_noun(subject)
  if stays_singular(core) { return false }
  if not phrases.is_plural(subject) { return true }

  // "Sheep that eats meat" shows its number only in its own verb.
  [relative, verb, ..] = subject[core.size..] else return false
  phrases.can_be_singular(subject)
    and word_classes.is_relative(relative)
    and verbs.is_singular(verb)
}

// "Hot milk" does, but not "cat drinking milk" or "cat named Honey".
fn stays_singular(core: [Text]) -> Bool {
  noun = core.last() else return false
  stuffs.stays_singular(noun)
    and not core[1..].any(word => word.ends_with("ing") or word.ends_with("ed"))
}

// Where the subject ends, given where the verb is. Adverbs before the verb go with it, unless
// the subject has a verb of its own that they suit, as in "ducks that sing loudly eat bread".
pub fn subject_end(words: [Text], verb_at: Size) -> Size {
  start = phrases.adverbs_start(words, verb_at)
  verb = words[verb_at]
  is_copula = verbs.is_copula(verb)
  if not is_copula and nouns.is_spelled_like_a_plural(words[start - 1]) { return start }
  if not has_clause(words[..start], verb) { return start }

  first = words[start..verb_at].find_where(
    adverb => word_classes.precedes_its_verb(adverb)
      and (not is_copula or adverb is "always" | "never")
  )
  if first is some(at) { start + at } else { verb_at }
}

// As in "ducks that sing", "cakes baked" and "things cats eat".
fn has_clause(subject: [Text], verb: Str) -> Bool {
  if subject.size == 1 { return false }
  from_noun = subject[phrases.up_to_main_noun(subject).size - 1..]
  phrases.has_relative(subject)
    or from_noun.any(
      word => verbs.is_known_with_ending(word, "ing") or verbs.is_known_with_ending(word, "ed")
    )
    or (verb.lower_ascii() == "are" and not phrases.is_plural(subject))
}

// Whether the words already have a main verb, as "cats think dogs" and "cats dance when it" do.
pub fn has_own_verb(words: [Text]) -> Bool {
  for at in 1..words.size - 1 {
    word = words[at]
    next = words[at + 1]
    if word_classes.is_relative_or_subordinator(word) { break }
    if not verbs.is_known(word) or not could_be_verb(words, at) { continue }
    if word_classes.is_subordinator(next) or (is_modal(words, at) and verbs.is_known(next)) {
      return true
    }

    // "things cats eat with spoons", "animals like cats", "fans of true love stories"
    if not verbs.is_only_a_verb(word) { continue }
    if word_classes.is_preposition(next) or phrases.is_adverb(words, at + 1) { continue }
    if could_be_singular_verb(words, at) { return true }

    // It's the subject's own verb unless it has another, as in "names parents give children".
    core = phrases.up_to_main_noun(before_adverbs(words, at))
    has_two_plurals = core.count(noun => nouns.is_plural_if_a_noun(noun)) > 1
    if phrases.is_plural(core) and not has_two_plurals and not verbs.is_modal(word) { return true }
  }

  false
}

// Whether the words end with the subject of an inner statement, as "cats hope that dogs" does.
pub fn reports_a_statement(words: [Text]) -> Bool {
  for at in 1..words.size - 1 {
    word = words[at]
    next = words[at + 1]
    if word_classes.is_relative_or_subordinator(word) { break }
    if not verbs.can_report(word) or not could_be_verb(words, at) { continue }
    if word_classes.is_preposition(next) { continue }  // "things cats dream about"

    is_verb = if nouns.has_added_s(word) {
      // "cat claims that dogs", but not "insurance claims that involve dogs"
      could_be_singular_verb(words, at)
        and (not word_classes.is_relative(next) or at + 3 == words.size)
    } else {
      phrases.is_plural(before_adverbs(words, at))
    }

    if is_verb { return true }
  }

  false
}

// Whether the subject could go on past this verb to a later one, as in "things that look like ducks
// quack" and "things that make cats sing drink rum".
fn may_run_on(words: [Text], verb_at: Size) -> Bool {
  has_relative = phrases.has_relative(words[..verb_at])
  could_be_inside = if has_relative {
    verbs.can_follow_a_verb(words[verb_at])
      or words[..verb_at].any(word => verbs.takes_a_verb(word))
  } else {
    words[verb_at].lower_ascii() == "like"
  }

  if not could_be_inside { return false }
  for at in verb_at + 1..words.size {
    word = words[at].lower_ascii()

    // Any verb after such a word has its own clause, as in "ducks like to watch birds fly".
    if word_classes.is_relative_or_subordinator(word) { break }
    if word == "to" or verbs.is_known_with_ending(word, "ing") { break }
    if not verbs.is_known(word) or verbs.is_singular(word) or not could_be_verb(words, at) {
      continue
    }

    previous = words[phrases.adverbs_start(words, at) - 1]
    is_object = at == verb_at + 1 and verbs.can_follow_a_verb(word)  // "need help"
    if is_object and not verbs.can_follow_a_verb(previous) { continue }
    if nouns.is_plural_if_a_noun(previous) or (is_modal(words, at) and at + 1 < words.size) {
      return true
    }

    if has_relative and not word_classes.is_adjective(previous) { return true }
  }

  false
}

// Whether the word that was taken for the verb needn't be one, and a known verb or a past tense
// comes later, as in "ducks named Bob swim" and "ducks hit by cars died".
fn may_describe_the_subject(words: [Text], verb_at: Size) -> Bool {
  is_sure = verbs.is_known(words[verb_at]) or tenses.is_only_past(words[verb_at])
  if is_sure and not tenses.may_be_passive(words, verb_at) { return false }

  var open_clauses = 0
  for at in verb_at + 1..words.size {
    word = words[at]
    if word_classes.opens_any_clause(word) { open_clauses += 1 }
    if not verbs.is_known(word) and not tenses.is_past(word) { continue }

    // Each clause has one verb of its own, as in "ducks gnaw things that cats eat".
    if open_clauses > 0 {
      open_clauses -= 1
      continue
    }

    if verbs.is_singular(word) or not could_be_verb(words, at) { continue }
    if verbs.is_modal(word) and not (is_modal(words, at) and at + 1 < words.size) { continue }

    // "wanted help", "took a long walk"
    could_be_object = are_neighbors(words, verb_at, at) or word_classes.is_adjective(words[at - 1])
    if not could_be_object or verbs.is_only_a_verb(word) { return true }
  }

  false
}

// Whether the words before that position could be a whole subject, and any adverbs.
fn could_be_verb(words: [Text], at: Size) -> Bool {
  word = words[at]
  if phrases.continues(word) or word_classes.is_determiner(word) or word_classes.is_pronoun(word) {
    return false
  }

  if not verbs.is_copula(word) and exceptions.is_at_the_start(words, at) { return false }
  previous_at = phrases.adverbs_start(words, at) - 1
  previous = words[previous_at].lower_ascii()
  if word_classes.is_relative(previous) or word_classes.is_conjunction(previous) { return false }
  if word_classes.is_common_adverb(words[at - 1]) and verbs.is_auxiliary(previous) { return false }
  if verbs.is_copula(word) { return previous is not "he" | "she" | "we" | "they" }
  if previous is "to" | "not" | "i" | "we" | "they" { return false }
  if word_classes.is_determiner(words[previous_at]) { return false }
  if is_modal(words, previous_at) { return false }

  // A preposition can end a clause, as in "cats that live outside".
  not word_classes.is_preposition(previous) or phrases.has_relative(words[..at])
}

// Not so in "the can", "in May" or "trash can holds".
pub fn is_modal(words: [Text], at: Size) -> Bool {
  if at == 0 or not verbs.is_modal(words[at]) { return false }
  previous = words[at - 1]
  if word_classes.is_determiner(previous) or previous.lower_ascii() is "in" | "of" { return false }
  next = words.get(phrases.after_adverbs(words, at + 1)) else return true
  not verbs.is_modal(next) and not nouns.has_added_s(next)
}

fn find_copula(words: [Text]) -> Size? {
  for at in 1..words.size {
    if verbs.is_copula(words[at]) and could_be_verb(words, at) { return at }
  }

  none
}

// Reads the words both as singular and as plural, and takes the reading that makes more sense. If
// neither does, the plural stands after "all" and "some", where a singular is rare.
fn choose_verb(words: [Text], number: Number) -> Size {
  one = find_singular_verb(words, number)
  many = find_plural_verb(words)
  if number is :singular and one is some(at) { return at }

  plural_at = many else return one else fail Puzzlement.incomplete
  if one is some(singular_at) {
    if likelier_verb(words, singular_at, plural_at, number) is some(at) { return at }
  } else if not is_doubtful(words, plural_at, number) {
    return plural_at
  }

  if number is :plural | :likely_plural { plural_at } else { fail Puzzlement.unclear_verb }
}

// The first modal or common verb, or the first word that follows a plural and isn't one.
fn find_plural_verb(words: [Text]) -> Size? {
  var known = List<Size>()
  for at in 1..words.size {
    if not could_be_verb(words, at) { continue }
    word = words[at]
    if is_modal(words, at) or verbs.is_common(word) { return at }

    // "Never" may come next, or "always", which only looks plural.
    verb_at = min(phrases.after_adverbs(words, at), words.size - 1)
    verb = words[verb_at]
    if nouns.has_added_s(verb) or verbs.is_singular(verb) { continue }
    previous = words[at - 1]
    follows_plural = nouns.is_spelled_like_a_plural(previous) and not verbs.is_auxiliary(previous)
    if follows_plural and (verb_at > at or not nouns.is_spelled_like_a_plural(verb)) {
      return verb_at
    }

    if not verbs.is_known(word) or not phrases.is_plural(before_adverbs(words, at)) { continue }

    // As in "kings of France make cats sing".
    if verbs.is_only_a_verb(word) and not phrases.has_relative(words[..at]) { return at }
    known.push(at)
  }

  // As in "kings of France shout".
  if known is [at] { at } else { none }
}

// "Flies" is a noun in "purple flies" and "fruit flies".
fn could_be_singular_verb(words: [Text], at: Size) -> Bool {
  word = words[at]
  previous = words[at - 1]
  (verbs.is_singular(word) or nouns.has_added_s(word))
    and could_be_verb(words, at)
    and (phrases.has_relative(words[..at]) or not word_classes.is_adjective(previous))
    and not (nouns.is_known_noun(previous, word)
      and (at + 1 < words.size or not verbs.is_known(word)))
}

// The first known verb that could follow a singular subject.
fn find_singular_verb(words: [Text], number: Number) -> Size? {
  places = singular_places(words)
  known = places.filter(at => verbs.is_known(words[at]))
  first = try known.first()

  // An unknown word may be the verb, as "stalks" is in "every cat stalks flies".
  core_size = phrases.up_to_main_noun(words).size
  if places[0] < min(first, core_size) { return none }
  if verbs.familiarity(words[first]) is :only_verb { return first }
  if places[0] < first { return none }

  // "All pocket watches" doesn't say what pockets do.
  if number is :plural and not verbs.is_common(verbs.plural_form(words[first]) else "") {
    return none
  }

  // The subject may run on, as in "every cat that eats flies sleeps".
  second = known.get(1) else return first
  if first < core_size { return first }
  if are_neighbors(words, first, second) and verbs.familiarity(words[second]) is :only_verb {
    second
  } else {
    none
  }
}

// Every position where a singular subject's verb could be, whether or not it's a known one.
fn singular_places(words: [Text]) -> List<Size> {
  var places = List<Size>()
  for at in 1..words.size {
    is_modal_verb = is_modal(words, at)
      and could_be_verb(words, at)
      and phrases.can_be_singular(before_adverbs(words, at))
    if is_modal_verb or could_be_singular_verb(words, at) { places.push(at) }
  }

  places
}

fn before_adverbs(words: [Text], at: Size) -> [Text] { words[..phrases.adverbs_start(words, at)] }

// Whether only adverbs come between the two.
fn are_neighbors(words: [Text], left: Size, right: Size) -> Bool {
  phrases.adverbs_start(words, right) == left + 1
}

// Chooses between the verbs of the two readings, unless the words can't settle it.
fn likelier_verb(words: [Text], one: Size, many: Size, number: Number) -> Size? {
  if one == many { return one }
  singular = verbs.familiarity(words[one])
  plural = verbs.familiarity(words[many])
  is_adjacent = are_neighbors(words, min(one, many), max(one, many))

  if many < one {
    subject = words[..subject_end(words, many)]
    return match (singular, plural) {
      _ if number is :plural => many
      // "no cats have needs"
      (_, :also_noun | :only_verb) if phrases.is_plural(subject) => many
      // "no frogs gobble flies"
      (:also_noun, _) if not phrases.can_be_singular(subject) => many
      // "no sports fan likes water", "no fruit fly drinks milk"
      (:only_verb, _) | (_, :also_noun) if is_adjacent => one
      else => none
    }
  }

  match (singular, plural) {
    // "no human needs can wait"
    _ if is_adjacent and (verbs.is_modal(words[many]) or verbs.is_auxiliary(words[many])) => many
    // "all human needs matter"
    (:only_verb, :also_noun) if is_adjacent and number is :plural => many
    // "no dog needs sleep"
    (:only_verb, _) => one
    // "no cat drinks milk", but "all stage plays flop"
    (_, :unknown) => if number is :plural { many } else { one }
    // "no stage plays in Paris can fail"
    _ if verbs.is_modal(words[many]) => many
    // "no stage plays amuse cats", but not "no duck flies like a bird"
    (_, :only_verb) if is_adjacent and not verbs.can_follow_a_verb(words[many]) => many
    else => none
  }
}

// Whether a plural reading could be hiding a singular verb that the game doesn't know, as in "no
// dog gnaws wood" and "no fruit fly gnaws".
fn is_doubtful(words: [Text], verb_at: Size, number: Number) -> Bool {
  verb = words[verb_at]
  if verbs.is_modal(verb) { return false }

  subject = words[..subject_end(words, verb_at)]
  may_be_in_subject = match verbs.familiarity(verb) {
    :unknown => phrases.can_be_singular(subject)
    :also_noun => not phrases.is_plural(subject)
    :only_verb => false
  }

  singular_places(words).any(at => if at > verb_at {
    may_be_in_subject
  } else {
    (verbs.is_known(words[at]) or not verbs.is_known(verb))
      and (number is :members or phrases.can_be_singular(before_adverbs(words, at)))
  })
}
