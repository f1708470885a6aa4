// Gives each kind and individual that the player names a number for the logic, and puts statements
// back in words.
import unicode
import ./commands
import ./logic { Form, Kind, Mergers, Statement, Term }
import ./nouns
import ./parentheses
import ./phrases
import ./plurals
import ./prose
import ./punctuation
import ./sentences { Sentence }
import ./singulars
import ./stuffs
import ./tenses
import ./verbs
import ./word_classes

type Name =
  | noun(Text)         // "ducks", or "S"
  | description(Text)  // "purple", which is the same kind as "purple things"
  | deed(Text)         // "wear hats", for "things that wear hats"
  | individual(Text)   // "Dad", who is never a kind

// A Term is a position in `names`. It keeps the spelling that was typed first, unless it's a stuff.
pub type Lexicon {
  names: List<Name> = [],
  kinds: Map<Text, Kind> = Map(),                              // by key
  individuals: Map<Text, Term> = Map(),                        // by key
  typed_singulars: Map<Kind, Text> = Map(),                    // the first that followed a name
  stuffs: Set<Text> = Set.of(stuffs.known.map(nouns.plural)),  // in the plural
  pub readonly mergers: Mergers = Map(),                       // all so far
}

pub fn Lexicon.new() -> Lexicon { Lexicon {} }

// This may add to the mergers, and then statements that were read earlier have to be merged.
pub fn Lexicon.read(edit self, sentence: Sentence) -> Statement {
  if sentence.stuff is some(stuff) { @learn(stuff) }
  subject = if sentence.form.is_about_an_individual() {
    @individual(sentence.subject)
  } else {
    @kind(name_of(sentence.subject, is_subject: true))
  }

  predicate = @kind(name_of(sentence.predicate, is_subject: false))
  if sentence.singular is some(typed) { _ = @typed_singulars.get_or_insert(predicate, typed) }
  Statement(sentence.form, subject, predicate)
}

fn individual_key(name: Str) -> Text { unicode.name_key(punctuation.without_ending(name)) }

fn Lexicon.individual(edit self, name: Str) -> Term {
  unused = Term(@names.size)
  term = copy @individuals.get_or_insert(individual_key(name), unused)
  if term == unused { @names.push(:individual(name)) }
  term
}

fn stuff_key(stuff: Str) -> Text { nouns.plural(unicode.name_key(stuff)) }

// A new stuff changes the keys, and two kinds may now have the same one.
fn Lexicon.learn(edit self, stuff: Str) {
  if not @stuffs.add(stuff_key(stuff)) { return }
  @kinds.clear()
  for at, name in copy @names {
    if name is :individual(_) { continue }
    kind = @file(name, Kind(at))
    if kind != Kind(at) { @mergers[Kind(at)] = kind }
  }
}

fn Lexicon.kind(edit self, take name: Name) -> Kind {
  unused = Kind(@names.size)
  kind = @file(name, unused)
  if kind == unused { @names.push(name) }
  kind
}

// Returns the kind that has the name's key, which is `own` if none had it.
fn Lexicon.file(edit self, name: Name, own: Kind) -> Kind {
  kind = copy @kinds.get_or_insert(@key(name), own)
  if kind == own { return kind }

  // Once a stuff has been a subject, it isn't called "water things".
  earlier = @names[Int(kind)]
  if name is :noun(_) and @is_stuff(earlier) and not phrases.is_plural(earlier.words()) {
    @names[Int(kind)] = name
  }

  kind
}

// A stuff is filed under its plural, which is what "no water is dry" and "no waters are dry" both
// give. After "all waters is wet", that plural counts as a stuff too.
fn Lexicon.key(self, name: Name) -> Text {
  text = name.spelling()
  if @is_stuff(name) {
    plural = plurals.noun_phrase(name.words()).join(" ") catch _ { return unicode.name_key(text) }
    if plural != text { return @key(:noun(plural)) }
  }

  unicode.name_key(text)
}

// Whether it's a stuff in the singular, such as "water" or "hot water from Paris".
fn Lexicon.is_stuff(self, name: Name) -> Bool {
  name.nouns().any(noun => @stuffs.has(nouns.plural(noun)))
}

fn name_of(text: Str, is_subject: Bool) -> Name {
  words = prose.words(text)
  lower = words.map(word => word.lower_ascii())

  // Shortening "are things that are not ducks" would make it read like another form of statement.
  if lower.has("not") { return :noun(text) }

  // "Things that are purple things" are just purple things.
  var start = 0
  while lower[start..] is ["things", "that" | "who" | "which", "are", _, ..] { start += 3 }
  if start > 0 {
    name = noun_or_description(words[start..])
    return if name is :noun(noun) { name_of(noun, is_subject: true) } else { name }
  }

  match lower {
    [_] if phrases.is_letter(words) => :noun(text)
    [_, "things"] if phrases.is_letter(words[..1]) => :description(words[0])
    ["things", "that" | "who" | "which", _, ..] => :deed(words[2..].join(" "))
    [_, .., "things"] if noun_or_description(words[..words.size - 1]) is :description(quality) =>
      :description(quality)
    else => if is_subject { :noun(text) } else { noun_or_description(words) }
  }
}

fn noun_or_description(phrase: [Text]) -> Name {
  is_plural =
    phrases.up_to_first_link(phrase).last() is some(word) and nouns.is_spelled_like_a_plural(word)
  if is_plural { :noun(phrase.join(" ")) } else { :description(phrase.join(" ")) }
}

fn Name.as_predicate(self) -> Text {
  if self is :description(text) { text } else { @as_subject() }
}

// What names are compared by. "The U.S." loses its period at the end of a line, so it does here.
// And "people who sing" are "people that sing".
fn Name.words(self) -> List<Text> {
  var words = prose.words(punctuation.without_ending(@as_predicate()))
  at = phrases.up_to_main_noun(words).size
  if words.get(at) is some(next) and word_classes.is_relative(next) and phrases.is_plural(words) {
    words[at] = "that"
  }

  words
}

fn Name.spelling(self) -> Text { @words().join(" ") }

// Gives "water" and "hot water" for "hot water from Paris".
fn Name.nouns(self) -> List<Text> {
  words = @words()
  core = phrases.up_to_main_noun(words)
  [core.last_items(1), core].map(noun => unicode.name_key(noun.join(" ")))
}

fn Name.as_subject(self) -> Text {
  match self {
    :noun(text) | :individual(text) => text
    :description(text) => if text.has(' ') { "things that are {text}" } else { "{text} things" }
    :deed(text) => "things that {text}"
  }
}

fn Name.affirmed(self) -> Text {
  match self {
    :noun(text) | :description(text) => "are {text}"
    :deed(text) => text
    :individual(_) => panic("a name is only ever a subject")
  }
}

fn Name.denied(self) -> Text { @briefly_denied() else "are not {@as_subject()}" }

// Returns none if the short wording would say more than that something isn't of this kind, or might
// not be English.
fn Name.briefly_denied(self) -> Text? {
  if @words().any(word => word_classes.escapes_a_not(word)) { return none }
  :deed(text) = self else return "are not {@as_predicate()}"
  (verb, rest) = text.cut(' ')
  if not verbs.is_modal(verb) and verb != "were" {
    return if tenses.can_follow_do_not(prose.words(text)) { "do not {text}" } else { none }
  }

  if verbs.negation(verb) is not :denies { return none }
  if verb == "can" { "cannot {try rest}" } else { "{verb} not {try rest}" }
}

pub fn Lexicon.name(self, term: Term) -> Text { @names[Int(term)].as_subject() }

// An individual's name, or a kind in the first wording that's the same kind in "all (X) are (Y)".
pub fn Lexicon.label(self, term: Term) -> Text {
  if @names[Int(term)] is :individual(name) { return name }
  labels = @possible_labels(term)
  labels.first_where(
    label => @would_read("all {label} are {label}", Statement(:all_are, term, term))
  ) else labels[0]
}

// Ways to put the kind in parentheses, plainest first.
fn Lexicon.possible_labels(self, kind: Kind) -> List<Text> {
  name = @names[Int(kind)]
  var wordings: List<Text> = [name.as_subject()]
  if name is :description(text) {
    wordings = if @needs_no_things(name) { [text] + wordings } else { wordings + [text] }
    wordings.push("{text} things")
  }

  wordings.flat_map(wording => parentheses.ways_to_enclose(wording))
}

// Whether it's a stuff in either number, like "hot water" or "tofus". To be "in water" is no stuff.
fn Lexicon.needs_no_things(self, name: Name) -> Bool {
  first = name.words().first() else return false
  if word_classes.is_preposition(first) or first.lower_ascii() == "like" { return false }
  @is_stuff(name) or name.nouns().any(noun => @stuffs.has(noun))
}

// The shortest wording that means the same if it's typed back.
pub fn Lexicon.say(self, statement: Statement) -> Text {
  if statement.is_about_an_individual() { return @say_of_an_individual(statement) }
  subject = @name(statement.subject)
  predicate = @names[Int(statement.predicate)]
  said = worded(statement, subject, predicate)
  if @would_read(said, statement) { return said }

  // "All cattle galumph" couldn't be typed back, but "all cattle are things that galumph" can.
  in_full = worded(statement, subject, :noun(predicate.as_subject()))
  if @would_read(in_full, statement) { return in_full }

  marked_off = with_labels(statement.form, "({subject})", "({predicate.as_subject()})")
  if @would_read(marked_off, statement) { return marked_off }

  // "(Things that are cannot swim)" would be read with "can not", which is another kind.
  @say_with_a_label(statement, @label(statement.subject))
}

// Puts the predicate in parentheses, in the first way that means the same after that subject.
fn Lexicon.say_with_a_label(self, statement: Statement, subject: Str) -> Text {
  wordings =
    @possible_labels(statement.predicate).map(label => with_labels(statement.form, subject, label))
  wordings.first_where(wording => @would_read(wording, statement)) else wordings[0]
}

fn Lexicon.say_of_an_individual(self, statement: Statement) -> Text {
  Statement { form, subject, predicate } = statement
  name = @name(subject)
  said = if form is :is_a { @affirmed_of_one(predicate) } else { @denied_of_one(predicate) }
  if said is some(words) and @would_read("{name} {words}", statement) { return "{name} {words}" }
  @say_with_a_label(statement, name)
}

// As in "is an owl" and "wears hats". Returns none if the game can't be sure of the singular.
fn Lexicon.affirmed_of_one(self, kind: Kind) -> Text? {
  typed = @typed_singulars.get(kind)
  worked_out = @in_singular(@names[Int(kind)]) else return typed
  if typed is some(text) { singulars.better_of(worked_out, text) } else { worked_out }
}

fn Lexicon.in_singular(self, name: Name) -> Text? {
  words = prose.words(name.as_predicate())
  singular = if words is ["things", relative, _, ..] and word_classes.is_relative(relative) {
    try singulars.verb_phrase(words[2..])
  } else if @has_a_bare_singular(name) {
    ["is"] + (try singulars.noun_phrase(words))
  } else if name is :noun(_) and not @is_stuff(name) and not shows_its_number(words) {
    return none  // "cherubim"
  } else {
    try singulars.verb_phrase(["are"] + words)
  }

  singular.join(" ")
}

// Whether it's like "hot waters", whose singular takes no "a".
fn Lexicon.has_a_bare_singular(self, name: Name) -> Bool {
  @needs_no_things(name)
    and not @is_stuff(name)
    and not stuffs.with_an_article.any(stuff => name.nouns().has(nouns.plural(stuff)))
}

fn shows_its_number(words: [Text]) -> Bool {
  phrases.is_plural(words) or noun_or_description(words) is :noun(_)
}

// As in "is not an owl", "cannot swim" and "does not snore".
fn Lexicon.denied_of_one(self, kind: Kind) -> Text? {
  denied = try @names[Int(kind)].briefly_denied()
  if denied.strip_prefix("do not ") is some(deed) {
    return if singulars.can_follow_does_not(prose.words(deed)) { "does not {deed}" } else { none }
  }

  affirmed = try @affirmed_of_one(kind)
  (verb, rest) = affirmed.cut(' ')
  if verbs.is_modal(verb) { return denied }
  if verb is not "is" | "was" or affirmed.starts_with("is never") { return none }
  "{verb} not {try rest}"
}

// Whether typing the text would give the statement, and show no new stuff.
fn Lexicon.would_read(self, text: Str, statement: Statement) -> Bool {
  :whisper(none, sentence) = (commands.parse(text) catch _ { return false }) else return false
  if sentence.stuff is some(stuff) and not @stuffs.has(stuff_key(stuff)) { return false }
  subject = if sentence.form.is_about_an_individual() {
    @individuals.get(individual_key(sentence.subject))
  } else {
    @kinds.get(@key(name_of(sentence.subject, is_subject: true)))
  }

  sentence.form == statement.form
    and subject == statement.subject
    and @kinds.get(@key(name_of(sentence.predicate, is_subject: false))) == statement.predicate
}

fn worded(statement: Statement, subject: Str, predicate: Name) -> Text {
  match (statement.form, statement.subject == statement.predicate) {
    (:all_are, _) => "all {subject} {predicate.affirmed()}"
    (:none_are, true) => "there are no {subject}"
    (:none_are, false) => "no {subject} {predicate.affirmed()}"
    (:some_are, true) => "there are {subject}"
    (:some_are, false) => "some {subject} {predicate.affirmed()}"
    (:some_are_not, _) => "some {subject} {predicate.denied()}"
    (:is_a | :is_not_a, _) => panic("an individual is worded in the singular")
  }
}

fn with_labels(form: Form, subject: Str, predicate: Str) -> Text {
  match form {
    :all_are => "all {subject} are {predicate}"
    :none_are => "no {subject} are {predicate}"
    :some_are => "some {subject} are {predicate}"
    :some_are_not => "some {subject} are not {predicate}"
    :is_a => "{subject} is one of the {predicate}"
    :is_not_a => "{subject} is not one of the {predicate}"
  }
}

// Another kind that the player may have taken for this one, as "mortal" is for "mortals". They
// can't be merged, or all orange cats would be oranges.
pub fn Lexicon.lookalike(self, kind: Kind) -> Kind? {
  if @names[Int(kind)] is :individual(_) { return none }
  spelling = unicode.name_key(@names[Int(kind)].spelling())
  plural = nouns.plural(spelling)
  for _, other in @kinds {
    spelled = unicode.name_key(@names[Int(other)].spelling())
    if other != kind and (spelled == plural or nouns.plural(spelled) == spelling) { return other }
  }

  none
}
