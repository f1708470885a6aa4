// A conclusion can put any kind on either side. This checks that however two kinds were first
// typed, each statement about them means the same when it's printed and then typed back.
import random
import ./commands
import ./games { Game }
import ./grammar
import ./lexicons { Lexicon }
import ./logic { Form, Kind, Statement }
import ./playing { play }
import ./prose
import ./reading { expect_statement_to_read_back, expect_to_read_back, sentence_in }

const sample_nouns = [
  "ducks",
  "sheep",
  "cattle",
  "people",
  "larvae",
  "things",
  "Mondays",
  "non-ducks",
  "S",
  "water",
  "chess pieces",
  "fruit flies",
  "tin cans",
  "love songs",
  "human needs",
  "stage plays",
  "mothers-in-law",
  "kings of France",
  "days in May",
  "black and white cats",
  "animals like cats",
  "ducks that sing",
  "ducks that are late",
  "ducks that are not bishops",
  "cats that live outside",
  "ducks wearing hats",
  "cakes baked daily",
  "things cats eat",
  "kings of a country that is hot",
]

const descriptions = [
  "purple", "famous", "hopeless", "friendly", "asleep", "singing", "outside", "still", "Bob",
  "very rude", "always late", "in love", "fond of jam", "wanted in Portugal", "full of hot air",
  "made of cheese", "taller than Bob", "able to swim", "green and round", "like cats", "the best",
  "a bit odd", "what they eat", "not nice",
]

const deeds = [
  "yodel",
  "galumph",
  "focus",
  "kiss",
  "exist",
  "can",
  "do",
  "can swim",
  "must sing",
  "ought to sing",
  "were late",
  "gnaw wood",
  "eat flies",
  "need love",
  "have a tail",
  "do homework",
  "live outside",
  "always sleep",
  "really exist",
  "want to exist",
  "sing loudly",
  "quietly drink tea",
  "sing and dance",
  "make cats sing",
  "fly like a bird",
  "watch birds fly",
  "do not fly",
  "sometimes do not sleep",
  "know that ghosts exist",
]

// Each is a sentence whose subject is a kind to try.
fn introductions() -> List<Text> {
  names = sample_nouns.map(noun => copy noun)
    + descriptions.map(description => "things that are {description}")
    + deeds.map(deed => "things that {deed}")
  names.map(name => "there are {name}")
}

fn Lexicon.introduce(edit self, text: Str) -> Kind { @read(grammar.parse(text)).subject }

test "whatever is printed about two nouns, descriptions or deeds can be typed back" {
  first = each(introductions())
  for second in introductions() {
    var lexicon = Lexicon()
    subject = lexicon.introduce(first)
    predicate = lexicon.introduce(second)
    expect_to_read_back(lexicon, subject, predicate)
  }
}

test "a statement can be typed back even if a kind's name looks like part of the sentence" {
  awkward = each(
    "there are things that think dogs are silly",
    "there are things that are happy when it is sunny",
    "there are people who like what they are",
    "there are the Beatles",
    "there are A students",
    "there are some no ones",
    "all not ducks are spies",
    "all things that ask why? are spies",
    "all citizens of the U.S. are spies",
    `all things that say "quack" are spies`,
    "all ducks (large) are spies",
    "there are birds or hit )",
  )
  for other in introductions() + [awkward] {
    var lexicon = Lexicon()
    kinds = [awkward, other].map(text => lexicon.introduce(text))
    expect_to_read_back(lexicon, kinds[0], kinds[1])
    expect_to_read_back(lexicon, kinds[1], kinds[0])
  }
}

const openings = [
  "all", "all", "all the", "some", "no", "every", "not all", "there are", "there is a",
]

const jumble = prose.words("""
  ducks ducks spies duck sheep water gloop gloops gloop M a A an the of things things that that who
  are are are is is not no some all can do don't fly flies eat galumph exist purple always and in
  like love when Éclairs U.S. why? "quack" [1] (big) ( ) :
  """)

fn draw_sentence(edit rng: random.Rng) -> Text {
  words = List.filled_by(2 + rng.below(6), _ => copy jumble[rng.below(jumble.size)])
  "{openings[rng.below(openings.size)]} {words.join(" ")}"
}

test "what's printed about the kinds in a jumble of words can be typed back" {
  var rng = random.new(each(0..400)), lexicon = Lexicon(), kinds = List<Kind>()
  while kinds.size < 8 {
    sentence = sentence_in(draw_sentence(edit rng)) else continue
    statement = lexicon.read(sentence)
    kinds += [statement.subject, statement.predicate]
  }

  remaining = kinds.map(kind => lexicon.mergers.get(kind) else kind)
  for subject in remaining {
    for predicate in remaining { expect_to_read_back(lexicon, subject, predicate) }
  }
}

fn expect_label_to_read_back(lexicon: Lexicon, kind: Kind) {
  label = lexicon.label(kind)
  for line in ["all {label} are (spies)", "all (spies) are {label}", "all {label} are {label}"] {
    :whisper(none, sentence) = commands.parse(line) else panic("\"{line}\" isn't a whisper")
    var reader = copy lexicon
    statement = reader.read(sentence)
    if line.starts_with("all {label}") { expect "{line}: {statement.subject}" == "{line}: {kind}" }
    if line.ends_with(label) { expect "{line}: {statement.predicate}" == "{line}: {kind}" }
    expect statement.form == :all_are and reader.mergers == lexicon.mergers
  }
}

test "a new kind's label can be typed back, for any noun, description or deed" {
  var lexicon = Lexicon()
  kind = lexicon.introduce(each(introductions()))
  expect_label_to_read_back(lexicon, kind)
}

const awkward_words = prose.words("""
  ducks water waters tofus gloop gloops hot M a of in things things that who are not n't cannot can't
  isn't won’t isn'tn't cannotn't n'tn't U.S. why? "quack" [1] (big) ( ) ) : ,
  """)

fn draw_name(edit rng: random.Rng) -> Text {
  words = List.filled_by(1 + rng.below(4), _ => copy awkward_words[rng.below(awkward_words.size)])
  ["", "", "things that ", "things that are "][rng.below(4)] + words.join(" ")
}

fn draw_awkward_line(edit rng: random.Rng) -> Text {
  match rng.below(4) {
    0 => draw_sentence(edit rng)
    1 => "all {draw_name(edit rng)} is {draw_name(edit rng)}"
    2 => "all {draw_name(edit rng)} are {draw_name(edit rng)}"
    else => "all ({draw_name(edit rng)}) are ({draw_name(edit rng)})"
  }
}

test "a kind's label can be typed back, for a jumble of words with parentheses or without" {
  var rng = random.new(each(0..400)), lexicon = Lexicon()
  for _ in 0..30 {
    statement = lexicon.read(sentence_in(draw_awkward_line(edit rng)) else continue)
    for kind in [statement.subject, statement.predicate] {
      expect_label_to_read_back(lexicon, kind)
    }
  }
}

test "a statement can be typed back, for a jumble of words with parentheses or without" {
  var rng = random.new(each(0..400)), lexicon = Lexicon()
  for _ in 0..15 {
    statement = lexicon.read(sentence_in(draw_awkward_line(edit rng)) else continue)
    expect_to_read_back(lexicon, statement.subject, statement.predicate)
    expect_to_read_back(lexicon, statement.predicate, statement.subject)
  }
}

fn Lexicon.expect_individuals_to_read_back(edit self, kind: Kind) {
  for name in ["Dad", "Aunt May", "Aristotle", "Ducks"] {
    individual = @introduce("{name} is P")
    for form in [Form.is_a, Form.is_not_a] {
      expect_statement_to_read_back(self, Statement(form, individual, kind))
    }
  }
}

test "whatever is printed about an individual can be typed back, for any kind" {
  var lexicon = Lexicon()
  kind = lexicon.introduce(
    each(
      introductions() + [
        "there are things that think ghosts exist",
        "all (things that are purple and Mum is green) are (P)",
        "all (ducks) and Mum is one of the (geese) are (P)",
      ]
    )
  )
  lexicon.expect_individuals_to_read_back(kind)
}

const name_words = prose.words("""
  Dad Dad Dad DAD Aunt May Mr. Aristotle B Tell Ducks The Water Éowyn Dad's Dad. "Dad Dad,
  """)

const after_names = [
  "is", "is a", "is not", "isn't a", "is one of the", "can", "doesn't", "likes", "was", "",
]

fn draw_line_about_somebody(edit rng: random.Rng) -> Text {
  name =
    List.filled_by(1 + rng.below(2), _ => copy name_words[rng.below(name_words.size)]).join(" ")
  pool = jumble + awkward_words + name_words
  rest = List.filled_by(1 + rng.below(4), _ => copy pool[rng.below(pool.size)]).join(" ")
  "A: {name} {after_names[rng.below(after_names.size)]} {rest}"
}

test "what's printed about the individuals in a jumble of words can be typed back" {
  var rng = random.new(each(0..400)), lexicon = Lexicon()
  for _ in 0..20 {
    line = if rng.below(3) == 0 {
      draw_awkward_line(edit rng)
    } else {
      draw_line_about_somebody(edit rng)
    }

    statement = lexicon.read(sentence_in(line) else continue)
    expect_statement_to_read_back(lexicon, statement)
    lexicon.expect_individuals_to_read_back(statement.predicate)
  }
}

const clause_words = prose.words("""
  birds birds bird penguins Pingu cheese rich divisible born wore eaten hit swim swims have has is are
  can not no no but but or or except other than apart from one such thing things that as a by to ( )
  """)

test "what's printed about a jumble of exceptions, denials and past tenses can be typed back" {
  var rng = random.new(each(0..400)), lexicon = Lexicon()
  starts = [
    "all birds", "no", "some birds", "every bird", "there is no", "there are", "Dad", "Dad is",
  ]
  for _ in 0..20 {
    rest = List.filled_by(1 + rng.below(6), _ => copy clause_words[rng.below(clause_words.size)])
    line = "{starts[rng.below(starts.size)]} {rest.join(" ")}"
    statement = lexicon.read(sentence_in(line) else continue)
    expect_statement_to_read_back(lexicon, statement)
    expect_to_read_back(lexicon, statement.predicate, statement.predicate)
    expect_label_to_read_back(lexicon, statement.predicate)
    lexicon.expect_individuals_to_read_back(statement.predicate)
    if not statement.is_about_an_individual() {
      expect_to_read_back(lexicon, statement.predicate, statement.subject)
    }
  }
}

test "a conclusion is printed so that it can be asked about" {
  var game = Game(seed: 0)
  expect play(edit game, "all things that are in love are poets; all poets eat flies; dine")
    .ends_with("proved that all things that are in love are things that eat flies [3].")
  expect play(edit game, "why all things that are in love are things that eat flies")
    .ends_with("Q.E.D.")
}

test "an echo is reworded if it would be typed back as another statement" {
  var game = Game(seed: 0)
  echo = "all (ducks) are (cannot swim)"
  expect play(edit game, echo).starts_with("You whisper to Aristotle that {echo} [1].")
  expect play(edit game, echo) == "You have already told Aristotle that {echo} [1]."
}

test "a kind that has a statement about somebody in it is echoed so that it can be typed back" {
  var game = Game(seed: 0)
  kind = each("(things that quack and Dad snores)", "( birds) and Dad is one of the (geese)")
  said = game.respond("all (ducks) are {kind}")
  echo = said[0].trim_prefix("You whisper to Aristotle that ")
  expect play(edit game, echo) == "You have already told Aristotle that {echo}"
}
