// Checks the wording of a denial against a table of verbs, as a grammar book gives them.
import ./games { Game }
import ./playing { transcript }

// Each verb's plain form, past tense and participle.
const principal_parts = """
  arise arose arisen, awake awoke awoken, bear bore borne, become became become,
  begin began begun, behold beheld beheld, bend bent bent, bind bound bound, bite bit bitten,
  bleed bled bled, blow blew blown, break broke broken, bring brought brought, build built built,
  buy bought bought, catch caught caught, choose chose chosen, cling clung clung, come came come,
  creep crept crept, deal dealt dealt, dig dug dug, draw drew drawn, drink drank drunk,
  drive drove driven, eat ate eaten, fall fell fallen, feed fed fed, feel felt felt,
  fight fought fought, find found found, flee fled fled, fly flew flown,
  forbid forbade forbidden, foresee foresaw foreseen, forget forgot forgotten,
  forgive forgave forgiven, forsake forsook forsaken, freeze froze frozen, get got got,
  give gave given, go went gone, grind ground ground, grow grew grown, hang hung hung,
  hear heard heard, hide hid hidden, hold held held, keep kept kept, kneel knelt knelt,
  know knew known, lead led led, leave left left, light lit lit, lose lost lost, make made made,
  meet met met, mistake mistook mistaken, outgrow outgrew outgrown, overcome overcame overcome,
  pay paid paid, rebuild rebuilt rebuilt, ride rode ridden, ring rang rung, rise rose risen,
  run ran run, say said said, see saw seen, seek sought sought, sell sold sold, send sent sent,
  shake shook shaken, shoot shot shot, shrink shrank shrunk, sing sang sung, sink sank sunk,
  sit sat sat, slay slew slain, sleep slept slept, smite smote smitten, speak spoke spoken,
  spin spun spun, spring sprang sprung, stand stood stood, steal stole stolen, sting stung stung,
  stink stank stunk, strike struck struck, swear swore sworn, swim swam swum, take took taken,
  teach taught taught, tear tore torn, tell told told, think thought thought, throw threw thrown,
  understand understood understood, undo undid undone, wake woke woken, wear wore worn,
  weave wove woven, weep wept wept, win won won, withdraw withdrew withdrawn,
  write wrote written, invent invented invented, carry carried carried, agree agreed agreed,
  die died died, need needed needed, galumph galumphed galumphed,
  succeed succeeded succeeded, breed bred bred, speed sped sped
  """

// How it's printed that some ducks, and that Dad, aren't things that do the deed.
fn denials_of(deed: Str) -> List<Text> {
  var game = Game(seed: 0)
  ["some (ducks) are not", "Dad is not one of the"].map(subject => {
    echo = game.respond("A: {subject} (things that {deed})")[0]
    copy echo.trim_prefix("You whisper to Aristotle that ").cut_text(" [").0
  })
}

fn expect_to_be_denied_in_full(deed: Str) {
  expect denials_of(deed)
    == ["some ducks are not things that {deed}", "Dad is not one of the (things that {deed})"]
}

fn expect_to_be_denied_with_do(deed: Str) {
  expect denials_of(deed) == ["some ducks do not {deed}", "Dad does not {deed}"]
}

test "do not goes before a verb's plain form, and never before its past" {
  [plain, past, participle] =
    prose.words(each(principal_parts.split(',').list())) else panic("a verb has three parts")
  for shape in ["_", "_ the vase", "often _ at night", "sing or _"] {
    expect_to_be_denied_with_do(shape.replace("_", plain))
    expect_to_be_denied_in_full(shape.replace("_", past))
  }

  for shape in ["have _", "have _ the vase", "have already _", "really have _"] {
    expect_to_be_denied_in_full(shape.replace("_", participle))
  }
}

test "do not never goes before a word that isn't a verb's plain form" {
  expect_to_be_denied_in_full(
    each(
      "had hats",
      "ate lunch",
      "galumphed",
      "always can",
      "have been to Paris",
      "have had lunch",
      "always were late",
      "once could fly",
      "later wore hats",
      "sang, danced or swam",
      "used to swim",
    )
  )
}

test "do not goes before a have that has an object" {
  expect_to_be_denied_with_do(
    "have {each("a hat", "a broken leg", "hats", "fun", "red hair", "to sing")}"
  )
}

test "the past isn't denied with do not" {
  said = transcript("no Romans wore trousers; some emperors are Romans; dine")
  expect said.contains("proved that some emperors are not things that wore trousers [")
  expect not said.contains("do not wore")
}

test "an individual's past isn't denied with does not" {
  expect transcript("no ducks broke the vase; Dad is a duck; dine")
    .contains("Dad is not one of the (things that broke the vase) [")
  expect transcript("Dad has not eaten").starts_with(
    "You whisper to Aristotle that Dad is not one of the (things that have eaten) [1]."
  )
}

test "the present is denied with do not and does not" {
  expect transcript("no ducks wear hats; some cats are ducks; dine")
    .contains("proved that some cats do not wear hats [")
  expect transcript("Dad does not have a hat")
    .starts_with("You whisper to Aristotle that Dad does not have a hat [1].")
}
