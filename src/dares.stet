// A dare is to make one diner announce one absurdity.
import random { Rng }
import ./arguments { Argument }
import ./dinners { Dinner }
import ./lexicons { Lexicon }
import ./logic { Statement, forms_about_kinds }
import ./minutes { Event }
import ./narrators { Narrator }
import ./refusals { Refusal, too_obvious }
import ./seating { Diner }
import ./sentences { Sentence }

pub data Dare { diner: Diner, absurdity: Statement }

pub fn Dare.check_winnable(self, edit narrator: Narrator, dinner: Dinner) {
  if @absurdity.is_truism() { fail Refusal { reason: too_obvious } }
  if dinner.minutes.has_announced(@diner, @absurdity) {
    fail Refusal {
      reason: "{@diner.title} has announced that {narrator.cite(@absurdity)}, and never repeats a discovery.",
    }
  }

  if @is_spoiled(dinner) {
    fail Refusal {
      reason: "{@diner.title} already believes that {narrator.cite(@absurdity)}, so it would be no discovery.",
    }
  }
}

// Nobody announces what they already believe.
pub fn Dare.is_spoiled(self, dinner: Dinner) -> Bool { dinner.mind(@diner).believes(@absurdity) }

pub fn Dare.describe(self, lexicon: Lexicon) -> Text {
  "Your dare: make {@diner.title} announce that {lexicon.say(@absurdity)}."
}

pub fn Dare.hint(self) -> Text {
  "Whisper the pieces to the others, so that they first meet at {@diner.title}. Of two who share a fork, the one named second is the first to put things together."
}

// A spoiled dare stays open, since a retraction can save it.
pub type Outcome = won(Argument) | called_off | spoiled

// What has come of the dare since that many events were in the minutes, if anything has.
pub fn Dare.outcome(self, dinner: Dinner, since: Size, was_spoiled: Bool) -> Outcome? {
  if @winning_argument(dinner.minutes.events[since..]) is some(argument) { return :won(argument) }

  // A merger can turn the absurdity into something that could never be announced.
  if @absurdity.is_truism() or dinner.minutes.has_announced(@diner, @absurdity) {
    return :called_off
  }

  if @is_spoiled(dinner) and not was_spoiled { :spoiled } else { none }
}

pub fn Dare.report(self, edit narrator: Narrator, dinner: Dinner, outcome: Outcome) -> List<Text> {
  name = @diner.title
  match outcome {
    :won(argument) => [
      "DARE WON! {name} has announced that {narrator.cite(@absurdity)}.",
      "You receive {@prize(argument, dinner.premises)}.",
    ]
    :called_off => [
      "The dare is off. It's no news to {name} that {narrator.lexicon.say(@absurdity)}.",
    ]
    :spoiled => [
      "Alas! {name} was simply told that {narrator.cite(@absurdity)}, and won't announce hearsay. Retract a premise behind it, and try again.",
    ]
  }
}

// The proof with which the diner announced the absurdity, if they did.
fn Dare.winning_argument(self, events: [Event]) -> Argument? {
  for event in events {
    :announced(speaker, argument) = event else continue
    if speaker == @diner and argument.conclusion.key() == @absurdity.key() { return argument }
  }

  none
}

// The more of the other diners the proof drew on, the better. `hearers` says whom each premise was
// whispered to.
fn Dare.prize(self, argument: Argument, hearers: Map<Statement, Diner>) -> Text {
  helpers = Set.of(argument.premises().map(premise => hearers[premise]))
  if helpers.has(@diner) {
    return "a wooden spoon, since you prompted {@diner.title} yourself. For a fork, whisper only to the others"
  }

  fork_for(helpers.size)
}

table fork_for(helper_count: Int) -> Str {
  1    => "a tin fork, for a proof whispered to one other diner. Use all four for gold"
  2    => "a bronze fork, for a proof whispered to two other diners. Use all four for gold"
  3    => "a silver fork, for a proof whispered to three other diners. Use all four for gold"
  else => "THE GOLDEN FORK, for a proof that took the whole table"
}

const subjects = [
  "accountants", "astronauts", "dentists", "emperors", "grandmothers", "librarians", "penguins",
  "philosophers", "pirates", "walruses",
]

const predicates = [
  "bagpipes", "crumpets", "doorknobs", "hedgehogs", "pancakes", "submarines", "teapots",
  "trombones", "turnips", "volcanoes",
]

pub fn pick_diner(edit rng: Rng) -> Diner { Diner.all[rng.below(Diner.all.size)] }

// "No dentists are teapots" isn't absurd, so the negative forms deny something obvious.
const obvious_truths = [
  ("cats", "animals"),
  ("circles", "round"),
  ("elephants", "large"),
  ("lemons", "sour"),
  ("oceans", "wet"),
  ("philosophers", "people"),
]

pub fn pick_absurdity(edit rng: Rng) -> Sentence {
  form = forms_about_kinds[rng.below(forms_about_kinds.size)]
  (subject, predicate) = if form is :all_are | :some_are {
    (subjects[rng.below(subjects.size)], predicates[rng.below(predicates.size)])
  } else {
    obvious_truths[rng.below(obvious_truths.size)]
  }

  Sentence { form, subject, predicate }
}
