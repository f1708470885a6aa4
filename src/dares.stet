// A dare is to make one diner announce one absurdity.
import random { Rng }
import ./arguments { Argument }
import ./logic { Statement, forms_about_kinds }
import ./minutes { Event }
import ./seating { Diner }
import ./sentences { Sentence }

pub data Dare { diner: Diner, absurdity: Statement }

// The proof with which the diner announced the absurdity, if they did.
pub fn Dare.winning_argument(self, events: [Event]) -> Argument? {
  for event in events {
    :announced(speaker, argument) = event else continue
    if speaker == @diner and argument.conclusion.key() == @absurdity.key() { return argument }
  }

  none
}

// The more of the other diners the proof drew on, the better. `hearers` says whom each premise was
// whispered to.
pub fn Dare.prize(self, argument: Argument, hearers: Map<Statement, Diner>) -> Text {
  helpers = Set.of(argument.premises().map(premise => hearers[premise]))
  if helpers.has(@diner) {
    return "a wooden spoon, since you prompted {@diner.title} yourself. For a fork, whisper only to the others"
  }

  fork_for(helpers.size)
}

table fork_for(helper_count: Int) -> Str {
  1    => "a tin fork, for a proof whispered to one other diner. Use all four for gold"
  2    => "a bronze fork, for a proof whispered to two other diners. Use all four for gold"
  3    => "a silver fork, for a proof whispered to three other diners. Use all four for gold"
  else => "THE GOLDEN FORK, for a proof that took the whole table"
}

const subjects = [
  "accountants", "astronauts", "dentists", "emperors", "grandmothers", "librarians", "penguins",
  "philosophers", "pirates", "walruses",
]

const predicates = [
  "bagpipes", "crumpets", "doorknobs", "hedgehogs", "pancakes", "submarines", "teapots",
  "trombones", "turnips", "volcanoes",
]

pub fn pick_diner(edit rng: Rng) -> Diner { Diner.all[rng.below(Diner.all.size)] }

// "No dentists are teapots" isn't absurd, so the negative forms deny something obvious.
const obvious_truths = [
  ("cats", "animals"),
  ("circles", "round"),
  ("elephants", "large"),
  ("lemons", "sour"),
  ("oceans", "wet"),
  ("philosophers", "people"),
]

pub fn pick_absurdity(edit rng: Rng) -> Sentence {
  form = forms_about_kinds[rng.below(forms_about_kinds.size)]
  (subject, predicate) = if form is :all_are | :some_are {
    (subjects[rng.below(subjects.size)], predicates[rng.below(predicates.size)])
  } else {
    obvious_truths[rng.below(obvious_truths.size)]
  }

  Sentence { form, subject, predicate }
}
