// Checks that the marks which close a line don't change what it says.
import ./games { Game }
import ./playing { answer, dry_ducks, smooth_transcript }

test "a syllogism can be copied with its punctuation" {
  expect smooth_transcript("All men are mortal,; All Greeks are men.; dine")
    .ends_with("proved that all Greeks are mortal [3].")
}

test "a quotation's punctuation doesn't make a second kind" {
  expect smooth_transcript(`all ducks say "quack"; all things that say "quack" are loud; dine`)
    .ends_with("proved that all ducks are loud [3].")
}

test "a conclusion can be asked about with its number and punctuation" {
  expect answer("{dry_ducks}; why no ducks can swim [3].").ends_with("Q.E.D.")
}

const endings = ["", ".", "!", ",", ";", ":", "...", " .", "!!", " [1]", " [12]."]

const punctuated = [
  "bishops",
  "things that are purple",
  "things that can swim",
  "citizens of the U.S.",
  "things that love Yahoo!",
  `things that say "quack"`,
  `things that shout "quack!"`,
  `things that ask "why?"`,
  `things that are 6"`,
]

test "however a line is closed or quoted, its last kind is the one that a subject names" {
  name = each(punctuated)
  (before, after) = each(("", ""), (`"`, `"`), (`"`, `".`))
  for ending in endings {
    var game = Game(seed: 0)
    for line in ["{before}all ducks are {name}{ending}{after}", "all {name} are spies", "dine"] {
      _ = game.respond(line)
    }

    for question in ["why all ducks are spies{ending}", "why 3{ending}"] {
      expect game.respond(question).has("  Q.E.D.")
    }

    expect game.respond("retract all ducks are {name}{ending}")[0].starts_with("You tap")
  }
}

test "however a question is closed or quoted, it whispers nothing" {
  name = each(punctuated)
  (before, after) = each(("", ""), (`"`, `"`))
  for ending in ["?", "??", "?!", "!?", " ?", " [1]?"] {
    var game = Game(seed: 0)
    _ = game.respond("all ducks are {name}")
    expect game.respond("{before}all ducks are {name}{ending}{after}").has("  Q.E.D.")
  }
}
