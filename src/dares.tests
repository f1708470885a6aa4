// Sets dares, and wins or spoils them, as a player would.
import ./games { Game }
import ./playing { after, answer, dry_ducks, play }

const dare_descartes = "dare Descartes: all ducks are teapots"

test "a dare is won when the pieces first meet at the chosen diner" {
  won = answer("{dare_descartes}; E: all ducks are spies; B: all spies are teapots; dine")
  expect won.contains("DARE WON! Descartes has announced that all ducks are teapots [3].")
  expect won.contains("a bronze fork")
}

test "prompting the chosen diner wins only a spoon" {
  expect answer("{dare_descartes}; D: all ducks are spies; C: all spies are teapots; pass")
    .contains("a wooden spoon")
}

test "the golden fork can be won" {
  whispers =
    "A: all ducks are ants; B: all ants are bees; C: all bees are cows; E: all cows are teapots"
  expect answer("{dare_descartes}; {whispers}; dine").contains("THE GOLDEN FORK")
}

test "hearsay spoils a dare until it's retracted" {
  var game = Game(seed: 0)
  spoiled =
    play(edit game, "{dare_descartes}; A: all ducks are spies; B: all spies are teapots; dine")
  expect spoiled.contains("Alas!") and not spoiled.contains("DARE WON")
  expect not play(edit game, "table").contains("Alas!")
  expect play(edit game, "retract 2; D: all spies are teapots; dine").contains("DARE WON")
}

test "a dare that can't be won is refused" {
  expect answer("{dry_ducks}; dare C: no ducks can swim").ends_with("never repeats a discovery.")
  expect answer("{dry_ducks}; dare B: no ducks can swim").ends_with("no discovery.")
  expect answer("dare all ducks are ducks") == refusals.too_obvious
}

test "a dare is refused if its diner was whispered the absurdity" {
  expect answer("A: all ducks are bishops; challenge A: all ducks are bishops")
    == "Aristotle already believes that all ducks are bishops [1], so it would be no discovery."
}

test "a dare is called off if a merger shows that it can't be won" {
  opening = "A: all muds are snows; A: all snows are gloops; dine"
  expect answer("{opening}; dare A: all mud is gloop; all gloop is green")
    .ends_with("The dare is off. It's no news to Aristotle that all muds are gloops.")
  expect answer("dare A: all gloops are gloop; retract all gloop is green")
    .ends_with("The dare is off. It's no news to Aristotle that all gloops are gloops.")
}

test "a dare can be about an individual" {
  var game = after("dare C: Dad is a teapot; A: Dad is a duck; D: all ducks are teapots")
  expect play(edit game, "dine").contains("You receive a bronze fork")
}
