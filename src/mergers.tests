// Plays evenings in which two kinds turn out to be one stuff.
import ./games { Game }
import ./playing { after, answer, play }

const two_gloops = "A: all snow is gloop; B: no gloop is dry; dine"

test "until gloop is shown to be a stuff, the player is told that it's two kinds" {
  expect answer("all snow is gloop; no gloop is dry").ends_with("are different kinds.)")
}

test "gloop can turn out to be a stuff after it was taken for two kinds" {
  expect answer("{two_gloops}; C: all gloop is green; dine; why no snow is dry")
    .contains("No snows are dry. (From [1] and [2], by Celarent.)")
}

test "a question, a retraction or a dare shows a stuff as a whisper does" {
  line = each("why all gloop is wet", "retract all gloop is wet", "dare all gloop is wet")
  expect answer("{two_gloops}; {line}; dine").contains("strictly proved that no snows are dry [3].")
}

test "gloop stays a stuff when the premise that showed it is retracted" {
  expect answer("{two_gloops}; all gloop is green; dine; retract 3; why no snow is dry")
    .ends_with("Q.E.D.")
}

test "what was said of gloop before it was a stuff keeps its number, its proof and its dare" {
  var game = Game(seed: 0)
  _ = play(
    edit game,
    "no gloop is dry; all mud is snow; all snow is gloop; dine; dare D: all tar is gloop",
  )
  expect play(edit game, "E: all gloop is green") == """
    You whisper to Epicurus that all gloops are green [5].
    New to the table: (green things).
    """
  expect play(edit game, each("why", "why 4", "why Confucius", "why all mud is gloop"))
    .contains("[4] All muds are gloops. (From [2] and [3], by Barbara.)")
  expect play(edit game, "D: all tar is snow; dine").contains("DARE WON")
  expect play(edit game, "retract 3").contains("Cleared away: all muds are gloops [4].")
}

test "two premises that turn out to be one are retracted by either number" {
  var game = Game(seed: 0)
  expect play(
    edit game,
    "A: all snow is gloop; B: all snows are gloops; dine; C: all gloop is green; table",
  ).count("You whispered") == 2
  expect play(edit game, "retract {each(1, 2)}")
    .contains("the premise that all snows are gloops [1].")
  expect play(edit game, "why {each(1, 2)}").starts_with("Nobody has a proof")
}

test "what's said of Dad carries over when two kinds turn out to be one stuff" {
  var game = after("Dad is gloop; Dad is not a gloop; Mum is gloop; no gloop is dry")
  expect not play(edit game, "dine").contains("quarrel")
  expect play(edit game, "all gloop is green; dine")
    .ends_with("[1] and [2] can't both be true. Retract one.")
  expect play(edit game, "why Mum is not dry").ends_with("Q.E.D.")
}
