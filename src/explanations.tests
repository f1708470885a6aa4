// Asks why, as a player would.
import ./games { Game }
import ./playing { answer, dry_ducks, play }

test "a proof can be asked for by number, in words or as the latest" {
  question = each(
    "why",
    "why 3",
    "proof [3]",
    "why no things that can swim are ducks?",
    "no ducks can swim?",
  )
  expect answer("{dry_ducks}; {question}") == """
    Aristotle writes on the tablecloth:
      [1] All ducks are bishops. (Whispered to Aristotle.)
      [2] No bishops can swim. (Whispered to Confucius.)
      [3] No ducks can swim. (From [1] and [2], by Celarent.)
      Q.E.D.
    """
}

test "ask with a statement, and prove, are other ways to ask why" {
  written = answer("{dry_ducks}; why E 3")
  expect written.starts_with("Epicurus writes on the tablecloth:")
  expect answer("{dry_ducks}; {each("ask E 3", "ask E why no ducks can swim")}") == written
  expect answer("{dry_ducks}; prove 3") == answer("{dry_ducks}; why 3")
}

test "a proof ends with what was asked, even if the diner came to it by a detour" {
  whispers = "D: some spies are ducks; D: some spies are bishops; D: all spies are ducks"
  expect answer("{whispers}; retract 1; dine; why there are spies") == """
    Aristotle writes on the tablecloth:
      [2] Some spies are bishops. (Whispered to Descartes.)
      [4] There are spies. (From [2], by the meaning of "some".)
      Q.E.D.
    """
}

test "all doesn't prove some, and the player is told why" {
  expect answer("{dry_ducks}; why some ducks are bishops") == """
    Nobody has a proof that some ducks are bishops.
    It is held that all ducks are bishops, but there may be no ducks at all.
    """
  expect answer("{dry_ducks}; there are ducks; dine; why some ducks are bishops")
    .ends_with("Q.E.D.")
}

test "a diner can't prove what they haven't heard" {
  expect answer("A: there are ducks; why Epicurus 1")
    == "Epicurus has no proof that there are ducks.\nAsk Aristotle, or pass the forks."
  expect answer("why 1") == "No statement has the number 1."
}

test "asking why of a statement whose denial is held says so" {
  expect answer("{dry_ducks}; why some ducks can swim") == """
    Nobody has a proof that some ducks can swim.
    On the contrary, it is held that no ducks can swim.
    """
}

test "a conclusion can't be retracted" {
  expect answer("{dry_ducks}; retract 3").ends_with("It rests on [1] and [2].")
}

test "why by itself explains the toast" {
  expect answer("menu; dine; why").lines().last_items(2)[0].contains("Some admirals cannot swim.")
}

test "the toast and why prefer an individual, but only among equals" {
  opening = "all ducks are bishops; all bishops are spies; B: Dad is a cat; B: all cats are poets"
  expect answer("{opening}; dine").contains("strictly proved that Dad is a poet [")
  expect answer("{opening}; {each("dine", "pass")}; why").contains("Dad is a poet. (From")
  expect answer("{opening}; all spies are teapots; dine")
    .contains("strictly proved that all ducks are teapots [")
}

test "why prefers an individual when the toast has been cleared away" {
  var game = Game(seed: 0)
  _ = play(
    edit game,
    "all men are mortal; Socrates is a man; dine; all ants are bees; all bees are cows",
  )
  _ = play(edit game, "dine; retract all ants are bees")
  expect play(edit game, "why").contains("Socrates is mortal. (From")
  expect play(edit game, "why Aristotle").contains("There are mortal things. (From")
}
