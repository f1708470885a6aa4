// Plays evenings in which moves are taken back, as a player would.
import ./games { Game }
import ./playing { after, play }

fn Game.belief_counts(self) -> List<Int> {
  Diner.all.map(diner => Int(@sitting.dinner.mind(diner).beliefs.size))
}

const first_pairs = "Next to share forks: Aristotle and Beauvoir; Confucius and Descartes."
const nothing = "There's nothing to undo."
const two_whispers = "A: all ducks are bishops; B: no bishops can swim"

test "undo takes back a slip, and it's the same diner's turn" {
  var game = after("A: all ducks are bishps")
  expect play(edit game, each("undo", " UNDO ")) == "Your last whisper is undone.\n{first_pairs}"
  expect not play(edit game, "table").contains("You whispered")
  expect play(edit game, "all ducks are bishops") == """
    You whisper to Aristotle that all ducks are bishops [2].
    New to the table: (ducks) and (bishops).
    """
}

test "a pass is taken back, though questions have come since" {
  var game = after("{two_whispers}; pass; why; ask A")
  expect play(edit game, "undo") == "Your last pass is undone.\n{first_pairs}"
  expect play(edit game, "ask A")
    == "Aristotle believes that:\n  all ducks are bishops [1] (your whisper)"
  expect play(edit game, "ask B")
    == "Beauvoir believes that:\n  no bishops can swim [2] (your whisper)"
  expect play(edit game, "why no ducks can swim").starts_with("Nobody has a proof")
  expect play(edit game, "why").starts_with("There's no discovery to explain.")
}

test "undo brings back what a retraction cleared away, with its proofs" {
  var game = after("A: all men are mortal; C: Socrates is a man; dine; retract 1")
  expect play(edit game, "undo")
    .starts_with("Your last retraction is undone.\nNext to share forks: ")
  expect game.belief_counts() == [6, 6, 6, 6, 6]
  expect play(edit game, "why Socrates is mortal") == """
    Aristotle writes on the tablecloth:
      [2] Socrates is a man. (Whispered to Confucius.)
      [1] All men are mortal. (Whispered to Aristotle.)
      [4] Socrates is mortal. (From [1] and [2], by application.)
      Q.E.D.
    """
  expect play(edit game, "dine").starts_with("Nobody has anything new to say.")
}

test "after undo, the same quarrels are open as before the move" {
  opening = "A: Dad is a duck; B: Dad is not a duck; dine"
  var game = after("{opening}; retract 2; undo")
  expect play(edit game, "table")
    .contains("A quarrel rages on. Premises [1] and [2] can't both be true.")

  game = after("{opening}; undo")
  survey = play(edit game, "table")
  expect survey.count("You whispered") == 2 and not survey.contains("quarrel")
  expect play(edit game, "dine").contains("A quarrel breaks out!")
}

test "a dare is rescued from a dine that came too soon, and then stays won" {
  var game = after("dare C: no ducks can swim; {two_whispers}")
  expect play(edit game, "dine").contains("Alas! Confucius was simply told")
  expect play(edit game, "undo") == "Your last dine is undone.\n{first_pairs}"
  expect play(edit game, "retract 2; D: no bishops can swim; dine")
    .contains("You receive a bronze fork")
  expect not play(edit game, "undo; table").contains("Your dare")
  expect not play(edit game, "dine").contains("DARE WON")
}

test "a dare that was set since the move stays open, even if the undoing spoils it" {
  var game = after("{two_whispers}; dine; retract 2; dare C: no ducks can swim")
  expect play(edit game, "undo").contains("\n\nAlas! Confucius was simply told")
  expect play(edit game, "table")
    .contains("Your dare: make Confucius announce that no ducks can swim.")
}

test "undo goes back one move only" {
  var game = Game(seed: 0)
  expect play(edit game, "undo") == nothing
  expect play(edit game, "{two_whispers}; undo; table; undo") == nothing
  expect game.belief_counts() == [1, 0, 0, 0, 0]
  expect play(edit game, "pass; undo").starts_with("Your last pass is undone.")
}

test "of several whispers only the last is taken back, even if kinds merge between them" {
  question = each("why", "why all gloop is green")
  var game =
    after("A: all snow is gloop; B: no gloop is dry; {question}; C: Dad is snow; D: Dad is dry")
  expect play(edit game, "undo").starts_with("Your last whisper is undone.")
  expect game.belief_counts() == [1, 1, 1, 0, 0]
  expect play(edit game, "dine; why Dad is not dry").ends_with("Q.E.D.") == (question != "why")
}

test "a menu is one move, and is served again" {
  var game = Game(seed: 0)
  served = play(edit game, "menu")
  expect play(edit game, "undo") == "Your last menu is undone.\n{first_pairs}"
  expect game.sitting.dinner.premises.is_empty() and game.belief_counts() == [0, 0, 0, 0, 0]
  expect play(edit game, "undo") == nothing
  expect play(edit game, "menu") == served
}

test "undoing a menu takes back only the premises that it whispered" {
  var game = after("C: all ducks are bishops; menu; undo")
  expect game.belief_counts() == [0, 0, 1, 0, 0]
  expect play(edit game, "there are cats").starts_with("You whisper to Descartes")

  game = after("menu; menu; menu; menu")
  expect play(edit game, "undo").starts_with("Your last menu is undone.")
  expect game.sitting.dinner.premises.size == 15
}

test "a refused line isn't a move, and nor is a dine with nothing to say" {
  line = each(
    "most ducks fly",
    "B: all ducks are bishops",
    "retract 7",
    "retract all cats swim",
    "Kant: all cats swim",
    "all ducks are bishops?",
    "dare",
    "help",
  )
  var game = after("A: all ducks are bishops; dine; dine; {line}")
  expect play(edit game, "undo") == "Your last dine is undone.\n{first_pairs}"
  expect game.belief_counts() == [1, 0, 0, 0, 0]
}

test "a dine that would only move the forks doesn't make a retraction final" {
  var game = after("A: all men are mortal; C: Socrates is a man; dine; retract 1")
  expect play(edit game, "why Socrates is mortal") == "Nobody has a proof that Socrates is mortal."
  expect play(edit game, "dine") == "Nobody has anything new to say. Whisper a premise."
  expect play(edit game, "undo").starts_with("Your last retraction is undone.")
  expect game.belief_counts() == [6, 6, 6, 6, 6]
}

test "a dine after a retraction is still a move if there's news to pass on" {
  var game = after("A: all ducks are bishops; C: no bishops can swim; pass; retract 2")
  expect play(edit game, "why no ducks can swim").ends_with("Try: dine")
  expect play(edit game, "dine").ends_with("Everything has been said.")
  expect game.belief_counts() == [1, 1, 1, 1, 1]
  expect play(edit game, "undo").starts_with("Your last dine is undone.")
}

test "a dine that only starts a quarrel is a move" {
  var game = after("A: Dad is a gloop; B: Dad is not gloop; dine; why all gloop is green")
  expect play(edit game, "dine").contains("A quarrel breaks out!")
  expect play(edit game, "undo").starts_with("Your last dine is undone.")
}

test "a pass in silence is a move" {
  var game = Game(seed: 0)
  expect play(edit game, "; undo") == "Your last pass is undone.\n{first_pairs}"
}

test "a discovery that was undone isn't announced again" {
  var game = after("{two_whispers}; dine; undo")
  again = play(edit game, "dine")
  expect again.contains("Beauvoir silently taps an old napkin: no ducks can swim [3].")
  expect not again.contains("A toast") and game.belief_counts() == [3, 3, 3, 3, 3]
}

test "a stuff stays one kind after undo, whether the move showed it or a later question did" {
  ending = each("C: all gloop is green", "retract 1; why all gloop is green")
  var game = after("A: all snow is gloop; B: no gloop is dry; dine; {ending}; undo")
  expect game.belief_counts() == [2, 2, 2, 2, 2]
  expect play(edit game, "dine; why no snow is dry").contains("(From [1] and [2], by Celarent.)")
}

test "help shows undo" {
  var game = Game(seed: 0)
  expect play(edit game, "help").contains("\n  undo  ")
}

test "undoing a whisper that follows a menu keeps the menu and the whispers before it" {
  var game = after("A: all ducks are bishops; B: there are cats; menu; C: there are owls")
  expect play(edit game, "undo") == "Your last whisper is undone.\n{first_pairs}"
  survey = play(edit game, "table")
  expect survey.count("You whispered") == 6 and not survey.contains("owls")
  expect game.belief_counts() == [1, 2, 1, 1, 1]
}
