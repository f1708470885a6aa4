// Plays evenings in which moves are taken back, as a player would.
import ./games { Game }
import ./seating

// Types the lines, which are separated by semicolons, and returns the answer to the last.
fn Game.play(edit self, script: Str) -> Text {
  var answer = ""
  for line in script.split(';') { answer = @respond(line).join("\n") }
  answer
}

fn after(script: Str) -> Game {
  var game = Game(seed: 0)
  _ = game.play(script)
  game
}

fn Game.belief_counts(self) -> List<Int> {
  seating.Diner.all.map(diner => Int(@sitting.dinner.mind(diner).beliefs.size))
}

const first_pairs = "Next to share forks: Aristotle and Beauvoir; Confucius and Descartes."
const nothing = "There's nothing to undo."
const dry_ducks = "A: all ducks are bishops; B: no bishops can swim"

test "a slip is taken back, and it's the same diner's turn" {
  var game = after("A: all ducks are bishps")
  expect game.play(each("undo", " UNDO ")) == "Your last whisper is undone.\n{first_pairs}"
  expect not game.play("table").contains("You whispered")
  expect game.play("all ducks are bishops") == """
    You whisper to Aristotle that all ducks are bishops [2].
    New to the table: (ducks) and (bishops).
    """
}

test "a pass is taken back, though questions have come since" {
  var game = after("{dry_ducks}; pass; why; ask A")
  expect game.play("undo") == "Your last pass is undone.\n{first_pairs}"
  expect game.play("ask A")
    == "Aristotle believes that:\n  all ducks are bishops [1] (your whisper)"
  expect game.play("ask B") == "Beauvoir believes that:\n  no bishops can swim [2] (your whisper)"
  expect game.play("why no ducks can swim").starts_with("Nobody has a proof")
  expect game.play("why").starts_with("There's no discovery to explain.")
}

test "what a retraction cleared away comes back, with its proofs" {
  var game = after("A: all men are mortal; C: Socrates is a man; dine; retract 1")
  expect game.play("undo").starts_with("Your last retraction is undone.\nNext to share forks: ")
  expect game.belief_counts() == [6, 6, 6, 6, 6]
  expect game.play("why Socrates is mortal") == """
    Aristotle writes on the tablecloth:
      [2] Socrates is a man. (Whispered to Confucius.)
      [1] All men are mortal. (Whispered to Aristotle.)
      [4] Socrates is mortal. (From [1] and [2], by application.)
      Q.E.D.
    """
  expect game.play("dine").starts_with("Nobody has anything new to say.")
}

test "the same quarrels are open as before the move" {
  opening = "A: Dad is a duck; B: Dad is not a duck; dine"
  var game = after("{opening}; retract 2; undo")
  expect game.play("table").contains("A quarrel rages on. Premises [1] and [2] can't both be true.")

  game = after("{opening}; undo")
  survey = game.play("table")
  expect survey.count("You whispered") == 2 and not survey.contains("quarrel")
  expect game.play("dine").contains("A quarrel breaks out!")
}

test "a dare is rescued from a dine that came too soon, and then stays won" {
  var game = after("dare C: no ducks can swim; {dry_ducks}")
  expect game.play("dine").contains("Alas! Confucius was simply told")
  expect game.play("undo") == "Your last dine is undone.\n{first_pairs}"
  expect game.play("retract 2; D: no bishops can swim; dine").contains("You receive a bronze fork")
  expect not game.play("undo; table").contains("Your dare")
  expect not game.play("dine").contains("DARE WON")
}

test "a dare that was set since the move stays open, even if the undoing spoils it" {
  var game = after("{dry_ducks}; dine; retract 2; dare C: no ducks can swim")
  expect game.play("undo").contains("\n\nAlas! Confucius was simply told")
  expect game.play("table").contains("Your dare: make Confucius announce that no ducks can swim.")
}

test "it goes back one move only" {
  var game = Game(seed: 0)
  expect game.play("undo") == nothing
  expect game.play("{dry_ducks}; undo; table; undo") == nothing
  expect game.belief_counts() == [1, 0, 0, 0, 0]
  expect game.play("pass; undo").starts_with("Your last pass is undone.")
}

test "of several whispers only the last is taken back, even if kinds merge between them" {
  question = each("why", "why all gloop is green")
  var game =
    after("A: all snow is gloop; B: no gloop is dry; {question}; C: Dad is snow; D: Dad is dry")
  expect game.play("undo").starts_with("Your last whisper is undone.")
  expect game.belief_counts() == [1, 1, 1, 0, 0]
  expect game.play("dine; why Dad is not dry").ends_with("Q.E.D.") == (question != "why")
}

test "a menu is one move, and is served again" {
  var game = Game(seed: 0)
  served = game.play("menu")
  expect game.play("undo") == "Your last menu is undone.\n{first_pairs}"
  expect game.sitting.dinner.premises.is_empty() and game.belief_counts() == [0, 0, 0, 0, 0]
  expect game.play("undo") == nothing
  expect game.play("menu") == served
}

test "a menu takes back only the premises that it whispered" {
  var game = after("C: all ducks are bishops; menu; undo")
  expect game.belief_counts() == [0, 0, 1, 0, 0]
  expect game.play("there are cats").starts_with("You whisper to Descartes")

  game = after("menu; menu; menu; menu")
  expect game.play("undo").starts_with("Your last menu is undone.")
  expect game.sitting.dinner.premises.size == 15
}

test "a refused line isn't a move, and nor is a dine with nothing to say" {
  line = each(
    "most ducks fly",
    "B: all ducks are bishops",
    "retract 7",
    "retract all cats swim",
    "Kant: all cats swim",
    "all ducks are bishops?",
    "dare",
    "help",
  )
  var game = after("A: all ducks are bishops; dine; dine; {line}")
  expect game.play("undo") == "Your last dine is undone.\n{first_pairs}"
  expect game.belief_counts() == [1, 0, 0, 0, 0]
}

test "a dine that would only move the forks doesn't make a retraction final" {
  var game = after("A: all men are mortal; C: Socrates is a man; dine; retract 1")
  expect game.play("why Socrates is mortal") == "Nobody has a proof that Socrates is mortal."
  expect game.play("dine") == "Nobody has anything new to say. Whisper a premise."
  expect game.play("undo").starts_with("Your last retraction is undone.")
  expect game.belief_counts() == [6, 6, 6, 6, 6]
}

test "a dine after a retraction is still a move if there's news to pass on" {
  var game = after("A: all ducks are bishops; C: no bishops can swim; pass; retract 2")
  expect game.play("why no ducks can swim").ends_with("Try: dine")
  expect game.play("dine").ends_with("Everything has been said.")
  expect game.belief_counts() == [1, 1, 1, 1, 1]
  expect game.play("undo").starts_with("Your last dine is undone.")
}

test "and so is one that only starts a quarrel" {
  var game = after("A: Dad is a gloop; B: Dad is not gloop; dine; why all gloop is green")
  expect game.play("dine").contains("A quarrel breaks out!")
  expect game.play("undo").starts_with("Your last dine is undone.")
}

test "a pass in silence is a move" {
  var game = Game(seed: 0)
  expect game.play("; undo") == "Your last pass is undone.\n{first_pairs}"
}

test "a discovery that was undone isn't announced again" {
  var game = after("{dry_ducks}; dine; undo")
  again = game.play("dine")
  expect again.contains("Beauvoir silently taps an old napkin: no ducks can swim [3].")
  expect not again.contains("A toast") and game.belief_counts() == [3, 3, 3, 3, 3]
}

test "a stuff stays one kind, whether the move showed it or a later question did" {
  ending = each("C: all gloop is green", "retract 1; why all gloop is green")
  var game = after("A: all snow is gloop; B: no gloop is dry; dine; {ending}; undo")
  expect game.belief_counts() == [2, 2, 2, 2, 2]
  expect game.play("dine; why no snow is dry").contains("(From [1] and [2], by Celarent.)")
}

test "help shows undo" {
  var game = Game(seed: 0)
  expect game.play("help").contains("\n  undo  ")
}

test "undoing a whisper that follows a menu keeps the menu and the whispers before it" {
  var game = after("A: all ducks are bishops; B: there are cats; menu; C: there are owls")
  expect game.play("undo") == "Your last whisper is undone.\n{first_pairs}"
  survey = game.play("table")
  expect survey.count("You whispered") == 6 and not survey.contains("owls")
  expect game.belief_counts() == [1, 2, 1, 1, 1]
}
