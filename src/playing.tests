// Short ways for tests to play the game. A script is lines that are separated by semicolons.
import ./games { Game }
import ./puzzlements { Puzzlement }

// It ends with every diner believing that no ducks can swim [3].
pub const dry_ducks = "A: all ducks are bishops; C: no bishops can swim; dine"

// Types the script, and returns the answer to its last line.
pub fn play(edit game: Game, script: Str) -> Text {
  var answer = ""
  for line in script.split(';') { answer = game.respond(line).join("\n") }
  answer
}

// Types the script, and checks that nothing in it is refused or remarked on. Returns all that's
// said.
pub fn play_smoothly(edit game: Game, script: Str) -> Text {
  said = script.split(';').map(line => play(edit game, line)).join("\n")
  expect not Puzzlement.all.any(puzzlement => said.contains(puzzlement.advice))
  expect not said.contains("different kinds")
  said
}

// A new game, once the script has been typed.
pub fn after(script: Str) -> Game {
  var game = Game(seed: 0)
  _ = play(edit game, script)
  game
}

// The answer to the script's last line, in a new game.
pub fn answer(script: Str) -> Text {
  var game = Game(seed: 0)
  play(edit game, script)
}

// All that's said to the script in a new game.
pub fn transcript(script: Str) -> Text {
  var game = Game(seed: 0)
  script.split(';').map(line => play(edit game, line)).join("\n")
}

// The same, for a script in which nothing may be refused or remarked on.
pub fn smooth_transcript(script: Str) -> Text {
  var game = Game(seed: 0)
  play_smoothly(edit game, script)
}
