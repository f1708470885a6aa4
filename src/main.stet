// Therefore, Pass the Fork. Reads the player's lines, and prints what the game says to each.
import cli
import io
import ./games { Game }

// Whisper silly premises to five dining philosophers. Once it's running, type help.
data Options {
  seed: Int?,  // get the same dares each time
}

Options is cli.Cli

fn main() -> u8 {
  options = cli.read<Options>("therefore") catch e { return cli.report(e) }
  seed = options.seed else Random.below(Int.max_value())
  play(Game(seed)) catch e { return io.report(1, "therefore: {e}") }
  0
}

fn play(take game: Game) {
  var input = io.stdin()
  Console.print(games.welcome)
  while not game.is_over {
    Console.print("")
    if Terminal.is_terminal(:input) { io.write_stdout("> ") }
    typed = input.read_line() else break
    for line in game.respond(typed) { Console.print(line) }
  }
}
