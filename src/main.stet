// Therefore, Pass the Fork. Reads the player's lines, and prints what the game says to each.
import cli
import io
import unicode
import unicode/wrapping
import ./games { Game }

// Whisper silly premises to five dining philosophers. Once it's running, type help.
data Options {
  seed: Int?,  // get the same dares each time
}

Options is cli.Cli

fn main() -> u8 {
  options = cli.read<Options>("therefore") catch e { return cli.report(e) }
  seed = options.seed else Random.below(Int.max_value())
  play(Game(seed)) catch e { return io.report(1, "therefore: {e}") }
  0
}

fn play(take game: Game) {
  var input = io.stdin()
  Console.print(games.welcome)
  while not game.is_over {
    Console.print("")
    if Terminal.is_terminal(:input) { io.write_stdout("> ") }
    typed = input.read_line() else break
    for line in game.respond(typed) { show(line) }
  }
}

// Only a terminal gets wrapped lines, so that a saved transcript has each speech whole.
fn show(line: Str) {
  if Terminal.is_terminal(:output) and Terminal.size(:output) is :ok(columns, _) and columns > 0 {
    Console.print(wrapped(line, columns))
  } else {
    Console.print(line)
  }
}

fn wrapped(line: Str, columns: Int) -> Text {
  if unicode.display_width(line) < columns { return line }

  indent = line[..line.size - line.trim_start().size]
  hanging = if indent.is_empty() { "" } else { "{indent}    " }
  width = F64(columns - hanging.size - 1)
  rows = wrapping.at_spaces(line.trim_start(), width, word => F64(unicode.display_width(word)))
  indent + rows.join("\n{hanging}")
}
