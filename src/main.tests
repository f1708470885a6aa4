// These tests run the real main on a simulated machine.
import server/scenarios { CommandResult, becomes_true, run_command, start_command }

test "the program answers each line until the player quits" with scenarios {
  scenarios.run(main, autostart: false, () => {
    stdout = "{games.welcome}\n\nYou whisper to Aristotle that there are ducks [1].\n"
      + "New to the table: (ducks).\n\n"
      + "All dinners end. This was a dinner. Therefore, good night.\n"
    expect run_command("", input: "there are ducks\r\nquit\ndine\n") == CommandResult { stdout }
    expect run_command("") == CommandResult { stdout: "{games.welcome}\n\n" }
  })
}

test "on a terminal the program prompts, and answers at once" with scenarios {
  scenarios.run(main, autostart: false, () => {
    process = start_command("", has_terminal: true)
    expect becomes_true(1s, () => process.stdout().ends_with("> "))
    process.type_text("there are ducks\r")
    expect becomes_true(1s, () => process.stdout().contains("there are ducks [1]"))
    process.type_text("quit\r")
    expect process.wait_for_exit(1s) == 0
  })
}

test "a long speech is wrapped under its speaker" {
  expect wrapped("  Epicurus: pass the cheese at once", 26)
    == "  Epicurus: pass the\n      cheese at once"
  expect wrapped("  a   b", 26) == "  a   b"
}

test "a seed fixes the dares, and has to be an integer" with scenarios {
  scenarios.run(main, autostart: false, () => {
    said = run_command("--seed 7", input: "dare\ndare\n").stdout
    expect said.lines().filter(line => line.starts_with("Your dare")) == [
      "Your dare: make Descartes announce that no philosophers are people.",
      "Your dare: make Epicurus announce that some philosophers are not people.",
    ]
    expect run_command("--seed x") == CommandResult {
      exit_code: 2,
      stderr: "therefore: --seed has to be an integer (see --help)\n",
    }
  })
}
