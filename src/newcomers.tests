// Checks the line that names a whisper's new kinds and individuals.
import ./games { Game }
import ./nouns
import ./puzzlements { Puzzlement }
import ./stuffs

// What's said to the line, after the echo that it has to begin with.
fn Game.remarks(edit self, line: Str) -> Text {
  said = @respond(line)
  expect said[0].starts_with("You whisper to")
  said[1..].join("\n")
}

fn Game.has_no_new_kinds(edit self, line: Str) -> Bool {
  not @respond(line).any(said => said.contains("New to the table"))
}

test "a whisper names the kinds that no other premise is about, whoever has heard it" {
  var game = Game(seed: 0)
  expect game.respond("A: all ducks are bishops") == [
    "You whisper to Aristotle that all ducks are bishops [1].",
    "New to the table: (ducks) and (bishops).",
  ]
  expect game.remarks("B: no bishop can swim") == "New to the table: (things that can swim)."
  expect game.remarks("C: some ducks can swim") == ""
  expect game.remarks("D: no bishps can swim") == "New to the table: (bishps)."
}

test "a misread sentence shows, and can be put another way" {
  var game = Game(seed: 0)
  expect game.remarks("A: all cats mutter dogs are silly")
    == "New to the table: (cats mutter dogs) and (silly things)."
  expect game.respond("B: all (cats mutter dogs) are (silly things)")
    == ["You have already told Aristotle that all cats mutter dogs are silly [1]."]
  _ = game.respond("retract 1")
  expect game.remarks("A: all (cats) are (things that mutter dogs are silly)")
    == "New to the table: (cats) and (things that mutter dogs are silly)."
}

test "things made of wood aren't taken for all things" {
  var game = Game(seed: 0)
  expect game.remarks("all witches are made of wood")
    == "New to the table: (witches) and (things that are made of wood)."
  expect game.respond("all things made of wood float") == [Puzzlement.unclear_subject.advice]
  expect game.remarks("all things made of wood are things that float")
    == "New to the table: (things made of wood) and (things that float)."
}

test "a noun's other plural is new" {
  var game = Game(seed: 0)
  expect game.remarks("A: every octopus is a poet") == "New to the table: (octopuses) and (poets)."
  expect game.remarks("B: some octopi are poets") == "New to the table: (octopi)."
}

test "a remark about different kinds comes after the new ones" {
  var game = Game(seed: 0)
  expect game.remarks("A: all Greeks are mortal")
    == "New to the table: (Greeks) and (mortal things)."
  expect game.remarks("B: no mortals can fly") == """
    New to the table: (mortals) and (things that can fly).
    (To these pedants, "mortals" and "mortal things" are different kinds.)
    """
}

test "a kind on both sides is named once, and is new again after a retraction" {
  var game = Game(seed: 0)
  expect game.remarks("A: there are ghosts") == "New to the table: (ghosts)."
  _ = game.respond("retract 1")
  expect game.remarks("B: there are no ghosts") == "New to the table: (ghosts)."
  expect game.remarks("C: all ghosts are pale") == "New to the table: (pale things)."
}

test "kinds are judged after the whisper has merged them" {
  var game = Game(seed: 0)
  for line in ["A: no gloop is dry", "B: all snow is gloop"] { _ = game.respond(line) }
  expect game.remarks("C: all gloop is green") == "New to the table: (green things)."

  // Only the merger makes gloops old here.
  game = Game(seed: 0)
  _ = game.respond("all snow is gloop")
  expect game.remarks("all gloop is green") == "New to the table: (green things)."
}

test "a dare, a question and a menu name no kinds, and only a menu makes them old" {
  var game = Game(seed: 0)
  expect game.has_no_new_kinds("dare A: all eels are poets")
  expect game.has_no_new_kinds("why all eels are poets")
  expect game.remarks("B: all eels are poets") == "New to the table: (eels) and (poets)."
  expect game.has_no_new_kinds("menu")
  expect game.remarks("all admirals are eels") == ""
}

test "a menu remarks on different kinds" {
  var game = Game(seed: 0)
  _ = game.respond("all cats are bishop")
  expect game.respond("menu")[..2] == [
    "You whisper to Aristotle that all ducks are bishops [2].",
    `(To these pedants, "bishops" and "bishop things" are different kinds.)`,
  ]
}

test "the kinds come in the order of the echo, whichever was met first" {
  var game = Game(seed: 0)
  _ = game.respond("why no ducks are spies")
  expect game.remarks("no spies are ducks") == "New to the table: (spies) and (ducks)."
}

test "letters and stuffs have no things added" {
  var game = Game(seed: 0)
  expect game.remarks("A: all M is P") == "New to the table: (M) and (P)."
  expect game.remarks("B: all snow is water") == "New to the table: (snows) and (water)."
  expect game.remarks("C: no water is dry") == "New to the table: (dry things)."
}

test "no stuff has things added, in either number or with more words" {
  stuff = each(stuffs.known)
  many = nouns.plural(stuff)
  for name in [stuff, many, "hot {stuff}", "{stuff} that is hot", "{many} near Rome"] {
    for typed in [name, "things that are {name}"] {
      var game = Game(seed: 0)
      expect game.remarks("all ducks are {typed}") == "New to the table: (ducks) and ({name})."
    }
  }
}

test "a word has things added until it's shown to be a stuff" {
  var game = Game(seed: 0)
  expect game.remarks("all ducks are gloop") == "New to the table: (ducks) and (gloop things)."
  _ = game.respond("why all gloop is wet")
  expect game.remarks("all ducks are hot gloop") == "New to the table: (hot gloop)."
  expect game.remarks("all orange is sweet") == "New to the table: (oranges) and (sweet things)."
  expect game.remarks("all ducks are orange") == """
    New to the table: (orange things).
    (To these pedants, "orange things" and "oranges" are different kinds.)
    """
}

test "what only mentions a stuff keeps its things" {
  said = each("drink water", "are in water", "are like water", "are full of hot air")
  var game = Game(seed: 0)
  expect game.remarks("all ducks {said}") == "New to the table: (ducks) and (things that {said})."
}

test "a kind whose usual wording would be misread is named so that it can be typed back" {
  (typed, label) = each(
    ("(ducks) are (cannot swim)", "(cannot swim)"),
    ("(ducks) are (cannot think of things things)", "(cannot think of things things)"),
    ("ducks are things that are food for things", "(things that are food for things)"),
    ("ducks are n't bishops", "( n't bishops)"),
    ("ducks are cats that don'tn't", "(cats that don'tn't )"),
    ("ducks are cannotn't not cats", "(cannotn't not cats)"),
  )
  var game = Game(seed: 0)
  expect game.remarks("all {typed}") == "New to the table: (ducks) and {label}."
  expect game.respond("all (ducks) are {label}")[0].starts_with("You have already told")
  expect game.remarks("all {label} are (ducks)") == ""
}

test "help says what to do about a kind that looks wrong, and its example works" {
  var game = Game(seed: 0)
  help = game.respond("help").join(" ")
  expect help.contains("looks wrong, retract the premise and put it another way")
  example = help.cut_text("such as: ").1 else panic("help has no example")
  expect game.remarks(example) == "New to the table: (cats) and (things that chase mice)."
}

test "an individual is new until a standing premise is about them, in any case" {
  var game = Game(seed: 0)
  _ = game.respond("why Dad is a spy")
  expect game.remarks("Dad is a duck") == "New to the table: Dad and (ducks)."
  expect game.remarks("DAD snores") == "New to the table: (things that snore)."
  expect game.remarks("Aunt May is not a duck") == "New to the table: Aunt May."
  _ = game.respond("retract Aunt May isn't a duck")
  expect game.remarks("Aunt May snores") == "New to the table: Aunt May."
}

test "a name is never a kind, and isn't taken for one's lookalike" {
  var game = Game(seed: 0)
  expect game.remarks("Clark is Superman") == "New to the table: Clark and (Superman things)."
  expect game.remarks("Superman is a duck") == "New to the table: Superman and (ducks)."
  expect game.remarks("Duck is a duck") == "New to the table: Duck."
  expect game.remarks("all gloop is wet") == "New to the table: (gloops) and (wet things)."
  expect game.remarks("Gloop is gloop") == "New to the table: Gloop."
  expect game.remarks("all Clark is wet") == "New to the table: (Clarks)."
  expect game.remarks("Clark is wet") == ""
}
