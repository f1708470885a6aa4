// Plays whole evenings about individuals, as a player would.
import ./games { Game }
import ./playing { after, play }

fn Game.beliefs(edit self, diner: Str) -> List<Text> {
  @respond("ask {diner}")[1..].map(line => copy line.trim().cut_text(" [").0)
}

fn Game.proves(edit self, statement: Str) -> Bool {
  play(edit self, "why {statement}").ends_with("Q.E.D.")
}

// Whether every diner believes the premises and these conclusions, in either wording, and no more.
fn Game.concludes_just(edit self, conclusions: Str) -> Bool {
  statements = conclusions.split(';').list()
  ["A", "B", "C", "D", "E"].all(
    diner => @beliefs(diner).size == @sitting.dinner.premises.size + statements.size
      and statements.all(
        statement => play(edit self, "why {diner} {statement}").contains(". (From [")
      )
  )
}

test "Socrates is mortal" {
  var game = after("A: all men are mortal")
  expect play(edit game, "C: Socrates is a man") == """
    You whisper to Confucius that Socrates is a man [2].
    New to the table: Socrates.
    """
  expect play(edit game, "dine")
    .contains("A toast! It is strictly proved that Socrates is mortal [")
  expect game.concludes_just(
    "Socrates is mortal; some men are mortal; there are men; there are mortal things"
  )
  expect play(edit game, each("why", "Socrates is mortal?")) == """
    Aristotle writes on the tablecloth:
      [2] Socrates is a man. (Whispered to Confucius.)
      [1] All men are mortal. (Whispered to Aristotle.)
      [4] Socrates is mortal. (From [1] and [2], by application.)
      Q.E.D.
    """
  expect play(edit game, "retract Socrates is a man").count("Cleared away") == 4
  expect game.beliefs("A") == ["all men are mortal"]
}

test "one duck shows what some ducks do, and not what all do" {
  var game = Game(seed: 0)
  expect play(edit game, "A: Dad is a duck").ends_with("\nNew to the table: Dad and (ducks).")
  _ = play(edit game, "B: Dad snores; C: Dad can't swim; dine")
  expect game.concludes_just(
    "there are ducks; there are things that snore; some ducks snore; some ducks cannot swim;"
      + "some things that snore cannot swim"
  )
  expect play(edit game, "why all ducks snore").starts_with("Nobody has a proof")
  expect play(edit game, "why there are things that can swim").starts_with("Nobody has a proof")
}

test "one who cannot swim is no duck, but one who can needn't be a duck" {
  var game = after("A: all ducks can swim; B: Dad cannot swim; C: Aunt May can swim")
  expect not play(edit game, "dine").contains("quarrel")
  expect game.concludes_just("Dad is not a duck; there are things that can swim")
  expect play(edit game, "why Aunt May is a duck") == "Nobody has a proof that Aunt May is a duck."
  expect play(edit game, "why Dad is a duck").ends_with("it is held that Dad is not a duck.")
}

test "Dad can't both be and not be a duck, whatever Mum is" {
  var game = after("A: Dad is a duck; B: Mum is not a duck")
  expect not play(edit game, "dine").contains("quarrel")
  talk = play(edit game, "C: DAD isn't a duck; dine")
  expect talk.count("A quarrel breaks out!") == 1 and talk.count("A quarrel rages on.") == 1
  expect talk.ends_with("Premises [1] and [4] can't both be true. Retract one.")
  expect play(edit game, "retract 4")
    .ends_with("The quarrel over whether Dad is a duck [1] ends. Everyone claims to have won.")
  expect not play(edit game, "dine; table").contains("quarrel")
}

test "having no unicorns quarrels with Dad's being one, but doesn't prove that he isn't" {
  var game = after("A: Dad is a unicorn; B: there are no unicorns")
  expect play(edit game, "dine").ends_with("Premises [1] and [2] can't both be true. Retract one.")
  game = after("A: Dad is a duck; B: there are no unicorns; dine")
  expect game.concludes_just("there are ducks")
}

test "a retraction spares what has another proof, and nobody announces the rest again" {
  var game =
    after("Dad is a duck; all ducks are bishops; Dad is a spy; all spies are bishops; dine")
  expect play(edit game, "Dad is one of the spies")
    == "You have already told Confucius that Dad is a spy [3]."
  cleared = game.respond("retract 1").filter_map(
    line => line.strip_prefix("  Cleared away: ").map(rest => copy rest.cut_text(" [").0)
  )
  expect cleared.sorted() == ["some ducks are bishops", "some ducks are spies", "there are ducks"]
  expect game.proves("Dad is a bishop")

  _ = play(edit game, "Dad is a duck; dine")
  announced = game.sitting.dinner.minutes.events.filter_map(
    event => if event is :announced(diner, argument) {
      (diner, argument.conclusion.key())
    } else {
      none
    }
  )
  expect Set.of(announced).size == announced.size and game.proves("some ducks are spies")
}

test "what's believed of Dad is in the singular, and can be asked about" {
  var game = after(
    "Dad is a goose; all geese are owls; all owls wear hats; all owls have a tail; no owls snore;"
      + "all (owls) are (things that think dogs are silly); dine"
  )
  beliefs = game.beliefs("A")
  for belief in ["Dad is an owl", "Dad wears hats", "Dad has a tail", "Dad does not snore"] {
    expect beliefs.has(belief)
  }

  expect game.proves("Dad is one of the (things that think dogs are silly)")
  for belief in beliefs { expect game.proves(belief) }
}

test "a diner can be talked about as well as talked to" {
  var game = Game(seed: 0)
  expect play(edit game, "Beauvoir is a duck")
    .starts_with("You whisper to Aristotle that Beauvoir is a")
  expect play(edit game, "Epicurus all ducks quack")
    .starts_with("You whisper to Epicurus that all ducks")
  expect play(edit game, "C: Aristotle is a duck")
    .starts_with("You whisper to Confucius that Aristotle is")
  _ = play(edit game, "dine")
  expect game.proves("Beauvoir quacks")
  written = play(edit game, "why Descartes Aristotle quacks")
  expect written.starts_with("Descartes writes") and written.contains("] Aristotle quacks. (From")
}

const refused = """
  dad is a duck; Nobody is perfect; Everyone snores; It is raining; Most ducks fly; Ducks are bishops
  Water is wet; M is P; Santa does not exist; Dad and Mum are ducks; Dad is a duck and Mum is a goose
  A: Aristotle Onassis is rich
  """

test "what isn't one statement about somebody is refused, and whispers nothing" {
  var game = Game(seed: 0)
  said = game.respond(each(refused.split_in(ascii_set(";\n")).map(line => copy line)))
  expect said is [advice]
    and not advice.starts_with("You")
    and game.sitting.dinner.premises.is_empty()
  expect play(edit game, "Ghosts exist")
    .starts_with("You whisper to Aristotle that there are Ghosts [1].")
}

test "help shows a statement about an individual" {
  var game = Game(seed: 0)
  for example in ["Socrates is a man", "Aunt May cannot swim"] {
    expect play(edit game, "help").contains(example)
      and play(edit game, example).contains("that {example} [")
  }
}
