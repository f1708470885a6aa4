import random
import ./playing { answer, dry_ducks, play }

test "a pass lets two pairs talk, and says who is next" {
  expect answer("all ducks are bishops; all bishops are spies; pass") == """
    --E Aristotle and Beauvoir share a fork.
      Aristotle: "It is agreed by the wise, and by me, that all ducks are bishops [1]."
      Beauvoir: "All Paris knows that all bishops are spies [2]."
      Beauvoir: "Our situation is this: all ducks are bishops [1] and all bishops are spies [2]. We are condemned to conclude that all ducks are spies [3]."

    Next to share forks: Beauvoir and Confucius; Descartes and Epicurus.
    """
}

test "dining ends with a toast to the conclusion that took the most premises" {
  expect answer("all ducks are bishops; all bishops are spies; no spies can swim; dine")
    .ends_with("A toast! It is strictly proved that no ducks can swim [6].")
}

test "a contradiction starts a quarrel that names its premises" {
  expect answer("all ducks are bishops; some ducks are not bishops; pass")
    .contains("Premises [1] and [2] can't both be true.")
  expect answer("some ducks are not ducks; pass").contains("Premise [1] can't be true.")
}

test "a whisper that's repeated or may be mistaken gets a remark" {
  expect answer("E: no ducks are spies; no spies are ducks")
    == "You have already told Epicurus that no ducks are spies [1]."
  expect answer("all men are mortal; all mortals are ducks")
    .ends_with(`"mortals" and "mortal things" are different kinds.)`)
}

test "a long speech gathers its later discoveries into one line" {
  expect answer(
    "B: all ants are bees; B: all bees are cows; B: all cows are dogs; B: all dogs are eels; B: all eels are figs; pass"
  )
    .contains(
      `Beauvoir: "Nor can we escape the fact that all cows are eels [8] and all dogs are figs [9]."`
    )
}

test "dining ends with a reminder of each quarrel" {
  expect answer("there are ducks; there are no ducks; dine")
    .ends_with("A quarrel rages on. Premises [1] and [2] can't both be true. Retract one.")
}

test "a retraction clears away what rested on it" {
  var game = Game(seed: 0)
  expect play(edit game, "{dry_ducks}; retract {each("1", "every duck is a bishop")}") == """
    You tap your glass, and take back the premise that all ducks are bishops [1].
      Cleared away: no ducks can swim [3].
    """
  expect play(edit game, "why 3").starts_with("Nobody has a proof")
  expect play(edit game, "retract 1") == "There's no premise that all ducks are bishops."
}

test "another proof saves a conclusion for those who have heard its premises" {
  opening = "{dry_ducks}; E: all ducks are anvils; E: no anvils can swim"
  expect answer("{opening}; retract 1")
    .ends_with("Saved by another proof, but only for Epicurus: no ducks can swim [3].")
  expect answer("{opening}; dine; retract 1")
    .ends_with("Saved by another proof: no ducks can swim [3].")
  expect answer("{opening}; dine; retract 1; why 3").contains("(From [4] and [5], by Celarent.)")
}

test "a retraction ends a quarrel" {
  expect answer("there are ducks; there are no ducks; dine; retract 2")
    .ends_with("Everyone claims to have won.")
}

test "a diner who proves something again doesn't say so" {
  again = answer(
    "all ducks are bishops; no bishops can swim; pass; retract 2; B: no bishops can swim; dine"
  )
  expect again.contains("Beauvoir silently taps an old napkin: no ducks can swim [3].")
  expect not again.contains("A toast")
}

test "the table shows who was told what" {
  expect answer("B: all ducks are spies; pass; table") == """
    Around the table, with a fork between each two and the last beside the first:
      Aristotle believes 1 thing.
      Beauvoir believes 1 thing.
        You whispered that all ducks are spies [1].
      Confucius believes 0 things.
      Descartes believes 0 things.
      Epicurus believes 0 things.
    Next to share forks: Beauvoir and Confucius; Descartes and Epicurus.
    """
}

test "a diner lists their beliefs, and where each came from" {
  expect answer("{dry_ducks}; ask Confucius") == """
    Confucius believes that:
      all ducks are bishops [1] (hearsay)
      no bishops can swim [2] (your whisper)
      no ducks can swim [3] (own discovery)
    """
  expect answer("ask Kant").starts_with("Say which diner.")
}

test "the game's own dares can be typed back as they're printed" (seed: Int) {
  var game = Game(seed)
  _ = play(edit game, "dare")
  dare = game.dare else panic("no dare was set")
  printed = game.narrator.lexicon.say(dare.absurdity)
  expect game.narrator.read(grammar.parse(printed)) == dare.absurdity
}

test "each menu ends in its outrage" {
  var game = Game(seed: 0)
  for outrage in [
    "some admirals cannot swim",
    "all grandmothers are wanted in Portugal",
    "no philosophers can think",
  ] {
    expect play(edit game, "menu; dine").contains("A toast! It is strictly proved that {outrage} [")
  }

  expect play(edit game, "menu").starts_with("You have already told Aristotle")
}

const openings =
  "all|all|some|some|no|every|there are|why|retract|dare|dare b: all|ask|c: some|dine|table|"

const jumble = "ducks|spies|cats|ducks|spies|are|are|are|is|a|not|things|that|can|fly|flies|do|n't|exist|of|é|ß|:|?|.|1|2|0|-1|9223372036854775807|d|_|\u{200b}"

test "any jumble of words gets an answer, and one that's refused whispers nothing" {
  var rng = random.new(each(0..40)), game = Game(seed: 0)
  starts = openings.split('|').list()
  words = jumble.split('|').list()
  for _ in 0..300 {
    var line: Text = starts[rng.below(starts.size)]
    for _ in 0..rng.below(6) { line.add(" {words[rng.below(words.size)]}") }
    standing = game.sitting.dinner.premises.keys()
    said = game.respond(line)
    expect not said.is_empty()

    // No premise comes or goes unless the player is told so.
    before = Set.of(standing.map(premise => premise.merged(game.narrator.lexicon.mergers).key()))
    after = Set.of(game.sitting.dinner.premises.keys())
    expect after.difference(before).size == if said[0].starts_with("You whisper") { 1 } else { 0 }
    expect before.difference(after).size == if said[0].starts_with("You tap") { 1 } else { 0 }
  }
}

test "every announcement is printed as its speaker's words" {
  var game = Game(seed: 0)
  lines = play(edit game, "menu; all admirals can swim; dine").lines().map(line => copy line)
  for event in game.sitting.dinner.minutes.events {
    :announced(speaker, argument) = event else continue
    citation = game.narrator.number(argument.conclusion)
    expect lines.any(
      line => line.starts_with("  {speaker.title}:") and line.contains("[{citation}]")
    )
  }
}

test "a refused sentence whispers nothing" {
  var game = Game(seed: 0)
  expect play(edit game, "no dog gnaws wood") == Puzzlement.unclear_verb.advice
  expect play(edit game, "no dogs gnaw wood") == """
    You whisper to Aristotle that no dogs gnaw wood [1].
    New to the table: (dogs) and (things that gnaw wood).
    """
}

test "having no ducks doesn't save what was said of them all" {
  expect answer("all ducks are bishops; there are no ducks; dine; retract 1; dine; why 1")
    == "Nobody has a proof that all ducks are bishops."
}

test "two diners may each announce the same discovery" {
  said =
    answer("all ducks are ants; all ants are spies; all ducks are bees; all bees are spies; pass")
  expect said.contains("We are condemned to conclude that all ducks are spies [5].")
  expect said.contains("I think, therefore all ducks are spies [5]!")
}

test "table, help, dare and quit have other names" {
  (other, usual) = each(
    ("premises", "table"),
    ("look", "table"),
    ("?", "help"),
    ("challenge A: all ducks are bishops", "dare A: all ducks are bishops"),
    ("exit", "quit"),
  )
  var game = Game(seed: 0)
  expect play(edit game, "A: all ducks are bishops; {other}")
    == answer("A: all ducks are bishops; {usual}")
  expect game.is_over == (usual == "quit")
}

test "a bare retract and a control character get advice, and aren't moves" {
  var game = Game(seed: 0)
  expect play(edit game, "retract") == "Say which premise, by its number or in words."
  expect play(edit game, "all ducks \u{1} are bishops")
    == "Nobody at the table can pronounce that. Please use plain text."
  expect play(edit game, "undo") == "There's nothing to undo."
}
