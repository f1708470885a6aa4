// Plays evenings about stuffs, such as water and gloop, as a player would.
import ./games { Game }
import ./minutes
import ./playing { answer, play, play_smoothly, smooth_transcript }
import ./puzzlements { Puzzlement }

// Plays two whispers in either order, and a pass.
fn after_both(first: Str, second: Str) -> Game {
  (earlier, later) = each((first, second), (second, first))
  var game = Game(seed: 0)
  _ = play_smoothly(edit game, "Aristotle: {earlier}; Beauvoir: {later}; pass")
  game
}

test "broccoli that is poison is dangerous, and so is broccoli that is gloop" {
  stuff = each("poison", "gloop")
  var game = after_both("all broccoli is {stuff}", "all {stuff} is dangerous")
  expect play(edit game, "why all broccoli is dangerous")
    .contains("(From [1] and [2], by Barbara.)")
}

test "water is one kind, and so are waters" {
  var game = Game(seed: 0)
  expect play_smoothly(
    edit game,
    "Aristotle: all snow is water; Beauvoir: no water is dry; pass; why no snow is dry",
  ).contains("[3] No snows are dry. (From [1] and [2], by Celarent.)")
  expect play_smoothly(edit game, "Confucius: some snow is dry; dine")
    .ends_with("Premises [1], [2] and [4] can't all be true. Retract one.")

  retraction = play(edit game, "retract no waters are dry")
  expect retraction.contains("take back the premise that no waters are dry [2].")
  expect retraction.ends_with("Everyone claims to have won.")
}

test "cheese either can melt or cannot, and so can gloop" {
  stuff = each("cheese", "gloop")
  expect smooth_transcript(
    "Aristotle: all {stuff} can melt; Beauvoir: some {stuff} cannot melt; pass"
  ).contains("Premises [1] and [2] can't both be true.")
}

test "gloop either is tasty or is not" {
  var game = after_both("some gloop is not tasty", "all gloop is tasty")
  expect play(edit game, "table").contains("Premises [1] and [2] can't both be true.")
}

test "orange cats aren't oranges, and mortal men aren't mortals" {
  var game = Game(seed: 0)
  _ = play(edit game, "Aristotle: every cat is orange; Beauvoir: no orange is furry; dine")
  expect minutes.discoveries(game.sitting.dinner.minutes.events).is_empty()

  game = Game(seed: 0)
  expect play(edit game, "Aristotle: all men are mortal; Beauvoir: all mortals are sad")
    .ends_with("are different kinds.)")
  _ = play(edit game, "dine")
  expect minutes.discoveries(game.sitting.dinner.minutes.events).is_empty()
}

test "a plural before is doesn't split a kind in two" {
  expect answer(
    "all ducks is water; all waters is wet; every duck is a spy; some spies are water; dine; why some spies are wet"
  ).ends_with("Q.E.D.")
  expect answer("all ducks is bishops; every duck is a bishop").starts_with("You have already told")
}

test "a cat drinking milk isn't a kind of milk" {
  expect answer("no cat drinking milk can fly") == Puzzlement.needs_plural.advice
}

test "a word has one sense" {
  expect answer("all apples are red; all red is a color; dine")
    .ends_with("proved that all apples are colors [3].")
}
