// A "not" after a verb doesn't always deny it. This checks the game against what a speaker of
// English means, since reading its own words back would hide a mistake that it makes both ways.
import ./grammar
import ./playing { answer, smooth_transcript, transcript }
import ./reading { read }

// How what's said with "not" stands to what's said without it.
type Relation =
  | denies    // each is true just if the other is false
  | excludes  // both can't be true, but both can be false
  | allows    // both can be true
  | unclear   // it could be meant as a denial, but needn't be

// A `_` is the place for a verb.
const pairs = [
  ("_", "do not _", Relation.denies),
  ("always _", "do not always _", Relation.denies),
  ("_ or fly", "do not _ or fly", Relation.denies),
  ("can _", "cannot _", Relation.denies),
  ("could _", "could not _", Relation.denies),
  ("did _", "did not _", Relation.denies),
  ("will _", "will not _", Relation.denies),
  ("would _", "would not _", Relation.denies),
  ("are glad to _", "are not glad to _", Relation.denies),
  ("were glad to _", "were not glad to _", Relation.denies),
  ("pretend to _", "do not pretend to _", Relation.denies),
  ("know how to _", "do not know how to _", Relation.denies),
  ("learn to _", "do not learn to _", Relation.denies),
  ("must _", "must not _", Relation.excludes),
  ("ought to _", "ought not to _", Relation.excludes),
  ("shall _", "shall not _", Relation.excludes),
  ("should _", "should not _", Relation.excludes),
  ("may _", "may not _", Relation.allows),
  ("might _", "might not _", Relation.allows),
  ("pretend to _", "pretend not to _", Relation.allows),
  ("know how to _", "know how not to _", Relation.allows),
  ("learn to _", "learn not to _", Relation.allows),
  ("can _ and are sad", "cannot _ and are sad", Relation.unclear),
  ("_ but fly", "do not _ but fly", Relation.unclear),
  ("_ until noon", "do not _ until noon", Relation.unclear),
  ("_ anything", "do not _ anything", Relation.unclear),
  ("_ with some cats", "do not _ with some cats", Relation.unclear),
  ("are glad to _ but slow", "are not glad to _ but slow", Relation.unclear),
]

const sample_verbs = ["sing", "eat", "galumph"]

test "a conclusion is worded with a plain \"not\" just if that denies what was said" {
  verb = each(sample_verbs)
  (plain, _, _) = each(pairs)
  deed = plain.replace("_", verb)
  said = transcript("all (things that {deed}) are (spies); some ducks are not spies; dine")
  denial = pairs.first_where(((other, _, relation)) => other == plain and relation is :denies)
  wording = denial?.1.replace("_", verb) else "are not things that {deed}"
  expect said.ends_with("It is strictly proved that some ducks {wording} [4].")
}

test "a \"not\" starts a quarrel just if both sides can't be true" {
  verb = each(sample_verbs)
  (plain, negated, relation) = each(pairs.filter(((_, _, relation)) => relation is not :unclear))
  whispers = ["all ducks {plain}", "some ducks {negated}"].map(line => line.replace("_", verb))
  said = transcript("{whispers[0]}; {whispers[1]}; dine")
  expect said.count("You whisper") == 2
  expect said.contains("A quarrel breaks out!") == (relation is not :allows)
}

test "a \"not\" isn't stretched over an \"or\" that has its own verb" {
  said = transcript(
    each(
      "Dad is not rich or is lying; all bishops are rich or are lying; Dad is a bishop; dine",
      "some ducks cannot swim or cannot fly; all ducks can swim or cannot fly; dine; table",
    )
  )
  expect not said.contains("quarrel")
}

test "a denial of both parts of an \"or\" isn't printed as a denial of the first" {
  line = "Dad is not one of the (things that are rich or are lying)"
  expect transcript(line).starts_with("You whisper to Aristotle that {line} [1].")
}

test "an \"or\" with no verb of its own is still denied" {
  (line, kind) = each(
    ("Dad is not rich or famous", "are rich or famous"),
    ("Dad cannot swim or fly", "can swim or fly"),
  )
  said = transcript("{line}; Dad is one of the (things that {kind}); dine")
  expect said.starts_with("You whisper to Aristotle that {line} [1].")
  expect said.contains("A quarrel breaks out!")
}

// Each is a denial that's said of one, the same of many, and what it denies.
const first_parts = [
  ("is not rich", "are not rich", "are rich"),
  ("isn't a spy", "aren't spies", "are spies"),
  ("was not late", "were not late", "were late"),
  ("cannot swim", "cannot swim", "can swim"),
  ("will not do that", "will not do that", "will do that"),
  ("must not sing", "must not sing", "must sing"),
  ("does not like cats", "do not like cats", "like cats"),
  ("has not a hat", "have not a hat", "have a hat"),
  ("is not one of the spies", "are not spies", "are spies"),
  ("is not one of the (spies)", "are not (spies)", "are spies"),
]

// Each has a verb or a "not" of its own, in both numbers.
const second_parts = [
  ("is lying", "are lying"),
  ("was lying", "were lying"),
  ("isn't well", "aren't well"),
  ("can fly", "can fly"),
  ("cannot fly", "cannot fly"),
  ("might be lying", "might be lying"),
  ("does not care", "do not care"),
  ("had a cold", "had a cold"),
  ("else is lying", "else are lying"),
  ("perhaps is lying", "perhaps are lying"),
  ("he is lying", "they are lying"),
  ("he tells lies", "they tell lies"),
  ("not famous", "not famous"),
  ("does fly", "do fly"),
  ("has flown", "have flown"),
  ("went home", "went home"),
]

// Whether the line is taken to say that something isn't of a kind.
fn is_read_as_a_denial(line: Str) -> Bool {
  sentence = grammar.parse(line) catch _ { return false }
  sentence.form is :is_not_a | :some_are_not
}

test "no denial reaches past an \"or\" to a part with its own verb" {
  (one, many, _) = each(first_parts)
  for (does, do) in second_parts {
    // "Have not a hat or had a cold" could share its "have".
    if do == "had a cold" and many.starts_with("have") { continue }
    for joint in [" or ", ", or "] {
      for line in [
        "Dad {one}{joint}{does}",
        "some duck {one}{joint}{does}",
        "some ducks {many}{joint}{do}",
      ] {
        expect (line, is_read_as_a_denial(line)) == (line, false)
      }
    }
  }
}

test "a known verb after an \"or\" stops a denial, if it can't go with the first verb" {
  (one, many, _) = each(first_parts)
  for (does, do) in [("tells lies", "tell lies"), ("has a hat", "have hats"), ("snores", "snore")] {
    expect not is_read_as_a_denial("Dad {one} or {does}")
    if many.starts_with("are") or many.starts_with("were") {
      expect not is_read_as_a_denial("some ducks {many} or {do}")
    }
  }
}

test "a denial of two parts that each have a verb is printed in full" {
  (_, _, plain) = each(first_parts)
  for (_, do) in second_parts {
    if do == "had a cold" and plain.starts_with("have") { continue }
    for subject in ["Dad is not one of the", "some (ducks) are not"] {
      echo = transcript("{subject} (things that {plain} or {do})").lines()[0]

      // Things that are spies are just spies.
      expect echo.contains("things that {plain} or ") or echo.contains("(spies or ")
    }
  }
}

test "a denial covers an \"or\" that shares its verb, or belongs to a clause" {
  line = each(
    "Dad does not swim or have a hat",
    "Dad does not swim or do homework",
    "Dad does not like April or May",
    "Dad does not like cats that sing or are rich",
    "Dad is not able to swim or fly",
    "Dad is not rich or broke",
    "Dad is not one of the things that are rich or are lying",
    "some ducks cannot swim or have hats",
    "some ducks do not like cats or flies",
    "some ducks do not like geese or cats that can swim",
    "some ducks have not eaten or had tea",
    "some ducks are not able to swim or fly",
    "some ducks are not people who sing or dance",
    "some ducks are not things that are rich or are lying",
    "not all ducks are rich or are lying",
  )
  expect is_read_as_a_denial(line)
}

test "the advice for a \"not\" before an \"or\" gives it to the first part alone" {
  advice = Puzzlement.not_before_or.advice
  expect transcript(
    each("Dad is not rich or is lying", "some (ducks) are not (rich) or are (liars)")
  ) == advice
  example = advice.split('"').list()[each(3, 5)]
  expect transcript(example).ends_with("and (things that are not rich or are lying).")
  expect not is_read_as_a_denial(example)
}

test "there's no such thing as a ghost means that there are no ghosts" {
  line = each("there is no such thing as a ghost", "there are no such things as ghosts")
  said = transcript("{line}; some ghosts are cats; dine")
  expect said.starts_with("You whisper to Aristotle that there are no ghosts [1].")
  expect said.ends_with("Premises [1] and [2] can't both be true. Retract one.")
}

test "to be no duck isn't to be of a kind called no duck" {
  (first, denial) =
    each(("Dad is a duck", "Dad is no duck"), ("all ducks are geese", "some ducks are no geese"))
  said = transcript("{first}; {denial}; dine")
  expect said.count("You whisper") == 1 or said.contains("A quarrel breaks out!")
}

test "no one isn't about ones" {
  said = transcript(each("no one is perfect", "no one likes ducks"))
  expect said.contains("no people") and not said.contains("You whisper")
}

test "a no needn't begin a denial" {
  expect transcript("no one-eyed cats are bishops").ends_with("(one-eyed cats) and (bishops).")
  expect transcript("Dad is no taller than Mum")
    .ends_with("Dad and (things that are no taller than Mum).")
}

// Each is one of a kind, and the kind.
const sample_kinds = [
  ("a duck", "ducks"),
  ("an owl", "owls"),
  ("a sheep", "sheep"),
  ("a teacher", "teachers"),
  ("a bus", "buses"),
  ("a Roman", "Romans"),
  ("a good man", "good men"),
  ("a friend of Mum", "friends of Mum"),
  ("a cat that sings", "cats that sing"),
  ("a duck with more hats than Mum", "ducks with more hats than Mum"),
]

test "such a thing as one of a kind is just one of that kind" {
  (one, many) = each(sample_kinds)
  for line in [
    "there is no such thing as {one}",
    "there is no such thing as {many}",
    "there are no such things as {many}",
    "There are no such things as {one}.",
    "there aren't any such things as {many}",
    "no such things as {many} exist",
  ] {
    expect grammar.parse(line) == grammar.parse("there are no {many}")
  }

  expect grammar.parse("there are such things as {many}") == grammar.parse("there are {many}")
}

test "being no one of a kind quarrels with being one, or is refused" {
  (one, many) = each(sample_kinds)
  bare = one.cut(' ').1 else panic("each has an article")
  for (affirmed, denied) in [
    ("Dad is {one}", "Dad is no {bare}"),
    ("Dad is {one}", "Dad is certainly no {bare}"),
    ("Dad was {one}", "Dad was no {bare}"),
    ("all spies are {many}", "some spies are no {many}"),
    ("all spies are {many}", "some spy is no {bare}"),
    ("some spies are {many}", "all spies are no {many}"),
    ("some spies are {many}", "every spy is no {bare}"),
    ("some spies were {many}", "all spies were no {many}"),
  ] {
    said = transcript("{affirmed}; {denied}; dine")
    expect said.count("You whisper") == 1 or said.contains("A quarrel breaks out!")
  }
}

test "a no that compares is part of the kind" {
  description = each(
    "no taller than Mum",
    "no more famous than Mum",
    "no taller",
    "no bigger",
    "no happier",
    "no better",
    "no longer rich",
    "no good at chess",
    "no different from Mum",
  )
  for subject in ["Dad is", "all ducks are"] {
    expect grammar.parse("{subject} {description}").predicate == description
  }
}

test "whatever is said of no one is refused, with advice" {
  said = each(
    "is perfect",
    "can fly",
    "likes ducks",
    "gnaws wood",
    "exists",
    "saw ducks swim",
    "ever lies",
    "else is here",
    "who sings is sad",
    "in Paris snores",
  )
  for opening in ["no one", "No One", "why no one", "dare A: no one", "there is no one that"] {
    expect transcript("{opening} {said}").contains("\"no people\"")
  }
}

test "no such thing as a stuff is no stuff, but the dodo isn't a kind" {
  expect grammar.parse("there is no such thing as magic") == grammar.parse("there is no magic")
  expect grammar.parse("there is no such thing as the dodo") fails :needs_plural
  expect grammar.parse("there is no such thing as") fails :incomplete
}

test "a denial that's refused can't be joined to another statement" {
  denial = each("no one is perfect", "Dad is no duck", "some ducks are not rich or are lying")
  expect grammar.parse("all cats are pets and {denial}") fails :two_statements
}

test "a kind whose name looks like a denial with no is printed in parentheses" {
  line = each(
    "all (ducks) are (no geese)",
    "no (one eyed cats) are (bishops)",
    "no (such things as ghosts) are (such things as ghosts)",
  )
  expect transcript(line).starts_with("You whisper to Aristotle that {line} [1].")
}

test "a doubtful \"not\" beside another fault gets the advice that its reader checks first" {
  (line, puzzlement) = each(
    ("some ducks are not rich or are liars except penguins", Puzzlement.not_before_or),
    ("some (ducks) are not (rich) or are (liars) except (penguins)", Puzzlement.stray_exception),
    ("all ducks are not rich or are liars", Puzzlement.all_not),
    ("all (ducks) are not (rich) or are (liars)", Puzzlement.not_before_or),
  )
  expect transcript(line) == puzzlement.advice
}

test "ducks that needn't march aren't forbidden to" {
  expect answer("all things that must march are soldiers; some ducks are not soldiers; dine")
    .ends_with("proved that some ducks are not things that must march [4].")
}

test "ducks that might swim also might not" {
  expect not smooth_transcript("all ducks might swim; some ducks might not swim; dine")
    .contains("quarrel")
}

test "an adverb keeps its side of a negative" {
  expect read("some cats do not always sleep") == "cats / some_are_not / things that always sleep"
  expect read("some cats sometimes do not sleep")
    == "cats / some_are / things that sometimes do not sleep"
}
