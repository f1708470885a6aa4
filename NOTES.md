# Notes

## Open questions about the spec
- **Should `all orange is sweet` make orange a stuff?** It has the shape of `all gloop is sweet`,
  but then orange cats would be oranges. So for the five words that README.md lists it doesn't. Any
  other word does, so `all apples are red` and `all red is a color` prove that apples are colors.
- **Should a whisper show how its sentence was split?** It's echoed word for word, so the player
  can't see that `all cats mutter dogs are silly` was taken to be about "cats mutter dogs". No word
  list can end such misreadings. Marking the two kinds would show them, but clutter the echo.
- **Is "all ducks are bishops" saved from a retraction if there are no ducks?** It's still true
  then, but the table has no such argument, so it's cleared away. With one, the diners would
  announce everything about every empty kind.
- **Should the diners look inside a kind's name?** They don't, so `there are no ducks that are
  bishops` has no quarrel with `some ducks are bishops`, and `all things are cats` says nothing of
  ducks. That would take more than syllogisms.
- **Should a noun's two plurals be one kind?** `every octopus` means "octopuses", which aren't
  "octopi", and likewise with "dwarfs" and "dwarves". It would take a list of such pairs.
- **May two diners each announce the same discovery?** They may, if neither has been told it. The
  other reading is once for the whole table, which would make more dares impossible.

## Rules that must always hold
1. Whatever a philosopher concludes follows from statements that philosopher has heard.
2. Saying "all" (or "no") never implies that any exist.
3. Retracting a premise removes exactly the conclusions that have no other proof. That's judged for
   each diner, by the table's rules, from the remaining premises that this diner has heard. The
   proof may be one that nobody has spoken.
4. Nobody announces the same discovery twice. That's per diner, and lasts across retractions: one
   who proves something again takes it up silently. Passing news to a neighbor isn't announcing it.
5. A whisper reaches one philosopher, and goes further only between neighbors who share a fork.
6. Premises that contradict each other start a quarrel once they meet, and no others do.
7. Whatever a philosopher believes, the player can see it proved from premises that still stand.
8. A sentence about "every duck" or "no duck" says the same as the one about "all ducks" or "no
   ducks", or else it's refused. A refusal whispers nothing.
9. A syllogism about letters gets the same conclusions and quarrels as the same syllogism about
   ducks, bishops and spoons.
10. A stuff that the game knows is one kind wherever it stands, in either number, and whatever is
    printed about it means the same when it's typed back. That holds in whichever order the premises
    come. But orange cats never become oranges.
11. Any statement that the game prints means the same when it's typed back.
12. Whatever a philosopher concludes is announced, unless they've announced it before.

## Other rules
- A proof uses six syllogisms (Barbara, Celarent, Darii, Ferio, Baroco and Bocardo), and that "some
  ducks ..." means there are ducks. Nobody concludes that all ducks are ducks, that anything at all
  follows from a contradiction, or that all ducks are bishops merely because there are no ducks. Nor
  does such an argument save a conclusion from a retraction.
- "No ducks are bishops" and "no bishops are ducks" are one statement, and likewise with "some".
- "All ducks are bishops" and "no ducks are bishops" start no quarrel. They prove there are no ducks.
- A diner who passes on a conclusion passes on its proof and premises too.
- A premise that stands can't be whispered again, even to another diner.
- The whole table hears a retraction at once. A retracted premise stays as a conclusion if it can
  be proved.
- A retraction says that a belief is "saved" only if somebody's proof of it used the premise.
- A contradiction starts no new quarrel if it rests on all the premises of one that's already open.
- A statement keeps its number all evening. Nothing is saved between runs.
- Kinds match whatever their case. "A duck" is one of the "ducks", and "purple" means "purple
  things", but "mortal" isn't "mortals". "And", "or" and "non-" are just parts of a kind's name.
- Punctuation or a number such as "[3]" at the end of a line or a kind's name is ignored. A question
  mark among a line's closing marks makes it a question, unless it's in a quotation inside the line.
- "People who sing" are "people that sing", and likewise with "which", just after the main noun.
- The letter M is also "M things", but not "Ms". A small "a" that ends "every duck is a" is taken
  for an unfinished sentence, unless the subject is a letter too.
- A singular after "all", "not all" or "... of the" shows a stuff, before "is", a singular verb or
  one like "can". It does so in a question, a retraction, a dare or a repeated whisper too, and no
  retraction undoes it. Showing "gloop" covers "green gloop", but not the other way around.
- When two kinds turn out to be one stuff, the whole table knows at once. What then follows is still
  discovered over a fork. If two statements become one, either number refers to it and it's cited by
  the earlier. If both were premises, it counts as whispered to the earlier hearer.
- A stuff is printed in the plural from the time that a sentence puts it in the plural.
- Where an unknown verb leaves two readings, as in "no tin cans galumph" and "no dog gnaws wood",
  a sentence with "no" is refused, and one with "all" or "some" is taken for a plural.
- "Things that always sleep" and "things that sleep" are different kinds. "Cats always are late"
  means "cats are always late".
- Between two verbs, an adverb such as "always" or "never" goes with the second. One such as "often"
  or "loudly" stays with the first, unless it follows a plural and the second isn't "are".
- In a singular, "that is ..." describes the main noun, unless "a" or "the" has come between them.
- "All ducks are not bishops" is refused as ambiguous.
- "Some ducks must not sing" is taken to say only that they aren't things that must sing, and
  likewise with "should", "ought" and "shall". The "not" of "may not", "might not" or "try not to"
  is just part of a kind's name. A denial is printed as "are not things that ..." wherever a shorter
  wording could say more.
- Either the player or the game may choose a dare's diner and its absurdity.
- There's one dare at a time, and a new one replaces it. A dare is refused if its diner already
  believes the absurdity or has ever announced it. It's called off if a merger makes it something
  that they've announced, or something like "all ducks are ducks".
