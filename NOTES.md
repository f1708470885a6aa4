# Notes

## Open questions about the spec
None.

## Rules that must always hold
1. Whatever a philosopher believes or concludes follows from premises that this philosopher has
   heard and that still stand, and the player can see it proved from them.
2. A name stands for exactly one thing, and no conclusion depends on whether two names are the same
   person.
3. Saying "all" (or "no") never implies that any exist, and never yields a belief about anyone.
4. Retracting a premise removes exactly the conclusions that have no other proof. That's judged for
   each diner, by the table's rules, from the remaining premises that this diner has heard. The
   proof may be one that nobody has spoken.
5. Whatever a philosopher concludes is announced, and no philosopher announces the same discovery
   twice. One who proves it again after a retraction or an `undo` takes it up silently. Passing news
   to a neighbor isn't announcing it, and two diners may each announce what neither has been told.
6. A whisper reaches one philosopher, and goes further only between neighbors who share a fork.
7. Premises that can't all be true, as the game reads them, start a quarrel once they meet, and no
   others do. That holds whether they're about kinds, individuals or both.
8. Nothing is proved about a kind that the player's sentence left out, or from a denial that they
   didn't make, apart from the wordings that README.md says can fool the game.
9. A singular says the same as its plural, or else it's refused, and a refusal whispers nothing. So
   "every duck" and "no duck" are read as "all ducks" and "no ducks" are, and what follows a name is
   the same kind as it is after "every duck". Only a name can take "is one of the", and a "not" or
   an exception that "every duck" can't.
10. A word is one kind wherever it stands. A syllogism about letters, or about stuffs that the game
    knows, gets the same conclusions and quarrels as one about ducks, bishops and spoons. For a stuff
    that holds in either number, and in whichever order the premises come. But orange cats never
    become oranges.
11. Whatever the game prints means the same when it's typed back. That goes for any statement about
    kinds, stuffs or an individual, and for a new kind as the X or the Y of `all (X) are (Y)`. An
    echo or a new kind is reworded wherever that's needed.
12. A whisper calls a kind or an individual new just when no other standing premise is about it.
13. After `undo`, each diner has just the premises and beliefs that they had before that move, with
    any kinds that have since turned out to be one stuff taken as one. A `dine` that changes nothing
    never changes what `undo` takes back.

## Other rules
These are the rules that neither SPEC.md nor README.md gives.

### Reasoning
- Nobody concludes that all ducks are ducks, that anything at all follows from a contradiction, or
  that all ducks are bishops merely because there are no ducks. Nor does such an argument save a
  conclusion from a retraction.
- The diners don't look inside a kind's name, where "and", "or" and "non-" are just words. So `there
  are no ducks that are bishops` has no quarrel with `some ducks are bishops`, `all things are cats`
  says nothing of ducks, and nobody knows that "birds but penguins" are birds, or aren't penguins.
- "No ducks are bishops" and "no bishops are ducks" are one statement, and likewise with "some".
- "All ducks are bishops" and "no ducks are bishops" start no quarrel. They prove there are no ducks.
- A diner who passes on a conclusion passes on its proof and premises too.
- A contradiction starts no new quarrel if it rests on all the premises of one that's already open.
- The whole table hears a retraction at once. A retracted premise stays as a conclusion if it can
  be proved. A belief is said to be "saved" only if somebody's proof of it used the premise.

### Moves and dares
- A `pass` in silence is a move, and so is a `menu` whose premises all stand. A `dine` isn't one if
  it would change no diner's premises or beliefs and no quarrel, and then `why` doesn't advise it.
- `undo` leaves a won dare won. If it gives a dare's diner the absurdity back as hearsay, the usual
  "Alas!" follows.
- Either the player or the game may choose a dare's diner and its absurdity. The game's own choice
  is never about an individual.
- There's one dare at a time, and a new one replaces it. A dare is refused if its diner already
  believes the absurdity or has ever announced it. It's called off if a merger makes it something
  that they've announced, or something like "all ducks are ducks".
- The toast goes to the conclusion of that `dine` which rests on the most premises, and among equals
  to one about an individual. `why` by itself explains that, or the like for a `pass`, or a dare
  just won. If that's gone, it explains the latest discovery that stands, or one about an individual
  that took as many premises.
- Nothing is saved between runs.

### New kinds
- "New to the table" comes straight after "You whisper ...", and before any remark about different
  kinds. It follows the order of the echo, and an individual has no parentheses. There's no such
  line if nothing is new, for a refused or repeated whisper, or for `menu`.
- A standing premise makes its kinds old whoever has heard it, but a question, a dare or a retracted
  premise doesn't. If a whisper shows two kinds to be one stuff, it's judged after they've merged.
- A new kind is worded as it is after "there are", but a stuff has no "things" added, and may be in
  either number. A description such as "in water" or "like water" isn't named as a stuff.

### Which kinds are the same
- Kinds match whatever their case. "A duck" is one of the "ducks", and "purple" means "purple
  things", but "mortal" isn't "mortals". The letter M is also "M things", but not "Ms".
- A noun's two plurals are two kinds. `every octopus` means "octopuses", which aren't "octopi".
- "People who sing" are "people that sing", and likewise with "which", just after the main noun.
- "Things that always sleep" and "things that sleep" are different kinds. "Cats always are late"
  means "cats are always late".
- A singular after "all", "not all" or "... of the" shows a stuff, before "is", a singular verb or
  one like "can". It does so in a question, a retraction, a dare or a repeated whisper too, and no
  retraction takes it back. Showing "gloop" covers "green gloop", but not the other way around.
- When two kinds turn out to be one stuff, the whole table knows at once. What then follows is still
  discovered over a fork. If two statements become one, either number refers to it and it's cited by
  the earlier. If both were premises, it counts as whispered to the earlier hearer.
- A stuff is printed in the plural from the time that a sentence puts it in the plural.

### Reading a line
- The closing marks are the full stop, comma, semicolon, colon, exclamation mark, question mark and
  straight double quotation mark. They're ignored at the end of a statement, a statement's number or
  a kind's name, and so is a number such as "[3]". They aren't ignored after a command, except in
  `why?`. A question mark among a statement's closing marks makes it a question, unless it's in a
  quotation inside the line.
- A line is refused as two statements if two that could each stand alone are joined by "and", "or",
  "but", "so", "therefore", or a closing mark and a space. So `all ducks like tea and French drinks`
  and `all ducks swim faster than Mum and Dad can` need parentheses, but `all men who love Mum and
  Dad can swim` and `all ducks are things that Mum and Dad can see` don't. The second statement goes
  unnoticed if it's a bare `ghosts exist`, if it has a name and an unknown verb, or if it's about
  kinds and ends in a parenthesis after `all (X) are (Y)`.
- Where an unknown verb leaves two readings, as in "no tin cans galumph" and "no dog gnaws wood",
  a sentence with "no" is refused, and one with "all" or "some" is taken for a plural.
- Between two verbs, an adverb such as "always" or "never" goes with the second. One such as "often"
  or "loudly" stays with the first, unless it follows a plural and the second isn't "are".
- In a singular, "that is ..." describes the main noun, unless "a" or "the" has come between them.
- A small "a" that ends "every duck is a" is taken for an unfinished sentence, unless the subject is
  a letter too.
- "Besides", "excluding", "aside from" and the like make exceptions too. One with no kind before it,
  as in `all but penguins can fly`, is refused.
- "Things that exist" are a kind like any other, so `Dad is one of the things that exist` is
  accepted, and `some ghosts do not exist` proves that there are ghosts.

### Denials
- "All ducks are not bishops" is refused as ambiguous.
- "Some ducks must not sing" is taken to say only that they aren't things that must sing, and
  likewise with "should", "ought" and "shall". The "not" of "may not", "might not" or "try not to"
  is just part of a kind's name. A "not" after a name is read in the same way.
- A denial is printed as "are not things that ..." wherever a shorter wording could say more. In
  `some ducks are not things that are rich or are lying`, the "or" is inside the kind, so both parts
  are denied.
- `There is no such thing as Santa` is about "Santas", as `there is no Santa` is. With "the", as in
  `there is no such thing as the dodo`, it's refused.

### Names
- A name keeps the spelling that was typed first, and "Mr Smith" isn't "Mr. Smith". It ends before
  "is" in any case, so `DAD IS A DUCK` is about Dad.
- Only a name's first word is checked against words like "Nobody", "Most" and "If", and only a name
  of one word against the stuffs. So "Francis Bacon", "The Queen" and "Will" are names. So is
  "Gloop", even once gloop is a stuff.
- Before a verb like "can", the few plurals that the game knows, such as "Ducks" and "Men", are
  refused as names.
- "Pass", "Dine" and "Menu" may be names, though they're commands. `Aristotle thinks ghosts exist`
  tells Aristotle that there are "thinks ghosts".
- A singular that was typed after a name is used again for anyone of that kind, so `Clark is James`
  isn't echoed with "a Jame". The first one counts, and a slip such as "a owl" is mended.
- An individual is a stuff without an "a", as in "Dad is cheese", unless it was typed with one or is
  cake, candy, fruit, pudding or salad.
