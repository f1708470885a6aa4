# Notes

## Open questions about the spec
None.

## Rules that must always hold
1. Whatever a philosopher concludes follows from statements that philosopher has heard.
2. Saying "all" (or "no") never implies that any exist, and never yields a belief about anyone.
3. Retracting a premise removes exactly the conclusions that have no other proof. That's judged for
   each diner, by the table's rules, from the remaining premises that this diner has heard. The
   proof may be one that nobody has spoken.
4. Nobody announces the same discovery twice. That's per diner, and lasts across a retraction or
   an `undo`: one who proves something again takes it up silently. Passing news to a neighbor isn't
   announcing it.
5. A whisper reaches one philosopher, and goes further only between neighbors who share a fork.
6. Premises that can't all be true start a quarrel once they meet, and no others do. That holds
   whether they're about kinds, individuals or both.
7. Whatever a philosopher believes, the player can see it proved from premises that still stand.
8. A sentence about "every duck" or "no duck" says the same as the one about "all ducks" or "no
   ducks", or else it's refused. A refusal whispers nothing.
9. A syllogism about letters gets the same conclusions and quarrels as the same syllogism about
   ducks, bishops and spoons.
10. A stuff that the game knows is one kind wherever it stands, in either number, and whatever is
    printed about it means the same when it's typed back. That holds in whichever order the premises
    come. But orange cats never become oranges.
11. Any statement that the game prints, about kinds or an individual, means the same when it's typed
    back. An echo is reworded wherever that's needed.
12. Whatever a philosopher concludes is announced, unless they've announced it before.
13. A whisper calls a kind or an individual new just when no other standing premise is about it.
14. A kind that a whisper calls new is the same kind when it's typed back as the X or the Y of
    `all (X) are (Y)`.
15. A name stands for exactly one thing. Whatever is concluded is true in every world where the
    speaker's premises are, whether or not two names are the same person.
16. What follows a name is the same kind as it is after "every duck", or else it's refused. Only
    "is one of the" is read differently. A name can take a "not" or an exception that "every duck"
    can't.
17. After `undo`, each diner has just the premises and beliefs that they had before that move, with
    any kinds that have since turned out to be one stuff taken as one.
18. A `dine` that changes nothing never changes what `undo` takes back.
19. Nothing is proved about a kind that the player's sentence left out, or from a denial that they
    didn't make. README.md gives the wordings that can still fool the game.

## Other rules
- Straight after "You whisper ...", and before any remark about different kinds, a line such as "New
  to the table: (ducks) and (bishops)." names the premise's new kinds, once each and in the order of
  the echo. A new individual comes first, without parentheses. There's no line if none is new, for a
  refused or repeated whisper, or for `menu`.
- A standing premise makes its kinds old whoever has heard it, but a question, a dare or a retracted
  premise doesn't. If a whisper shows two kinds to be one stuff, it's judged after they've merged.
- A new kind is worded as it is after "there are", but a stuff has no "things" added, and may be in
  either number. A description such as "in water" or "like water" isn't named as a stuff. Where that
  wording would be typed back as another kind, one that wouldn't is used, as in "(cannot swim)"
  after `all (ducks) are (cannot swim)`.
- A word has one sense, apart from the five that never become stuffs. So `all apples are red` and
  `all red is a color` prove that apples are colors.
- Having no ducks doesn't save "all ducks are bishops" from a retraction.
- The diners don't look inside a kind's name. So `there are no ducks that are bishops` has no
  quarrel with `some ducks are bishops`, and `all things are cats` says nothing of ducks.
- A noun's two plurals are two kinds. `every octopus` means "octopuses", which aren't "octopi".
- Two diners may each announce the same discovery, if neither has been told it.
- In `all (X) are (Y)`, the parentheses mark where each kind begins and ends, and aren't part of it.
- A proof uses six syllogisms (Barbara, Celarent, Darii, Ferio, Baroco and Bocardo), that "some
  ducks ..." means there are ducks, and README.md's five steps about individuals. Nobody concludes
  that all ducks are ducks, that anything at all follows from a contradiction, or that all ducks are
  bishops or Dad is not a duck merely because there are no ducks. Nor does such an argument save a
  conclusion from a retraction.
- "No ducks are bishops" and "no bishops are ducks" are one statement, and likewise with "some".
- "All ducks are bishops" and "no ducks are bishops" start no quarrel. They prove there are no ducks.
- A diner who passes on a conclusion passes on its proof and premises too.
- A premise that stands can't be whispered again, even to another diner.
- The whole table hears a retraction at once. A retracted premise stays as a conclusion if it can
  be proved.
- A retraction says that a belief is "saved" only if somebody's proof of it used the premise.
- A contradiction starts no new quarrel if it rests on all the premises of one that's already open.
- A statement keeps its number all evening. Nothing is saved between runs.
- Kinds match whatever their case. "A duck" is one of the "ducks", and "purple" means "purple
  things", but "mortal" isn't "mortals". "And", "or" and "non-" are just parts of a kind's name.
- Punctuation or a number such as "[3]" at the end of a line or a kind's name is ignored. A question
  mark among a line's closing marks makes it a question, unless it's in a quotation inside the line.
- "People who sing" are "people that sing", and likewise with "which", just after the main noun.
- The letter M is also "M things", but not "Ms". A small "a" that ends "every duck is a" is taken
  for an unfinished sentence, unless the subject is a letter too.
- A singular after "all", "not all" or "... of the" shows a stuff, before "is", a singular verb or
  one like "can". It does so in a question, a retraction, a dare or a repeated whisper too, and no
  retraction or `undo` takes it back. Showing "gloop" covers "green gloop", but not the other way
  around.
- When two kinds turn out to be one stuff, the whole table knows at once. What then follows is still
  discovered over a fork. If two statements become one, either number refers to it and it's cited by
  the earlier. If both were premises, it counts as whispered to the earlier hearer.
- A stuff is printed in the plural from the time that a sentence puts it in the plural.
- Where an unknown verb leaves two readings, as in "no tin cans galumph" and "no dog gnaws wood",
  a sentence with "no" is refused, and one with "all" or "some" is taken for a plural.
- "Things that always sleep" and "things that sleep" are different kinds. "Cats always are late"
  means "cats are always late".
- Between two verbs, an adverb such as "always" or "never" goes with the second. One such as "often"
  or "loudly" stays with the first, unless it follows a plural and the second isn't "are".
- In a singular, "that is ..." describes the main noun, unless "a" or "the" has come between them.
- "Besides", "excluding", "aside from" and the like make exceptions too. One with no kind before it,
  as in `all but penguins can fly`, is refused. The diners don't know that "birds but penguins" are
  birds, or that they aren't penguins.
- "All ducks are not bishops" is refused as ambiguous.
- "Some ducks must not sing" is taken to say only that they aren't things that must sing, and
  likewise with "should", "ought" and "shall". The "not" of "may not", "might not" or "try not to"
  is just part of a kind's name. A denial is printed as "are not things that ..." wherever a shorter
  wording could say more, or would put "do not" before the past.
- `There is no such thing as Santa` is about "Santas", as `there is no Santa` is. With "the", as in
  `there is no such thing as the dodo`, it's refused.
- In `some ducks are not things that are rich or are lying`, the "or" is inside the kind, so both
  parts are denied. That's how such a denial is printed.
- Either the player or the game may choose a dare's diner and its absurdity.
- There's one dare at a time, and a new one replaces it. A dare is refused if its diner already
  believes the absurdity or has ever announced it. It's called off if a merger makes it something
  that they've announced, or something like "all ducks are ducks".
- Names match whatever their case, and keep the spelling that was typed first. "Mr Smith" isn't
  "Mr. Smith". A name ends before "is" in any case, so `DAD IS A DUCK` is about Dad.
- Only a name's first word is checked against words like "Nobody", "Most" and "If", and only a name
  of one word against the stuffs. So "Francis Bacon", "The Queen" and "Will" are names. So is
  "Gloop", even once gloop is a stuff.
- A "not" after a name is read as it is after "some ducks", so `Dad might not swim` denies nothing.
- `Dad is one of the things that exist` is about a kind like any other, though `Dad exists` is
  refused.
- A singular that was typed after a name is used again for anyone of that kind, so `Clark is James`
  isn't echoed with "a Jame". The first one counts, and a slip such as "a owl" is mended.
- An individual is a stuff without an "a", as in "Dad is cheese", unless it was typed with one or is
  cake, candy, fruit, pudding or salad.
- The toast goes to the conclusion of that `dine` which rests on the most premises, and among equals
  to one about an individual. `why` by itself explains that, or the like for a `pass`, or a dare
  just won. If that's gone, it explains the latest discovery that stands, or one about an individual
  that took as many premises.
- The dares that the game picks are never about an individual.
- `Penguins cannot fly` is about somebody called Penguins. Only the few plurals that the game knows,
  such as "Ducks" and "Men", are refused there.
- `A: Aristotle Onassis is rich`, `A: Dare Devil is rich` and `Undo is a duck` are refused, but
  "Pass", "Dine" and "Menu" may be names. `Aristotle thinks ghosts exist` tells Aristotle that there
  are "thinks ghosts".
- A line is refused as two statements if "and", "or", "but", "so", "therefore" or punctuation joins
  two that could each stand alone, whether they're about kinds or individuals. So `all ducks like
  tea and French drinks` and `all ducks swim faster than Mum and Dad can` need parentheses, but `all
  men who love Mum and Dad can swim` and `all ducks are things that Mum and Dad can see` don't. A
  bare `ghosts exist` isn't noticed as a second statement.
- A move is a whisper, a retraction, a `pass`, a `dine` or a `menu`, even a `pass` in silence or a
  `menu` whose premises all stand. A refused line isn't, nor is a `dine` that would change no
  diner's premises or beliefs and no quarrel. That leaves the forks alone, and `why` doesn't advise
  it.
- `undo` takes back the last move, and no earlier one. It restores the premises and their hearers,
  the quarrels, the forks, whose turn it is to be whispered to, and which menu comes next.
- `undo` leaves every statement its number, an open dare open and a won dare won. If it gives a
  dare's diner the absurdity back as hearsay, the usual "Alas!" follows.
