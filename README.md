# Therefore, Pass the Fork

This is a terminal game for a logic student or a playful family. You whisper silly premises to five
dining philosophers, and hear them pass conclusions around the table until something outrageous has
been strictly proved. You can ask for any proof, take a premise back, or try to make a chosen diner
announce an absurdity.

## How to play
Build the game with `stet build`, and run `tmp/main`. Then type these four lines:

    Aristotle: all ducks are bishops
    Confucius: no bishops can swim
    dine
    why

After some pompous talk, the last line shows you this proof:

    Aristotle writes on the tablecloth:
      [1] All ducks are bishops. (Whispered to Aristotle.)
      [2] No bishops can swim. (Whispered to Confucius.)
      [3] No ducks can swim. (From [1] and [2], by Celarent.)
      Q.E.D.

To start a quarrel, type `some ducks can swim` and then `dine` again. `retract 2` restores the peace.

| Type | To |
|-|-|
| `NAME: STATEMENT` | whisper a premise. An initial will do, and with no name it goes to the next diner |
| `pass`, or Enter | pass the forks once |
| `dine` | keep passing until everything has been said |
| `why`, `why 3`, `why STATEMENT`, `why NAME 3` | see a proof |
| `retract 1`, `retract STATEMENT` | take back a premise |
| `undo` | take back your last whisper, retraction, `pass`, `dine` or `menu` |
| `table`, `ask NAME` | see the premises, or what one diner believes |
| `dare`, `dare NAME: STATEMENT` | try to make that diner announce that absurdity |
| `menu` | whisper five ready-made premises |
| `help`, `quit` | see the commands, or leave |

Aristotle, Beauvoir, Confucius, Descartes and Epicurus sit in a circle, in that order. At each pass,
two pairs of neighbors share a fork, tell each other all they know and work out what follows.

### Statements
A statement can be about kinds, as in `all ducks are bishops`, `no bishop is purple`, `some ducks
wear hats`, `some ducks can't fly`, `there are ducks` or `there are no ducks`. A single letter is a
kind too, as in `all M is P` or `some C is not A`. A statement can also be about an individual, as
in `Socrates is a man`, `Aunt May snores` or `Mr. Smith cannot swim`.

Each statement gets a number, which it keeps all evening. A premise that stands can't be whispered
again, even to another diner.

A whisper's answer names each of its kinds that no other standing premise is about, as in `New to
the table: (ducks) and (bishops).` A new individual is named first. That shows how the sentence was
understood, and gives away a slip such as "bishps".

If a sentence is refused, or a kind looks wrong, retract any premise that it made and put it another
way. Try `all X are Y`, with plurals or `things that ...` on both sides. If even that won't do, put
both kinds in parentheses, which only mark where each begins and ends: `some (things that think dogs
are silly) are not (cats)`. For an individual, say `Dad is one of the bishops` or `Dad is not one of
the (things that gnaw wood)`. A new kind can be typed back in parentheses just as it was shown. The
game prints a statement in those ways too, when a shorter one wouldn't mean the same or it can't be
sure of a singular. [The limits of the game's English](#the-limits-of-the-games-english) has the
details.

### Dares
Nobody announces what they've merely been told, so a dare's pieces have to meet first at the chosen
diner. A proof with a premise from each of the other four, and none whispered to the chosen one,
wins the golden fork. Run the game with `--seed 7` to get the same dares each time.

### Undoing a move
`undo` goes back one move only, so it can rescue a dare from a `dine` that came too soon. A question
or a refused line isn't a move. `undo` puts back the premises, the beliefs, the quarrels, the forks,
whose turn is next and the next menu. But what was said stays said: a statement keeps its number,
an open dare stays open, a word that was shown to be a [stuff](#stuffs) stays one, and a diner who
makes the same discovery again doesn't announce it.

## How the diners reason
About kinds, the diners use six syllogisms: Barbara, Celarent, Darii, Ferio, Baroco and Bocardo.
They know that "some ducks ..." means there are ducks, but saying "all" never implies that any
exist. About individuals they take five more steps, and a proof gives each its name:

| Step | From | They conclude |
|-|-|-|
| application | Dad is a duck, and all ducks are bishops | Dad is a bishop |
| exclusion | Dad is a duck, and no ducks are bishops | Dad is not a bishop |
| contraposition | Dad is not a bishop, and all ducks are bishops | Dad is not a duck |
| example | Dad is a duck, and Dad is a bishop | some ducks are bishops |
| example | Dad is a duck | there are ducks |
| counterexample | Dad is a duck, and Dad is not a bishop | some ducks are not bishops |

`Dad is a duck` and `Dad is not a duck` start a quarrel. Nobody concludes that Dad is not a unicorn
merely because there are no unicorns.

## What's proved
The proofs are about what the diners believe, and the game's record of what they say. Reading your
line, handing it to the table as the right move with the right diner and premise, and printing the
answer are only tested. The proofs don't show that a command finishes.

"The table's rules" are those under [How the diners reason](#how-the-diners-reason). Two kinds
"merge" when they turn out to be one stuff, as "gloop" and "gloops" can. Any line with a statement
in it can cause that, even a question or a repeated whisper. A merger has its own rule below, and
comes on top of what the other rules say that a move does.

- Whatever a diner believes, or concludes aloud, has a proof from premises that this diner has heard
  and that stand at the time. It's true in any world where those premises are, whether or not two
  names stand for the same thing there.
- One who has heard only "all" and "no" never believes a "some", or anything about an individual.
  Nobody believes anything about an individual without having heard a premise about that one.
- After a retraction, each diner keeps exactly those beliefs that the table's rules can prove from
  the remaining premises that this diner has heard.
- No diner announces the same discovery twice, even turned around ("no ducks are cats" and "no cats
  are ducks"), or after a retraction, an `undo` or a merger. Two that were both announced before
  their kinds merged count as different.
- No conclusion is drawn in silence. Whatever two diners believe after sharing a fork, one of them
  believed before, or is on record as having announced, then or earlier.
- A whisper gives that one premise to that one diner, and changes nobody else's mind. The table
  refuses it just if the premise already stands, and then nobody hears anything.
- "New to the table" picks just those of the premise's kinds and individuals that no other standing
  premise is about, each once and with the subject first. That an individual is never mistaken for a
  kind there is only tested.
- After a pass, two who shared a fork have just the premises that either had, and believe all that
  the table's rules can prove from them. Nobody forgets a premise or a belief, and the diner with no
  fork learns and concludes nothing.
- When two kinds merge, each diner keeps just the premises and beliefs that they had, with one kind
  in place of the other. Only a conclusion that has become like "all ducks are ducks" may go.
- After `undo`, each diner has just the premises and beliefs that they had before the last move. The
  quarrels, the forks, who was whispered what, whose turn is next and the next menu are as they were
  too. That's proved only if no kinds have merged since the move began. A merger is never undone.
- `undo` goes back only once, and leaves the dare alone. A question or a refused whisper doesn't
  count as the last move.
- A `dine` that isn't a move changes nothing at all. It's always a move if a diner has a premise or
  a belief that the next one lacks.
- When a quarrel breaks out, the premises that are blamed can't all be true, and the diner who is
  objected to has heard them all. When it ends, and what it blames later, are only tested.
- Each line of a written proof is one of the diner's premises, or follows by its rule from earlier
  lines. The last line is the statement to be proved.

## What's only tested
- Reading English is tested on some thousands of sentences that are built from known parts. They
  check that a singular says what its plural does or is refused, and that an adverb doesn't change
  the subject. Every syllogism is played with letters and with stuffs, and compared with the one
  about ducks. Other tests try punctuation, wordings with "exist", long subjects and lines with two
  statements. Some 40 exceptions and descriptions are put after a subject's noun, and have to stay
  in its kind.
- Examples check which words are a name, and that what follows one is read as it is after "every
  duck".
- An individual has to be spoken of in good singular English, for some 90 nouns and 70 phrases.
- A "not" has to be read and printed as a speaker of English would mean it, for some 30 wordings,
  and to stop at an "or" with its own verb, for some hundreds. "No such thing as", "is no" and "no
  one" are each tried in some dozens of sentences.
- Some 110 verbs are tried in three forms, to check that "do not" goes only before the plain one.
- A printed statement or a new kind has to mean the same when it's typed back. The game tries each
  plain wording before it prints it, and falls back on parentheses. That's tested on some 80 nouns,
  descriptions and deeds, alone, in every pair and said of individuals, and on jumbled words.
- Tests check which kinds are one stuff, that the game tells the table so, and that quarrels,
  numbers and dares carry over when two kinds merge.
- Drawn games compare `undo` with a copy of the earlier table. They check that it works across a
  merger, names the right move and leaves the numbers alone. Examples check that a line which can't
  be read isn't a move.
- Drawn games also check that a `dine` is a move, and that `why` advises one, just if it would
  change more than the forks.
- Hundreds of drawn games about four kinds and two individuals are read back line by line. The
  dialogue has to have the record's announcements and no others. A proof has to have the right
  numbers, rule names and hearers, a whisper just the right new kinds and individuals, a toast the
  right conclusion, and a retraction just the right "Cleared away" and "Saved" lines. `table`, `why`
  by itself and the advice when there's no proof are tested only by examples.
- Random dinners are compared with a brute-force model of four kinds and two individuals. The
  table's rules have to find all that follows, apart from the exceptions that are given above and in
  NOTES.md, and the talk has to come to an end. Two who share a fork then have to be in a quarrel
  just if their premises contradict each other.
- Dares and their prizes are tested by examples and in the drawn games.

## The limits of the game's English
The game goes by word lists and endings. You can play without this section, but it says why a
sentence was refused or misread. NOTES.md has the finer points.

### Subjects and verbs
The verb is "are" or "is" if there is one, and otherwise the first word after a plural, or one of
some 280 verbs that the game knows. Words such as "always" go with the verb.

A singular is put into the plural, so `every dog has a tail` says that all dogs have a tail, but a
single letter never is. These sentences are refused, with advice:
- A singular is refused if its verb is unknown (`no dog gnaws wood`), if two words could be the verb
  (`no duck flies like a bird`), or if it can't be put into the plural (`every dog wags its tail`).
  It's refused too if the word to be made plural looks like an adjective or a participle (`every
  number divisible by four is even`).
- A plural is refused if its subject could end in two places (`all things that look like ducks
  quack`).
- Without "are", a sentence is refused if the word after its plural isn't surely a verb, and a later
  one is a known verb or a past tense (`all things made of wood float`). Otherwise the words after
  the subject's noun belong to its kind, as in `all numbers divisible by four are even`.
- A statement inside another is refused (`all cats think dogs are silly`), and so is a line with two
  statements (`all men are mortal and Socrates is a man`).

### Exceptions
An exception goes just after its kind, as in `all birds but penguins can fly`, which is about "birds
but penguins". The same goes for "except", "other than" and "apart from". After the verb, it could
be about either kind, so `all birds can fly except penguins` and `all cats eat all meat but pork`
are refused, unless the kinds are in parentheses. It's just part of the deed in `eat nothing but
fish`, `swim except on Sundays` and anything that's said of an individual.

After the verb, "but" counts as an exception only before a plural, a name or a stuff that the game
knows. So `all metals are solid but mercury` is taken to be about all metals, like `all ducks are
poor but honest`. "But not" after a verb's object, as in `all cats like dogs but not mice`, always
goes with that object.

### Denials
A "not" covers both parts of `Dad cannot swim or fly`. If the "or" brings its own "is", "can" or
"not", or a known verb that can't share the first, as in `Dad is not rich or tells lies`, the
sentence is refused. Say `Dad is one of the (things that are not rich or tell lies)`. An unknown verb
isn't noticed there, nor a past tense that could be a description, so `Dad is not rich or lied`
denies both, as `Dad is not rich or married` does.

`There is no such thing as a ghost` says that there are no ghosts. A "no" just after "is" or "are"
is refused, as in `Dad is no duck`, unless it compares, as in "no taller than Mum", "no longer rich"
or "no good". Then it's only part of a kind's name, as it is in `Dad has no hat`, so it denies
nothing. A sentence that begins with "no one" is refused, so say "no people", and give "one-eyed"
its hyphen.

The past is denied in full, as in "some emperors are not things that wore trousers" and "Dad is not
one of the (things that have eaten)". The game goes by "-ed" and a list of irregular verbs, so "have
baked beans" is denied that way too, and "put" and "read" are taken for the present.

### Stuffs
A stuff, such as water, is one kind wherever it stands. So `all snow is water` and `no water is dry`
prove that "no snows are dry": it may be printed in the plural, and "water" and "waters" are the
same. The game knows some 110 stuffs. Any other word becomes one, for the whole evening and in all
that's been said so far, once you type it in the singular after "all", as in `all gloop is green`.
Until then, `no gloop is dry` is about "gloops", which isn't the "gloop" of `all snow is gloop`, just
as oranges aren't orange cats. "Orange", "mortal", "human", "round" and "square" never become
stuffs, but otherwise a word has only one sense, so a cat that is chocolate is made of it.

### Names
A name is the capitalized words that begin a statement, and "DAD" is "Dad". What follows has to be
singular, and is read or refused as it is after "every duck", but it may be denied or have an
exception.
- A name is only ever a subject, and never a kind. `Clark is Superman` is about "Superman things",
  so it doesn't pass on to Clark what's been said of Superman. Two names may or may not be the same
  person, and no conclusion depends on which.
- A name always names somebody, so `Santa exists` and `Santa doesn't exist` are refused.
- A single letter isn't a name. Nor is a stuff that the game knows from the start, or a word like
  Nobody, Everyone, Something, It, This or Most.
- `Aristotle is a duck` is about Aristotle, but a diner's name before a whole statement addresses
  that diner. So a longer name can't begin with a diner's name or initial, and no name can begin
  with a command such as "Tell", "Dare" or "Undo". "Mr. Aristotle Onassis" will do.
- "Can" doesn't show a number, so `Penguins can swim` is about somebody called Penguins. Begin with
  "all" or "some" if you mean the kind.

### What can fool the game
"New to the table" gives most of these away.
- An unknown word can be misread. `some dog gnaws wood` is taken for a plural, `all Texas oil barons
  yodel` is about Texas, `all ducks named Bob galumph` is about all ducks, and `every duck aloft` is
  about "duck alofts".
- A rare noun may get the wrong plural or singular, and so may a name such as "James" that was only
  typed after "are". `all heroes are given medals` can make Dad "a given medal".
- `Dad likes some cats` quarrels with `Dad does not like some cats`, though both could be true. The
  same goes for "sometimes" at the end of a sentence.
- `Dad does snore` and `Dad really isn't a duck` are about other kinds than `Dad snores` and `Dad is
  a duck`.
- `dodos no longer exist`, `there are absolutely no ghosts` and `Dad can prove ghosts exist` each
  say that some odd kind exists.
- Two statements that are joined by a dash or "hence" are whispered as one.
- A command with a closing mark, such as `undo.`, isn't recognized.
- Parentheses around one kind alone become part of it, a curly apostrophe makes another name, and
  "5:30" is printed as "5: 30".

## Speed
A chain of 50 premises takes well under a second. One of 200, with its 19,900 conclusions, takes
about 4 seconds, and sending Dad down it takes about 19. Those times vary by a third with the
machine's load.

## Finding your way in the code
Each module in src/ begins by saying what it's for. A typed line goes through them in this order:
1. commands.stet tells which command it is. For a statement, grammar.stet tries each of the readers,
   and lexicons.stet turns the kinds into numbers.
2. games.stet carries out the command. A move goes through moves.stet, which can undo it, to
   dinners.stet, where the diners talk. They think in minds.stet, by the rules in logic.stet.
3. narrators.stet turns the record of the talk into dialogue. explanations.stet answers `why`, and
   dares.stet judges a dare.

Most tests are in the .tests file that's named for their module, and their shared helpers are in
playing.tests, reading.tests, parts.tests and samples.tests. To check a change, run `stet prove
--thorough` and then `stet test --thorough --scripts`.
