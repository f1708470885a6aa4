# Reviews

## 2027-01-09, at 06ae4f6
Each example begins a fresh game.

### What was tried
- 4,000 random evenings of whispers, passes, `dine`, retractions, `undo`, dares and a merger, beside
  a separate model. After each line, the number of each diner's beliefs and the number of premises
  agreed. No quarrel was false, and none was missing once all had been said.
- 300,000 lines of jumbled words, with each accepted premise typed back. None panicked or changed.
- Some 400 lines of ordinary English, CRLF, bad UTF-8, very long lines and terminals of 1 to 80
  columns.
- Chains, rings and tangles of up to 80 premises with quarrels and retractions took under 3 seconds.
  A chain of 200 took 4 seconds, and 19 with Dad.

No bug was found in the reasoning or in `undo`. These are all in reading and printing English.

### Bugs, worst first
1. **"But" is taken for a verb, and what doesn't follow is "strictly proved".**
   - Input: `all birds but penguins can fly`, `all penguins are birds`, `Pingu is a penguin`, `dine`.
   - Right: the first line is about "birds but penguins", as it is in `all birds but penguins are
     purple`, or it's refused. Nothing follows about Pingu's flying, and SPEC.md says that every
     conclusion follows validly. README.md warns of words that the game doesn't know, but it knows
     both "but" and "can".
   - Seen: the kinds are "(birds) and (things that but penguins can fly)". The diners conclude that
     "all penguins but penguins can fly", and the toast is "It is strictly proved that Pingu is one
     of the (things that but penguins can fly)". "Except" and "including" are split the same way.
2. **"Has not" and "have not" before a participle are printed as nonsense.**
   - Input: `Dad has not eaten`, `Mum hasn't been to Paris`, `Dad hasn't got a hat` or `some ducks
     haven't eaten`.
   - Right: the player's own wording, or "is not one of the (things that have eaten)", which
     README.md promises when the game can't be sure.
   - Seen: "Dad does not have eaten", "Mum does not have been to Paris", "Dad does not have got a
     hat" and "some ducks do not have eaten". The kinds themselves are right.
3. **Some lines with two statements are whispered as one.**
   - Input: `all men are mortal - Socrates is a man` (or with "—"), `all men are mortal,Socrates is
     a man` or `all (men) are (mortal). No ducks are (birds)`.
   - Right: each is refused. NOTES.md says so of two that could each stand alone and are joined by
     punctuation.
   - Seen: each is whispered, with a kind such as "(things that are mortal - Socrates is a man)".
4. **A command isn't recognized with a closing mark.**
   - Input: `undo.`, `dine!`, `pass.`, `table.`, `quit.` or `ask Aristotle.`
   - Right: the command is obeyed, as `retract 1.` and `why?` are. NOTES.md says that punctuation at
     the end of a line is ignored.
   - Seen: "Begin with all, some or no, ...", or for the last, "Say which diner."
5. **A colon inside a kind gains a space.**
   - Input: `all trains leave at 5:30`.
   - Right: the time is printed as it was typed.
   - Seen: "all trains leave at 5: 30".

### For the owner to decide
These come from gaps that README.md or NOTES.md names. "New to the table" is the only hint of most.
- **An undone whisper can still change what's proved.** `all feathers are light`, `all lights glow`
  and `dine` prove nothing. With `all light is fast` and `undo` before the `dine`, the toast is that
  all feathers glow. Nothing short of a new game takes a stuff back, and nothing says that two kinds
  have merged. This is the first open question in NOTES.md.
- **An unknown word after a plural is taken for the verb, even with "can" to come.** So `all ducks
  along the river can swim` is about all ducks, and is applied to every kind of duck.
- **Some plain contradictions start no quarrel,** since the diners don't look inside a kind's name.
  `Dad does not snore` and `Dad does snore` get a toast that "some things that do snore do not
  snore". The same goes for `no ducks fly` with `some ducks do fly`, `Dad is a duck` with `Dad really
  isn't a duck`, and `no one is perfect` with `Dad is perfect` ("Dad is not a one"). `there are
  absolutely no ghosts` is taken to say that some "absolutely no ghosts" exist.
- **Parentheses on one side only become part of the kind.** So `all ducks are (birds)` and `all
  birds are cats` prove nothing, and `some (ducks) can swim` is about "(ducks)s".
- **A curly apostrophe makes another name or kind.** "O'Brien" isn't "O’Brien".
- **Other second statements go unnoticed:** `Dad is tall. Ghosts exist.`, `all men are mortal, hence
  Socrates is a man`, and `all men are mortal and Socrates philosophizes`, whose verb is unknown.

## 2027-01-09, at 370c3a8
Each example begins a fresh game. The code is as it was for the review above, whose findings aren't
repeated here.

### What was tried
- 6,000 random evenings of stuffs that merge, amid questions, dares, retractions and `undo`. Each
  ended with as many beliefs as its premises give in a fresh game, and a quarrel just if they do.
  Each of Aristotle's beliefs could be typed back, and no quarrel blamed a premise that had gone.
- 40,000 random dares, of which 910 were won, each with the prize that its written proof earns.
  Every diner can win the golden fork.
- 6,000 retractions, each followed by `table` and `dine`. None left a quarrel hidden.
- Evenings of 600 whispers and retractions took under a second. The slowest game found was a quarrel
  with 80 premises that make 40 kinds the same, and a `dine` after each: about 25 seconds in all.
- Some 250 lines with denials, past tenses, "exist", capitals, quotation marks, emoji and odd names.
  Also the options, a live pipe, and the game's own transcript typed back.

### Bugs, worst first
1. **After a retraction, a `dine` with nothing new to say is a move, so the retraction can't be
   undone.**
   - Input: `A: all men are mortal`, `C: Socrates is a man`, `dine`, `retract 1`, `dine`, `undo`.
   - Right: "Your last retraction is undone.", with [1] and its conclusions back. TICKET.md and
     NOTES.md both say that a `dine` at which nobody has anything new to say isn't a move.
   - Seen: the second `dine` has three pairs who "find nothing to add", and nobody speaks. `undo`
     says "Your last dine is undone.", and another says "There's nothing to undo." The premise and
     its conclusions stay gone. The game even leads the player there: after the retraction, `why
     Socrates is mortal` answers "The talk isn't over, though. Try: dine". Nearly all of the 6,000
     retractions above were followed by such a `dine`.
2. **A "not" is stretched over a later "or" and its verb, so what doesn't follow is proved.**
   - Input: `Dad is not rich or is lying`, `all bishops are rich or are lying`, `dine`.
   - Right: nothing about Dad's being a bishop, or a refusal. He could be a poor, lying bishop.
     SPEC.md says that every conclusion follows validly.
   - Seen: "It is strictly proved that Dad is not a bishop", and adding `Dad is a bishop` starts a
     quarrel. The echo is the player's own words, so it gives no warning. `some ducks cannot swim or
     cannot fly` quarrels with `all ducks can swim or cannot fly` too, though a flightless duck
     makes both true.
3. **"Not ... some" and "not ... sometimes" start quarrels between premises that are both true.**
   - Input: `Dad likes some cats`, `Dad does not like some cats`, `dine`. Or `Dad is happy
     sometimes`, `Dad is not happy sometimes`, `dine`.
   - Right: no quarrel, or a refusal as for "all ducks are not bishops". Anyone would take him to
     like some cats and not others, and NOTES.md's rule 6 says that only premises that can't all be
     true start a quarrel.
   - Seen: "Premises [1] and [2] can't both be true." The echo is reworded for "some", but not for
     "sometimes".
4. **A participle and its object are printed as a noun, which says something else.**
   - Input: `all heroes are given medals`, `Dad is a hero`, `dine`.
   - Right: "Dad is given medals", or "is one of the ...", which README.md promises when the game
     can't be sure of a singular.
   - Seen: "It is strictly proved that Dad is a given medal". Even `Dad is given medals` is echoed
     that way. "Are fed worms", "are missing teeth", "are using computers" and "are off limits" make
     him "a fed worm", "a missing tooth", "a using computer" and "an off limit".
5. **A past tense is denied with "do not".**
   - Input: `no Romans wore trousers`, `some emperors are Romans`, `dine`.
   - Right: "some emperors are not things that wore trousers", or "did not wear".
   - Seen: "some emperors do not wore trousers". It's the same with "invented" and "went". With `no
     ducks broke the vase` and `Dad is a duck`, it's "Dad does not broke the vase".
6. **Some statements about somebody that end in "exist" are taken to say that a kind exists.**
   - Input: `Dad can prove ghosts exist` or `Dad will prove that ghosts exist`.
   - Right: it's about Dad, as `Dad has proved that ghosts exist` is, or it's refused.
   - Seen: "You whisper to Aristotle that there are Dad can prove ghosts".

### For the owner to decide
- **Everyday ways to deny that a kind exists aren't about that kind.** `there are no such things as
  ghosts`, `some ghosts are cats` and `dine` start no quarrel, and the toast is that there are
  ghosts. `dodos no longer exist` and `neither ghosts nor elves exist` are taken to say that some
  "dodos no longer" and some "neither ghosts nor elves" do. Only "New to the table" shows it.
- **`some ghosts do not exist` proves that there are ghosts,** since "things that exist" are a kind
  like any other.
- **A line copied from `ask` isn't recognized.** `why all ducks are bishops [1] (your whisper)`
  answers that nobody has a proof, since the label becomes part of the kind.
- **A capitalized first word joins the name.** `Actually Dad is a duck` is about "Actually Dad". In
  capitals, `DAD IS A DUCK` is read, but `DAD CAN SWIM` is refused.
