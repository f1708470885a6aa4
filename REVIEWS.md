# Reviews

## 2027-01-09, at 06ae4f6
Each example begins a fresh game.

### What was tried
- 4,000 random evenings of whispers, passes, `dine`, retractions, `undo`, dares and a merger, beside
  a separate model. After each line, the number of each diner's beliefs and the number of premises
  agreed. No quarrel was false, and none was missing once all had been said.
- 300,000 lines of jumbled words, with each accepted premise typed back. None panicked or changed.
- Some 400 lines of ordinary English, CRLF, bad UTF-8, very long lines and terminals of 1 to 80
  columns.
- Chains, rings and tangles of up to 80 premises with quarrels and retractions took under 3 seconds.
  A chain of 200 took 4 seconds, and 19 with Dad.

No bug was found in the reasoning or in `undo`. These are all in reading and printing English.

### Bugs, worst first
1. **"But" is taken for a verb, and what doesn't follow is "strictly proved".**
   - Input: `all birds but penguins can fly`, `all penguins are birds`, `Pingu is a penguin`, `dine`.
   - Right: the first line is about "birds but penguins", as it is in `all birds but penguins are
     purple`, or it's refused. Nothing follows about Pingu's flying, and SPEC.md says that every
     conclusion follows validly. README.md warns of words that the game doesn't know, but it knows
     both "but" and "can".
   - Seen: the kinds are "(birds) and (things that but penguins can fly)". The diners conclude that
     "all penguins but penguins can fly", and the toast is "It is strictly proved that Pingu is one
     of the (things that but penguins can fly)". "Except" and "including" are split the same way.
2. **"Has not" and "have not" before a participle are printed as nonsense.**
   - Input: `Dad has not eaten`, `Mum hasn't been to Paris`, `Dad hasn't got a hat` or `some ducks
     haven't eaten`.
   - Right: the player's own wording, or "is not one of the (things that have eaten)", which
     README.md promises when the game can't be sure.
   - Seen: "Dad does not have eaten", "Mum does not have been to Paris", "Dad does not have got a
     hat" and "some ducks do not have eaten". The kinds themselves are right.
3. **Some lines with two statements are whispered as one.**
   - Input: `all men are mortal - Socrates is a man` (or with "—"), `all men are mortal,Socrates is
     a man` or `all (men) are (mortal). No ducks are (birds)`.
   - Right: each is refused. NOTES.md says so of two that could each stand alone and are joined by
     punctuation.
   - Seen: each is whispered, with a kind such as "(things that are mortal - Socrates is a man)".
4. **A command isn't recognized with a closing mark.**
   - Input: `undo.`, `dine!`, `pass.`, `table.`, `quit.` or `ask Aristotle.`
   - Right: the command is obeyed, as `retract 1.` and `why?` are. NOTES.md says that punctuation at
     the end of a line is ignored.
   - Seen: "Begin with all, some or no, ...", or for the last, "Say which diner."
5. **A colon inside a kind gains a space.**
   - Input: `all trains leave at 5:30`.
   - Right: the time is printed as it was typed.
   - Seen: "all trains leave at 5: 30".

### For the owner to decide
These come from gaps that README.md or NOTES.md names. "New to the table" is the only hint of most.
- **An undone whisper can still change what's proved.** `all feathers are light`, `all lights glow`
  and `dine` prove nothing. With `all light is fast` and `undo` before the `dine`, the toast is that
  all feathers glow. Nothing short of a new game takes a stuff back, and nothing says that two kinds
  have merged. This is the first open question in NOTES.md.
- **An unknown word after a plural is taken for the verb, even with "can" to come.** So `all ducks
  along the river can swim` is about all ducks, and is applied to every kind of duck.
- **Some plain contradictions start no quarrel,** since the diners don't look inside a kind's name.
  `Dad does not snore` and `Dad does snore` get a toast that "some things that do snore do not
  snore". The same goes for `no ducks fly` with `some ducks do fly`, `Dad is a duck` with `Dad really
  isn't a duck`, and `no one is perfect` with `Dad is perfect` ("Dad is not a one"). `there are
  absolutely no ghosts` is taken to say that some "absolutely no ghosts" exist.
- **Parentheses on one side only become part of the kind.** So `all ducks are (birds)` and `all
  birds are cats` prove nothing, and `some (ducks) can swim` is about "(ducks)s".
- **A curly apostrophe makes another name or kind.** "O'Brien" isn't "O’Brien".
- **Other second statements go unnoticed:** `Dad is tall. Ghosts exist.`, `all men are mortal, hence
  Socrates is a man`, and `all men are mortal and Socrates philosophizes`, whose verb is unknown.
