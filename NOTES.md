# Notes

## Open questions about the spec
- **Whose "other proof" saves a conclusion from a retraction?** We judge each diner separately. A
  diner keeps a conclusion if it can be proved from the remaining premises that this diner has
  heard, even by a proof that nobody has spoken. A premise that hasn't reached them doesn't count.
- **Does "twice" reach across a retraction?** We say yes. A diner who proves something again takes
  it up without announcing it. Two diners may each announce the same discovery once, and passing
  news to a neighbor isn't announcing it.
- **Who chooses the diner and the absurdity?** The player may choose both, or leave it to the game.

## Rules that must always hold
1. Whatever a philosopher concludes follows from statements that philosopher has heard.
2. Saying "all" (or "no") never implies that any exist.
3. Retracting a premise removes exactly the conclusions that have no other proof.
4. Nobody announces the same discovery twice.
5. A whisper reaches one philosopher, and goes further only between neighbors who share a fork.
6. Premises that contradict each other start a quarrel once they meet, and no others do.
7. Whatever a philosopher believes, the player can see it proved from premises that still stand.

## Other rules
- A proof uses six syllogisms (Barbara, Celarent, Darii, Ferio, Baroco and Bocardo), and that "some
  ducks ..." means there are ducks. Nobody concludes that all ducks are ducks, that anything at all
  follows from a contradiction, or that all ducks are bishops merely because there are no ducks. Nor
  does such an argument save a conclusion from a retraction.
- "No ducks are bishops" and "no bishops are ducks" are one statement, and likewise with "some".
- "All ducks are bishops" and "no ducks are bishops" start no quarrel. They prove there are no ducks.
- A diner who passes on a conclusion passes on its proof and premises too.
- A premise that stands can't be whispered again, even to another diner.
- The whole table hears a retraction at once. A retracted premise stays as a conclusion if it can
  be proved.
- A contradiction starts no new quarrel if it rests on all the premises of one that's already open.
- A statement keeps its number all evening. Nothing is saved between runs.
- Kinds match whatever their case. "A duck" is one of the "ducks", and "purple" means "purple
  things", but "mortal" isn't "mortals". "And", "or" and "non-" are just parts of a kind's name.
- "All ducks are not bishops" is refused as ambiguous.
- There's one dare at a time, and a new one replaces it. A dare is refused if its diner already
  believes the absurdity or has ever announced it.
