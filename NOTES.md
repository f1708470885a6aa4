# Notes

## Open questions about the spec
- **Whose "other proof" saves a conclusion from a retraction?** We judge each diner separately. A
  diner keeps a conclusion if it can be proved from the remaining premises that this diner has
  heard, even by a proof that nobody has spoken. A premise that hasn't reached them doesn't count.
- **Does "twice" reach across a retraction?** We say yes. A diner who proves something again takes
  it up without announcing it. Two diners may each announce the same discovery once, and passing
  news to a neighbor isn't announcing it.
- **Who chooses the diner and the absurdity?** The player may choose both, or leave it to the game.

## Rules that must always hold
1. Whatever a philosopher concludes follows from statements that philosopher has heard.
2. Saying "all" (or "no") never implies that any exist.
3. Retracting a premise removes exactly the conclusions that have no other proof.
4. Nobody announces the same discovery twice.
5. A whisper reaches one philosopher, and goes further only between neighbors who share a fork.
6. Premises that contradict each other start a quarrel once they meet, and no others do.
7. Whatever a philosopher believes, the player can see it proved from premises that still stand.
