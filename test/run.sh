#!/bin/sh
# Plays the game from the welcome screen through the built program.
set -eu

"$PROGRAM" > out <<'END'
Aristotle: all ducks are bishops
Confucius: no bishops can swim
dine
END
grep -qF 'It is strictly proved that no ducks can swim [3].' out
