#!/bin/sh
# Sixty premises in a chain give 1,770 conclusions. All of them have to come back when a retraction
# is undone, and of 300 more whispers only the last may go.
set -eu

for link in $(seq 60); do echo "all k${link}s are k$((link + 1))s"; done > in
printf 'dine\nretract 30\nundo\ntable\n' >> in
for pair in $(seq 300); do echo "A: all m${pair}s are n${pair}s"; done >> in
printf 'undo\ntable\n' >> in
"$PROGRAM" < in > out

[ "$(grep -c 'believes 1,\?830 things' out)" = 9 ]
grep -q 'Aristotle believes 2,\?129 things' out
