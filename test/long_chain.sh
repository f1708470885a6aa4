#!/bin/sh
# Sixty premises in a chain give 1,770 conclusions. Retracting the 30th has to clear away the 929
# that cross it, and no others.
set -eu

for link in $(seq 60); do echo "all k${link}s are k$((link + 1))s"; done > in
printf 'dine\nretract 30\n' >> in
"$PROGRAM" < in > out

grep -qF 'It is strictly proved that all k1s are k61s' out
[ "$(grep -c 'Cleared away' out)" = 929 ]
