#!/bin/sh
# Dad goes down a chain of sixty premises. Retracting him has to clear away the 60 conclusions about
# him, and the 1,891 that say that some exist, and leave the 1,770 about all.
set -eu

echo 'Dad is a k1' > in
for link in $(seq 60); do echo "all k${link}s are k$((link + 1))s"; done >> in
printf 'dine\nretract 1\n' >> in
"$PROGRAM" < in > out

grep -qF 'It is strictly proved that Dad is a k61 [' out
[ "$(grep -c 'Cleared away: Dad is' out)" = 60 ]
[ "$(grep -c 'Cleared away' out)" = 1951 ]
