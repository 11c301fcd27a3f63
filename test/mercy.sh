#!/bin/sh
# Mercy that begins in the bottom rows of a large game. Both checks pass its long strategy, and
# neither does once the dealer has to keep back a piece that it deals. The search that takes a word
# at a time gives the same count of states and pieces.
set -eu

printf 'well 4 x 8\npieces IOTSZJL\ndeal any\nmercy SZO above 1\n' > spared
"$PROGRAM" solve spared --out strategy > out
grep -qx 'reachable states:  73,728,153' out
printf '%s\n' 'The strategy holds in its 167,603 states.' \
  'No: the dealer can end the game within 15 pieces.' > expected
"$PROGRAM" check spared strategy | diff expected -
cat strategy | "$PROGRAM" check spared /dev/stdin | diff expected -
sed 's/SZO above/SZOT above/' spared > kinder
code=0
"$PROGRAM" check kinder strategy 2> out || code=$?
[ $code -eq 1 ]
grep -q 'piece T: the dealer may not offer this piece$' out
