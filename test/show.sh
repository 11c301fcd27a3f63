#!/bin/sh
# `show` has to draw a game as it goes, since a survival strategy may be dealt any number of pieces.
set -eu
game=$(dirname "$0")/../games/trominoes.txt
endless=1000000000000

"$PROGRAM" solve "$game" --out strategy > /dev/null
timeout 5 "$PROGRAM" show "$game" strategy --pieces $endless | head -n 1 | grep -q '^1: '

# Whatever the dealer, an endless game begins as a short one does, and stops if its output is lost.
for rule in any no-repeat bag 'cycle OOI'; do
  printf 'well 8 x 3\npieces OI\ndeal %s\n' "$rule" > game
  "$PROGRAM" solve game --out strategy > /dev/null
  "$PROGRAM" show game strategy --pieces 4000 | head -n 6000 > expected
  timeout 5 "$PROGRAM" show game strategy --pieces $endless | head -n 6000 | cmp expected -

  code=0
  timeout 5 "$PROGRAM" show game strategy --pieces $endless > /dev/full 2> /dev/null || code=$?
  [ $code -eq 101 ]
done
