#!/bin/sh
# `show` has to draw a game as it goes, since a survival strategy may be dealt any number of pieces.
set -eu
game=$(dirname "$0")/../games/trominoes.txt

"$PROGRAM" solve "$game" --out strategy > /dev/null
timeout 5 "$PROGRAM" show "$game" strategy --pieces 1000000000000 | head -n 1 | grep -q '^1: '
