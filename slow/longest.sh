#!/bin/sh
# Saves the longest sample strategy in the current folder, which needs 3.4 GB, and checks it both
# ways: as a file, and from a pipe, where it gets the plain check. $PROGRAM is the built program.
set -eu
game=$(dirname "$0")/../games/longest.txt
trap 'rm -f longest.strategy' EXIT
expected='The strategy holds in its 44,882,081 states.
No: the dealer can end the game within 89 pieces.'

"$PROGRAM" solve "$game" --out longest.strategy > /dev/null
[ "$("$PROGRAM" check "$game" longest.strategy)" = "$expected" ]
[ "$(cat longest.strategy | "$PROGRAM" check "$game" /dev/stdin)" = "$expected" ]
