#!/bin/sh
# Runs the built program, $PROGRAM, on the sample games.
set -eu
games=$(dirname "$0")/../games

# expect_solved GAME VERDICT REACHABLE ROUNDS SAFE
expect_solved() {
  "$PROGRAM" solve "$games/$1.txt" --out strategy > out
  printf '%s\nreachable states:  %s\nrounds of removal: %s\nsafe states:       %s\n' \
    "$2" "$3" "$4" "$5" > expected
  head -n 4 out | diff expected -
  "$PROGRAM" check "$games/$1.txt" strategy > out
  [ "$(tail -n 1 out)" = "$2" ]
}

# These counts were first worked out by a separate, plain program in C.
expect_solved hostile 'No: the dealer can end the game within 6 pieces.' 501,849 6 0
expect_solved in-order 'Yes: this well can last forever.' 101,642 29 15,673
expect_solved burgiel 'No: the dealer can end the game within 66 pieces.' 3,123,502 66 0
expect_solved bag 'No: the dealer can end the game within 6 pieces.' 28,843,832 10 0

# These counts were first worked out by the search that takes a word at a time.
expect_solved tall 'No: the dealer can end the game within 8 pieces.' 98,341,525 8 0
expect_solved roomy 'Yes: this well can last forever.' 35,655,859 14 3,434,093

# The project's owner supplied these two verdicts and their reachable states. The rounds and the safe
# states are this program's own, and only guard against a change.
expect_solved kind 'Yes: this well can last forever.' 15,647,978 40 1,963,862
expect_solved merciful 'Yes: this well can last forever.' 3,542,784 28 219,492

# The largest strategy has 3.4 GB, so it only goes through a pipe here. slow/longest.sh saves it.
# Its counts first came from the search by words.
"$PROGRAM" solve "$games/longest.txt" --out /dev/stderr 2>&1 > out | wc -c > size
[ "$(cat size)" -eq 3382236060 ]
grep -qx 'No: the dealer can end the game within 89 pieces.' out
grep -qx "strategy's states: 44,882,081" out

# Threads never change what's written.
STET_CORES=1 "$PROGRAM" solve "$games/burgiel.txt" --out alone > /dev/null
"$PROGRAM" solve "$games/burgiel.txt" --out together > /dev/null
cmp alone together

# A long strategy passes in any order, and from a pipe, where it gets the plain check.
"$PROGRAM" check "$games/burgiel.txt" together > expected
{ head -n 1 together; tail -n +2 together | rev | LC_ALL=C sort | rev; } > scattered
"$PROGRAM" check "$games/burgiel.txt" scattered | diff expected -
cat together | "$PROGRAM" check "$games/burgiel.txt" /dev/stdin | diff expected -

# With a preview and a hold too, the quick check and the plain one agree on a long strategy.
printf 'well 6 x 6\npieces SZ\ndeal cycle SZ\npreview 2\nhold\n' > aided
"$PROGRAM" solve aided --out together > /dev/null
STET_CORES=1 "$PROGRAM" solve aided --out alone > /dev/null
cmp alone together
printf '%s\n' 'The strategy holds in its 2,046,071 states.' \
  'No: the dealer can end the game within 75 pieces.' > expected
"$PROGRAM" check aided together | diff expected -
cat together | "$PROGRAM" check aided /dev/stdin | diff expected -
"$PROGRAM" show aided together > out
grep -q '75: [SZ]!$' out
