#!/bin/sh
# A game's time should grow with its states, and not with the square of its length. The limits are
# on the seconds of all cores together, since other scripts run at the same time.
set -eu

# expect_lost SECONDS PIECES
expect_lost() {
  (ulimit -t "$1"; "$PROGRAM" solve game > out) || { cut -c -40 game; exit 1; }
  grep -qx "No: the dealer can end the game within $2 pieces." out
}

# repeated COUNT NAME
repeated() { head -c "$1" /dev/zero | tr '\0' "$2"; }

# Squares go on forever in these wells, and X fits in none. The first is searched by words, and the
# second by blocks.
squares=$(repeated 200000 O)
for well in '2 x 2' '4 x 4'; do
  for aids in '' 'preview 3' 'hold\nmercy X above 0'; do
    printf "well $well\npieces O\npiece X #######\n$aids\ndeal cycle ${squares}XX\n" > game
    expect_lost 20 200,001
  done
done

printf 'well 2 x 2\npieces OI\ndeal cycle %sI\n' "$(repeated 500000 O)" > game
expect_lost 12 500,001
grep -qx 'reachable states:  500,001' out

cycle=$(python3 -c "import random; random.seed(5); print(*random.choices('IOTSZJL', k=50000), sep='')")
printf 'well 4 x 5\npieces IOTSZJL\ndeal cycle %s\n' "$cycle" > game
expect_lost 80 40,473
grep -qx 'reachable states:  58,856,128' out
