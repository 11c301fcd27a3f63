#!/bin/sh
# A preview or a hold mustn't make a game take much more memory for each state.
set -eu

# solve_within MEGABYTES GAME ARGUMENTS...
solve_within() {
  megabytes=$1
  printf "pieces IOTSZJL\n$2\n" > game
  shift 2
  /usr/bin/time -q -f %M -o peak "$PROGRAM" solve game "$@" > out 2>&1 || [ $? -eq 4 ]
  [ "$(cat peak)" -le $((megabytes * 1000000 / 1024)) ] || { cat game peak; exit 1; }
}

# At a word for each state, these would take 850 MB.
for well in '4 x 4' '4 x 5' '3 x 7'; do
  for rule in any no-repeat bag; do
    for aids in 'preview 6' 'preview 3\nhold' 'preview 5\nhold'; do
      solve_within 600 "well $well\ndeal $rule\n$aids" --max-states 30000000
    done
  done
done

solve_within 1500 'well 4 x 5\ndeal bag\npreview 4'
printf '%s\n' 'No: the dealer can end the game within 11 pieces.' 'reachable states:  210,987,524' \
  'rounds of removal: 19' 'safe states:       0' "strategy's states: 748" | diff - out
