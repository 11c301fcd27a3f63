#!/bin/sh
# Two games of over 600 million states each have to fit in 4 GB. $PROGRAM is the built program.
set -eu
folder=$(mktemp -d)
trap 'rm -r "$folder"' EXIT

# expect_solved AIDS REACHABLE
expect_solved() {
  printf "well 4 x 5\npieces IOTSZJL\ndeal bag\n$1\n" > "$folder/game"
  /usr/bin/time -f %M -o "$folder/peak" "$PROGRAM" solve "$folder/game" > "$folder/out"
  grep -qx "reachable states:  $2" "$folder/out"
  [ "$(cat "$folder/peak")" -le 3900000 ]
}

expect_solved 'preview 5' 798,923,228
expect_solved 'preview 3\nhold' 649,244,574
