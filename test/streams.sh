#!/bin/sh
# A strategy is the same whether `--out` names a file, a link or a stream, and a link stays a link.
set -eu
ln -s saved link
ln -s /dev/stdout link-to-output

# The first game's strategy is listed, and the second's is a ledger.
for game in 'well 4 x 2\npieces O' 'well 3 x 15\npiece d ##\nno turning'; do
  printf "$game\ndeal any\n" > game
  "$PROGRAM" solve game --out strategy > report

  "$PROGRAM" solve game --out link > /dev/null 2>> errors
  cmp strategy saved
  [ -L link ]

  "$PROGRAM" solve game --out /dev/fd/3 3> third > /dev/null 2>> errors
  cmp strategy third

  for stream in /dev/stdout link-to-output; do
    "$PROGRAM" solve game --out $stream > printed 2>> errors
    cat report strategy | cmp - printed
    "$PROGRAM" solve game --out $stream 2>> errors | cmp - printed
  done
done

[ ! -s errors ]
