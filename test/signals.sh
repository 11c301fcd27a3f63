#!/bin/sh
# A signal ends the command at once, and leaves the old file with nothing beside it.
set -eu
longest=$(dirname "$0")/../games/longest.txt
mkdir saves
echo old > saves/strategy

# A command in the background would otherwise ignore an interrupt.
start() { env --default-signal "$PROGRAM" "$@" > out 2> errors & }

# expect_stopped_by NUMBER
expect_stopped_by() {
  sent=$(date +%s%3N)
  kill -"$1" $!
  code=0
  wait $! 2> /dev/null || code=$?
  [ $(($(date +%s%3N) - sent)) -le 2000 ]
  [ $code -eq $((128 + $1)) ]
  [ ! -s errors ]
  [ "$(ls -A saves)" = strategy ]
  [ "$(cat saves/strategy)" = old ]
}

# wait_until_written SIZE
wait_until_written() {
  until [ -n "$(find saves -name '.*' -size "+$1")" ]; do
    kill -0 $!
    sleep 0.01
  done
}

for signal in 1 2 15; do
  start solve "$longest" --out saves/strategy
  wait_until_written 10M
  expect_stopped_by $signal
done

# A signal that the command was told to ignore, as by nohup, doesn't stop the save.
env --default-signal --ignore-signal=HUP "$PROGRAM" solve "$longest" --out saves/strategy > out 2> errors &
wait_until_written 10M
kill -1 $!
wait_until_written 300M
expect_stopped_by 2

# During the search.
printf 'well 4 x 5\npieces IOTSZJL\ndeal bag\npreview 2\nhold\n' > game
start solve game --out saves/strategy
sleep 0.5
expect_stopped_by 2

# While it waits for a pipe to be opened, and then for it to be read.
mkfifo pipe
start solve "$longest" --out pipe
until [ -s out ]; do sleep 0.1; done
sleep 0.2
expect_stopped_by 2

start solve "$longest" --out pipe
exec 3< pipe
sleep 0.2
expect_stopped_by 15
