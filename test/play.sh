#!/bin/sh
# Plays the built program, $PROGRAM, in an empty folder.
set -eu

expect_text() {
  grep -qF -- "$2" "$1" || { echo "expected '$2' in $1"; exit 1; }
}

# A doormat reaches peace by offering her precedence every day, and yielding when she declines. The
# game is taken up from its file each day, and stops at the epilogue.
for day in $(seq 60); do
  printf 'ears aside\ntail up\nblink\nshow\nyield\n' | "$PROGRAM" cats.json --seed 3 > out
  if grep -qF 'PEACE IN OUR HALLWAY' out; then break; fi
done
expect_text out 'History will call you the Doormat.'

# A hundred thousand days of bluffing, with no line wider than a terminal.
yes 'flat
lashing
staring
show
yield' | head -n 500000 > bluffs
echo status >> bluffs
"$PROGRAM" --seed 1 < bluffs > out
expect_text out '=== Day 100001:'
awk 'length > 80 { print "too wide: " $0; exit 1 }' out

# Tens of thousands of days of making, keeping, replacing and breaking bargains, just as narrow.
for paw in hallway radiator bowl; do
  printf 'aside\nlow\naway\nshow\nyield\nhold\nyield\n'
  printf '%s\nup\npaw %s\nblink\nshow\nrelax\n' aside "$paw" flat "$paw"
  printf 'aside\nlow\nblink\nshow\nyield\n%.0s' 1 2 3 4 5 6 7
done > round
yes "$(cat round)" | head -n 500000 > bargains
"$PROGRAM" --seed 1 < bargains > out
expect_text out 'SIGNED: the Grand Bargain.'
expect_text out 'The Grand Bargain is at an end'
awk 'length > 80 { print "too wide: " $0; exit 1 }' out

# Tens of thousands of days of bluffing, making peace and breaking it, with an amnesty each time.
{
  printf 'flat\nlashing\nstaring\nshow\nwrapped\nforward\nnarrowed\nshow\nyield\n'
  printf 'blink\nshow\nyield\naside\nup\nblink\nshow\nrelax\nyield\n%.0s' $(seq 12)
  printf 'push\n'
} > round
yes "$(cat round)" | head -n 500000 > amnesties
"$PROGRAM" --seed 1 < amnesties > out
test "$(grep -c '^An amnesty is declared' out)" -gt 1000
awk 'length > 80 { print "too wide: " $0; exit 1 }' out

# A line of ten megabytes is only nonsense.
head -c 10000000 /dev/zero | tr '\0' 'm' | "$PROGRAM" > out
expect_text out 'No cat has ever done that.'

# A file that can't be written is reported before the game begins.
if "$PROGRAM" nowhere/cats.json < /dev/null > out 2> err; then exit 1; fi
expect_text err 'no such file or folder'
test ! -s out
