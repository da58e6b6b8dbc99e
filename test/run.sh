#!/bin/sh
# Runs the built program, $PROGRAM, in an empty folder.
set -eu

# A seed repeats its run in another process, and another seed doesn't.
"$PROGRAM" --seed 7 > first
"$PROGRAM" --seed 7 > second
cmp first second
"$PROGRAM" --seed 8 > other
test "$(grep '^ ' first)" != "$(grep '^ ' other)"

# The largest value of each option that doesn't make a run longer.
most=1000000000
"$PROGRAM" --wrap 4294967296 --buffer $most --interval $most --delay $most --downtime $most \
  --loss 0 --repeat 100 --stragglers 100 --crash 0 --seed 18446744073709551615 > out
grep -Eq '^all +3 +3 +0 +0$' out

code=0
"$PROGRAM" --meters 0 2> err || code=$?
test $code = 2
grep -q -- '--meters must be' err

# Output that can't be written is an error.
code=0
"$PROGRAM" > /dev/full 2> err || code=$?
test $code = 1
grep -q 'the output is incomplete' err

# Warnings come after the output, and a run succeeds even if they can't be written.
printf 'collector a\nmeter m a\ndown a 590 5000\n' > site
"$PROGRAM" --site site > out 2> /dev/full
echo 'gaps: warning: down a 590 5000 outlasts --ticks 600' >> out
"$PROGRAM" --site site 2>&1 | cmp - out
