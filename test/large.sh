#!/bin/sh
# Runs the built program, $PROGRAM, at size, and checks that its outputs agree with each other.
set -eu

# Prints the numbers of readings taken, delivered, lost and pending.
from_totals() { awk '$1 == "all" { print $2, $3, $4, $5 }' "$1"; }
from_chart() {
  awk '$1 ~ /^[0-9]+:[0-9]+$/ {
    n += length($2); d += gsub(/\./, "", $2); l += gsub(/X/, "", $2); p += gsub(/\?/, "", $2)
  } END { print n, d, l, p }' "$1"
}
from_csv() {
  awk -F, 'NR > 1 { n[$4]++ } END { print NR - 1, n["delivered"] + 0, n["lost"] + 0, n["pending"] + 0 }' "$1"
}

check() {
  "$PROGRAM" "$@" > report
  "$PROGRAM" "$@" --csv > csv
  echo "$*: $(from_totals report)"
  test "$(from_chart report)" = "$(from_totals report)"
  test "$(from_csv csv)" = "$(from_totals report)"
}

# A 16-bit counter wraps twice.
check --meters 1 --wrap 65536 --ticks 1000000
grep -q '^m0,2,0,' csv
grep -Eq '^all .* 0$' report

check --meters 1000 --collectors 100 --overlap 3 --snapshot

# Outages of thousands of readings.
check --ticks 200000 --downtime 50000 --crash 0.005
grep -Eq '^all .* 0$' report

# Every reading that the trace declares lost is lost in the result, and no other is.
"$PROGRAM" --ticks 20000 --trace | awk '$3 == "declares" { print $4, $5 }' | sort -u > declared
"$PROGRAM" --ticks 20000 --csv | awk -F, '$4 == "lost" { print $1, $2 ":" $3 }' | sort > lost
test -s lost
cmp declared lost

# A site that spells out a large ring gives the ring's run.
awk 'BEGIN {
  for (c = 0; c < 300; c++) print "collector c" c
  for (m = 0; m < 3000; m++) print "meter m" m, "c" m % 300, "c" (m + 1) % 300
}' > site
"$PROGRAM" --meters 3000 --collectors 300 --ticks 200 --csv > ring
"$PROGRAM" --site site --ticks 200 --csv | cmp - ring

# Thousands of incidents, in no order of time.
awk 'BEGIN {
  for (i = 0; i < 15000; i++) {
    m = i % 3000; from = i * 37 % 199
    print "down", (i % 50 ? "m" m : "c" i / 50), from, from + 1 + i % 23
    print "cut", (i % 9 ? "m" m : "c" (m + 1) % 300), "c" m % 300, 199 - from, 230 - from
  }
}' >> site
check --site site --ticks 200
grep -Eq '^all .* 0$' report

# Thousands of bookings among those incidents, some of them after the run.
awk 'BEGIN { for (i = 0; i < 15000; i++) print "read m" i % 3000, i * 41 % 211 }' >> site
check --site site --ticks 200
grep -Eq '^all .* 0$' report

# A meter that's booked on every tick, last first, runs as one whose interval is 1. With the largest
# buffer, each copy's expiry looks past all the bookings that are left.
printf 'collector hub\nmeter pump hub buffer=1000000000 interval=1\n' > steady
sed 's/interval=1/interval=1000000000/' steady > booked
awk 'BEGIN { for (tick = 199999; tick >= 0; tick--) print "read pump", tick }' >> booked
"$PROGRAM" --site steady --ticks 200000 --stragglers 0 > report
"$PROGRAM" --site booked --ticks 200000 --stragglers 0 | cmp - report

# Rounds stay cheap with a large buffer, while an old gap waits for a peer. Each run takes seconds,
# and would take many minutes if a round looked at every position in the buffer.
cat > waiting <<SITE
collector a
collector b
meter m a b interval=1 buffer=100000
down b 0 500000
cut m a 0 100010
SITE
timeout 60 "$PROGRAM" --site waiting --calm --ticks 500000 > report
test "$(from_totals report)" = "500000 499985 15 0"

# The same, if one reading gets through, and the long gap before it is asked for in vain.
echo 'cut m a 100011 500000' >> waiting
timeout 60 "$PROGRAM" --site waiting --calm --ticks 500000 > report
test "$(from_totals report)" = "500000 100001 399999 0"
