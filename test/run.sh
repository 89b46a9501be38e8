#!/bin/sh
# Runs the built program, $PROGRAM, on rings far larger than a tank's: over a bad network, with
# --cold and with --brief. Then checks its exit codes for a wrong argument and for lost output.
set -eu
. "$(dirname "$0")/ring.sh"

# Two sensors that read low are found, though messages are lost and late.
"$PROGRAM" --tolerance 3 --loss 30 --delay 3 --ticks 120 "$(ring 100 10 70)" > out

test "$(grep Round out)" = 'Round 1, nodes 1-100: explained by faults in 10 and 70'
test "$(awk '$3 == "faulty" { print $1 }' out | paste -sd, -)" = 10,70
test "$(grep -c cleared out)" = 98

# The largest ring that every report crosses in a round of 40 ticks.
readings=$(ring 157 1)
"$PROGRAM" --tolerance 3 --ticks 40 "$readings" > out
test "$(grep Round out)" = 'Round 1, nodes 1-157: explained by a fault in 1'

# On that ring, every node holds its alarm through a round in which the cold sensor is down. A round
# has 79 ticks by default.
warm=$(ring 157)
code=0
"$PROGRAM" --tolerance 3 --cold 500 --down 1:80-158 "$readings" "$warm" "$warm" > out || code=$?
test "$code" = 4
grep -v -e '^sensor' -e '^ ' -e '^$' out > lines
diff - lines <<END
Round 1, nodes 1-157: explained by a fault in 1
ALARM at 1: cold or faulty (400.00 in round 1)
Round 2, node 1: down
Round 2, nodes 2-157: no disagreement heard of
ALARM at 1: not lifted (400.00 in round 1)
Round 3, nodes 1-157: no disagreement heard of
all warm
Salt: ALARM in rounds 1, 2
END

# With --brief, the same run is short enough to read whole.
code=0
"$PROGRAM" --tolerance 3 --cold 500 --down 1:80-158 --brief "$readings" "$warm" "$warm" > out || code=$?
test "$code" = 4
diff - out <<END
Round 1, nodes 1-157: explained by a fault in 1
sensor  reading  standing  in dispute with
     1   400.00  faulty    2, 3, 156, 157
     2   565.00  cleared   1
     3   565.00  cleared   1
   156   565.00  cleared   1
   157   565.00  cleared   1
quiet: 4-155 (565.00)
ALARM at 1: cold or faulty (400.00 in round 1)

Round 2, node 1: down

Round 2, nodes 2-157: no disagreement heard of
sensor  reading  standing   in dispute with
     1  missing  undecided
quiet: 2-157 (565.00)
ALARM at 1: not lifted (400.00 in round 1)

Round 3, nodes 1-157: no disagreement heard of
quiet: 1-157 (565.00)
all warm

Salt: ALARM in rounds 1, 2
END

# A wrong argument is refused.
code=0
"$PROGRAM" --tolerance 3 565,565 2> err || code=$?
test "$code" = 2
grep -q 'at least 3 sensors' err

# A diagnosis that couldn't be written mustn't pass for one that was.
if [ -w /dev/full ]; then
  code=0
  "$PROGRAM" --tolerance 3 565,565,565 > /dev/full 2> err || code=$?
  test "$code" = 3
  grep -q 'the output is incomplete' err

  # Nor may an alarm's exit code hide that.
  code=0
  "$PROGRAM" --tolerance 3 --cold 290 240,240,240 > /dev/full 2> err || code=$?
  test "$code" = 3
fi
