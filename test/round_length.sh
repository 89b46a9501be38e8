#!/bin/sh
# Runs the built program, $PROGRAM, on rings that need more than 40 ticks, without --ticks.
set -eu
. "$(dirname "$0")/ring.sh"

# The reports go the long way round two dead nodes.
"$PROGRAM" -t 3 --brief --down 1 --down 2 "$(ring 100 3)" > out
diff - out <<END
Round 1, nodes 1, 2: down

Round 1, nodes 3-100: explained by a fault in 3, or faults in 4 and 5
sensor  reading  standing   in dispute with
     1  missing  undecided
     2  missing  undecided
     3   400.00  undecided  4, 5
     4   565.00  undecided  3
     5   565.00  undecided  3
quiet: 6-100 (565.00)

END

# Tick 41 is the last of round 1.
"$PROGRAM" -t 3 --brief --down 5:41 "$(ring 81)" "$(ring 81)" > out
diff - out <<END
Round 1, nodes 1-4, 6-81: no disagreement heard of
quiet: 1-81 (565.00)

Round 1, node 5: down

Round 2, nodes 1-81: no disagreement heard of
quiet: 1-81 (565.00)

END

# Whatever the size, and wherever two nodes are dead, every other node hears it all in time.
for size in 80 82 83 84 85 97 110; do
  for dead in 2 3 4 $((size / 2)) "$size"; do
    "$PROGRAM" -t 3 --brief --down 1 --down "$dead" "$(ring "$size" 5)" > out
    if [ "$(grep -c '^Round' out)" != 2 ] || [ "$(grep -c missing out)" != 2 ]; then
      echo "$size sensors, with 1 and $dead dead: the live nodes don't share one whole table" >&2
      exit 1
    fi
  done
done
