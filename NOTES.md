# Notes

## Open questions
None.

## Rules that must always hold
Rules 2, 3 and 7 suppose that sound neighbors read within the tolerance of each other. That isn't so
at a real cold spot, which is what the alarms are for.

1. A sensor is called faulty only if every explanation that fits includes it.
2. While at most two instruments are faulty, a sound sensor is never called faulty, whatever those
   two say and whichever reports go missing.
3. While at most two instruments are faulty, a cleared sensor is sound, or reads within the
   tolerance of a sound one. Silence never clears a sensor.
4. When no explanation fits, nobody is blamed or cleared, and I'm shown the readings.
5. Verdicts from different measuring rounds are never combined, however late a message comes.
6. A restart never makes a node give two readings for one round.
7. Once the reports get through, every node names the one or two sensors that are plainly off, and
   clears the rest, in any ring of five or more whose nodes all measured.
8. With `--cold`, once a node has had a low reading, it shows that alarm at every round's end at
   which it's up, until it finds that sensor warm in a later round. No silence, lie or restart hides
   it otherwise.
9. With `--cold`, every low reading that a node took is printed in an alarm line, and the run exits
   with 4, unless output is lost. Exit code 0 means that no reading in any round was low, and that no
   node printed an unexplained disagreement.
10. For the same seed, neither `--cold` nor `--brief` changes a node's headline, readings, standings
    or disputes. Nor does `--brief` change a line from `--cold`, the exit code, or which nodes share
    a table.
11. Every sensor appears once in each table: in its row or, only with `--brief`, in one quiet line.

## Other rules
The diagnosis:
- An explanation fits if every reported disagreement involves one of its sensors. Nothing is assumed
  of a faulty instrument: it may read right and lie, or be off by just enough to upset one neighbor.
- A sensor is cleared if every explanation that includes it leaves out a neighbor who vouches for
  it, and leaves out nobody who is in dispute with it. Its reading also has to be known, and
  somebody who isn't called faulty has to vouch for it.
- A difference of exactly the tolerance still agrees.
- A sensor is plainly off if it reads outside the tolerance of all its sound neighbors. It's found
  even if the other faulty one reads well, but a sensor which that one accuses may stay undecided.
- If a sensor gives both outcomes for one test, both count: it's in dispute, and it's a witness.
- A reading that hasn't reached a node is marked as missing, even when no explanation fits.

Faults and outages:
- A fault reaches an instrument's reading and its own verdicts. It shows one reading in a round, and
  its radio doesn't forge other sensors' reports or round numbers.
- A liar bends only what it sends. Its own node still knows its true verdicts, so that node's table
  may differ from the others'.
- A node that's down sends nothing, and a message that reaches it is lost. One that's down at a
  round's last tick gives no diagnosis of that round.
- An outage that begins after the run's last tick is accepted, and does nothing.

Alarms, with `--cold`:
- A node that's down at a round's end, or that missed the round, finds nobody warm in it.
- A late reading from an earlier round never enters a table. It raises no alarm if the node has found
  that sensor warm in a round after that one, even before a restart. If the node finds the sensor
  warm at the end of the round in which the reading came, the alarm is lifted before it's printed.
- An alarm shows the low reading of the latest round, and not the lowest or the last to arrive.

Short tables, with `--brief`:
- A stretch of quiet sensors keeps one line, even if its own readings differ by more than the
  tolerance.
