# Notes

## Open questions
None.

## Rules that must always hold
Rules 2, 3 and 7 suppose that sound neighbors read within the tolerance of each other. That isn't so
at a real cold spot, which is what the alarms are for.

1. A sensor is called faulty only if every explanation that fits includes it.
2. While at most two instruments are faulty, a sound sensor is never called faulty, whatever those
   two say and whichever reports go missing.
3. While at most two instruments are faulty, a cleared sensor is sound, or reads within the
   tolerance of a sound one. Silence never clears a sensor.
4. When no explanation fits, nobody is blamed or cleared, and I'm shown the readings.
5. Verdicts from different measuring rounds are never combined, however late a message comes.
6. A restart never makes a node give two readings for one round.
7. Once the reports get through, every node names the one or two sensors that are plainly off, and
   clears the rest, in any ring of five or more whose nodes all measured.
8. With `--cold`, once a node has had a low reading, it shows that alarm at every round's end at
   which it's up, until it finds that sensor warm in a later round. No silence, lie or restart hides
   it otherwise.
9. With `--cold`, exit code 0 means that no reading in any round was low, and that no node printed an
   unexplained disagreement.
10. `--cold` changes no node's headline, readings, standings or disputes, for the same seed.
11. `--brief` changes no headline, no line from `--cold` and no exit code, for the same seed, and the
    same nodes share a table. Without it, no row is left out.
12. With `--brief`, every sensor appears once under each headline that has a table without it: in
    its row, or in one quiet line.
13. With `--cold`, every low reading that a node took is printed in an alarm line, and the run exits
    with 4, unless output is lost.

## Other rules
The diagnosis:
- An explanation fits if every reported disagreement involves one of its sensors. Nothing is assumed
  of a faulty instrument: it may read right and lie, or be off by just enough to upset one neighbor.
- A sensor is cleared if every explanation that includes it leaves out a neighbor who vouches for
  it, and leaves out nobody who is in dispute with it. Its reading also has to be known, and
  somebody who isn't called faulty has to vouch for it.
- The tolerance has to allow for the salt's slope over two steps, or sound sensors may be blamed.
- A difference of exactly the tolerance still agrees.
- A sensor is plainly off if it reads outside the tolerance of all its sound neighbors. It's found
  even if the other faulty one reads well, but a sensor which that one accuses may stay undecided.
- If a sensor gives both outcomes for one test, both count: it's in dispute, and it's a witness.
- A node shows only the readings that have reached it, and marks the rest as missing, even when no
  explanation fits.

Faults and outages:
- A fault reaches an instrument's reading and its own verdicts. It shows one reading in a round, and
  its radio doesn't forge other sensors' reports or round numbers.
- A node never measures late. One that's down at a round's first tick has no reading for that round,
  even if it's back a tick later.
- A liar bends only what it sends. Its own node still knows its true verdicts, so that node's table
  may differ from the others'.
- A node that's down sends nothing, and a message that reaches it is lost. One that's down at a
  round's last tick gives no diagnosis of that round.
- An outage that begins after the run's last tick is accepted, and does nothing.
- A small ring has up to about 150 sensors. Larger ones are accepted, but are slow.

Alarms, with `--cold`:
- A reading below the limit is low, and one equal to it isn't.
- A node finds a sensor warm at a round's end if its table has that sensor cleared, with a reading
  that isn't low. One that's down, or missed the round, finds nobody warm.
- A node raises an alarm as soon as it takes or hears a low reading, whatever that sensor's
  standing, and lifts it only when it finds that sensor warm. It doesn't pass its alarms on.
- A late reading from an earlier round raises one too, unless the node has found that sensor warm in
  a round after that one. It never enters a table. If the node finds the sensor warm at the end of
  the round in which the late reading came, that alarm is lifted before the node prints it.
- A node's low readings, and the rounds in which it found each sensor warm, survive its restarts.
- An alarm shows the low reading of the latest round, and not the lowest or the last to arrive.
- A low reading counts as shown once any node prints it with its sensor and round, even in a later
  round. A row of a table doesn't count, and nor does the same number from another round.
- One node that finds a sensor warm is enough for it to be watched, though others list it as
  unwatched. But one node's unexplained disagreement makes the round not fully watched.

Short tables, with `--brief`:
- A row is left out only if its sensor is cleared and in no dispute. An unexplained round clears
  nobody, so it keeps every row.
- A low reading doesn't keep a row. It counts in its quiet line's range, and `--cold` gives its alarm.
- A stretch of quiet sensors keeps one line, even if its own readings differ by more than the
  tolerance.
- Where these rules speak of a node's table, they mean the whole one, before it's shortened.
