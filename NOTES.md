# Notes

## Open questions
SPEC.md is a short brief. These are the places where it's silent and the answer matters.

1. **A real cold spot can be taken for a faulty sensor.** If the salt is cold at only one or two
   sensors, their verdicts look just like those of broken instruments, and the spec's rule calls
   them faulty. The same goes for a wider spot whose other sensors are down, or stuck at a normal
   reading: in `565,565,400,565,400,565,565`, sensors 3 and 5 are called faulty, and a stuck sensor
   4 is cleared. So the readings are always shown, and not only when no explanation fits. Should a
   faulty sensor that reads low also raise an alarm?
2. **When does an explanation fit?** Here it fits if every reported disagreement involves one of its
   sensors. Nothing is assumed of a faulty instrument: it may read right and lie, or be off by just
   enough to upset one neighbor. Assuming that it always fails a sound neighbor's test would decide
   more cases, but a liar with a good reading could then get a sound sensor called faulty.
3. **What does "cleared" mean?** A fault that doesn't show can never be ruled out, so "in no
   explanation" would clear nobody in a healthy ring. A sensor is cleared if every explanation that
   includes it leaves out a neighbor who vouches for it, and leaves out nobody who is in dispute
   with it. Its reading also has to be known, and somebody who isn't called faulty has to vouch for
   it.
4. **Who is a neighbor?** The two nearest sensors on each side. With one on each side, a bad sensor
   could never be told from two bad neighbors, and two dead nodes would cut the ring. So the
   tolerance has to allow for the salt's slope over two steps, or sound sensors may be blamed.
5. **How far does a fault reach?** To an instrument's reading and its own verdicts. It shows one
   reading in a round, and its radio doesn't forge other sensors' reports or round numbers.
6. **Does "all readings shown" include those that haven't reached the node?** Here a node shows only
   those that have, and marks the rest as missing. If a sensor measures, loses its first messages
   and then loses power, no table has its reading, though it may be the coldest. Should an
   unexplained result also print the readings that the command was given?
7. **May a node measure late?** One that's down at a round's first tick has no reading for that
   round, even if it's back a tick later. So a blip then can hide a cold reading for the round, and
   if it hits every node, the round has no diagnosis. It could measure when it restarts, but the
   salt may have changed since its neighbors measured, and then sound sensors would disagree.
8. **How large is a small ring?** Here it's taken to be up to 150 or so. Larger ones are accepted,
   but doubling the ring makes a healthy round 10 to 16 times slower. README.md has the times.

## Rules that must always hold
Rules 2, 3 and 7 suppose that sound neighbors read within the tolerance of each other. That isn't so
at a real cold spot (question 1).

1. A sensor is called faulty only if every explanation that fits includes it.
2. While at most two instruments are faulty, a sound sensor is never called faulty, whatever those
   two say and whichever reports go missing.
3. While at most two instruments are faulty, a cleared sensor is sound, or reads within the
   tolerance of a sound one. Silence never clears a sensor.
4. When no explanation fits, nobody is blamed or cleared, and I'm shown the readings.
5. Verdicts from different measuring rounds are never combined, however late a message comes.
6. A restart never makes a node give two readings for one round.
7. Once the reports get through, every node names the one or two sensors that are plainly off, and
   clears the rest, in any ring of five or more whose nodes all measured.

## Other rules
- A difference of exactly the tolerance still agrees.
- A sensor is plainly off if it reads outside the tolerance of all its sound neighbors. It's found
  even if the other faulty one reads well, but a sensor which that one accuses may stay undecided.
- If a sensor gives both outcomes for one test, both count: it's in dispute, and it's a witness.
- A liar bends only what it sends. Its own node still knows its true verdicts, so that node's table
  may differ from the others'.
- A node that's down sends nothing, and a message that reaches it is lost. One that's down at a
  round's last tick gives no diagnosis of that round.
- An outage that begins after the run's last tick is accepted, and does nothing.
