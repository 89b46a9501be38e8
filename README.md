# Sensors judge their neighbors

A solar plant stores heat in molten salt, and a bad thermometer can hide a dangerous cold spot. This
program simulates a ring of thermometers in such a tank, which check each other over an unreliable
network. You give it their readings, and it tells you whether any was too cold, and which
instruments must be faulty.

## Watching a tank
Build the program with `stet build`, which writes tmp/main. Give it a tolerance with `-t`, a limit
for cold salt with `--cold`, and a list of readings for each round of measuring. A list has one
reading for each sensor, in order around a ring of three or more.

Here five sensors may differ by 3 degrees, and a reading below 290 is **low**. Sensor 3 drops to 250
in the second round.

    $ tmp/main -t 3 --cold 290 300,301,300,299,300 300,301,250,299,300
    Round 1, nodes 1-5: no disagreement heard of
    sensor  reading  standing  in dispute with
         1   300.00  cleared
         2   301.00  cleared
         3   300.00  cleared
         4   299.00  cleared
         5   300.00  cleared
    all warm

    Round 2, nodes 1-5: explained by a fault in 3
    sensor  reading  standing  in dispute with
         1   300.00  cleared   3
         2   301.00  cleared   3
         3   250.00  faulty    1, 2, 4, 5
         4   299.00  cleared   3
         5   300.00  cleared   3
    ALARM at 3: cold or faulty (250.00 in round 2)

    Salt: ALARM in round 2
    $ echo $?
    4

Sensor 3 is called faulty, but it may be the only one in a cold spot, so it raises an alarm anyway.
The last line and the exit code say what to do. If both 4 and 5 apply, the code is 4.

| Exit code | Last line | What it means |
|-|-|-|
| 0 | `Salt: warm throughout` | No reading was low, and every round was fully watched. |
| 4 | `Salt: ALARM in rounds 1-3` | Check the salt at the sensors that the alarms name. An alarm was printed in those rounds, or a low reading from them was `never shown` until the end. |
| 5 | `Salt: not fully watched in round 2` | Don't take the tank for warm. In those rounds, some sensor was found warm by no node, or some node printed an unexplained disagreement. |
| 2 | | An argument is wrong, and nothing was run. |
| 3 | | The output couldn't all be written, so don't rely on it. |

Without `--cold` there are no alarms and no such last line, and the program exits with 0 whatever
the diagnosis. Read "Limits" below before you rely on a 0.

## Reading a table
Each sensor belongs to a node. In each round, every node compares its reading with those of the two
nearest sensors on each side, and gossips its verdicts. It then considers every explanation with at
most two faulty instruments, which may lie, and gives each sensor a standing:

- A sensor is **faulty** if every explanation that fits includes it.
- It's **cleared** if a sound neighbor backs its reading, even supposing that it's faulty.
- Otherwise it's **undecided**.

If no explanation fits, the node reports an unexplained disagreement, and blames and clears nobody.
Whatever it concludes, it shows the readings that have reached it. Nodes that conclude the same
share a table. NOTES.md has the exact rules.

## Options
| Option | Meaning |
|-|-|
| `-t`, `--tolerance DEGREES` | How far apart two readings may be, and still agree. Required |
| `--cold DEGREES` | Raise an alarm for a reading below this. See "Cold salt" |
| `--brief` | Show just the range of the sensors that are cleared and in no dispute. See "Short tables" |
| `--ticks N` | How long a round lasts. By default it's 40, or half the number of sensors rounded up, whichever is more. In a tick, each node sends all that it knows to its neighbors |
| `--loss PERCENT`, `--delay TICKS` | The share of messages that's lost, and the longest that one takes |
| `--down 4:10-20` | Node 4 has no power for ticks 10 to 20, and then restarts. Also `4:10`, `4:10-` and `4`. Ticks count from 1 through the whole run, so with rounds of 40, round 2 begins at tick 41 |
| `--accuse 3:4`, `--vouch 3:4` | Sensor 3 always says that it disagrees, or agrees, with sensor 4. `3` alone means all its neighbors. Given both, it picks one for each message |
| `--seed N` | Picks the random events. The same command always prints the same |

`--down`, `--accuse` and `--vouch` can be repeated. Any other option that takes a value is refused
if it's given twice, even with the same value.

Neighbors take a tick to swap readings, and their verdicts then travel two sensors a tick at best.
Two dead nodes side by side make reports go the long way round, which takes up to twice as long. The
default round allows for that, so 80 sensors get 40 ticks, and 81 get 41. A bad network, or more
dead nodes, may still need more `--ticks`.

In this run, two liars try to frame sensor 4, which leaves all three undecided:

    tmp/main -t 3 --accuse 3:4 --accuse 5:4 565,565,565,565,565,565,565

This one has a slow network. A healthy round is followed by a cold patch that no two faults explain:

    tmp/main -t 3 --delay 8 565,565,565,565,565,565,565 565,565,400,400,400,565,565

## Cold salt
With `--cold`, a node raises an alarm as soon as it takes or hears a low reading, even late. It
holds the alarm, through restarts too, until it finds that sensor **warm** at the end of a later
round: cleared in its table, with a reading that isn't low.

    $ tmp/main -t 3 --cold 290 --down 5 300,300,250,300,300
    Round 1, nodes 1-4: explained by a fault in 3
    sensor  reading  standing   in dispute with
         1   300.00  cleared    3
         2   300.00  cleared    3
         3   250.00  faulty     1, 2, 4
         4   300.00  cleared    3
         5  missing  undecided
    ALARM at 3: cold or faulty (250.00 in round 1)
    unwatched: 5

    Round 1, node 5: down

    Salt: ALARM in round 1

These lines can come below a table. Here "the table" means the whole one, with any rows that
`--brief` leaves out.

| Below a table | Meaning |
|-|-|
| `ALARM at 3: cold` | The table shows a low reading, and the sensor is cleared or the round is unexplained |
| `ALARM at 3: cold or faulty` | The table shows a low reading, and the sensor is faulty or undecided |
| `ALARM at 3: not lifted` | The low reading is from an earlier round, or a restart wiped it from the table |
| `unwatched: 5` | These sensors are neither warm nor under an alarm |
| `all warm` | There's no alarm, and nothing is unwatched |

An alarm can be lifted or replaced before any node prints it, as when the power fails at a round's
end. So after the last round, each low reading that a node took, and that no alarm line showed with
its sensor and round, gets a line of its own, in order of round and then of sensor:

    ALARM at 1: never shown (250.00 in round 1)

## Short tables
With `--brief`, a table keeps the row of each sensor that's faulty, undecided or in a dispute. The
rest share one line, with the lowest and the highest of their readings.

    $ tmp/main -t 3 --brief 565,565,565,565,565,565,565 565,566,400,565,564,565,566.25
    Round 1, nodes 1-7: no disagreement heard of
    quiet: 1-7 (565.00)

    Round 2, nodes 1-7: explained by a fault in 3
    sensor  reading  standing  in dispute with
         1   565.00  cleared   3
         2   566.00  cleared   3
         3   400.00  faulty    1, 2, 4, 5
         4   565.00  cleared   3
         5   564.00  cleared   3
    quiet: 6, 7 (565.00 to 566.25)

If those two differ by more than the tolerance, each stretch of consecutive numbers gets a line of
its own. A stretch may be one sensor, and doesn't run on from the last sensor to sensor 1.

    quiet: 3-5 (400.00)
    quiet: 10-12 (565.00)

An unexplained disagreement keeps its whole table, since the middle of a wide cold spot is in no
dispute. Quiet doesn't mean warm: a low reading is quiet if its sensor is cleared and in no dispute.
With `--cold`, its alarm comes below the quiet lines.

## Limits
A diagnosis can blame the wrong sensors, so a low reading raises an alarm whatever its standing.
- A real cold spot looks just like a fault if only one or two sensors report it, even a wide one
  whose other sensors are down or stuck.
- When most of the ring is cold, the warm sensors get the blame. With `400,400,400,400,400,565,565`,
  sensors 6 and 7 are called faulty, and the rest are cleared.
- The tolerance has to cover the salt's slope over two steps, or sound sensors may be called faulty.

The alarms can miss cold salt.
- A sensor that's stuck at a normal reading can pass for warm, and so can lift its own alarm. Exit
  code 0 says that no reading was low, and not that no salt was cold.
- A node that never heard a low reading has no alarm for it, since nodes don't pass alarms on.
- A node that's down at a round's first tick takes no reading, even if it's back a tick later. So
  cold salt there raises no alarm, though that round isn't fully watched.
- Rounds are given only as arguments, and alarms aren't held from one run to the next. So a record
  that's too long for one command line loses its alarms wherever you split it.

A large run takes time and memory.
- The program is meant for rings of up to about 150 sensors, on which a round takes under a second.
  A round on 300 takes about 8 seconds, and one on 500 about a minute, with or without `--cold`.
- Thousands of outages make a run slow. On 12 sensors, 10,000 rounds take about 8 seconds, but about
  20 with a thousand outages.
- Very long delays take much memory. One round on 150 sensors with `--ticks 2000 --delay 500` takes
  about 3 GB.

## What's proved, and what's only tested
These rules are proved for rings of any size, whatever is lost, late or restarted. The proofs are
about what the program works out, and not the text that it prints. They don't rule out a crash.

- With `--cold`, a run that's played and printed to its end exits with 4 if any node took a low
  reading. If it exits with 0, no reading was low, and no node found a round unexplained.
- An alarm that a node has at one round's end is still there at the next, unless the node is up then
  and its diagnosis clears that sensor, with a reading that isn't low.
- A node calls a sensor faulty exactly when some explanation fits and all that do include it. It
  finds a round unexplained exactly when none fits, and it clears a sensor exactly by the rule in
  NOTES.md.
- A round's diagnosis uses only that round's verdicts and the readings that were given for it.
- Suppose that at most two instruments are faulty, liars included, and that sound neighbors read
  within the tolerance, which they don't at a real cold spot. Then no node calls a sound sensor
  faulty, and a cleared sensor is sound, or reads within the tolerance of a sound neighbor.
- Suppose too that the ring has five sensors or more, and that a node has every reading and every
  sound sensor's verdicts. Then it calls a faulty sensor faulty if that reads outside the tolerance
  of all its sound neighbors. If every faulty sensor is like that, it clears the rest.
- With `--brief`, a quiet line never stands for a missing reading, a sensor that's called faulty, or
  any sensor of an unexplained round.

The following is only tested, with given cases and with random runs that are compared with plain
models.

- It's only tested that reports do get through, and how soon, and that a healthy run ends with 0. A
  network that delivered nothing would meet every rule above.
- The simulated faults are only tested: the rates of loss and delay, which ticks an outage covers,
  that a node that's down hears nothing and forgets the gossip, and that a liar tells its lies.
- Reading the arguments and the other exit codes are only tested. So is all of the printed text,
  including that every low reading which a node took is in an alarm line.
- It's only tested that `--cold` changes no table, and that `--brief` shows each sensor once and
  changes nothing but the tables.

`stet prove` checks the proofs, which also cover smaller rules that aren't listed here, and
`stet test --scripts` runs the tests.

## The code
Each node's rules are in src/node.stet, which uses `ring`, `evidence`, `explanations`, `diagnosis`
and `watch`. The modules `network`, `lies` and `simulation` play the world around it. A round ends
with a `conclusion` for each node, which `report` prints and `summary` turns into the exit code. The
command itself is in `main` and `arguments`. The files `guarantees`, `safety` and `detection` hold
rules and proofs, and never run.

A module's tests are beside it, and those of the whole command are in src/main.tests and
src/command/. The plain models in src/model.tests and src/shortened.tests repeat the rules on
purpose, as the spec functions do, so keep them apart from the code that they check.
