# Sensors judge their neighbors

Simulates a ring of thermometers in a molten-salt tank. In each round, every node compares its
reading with those of the two nearest sensors on each side, and gossips its verdicts. Each node then
considers every explanation with at most two faulty instruments, which may lie, and lists each
sensor as:

- **faulty,** if every explanation that fits includes it
- **cleared,** if its reading is backed by a sound neighbor, even supposing that it's faulty
- **undecided,** otherwise

If no explanation fits, the node reports an unexplained disagreement. Whatever it concludes, it shows
all the readings that have reached it, because **a real cold spot looks just like a fault if only one
or two sensors report it,** even a wide one whose other sensors are down or stuck. With `--brief`,
the routine readings are shown only as a range. With `--cold`, each node also raises an alarm for
any low reading, whatever that sensor's standing. NOTES.md has the exact rules.

## Running it
Build it with `stet build`. Give it a tolerance, and a list of readings for each round, for a ring
of three sensors or more. Nodes that conclude the same share a table.

    $ tmp/main --tolerance 3 --loss 30 --down 6:5-20 565,566,400,565,564,565,566
    Round 1, nodes 1-7: explained by a fault in 3
    sensor  reading  standing  in dispute with
         1   565.00  cleared   3
         2   566.00  cleared   3
         3   400.00  faulty    1, 2, 4, 5
         4   565.00  cleared   3
         5   564.00  cleared   3
         6   565.00  cleared
         7   566.00  cleared

Two liars try to frame sensor 4, which leaves all three undecided:

    tmp/main -t 3 --accuse 3:4 --accuse 5:4 565,565,565,565,565,565,565

A healthy round, and then a cold patch that no two faults explain, on a slow network:

    tmp/main -t 3 --delay 8 565,565,565,565,565,565,565 565,565,400,400,400,565,565

| Option | Meaning |
|-|-|
| `-t`, `--tolerance DEGREES` | How far apart two readings may be, and still agree. Required |
| `--cold DEGREES` | Raise an alarm for a reading below this. See below |
| `--brief` | Show just the range of the sensors that are cleared and in no dispute. See below |
| `--ticks N` | How long a round lasts. By default it's 40, or half the number of sensors rounded up, whichever is more. In a tick, each node sends all that it knows to its neighbors |
| `--loss PERCENT`, `--delay TICKS` | The share of messages that's lost, and the longest that one takes |
| `--down 4:10-20` | Node 4 has no power for ticks 10 to 20, and then restarts. Also `4:10`, `4:10-` and `4`. Ticks count from 1 through the whole run, so with rounds of 40, round 2 begins at tick 41 |
| `--accuse 3:4`, `--vouch 3:4` | Sensor 3 always says that it disagrees, or agrees, with sensor 4. `3` alone means all its neighbors. Given both, it picks one for each message |
| `--seed N` | Picks the random events. The same command always prints the same |

`--down`, `--accuse` and `--vouch` can be repeated. Any other option that takes a value is refused if
it's given twice, even with the same value.

It exits with 2 for a wrong argument, and with 3 if the diagnosis couldn't be written. Otherwise,
without `--cold`, it exits with 0 whatever the diagnosis.

Neighbors take a tick to swap readings, and their verdicts then travel two sensors a tick at best.
Two dead nodes side by side make reports go the long way round, which takes up to twice as long. The
default round allows for that, so 80 sensors get 40 ticks, and 81 get 41. A bad network, or more dead
nodes, may still need more `--ticks`.

A round with 100 sensors takes under a second, one with 300 up to 15 seconds, and one with 500 up to
about 100. `--cold` can make that about twice as long.

## Short tables
With `--brief`, a table keeps the row of each sensor that's faulty, undecided or in a dispute. The
rest share one line, with the lowest and the highest of their readings.

    $ tmp/main -t 3 --brief 565,565,565,565,565,565,565 565,566,400,565,564,565,566.25
    Round 1, nodes 1-7: no disagreement heard of
    quiet: 1-7 (565.00)

    Round 2, nodes 1-7: explained by a fault in 3
    sensor  reading  standing  in dispute with
         1   565.00  cleared   3
         2   566.00  cleared   3
         3   400.00  faulty    1, 2, 4, 5
         4   565.00  cleared   3
         5   564.00  cleared   3
    quiet: 6, 7 (565.00 to 566.25)

If those two differ by more than the tolerance, each stretch of consecutive numbers gets a line of
its own. A stretch may be one sensor, and doesn't run on from the last sensor to sensor 1.

    quiet: 3-5 (400.00)
    quiet: 10-12 (565.00)

- **An unexplained disagreement keeps its whole table,** since the middle of a wide cold spot is in
  no dispute.
- **Quiet doesn't mean warm.** A low reading is quiet if its sensor is cleared and in no dispute.
  With `--cold`, its alarm comes below the quiet lines.

## Cold salt
With `--cold DEGREES`, a reading below that is **low**. A node raises an alarm as soon as it takes or
hears one, even late. It holds the alarm, through restarts too, until it finds that sensor **warm**
at the end of a later round: cleared in its table, with a reading that isn't low.

    $ tmp/main -t 3 --cold 290 --down 5 300,300,250,300,300
    Round 1, nodes 1-4: explained by a fault in 3
    sensor  reading  standing   in dispute with
         1   300.00  cleared    3
         2   300.00  cleared    3
         3   250.00  faulty     1, 2, 4
         4   300.00  cleared    3
         5  missing  undecided
    ALARM at 3: cold or faulty (250.00 in round 1)
    unwatched: 5

    Round 1, node 5: down

    Salt: ALARM in round 1

Here "the table" means the whole one, with any rows that `--brief` leaves out.

| Below a table | Meaning |
|-|-|
| `ALARM at 3: cold` | The table shows a low reading, and the sensor is cleared or the round is unexplained |
| `ALARM at 3: cold or faulty` | The table shows a low reading, and the sensor is faulty or undecided |
| `ALARM at 3: not lifted` | The low reading is from an earlier round, or a restart wiped it from the table |
| `unwatched: 5` | These sensors are neither warm nor under an alarm |
| `all warm` | There's no alarm, and nothing is unwatched |

An alarm can be lifted or replaced before any node prints it, as when the power fails at a round's
end. So after the last round, each low reading that a node took, and that no alarm line showed with
its sensor and round, gets a line of its own, in order of round and then of sensor:

    ALARM at 1: never shown (250.00 in round 1)

The run then ends with the first of these lines that applies:

| Line | When | Exit code |
|-|-|-|
| `Salt: ALARM in rounds 1-3` | An alarm was printed in those rounds, or a reading from them was `never shown` | 4 |
| `Salt: not fully watched in round 2` | In those rounds, some sensor was found warm by no node, or some node printed an unexplained disagreement | 5 |
| `Salt: warm throughout` | Otherwise | 0 |

The alarms have three limits:
- **A sensor that's stuck at a normal reading can pass for warm,** and so can lift its own alarm.
  Exit code 0 says that no reading was low, and not that no salt was cold.
- **A node that never heard a low reading has no alarm for it,** since nodes don't pass alarms on.
- **A node that's down at a round's first tick takes no reading,** so cold salt there raises no alarm.
  That round isn't fully watched.

## The code
Each node's rules are in src/node.stet, which uses `ring`, `evidence`, `explanations`, `diagnosis`
and `watch`. `network`, `lies` and `simulation` play the world around it, and `main`, `arguments`,
`report` and `summary` are the command. `safety` and `detection` hold proofs, and never run.

## What's proved, and what's tested
The proofs hold for rings of any size. They're about what a call returns, and don't rule out a crash.

Proved of a diagnosis, for any set of reports:
- A node considers exactly the explanations of at most two faults that cover every disagreement
  that it has heard of. It calls a sensor faulty exactly when there are some and all include it,
  and the result is unexplained exactly when there are none.
- It clears a sensor exactly when NOTES.md's rule says so, and so never one whose reading is missing.
- The explanations chosen for the headline are exactly those that fit, and wouldn't with a sensor
  fewer. Every other that fits contains one of them.
- A sensor's disputes are exactly those in the reports.

Proved of a node:
- Its neighbors are exactly the sensors one or two steps away, around the join too.
- Its verdicts are all from one round. It ignores an earlier round's, and starts afresh on a later
  round's. Within a round, and until it restarts, it keeps every verdict that it hears, and a reading
  for every sensor that it hears one for.
- As soon as it has its own reading and a neighbor's, it has the right verdict on that neighbor.
- If it restarts with its saved measurement, it has that reading, and won't measure that round again.

Proved of a whole simulated run, whatever is lost, late or restarted:
- Each message is sent to a neighbor by a node that's up, and has the round, the readings and the
  verdicts as that node has them. A liar bends only those of its own verdicts that it was told to.
- At a round's end, a node that was up at its first tick has saved that round's reading. Any reading
  that a node has for this round is the one that was given for that sensor.
- Suppose that at most two instruments are faulty, liars included, and that sound neighbors read
  within the tolerance, which they don't at a real cold spot. Then no node calls a sound sensor
  faulty, or finds a round unexplained. A cleared sensor is sound, or reads within the tolerance of a
  sound neighbor.
- The diagnosis that's worked out for a round's table uses only that round's readings and verdicts.

Proved on the same suppositions, in a ring of five or more, **once the reports have reached a node**
(each sensor's reading, and its sound neighbors' verdicts on it):
- It calls a faulty sensor faulty if that reads outside the tolerance of all its sound neighbors,
  whatever the faulty ones say. If every faulty sensor is like that, it clears all the rest.

Proved with `--cold`, however many instruments are faulty, and whatever is lost, late or restarted:
- A node notes every low reading that it takes or receives, of any round, and keeps the latest
  round's for each sensor. That a late message does reach the node is only tested.
- A node has an alarm on a sensor exactly when it has noted a low reading of it, and hasn't found it
  warm in a later round.
- A node finds a sensor warm exactly when the node is up at the round's end, and its diagnosis of
  that round clears the sensor, with a reading that isn't low.
- An alarm that a node has at one round's end is still there at the next, unless it finds that
  sensor warm then. Printing the alarms is only tested.
- If the rounds are played, and a low reading's node had power at that round's first tick, the exit
  code is 4.
- The summary keeps every low reading that a node saved in a round. It lists each as never shown,
  unless a node that was up at some round's end had an alarm with that reading, sensor and round.
  That it lists no others, their order, and printing them are only tested.
- If the rounds are played and give exit code 0, no reading in any of them was low, and in each
  round some explanation fitted for every node that had a table.

Proved with `--brief`:
- The rule for the quiet lines picks exactly the sensors that are cleared and in no dispute.
- A quiet line never stands for a missing reading, a sensor that's called faulty, or any sensor of an
  unexplained round.

Only tested:
- That the reports do get through, and how soon, as within the default round past two dead nodes. A
  network that delivered nothing would meet every claim above. A node that's down at a round's first
  tick has no reading or true verdicts to report.
- The rates of loss and delay, which ticks an outage covers, that a node that's down hears nothing
  and forgets the gossip, and that a liar does tell its lies.
- That `--cold` changes no table, that an alarm shows a reading which was really given, and that a
  healthy run does end with 0.
- That no row is left out without `--brief`, and that with it, every faulty, undecided or disputed
  sensor's row is printed.
- That `--brief` shows each sensor once, gives the right stretches and ranges, and changes no
  headline, line from `--cold` or exit code, nor which nodes share a table. On drawn runs, its output
  is compared with the full output as a plain model cuts it down (src/shortened.tests).
- The command line, the other exit codes, the alarm lines and the last line, and that what's printed
  for a node is its own diagnosis, with its readings even when nothing fits. On drawn runs, the
  output is read back and compared with a plain model of the rules (src/model.tests). On a perfect
  network, that model plays the whole run by itself.

Checked at run time: a round has one reading for each node, and no sensor judges itself.
