# Sensors judge their neighbors

Simulates a ring of thermometers in a molten-salt tank. In each round, every node compares its
reading with those of the two nearest sensors on each side, and gossips its verdicts. Each node then
considers every explanation with at most two faulty instruments, which may lie, and lists each
sensor as:

- **faulty,** if every explanation that fits includes it
- **cleared,** if its reading is backed by a sound neighbor, even supposing that it's faulty
- **undecided,** otherwise

If no explanation fits, the node reports an unexplained disagreement. It always shows all the
readings that have reached it, because **a real cold spot at only one or two sensors looks just like
a fault.** NOTES.md has the exact rules.

## Running it
Build it with `stet build`. Give it a tolerance, and a list of readings for each round, for a ring
of three sensors or more. Nodes that conclude the same share a table.

    $ tmp/main --tolerance 3 --loss 30 --down 6:5-20 565,566,400,565,564,565,566
    Round 1, nodes 1-7: explained by a fault in 3
    sensor  reading  standing  in dispute with
         1   565.00  cleared   3
         2   566.00  cleared   3
         3   400.00  faulty    1, 2, 4, 5
         4   565.00  cleared   3
         5   564.00  cleared   3
         6   565.00  cleared
         7   566.00  cleared

Two liars try to frame sensor 4, which leaves all three undecided:

    tmp/main -t 3 --accuse 3:4 --accuse 5:4 565,565,565,565,565,565,565

A healthy round, and then a cold patch that no two faults explain, on a slow network:

    tmp/main -t 3 --delay 8 565,565,565,565,565,565,565 565,565,400,400,400,565,565

| Option | Meaning |
|-|-|
| `-t`, `--tolerance DEGREES` | How far apart two readings may be, and still agree. Required |
| `--ticks N` | How long a round lasts, 40 by default. In a tick, each node sends all that it knows to its neighbors |
| `--loss PERCENT`, `--delay TICKS` | The share of messages that's lost, and the longest that one takes |
| `--down 4:10-20` | Node 4 has no power for ticks 10 to 20, and then restarts. Also `4:10`, `4:10-` and `4`. Ticks count from 1 through the whole run, so round 2 begins at tick 41 by default |
| `--accuse 3:4`, `--vouch 3:4` | Sensor 3 always says that it disagrees, or agrees, with sensor 4. `3` alone means all its neighbors. Given both, it picks one for each message |
| `--seed N` | Picks the random events. The same command always prints the same |

It exits with 0 whatever the diagnosis, with 2 for a wrong argument, and with 3 if output was lost.
Neighbors take a tick to swap readings, and their verdicts then travel two sensors a tick at best.
So a ring of over 157, or a bad network, needs more `--ticks`.
A round with 100 sensors takes under a second, and one with 300 about ten.

## The code
Each node's rules are in src/node.stet, which uses `ring`, `evidence`, `explanations` and
`diagnosis`. `network`, `lies` and `simulation` play the world around it, and `main`, `arguments`
and `report` are the command.

## What's proved, and what's tested
Proved, for rings of any size and any set of reports:
- A node considers exactly the explanations of at most two faults that cover every disagreement
  that it has heard of. It calls a sensor faulty exactly when there are some and all include it,
  and the result is unexplained exactly when there are none.
- It clears a sensor exactly when NOTES.md's rule says so, and so never one whose reading is missing.
- A node's verdicts are all from one round. Merging evidence ignores an earlier round's, and keeps
  only a later round's.
- A node that restarts with its saved measurement has that reading, and won't measure that round again.
- Suppose that at most two instruments are faulty, sound neighbors read within the tolerance, and
  nobody forges a reading or a sound sensor's verdict. Then whatever the faulty ones say, no sound
  sensor is called faulty, nothing is unexplained, and a cleared sensor is sound or reads within the
  tolerance of a sound neighbor. This is proved for each step of a node, and for its diagnosis
  (src/safety.stet). That the simulation joins those steps up properly is only tested.

Only tested:
- Once reports get through, every node of a ring of five or more finds the one or two sensors that
  are plainly off, and clears the rest.
- Which sensors are neighbors, the simulated network, outages and lies.
- The command line, and all that's printed, including the readings and the smallest explanations.
