# Reviews
Each review describes the program as it was then. Gaps 1, 2, 3, 10 and 12 have since been mended, and
so have the repeated options of gap 11. The owner has settled gap 7 as built, and left the rest as
they are.

## 2027-01-07, after `--brief`
**No bug found.**

### What was tried
- About 47,000 drawn runs of the built program, with 3 to 14 sensors, up to four faults, liars,
  restarts, short rounds, and readings at the edge of the tolerance and of `--cold`. Half had a
  perfect network, and matched a separate model of the rules. The rest had loss, delay and two-faced
  liars. In all, the output kept rules 2, 3 and 8 to 12 of NOTES.md, and each table had only its own
  round's readings.
- Odd arguments: negative and huge readings, a tolerance of 0, stray spaces and commas, sensors and
  ticks out of range, every node down, total loss, and closed output. None panicked or was misread.
- README.md's examples and times. A day of 1440 rounds on 12 sensors takes about 2 seconds.

### Gaps for the owner to decide
Each follows from the spec or a ticket, but could hurt an operator. Add `-t 3` to each command.

1. **`--brief` can fold most of a wide cold spot into the quiet line.** It happens when dead nodes
   hide one edge of the spot, so that two faults explain the other edge.
   `--brief --down 1 --down 2 565,565,400,400,400,400,400,565,565,565,565,565` prints
   `quiet: 3-5, 10-12 (400.00 to 565.00)`, and exits with 0. Only `--cold` says that 3 to 5 are the
   cold ones. Should rows stay when the quiet readings are this far apart?
2. **A run can end `Salt: warm throughout` while most nodes report an unexplained disagreement.**
   One node that finds a sensor warm is enough, even if it has heard less than the others. With
   `--cold 290 --ticks 4 --loss 50 --seed 3 565,565,400,400,400,565,565`, nodes 3 to 7 find the round
   unexplained, no node prints `all warm`, and the exit code is 0. No reading is low, so rule 9
   holds. Should an unexplained round give 5?
3. **An alarm can be lifted before it's ever printed.** With
   `--cold 290 --down 1:40 --down 2:40 --down 3:40 250,250,250 300,300,300`, every node hears three
   low readings, and then loses power for round 1's last tick. Round 2 says `all warm`, 250 appears
   nowhere, and the exit code is 5. Should each alarm be printed at least once?
4. **A cold reading may reach no table.** With `--cold 290 --down 3:1 300,300,250,300,300`, one tick
   without power leaves sensor 3 `missing` for the round. The exit code is 5, or 0 without `--cold`.
   The owner has accepted this.
5. **A stuck sensor passes for warm, and gets its sound neighbors blamed.** In
   `--cold 290 300,300,250,300,250,300,300`, suppose that sensor 4 is stuck in a cold spot. It's
   cleared, and 3 and 5 are called faulty, though both get alarms. A sensor that reads 250 and then
   sticks at 300 lifts its own alarm. The owner has accepted this.
6. **A long run on a large ring is slow.** Ten healthy rounds on 150 sensors took 8.5 seconds, so a
   day of 1440 would take about 20 minutes. One round on 500, with `--ticks 130`, took 70 seconds.
7. **`--brief` leaves an unexplained round whole.** That's the open question in NOTES.md. This review
   agrees with it, since SPEC.md wants all readings shown then.

## 2027-01-07, a second look
**No bug found.** This review looked where the one above didn't.

### What was tried
- The whole output on bad networks, where the first review checked only the rules. A scratch copy
  logged each message's loss or delay and each liar's choice, and a separate model replayed them. In
  about 22,500 drawn runs, the committed program's output and exit code matched the model's exactly.
  They had 3 to 30 sensors, up to 25 rounds, messages many rounds late, and restarts at rounds' edges.
  The share of messages lost was the one asked for.
- Other ways to write the arguments: `--cold=290`, repeated options, options between rounds,
  exponents, line ends, a byte order mark, bad UTF-8, and the largest delay, seed and readings. Each
  was read correctly or refused with 2.
- Runs stopped by a signal, a file that fills up in the last line, and a reader that stalls for over
  a minute. No output was lost with an exit code of 0, 4 or 5.
- Time and memory, with long delays, thousands of outages and 43,200 rounds.

### More gaps for the owner to decide
None breaks a rule. Add `-t 3` to each command.

8. **When most of the ring is cold, the warm sensors get the blame.**
   `400,400,400,400,400,565,565` prints `explained by faults in 6 and 7`, clears the five cold ones,
   and exits with 0. README.md warns only of the reverse, a cold spot that one or two sensors report.
   With `--cold`, any that are below the limit do get alarms.
9. **A gentle slope can get sound sensors called faulty.** In
   `565,565,563,561,563,565,565,565,563,561,563,565`, no sensor is more than 2 from the next, yet 4
   and 10 are faulty. The tolerance has to cover two steps. NOTES.md says so, but the help says only
   "two neighbors' readings".
10. **The default round is too short for a ring of 83 or more with two dead nodes side by side.**
    Take 100 sensors at 565, but sensor 3 at 400, with `--down 1 --down 2`. There are 36 different
    tables, and nodes 84 to 100 say `no disagreement heard of`, though they do show readings as
    missing. With `--ticks 60` there's one table. README.md mentions the long way round, but the
    output doesn't suggest more ticks. Should the default grow with the ring?
11. **A slip in the options can pass in silence.** The last `--cold` or `-t` wins, so
    `--cold 290 --cold 200 250,250,250` ends `Salt: warm throughout`. And `--down 3:41` does nothing
    in a run of one round. Should these be refused?
12. **The coldest reading may never be printed.** With
    `--cold 290 --down 1:40 --down 2:40 --down 3:40 100,100,100 289,289,289`, every node hears 100, but
    the alarms show only 289, and the last line names only round 2. An alarm shows its latest low
    reading, as the ticket asked.
13. **A long record doesn't fit on a command line, and there's no other input.** At a round a minute,
    Linux's usual limit takes a week of 12 sensors or a day of 150, but not a month or two days. If
    the record is split into several runs, alarms aren't held from one to the next.
14. **Thousands of outages, or very long delays, are costly.** A week of 10,080 rounds on 12 sensors
    took 10 seconds, 21 with 1,008 `--down` options, and 112 with one in every round. One round on
    150 sensors with `--ticks 2000 --delay 500` took 3 GB.
