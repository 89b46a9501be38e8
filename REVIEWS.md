# Reviews

## 2027-01-07, after `--brief`
**No bug found.**

### What was tried
- About 47,000 drawn runs of the built program, with 3 to 14 sensors, up to four faults, liars,
  restarts, short rounds, and readings at the edge of the tolerance and of `--cold`. Half had a
  perfect network, and matched a separate model of the rules. The rest had loss, delay and two-faced
  liars. In all, the output kept rules 2, 3 and 8 to 12 of NOTES.md, and each table had only its own
  round's readings.
- Odd arguments: negative and huge readings, a tolerance of 0, stray spaces and commas, sensors and
  ticks out of range, every node down, total loss, and closed output. None panicked or was misread.
- README.md's examples and times. A day of 1440 rounds on 12 sensors takes about 2 seconds.

### Gaps for the owner to decide
Each follows from the spec or a ticket, but could hurt an operator. Add `-t 3` to each command.

1. **`--brief` can fold most of a wide cold spot into the quiet line.** It happens when dead nodes
   hide one edge of the spot, so that two faults explain the other edge.
   `--brief --down 1 --down 2 565,565,400,400,400,400,400,565,565,565,565,565` prints
   `quiet: 3-5, 10-12 (400.00 to 565.00)`, and exits with 0. Only `--cold` says that 3 to 5 are the
   cold ones. Should rows stay when the quiet readings are this far apart?
2. **A run can end `Salt: warm throughout` while most nodes report an unexplained disagreement.**
   One node that finds a sensor warm is enough, even if it has heard less than the others. With
   `--cold 290 --ticks 4 --loss 50 --seed 3 565,565,400,400,400,565,565`, nodes 3 to 7 find the round
   unexplained, no node prints `all warm`, and the exit code is 0. No reading is low, so rule 9
   holds. Should an unexplained round give 5?
3. **An alarm can be lifted before it's ever printed.** With
   `--cold 290 --down 1:40 --down 2:40 --down 3:40 250,250,250 300,300,300`, every node hears three
   low readings, and then loses power for round 1's last tick. Round 2 says `all warm`, 250 appears
   nowhere, and the exit code is 5. Should each alarm be printed at least once?
4. **A cold reading may reach no table.** With `--cold 290 --down 3:1 300,300,250,300,300`, one tick
   without power leaves sensor 3 `missing` for the round. The exit code is 5, or 0 without `--cold`.
   The owner has accepted this.
5. **A stuck sensor passes for warm, and gets its sound neighbors blamed.** In
   `--cold 290 300,300,250,300,250,300,300`, suppose that sensor 4 is stuck in a cold spot. It's
   cleared, and 3 and 5 are called faulty, though both get alarms. A sensor that reads 250 and then
   sticks at 300 lifts its own alarm. The owner has accepted this.
6. **A long run on a large ring is slow.** Ten healthy rounds on 150 sensors took 8.5 seconds, so a
   day of 1440 would take about 20 minutes. One round on 500, with `--ticks 130`, took 70 seconds.
7. **`--brief` leaves an unexplained round whole.** That's the open question in NOTES.md. This review
   agrees with it, since SPEC.md wants all readings shown then.
