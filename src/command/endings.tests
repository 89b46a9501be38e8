// How a run with --cold ends: the readings that were never shown, the last line and the exit code.
import server/scenarios
import ../main { expect_output, output_of }

test "a tank that's cold throughout raises the alarm" with scenarios {
  expect output_of("-t 3 --cold 290 240,240,240,240,240", exit_code: 4)
    .ends_with("\n\nSalt: ALARM in round 1\n")
}

test "the limit may be negative, or have decimals" with scenarios {
  expect output_of("-t 3 --cold -5.5 -5.5,-5,-4", exit_code: 0)
    .ends_with("\n\nSalt: warm throughout\n")
  expect output_of("-t 3 --cold -5.5 -5.51,-5,-4", exit_code: 4)
    .ends_with("\n\nSalt: ALARM in round 1\n")
}

test "an alarm that only a dead node has is printed at the end" with scenarios {
  expect output_of("-t 3 --cold 290 --loss 100 --down 2:2- 300,250,300", exit_code: 4)
    .ends_with("\n\nALARM at 2: never shown (250.00 in round 1)\nSalt: ALARM in round 1\n")
}

test "a low reading that no node lives to print is shown at the end" with scenarios {
  expect_output(
    "-t 3 --cold 290 --down 1:40 --down 2:40 --down 3:40 250,250,250 300,300,300",
    exit_code: 4,
    expected: """
      Round 1, nodes 1-3: down

      Round 2, nodes 1-3: no disagreement heard of
      sensor  reading  standing  in dispute with
           1   300.00  cleared
           2   300.00  cleared
           3   300.00  cleared
      all warm

      ALARM at 1: never shown (250.00 in round 1)
      ALARM at 2: never shown (250.00 in round 1)
      ALARM at 3: never shown (250.00 in round 1)
      Salt: ALARM in round 1
      """,
  )
}

// Node 3 misses round 2's measuring, so it still shows its reading of round 1.
test "a low reading doesn't vanish behind a later one, and isn't listed if it was shown late"
    with scenarios {
  expect_output(
    "-t 3 --cold 290 --down 1:40 --down 2:40 --down 3:40-41 100,101,102 289,289,289",
    exit_code: 4,
    expected: """
      Round 1, nodes 1-3: down

      Round 2, nodes 1-3: no disagreement heard of
      sensor  reading  standing   in dispute with
           1   289.00  undecided
           2   289.00  undecided
           3  missing  undecided
      ALARM at 1: cold or faulty (289.00 in round 2)
      ALARM at 2: cold or faulty (289.00 in round 2)
      ALARM at 3: not lifted (102.00 in round 1)

      ALARM at 1: never shown (100.00 in round 1)
      ALARM at 2: never shown (101.00 in round 1)
      Salt: ALARM in rounds 1, 2
      """,
  )
}

// Node 1 is down at the first tick of round 2, and so takes no reading in it.
test "readings that were never shown come by round and then by sensor, even if they're equal"
    with scenarios {
  expect_output(
    "-t 3 --cold 290 --ticks 2 --down 1:2- --down 2:2 --down 2:4 --down 3:2 --down 3:4 "
      + "250,290,250 250,250,250",
    exit_code: 4,
    expected: """
      Round 1, nodes 1-3: down

      Round 2, nodes 1-3: down

      ALARM at 1: never shown (250.00 in round 1)
      ALARM at 3: never shown (250.00 in round 1)
      ALARM at 2: never shown (250.00 in round 2)
      ALARM at 3: never shown (250.00 in round 2)
      Salt: ALARM in rounds 1, 2
      """,
  )
}

test "a sensor that missed the measuring is unwatched" with scenarios {
  expect_output(
    "-t 3 --cold 290 --down 3:1 300,300,250,300,300,300,300 300,300,300,300,300,300,300",
    exit_code: 5,
    expected: """
      Round 1, nodes 1-7: no disagreement heard of
      sensor  reading  standing   in dispute with
           1   300.00  cleared
           2   300.00  cleared
           3  missing  undecided
           4   300.00  cleared
           5   300.00  cleared
           6   300.00  cleared
           7   300.00  cleared
      unwatched: 3

      Round 2, nodes 1-7: no disagreement heard of
      sensor  reading  standing  in dispute with
           1   300.00  cleared
           2   300.00  cleared
           3   300.00  cleared
           4   300.00  cleared
           5   300.00  cleared
           6   300.00  cleared
           7   300.00  cleared
      all warm

      Salt: not fully watched in round 1
      """,
  )
}

test "a sensor is watched if any one node finds it warm" with scenarios {
  expect output_of(
    "-t 3 --cold 290 --down 1:40 --down 2:40 --down 3:40 --down 4:40 300,300,300,300,300",
    exit_code: 0,
  ).ends_with("\n\nSalt: warm throughout\n")
}

// Between them, nodes 1 and 2 clear every sensor, because they've heard less than the others.
const unexplained_by_most = "--ticks 4 --loss 50 --seed 3 565,565,400,400,400,565,565"

test "a round that some nodes find unexplained isn't fully watched" with scenarios {
  expect_output("-t 3 --cold 290 {unexplained_by_most}", exit_code: 5, expected: """
    Round 1, node 1: explained by faults in 3 and 4
    sensor  reading  standing   in dispute with
         1   565.00  cleared    3
         2   565.00  cleared    3, 4
         3   400.00  faulty     1, 2
         4   400.00  faulty     2, 6
         5   400.00  undecided
         6   565.00  cleared    4
         7   565.00  cleared
    unwatched: 3-5

    Round 1, node 2: explained by faults in 2 and 6
    sensor  reading  standing   in dispute with
         1   565.00  undecided
         2   565.00  faulty     3, 4
         3   400.00  cleared    2
         4   400.00  cleared    2, 6
         5   400.00  cleared    6
         6   565.00  faulty     4, 5
         7  missing  undecided
    unwatched: 1, 2, 6, 7

    Round 1, nodes 3-7: UNEXPLAINED DISAGREEMENT, which no two faulty instruments account for
    sensor  reading  standing  in dispute with
         1   565.00  -         3
         2   565.00  -         3, 4
         3   400.00  -         1, 2
         4   400.00  -         2, 6
         5   400.00  -         6, 7
         6   565.00  -         4, 5
         7   565.00  -         5
    unwatched: 1-7

    Salt: not fully watched in round 1
    """)
}

test "an alarm comes before an unexplained round" with scenarios {
  expect output_of("-t 3 --cold 401 {unexplained_by_most}", exit_code: 4)
    .ends_with("\n\nSalt: ALARM in round 1\n")
}
