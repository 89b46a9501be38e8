// What --cold adds below each table: how alarms are raised, held and lifted.
import server/scenarios { run_command }
import ../main { expect_output, with_tool }

test "a reading equal to the limit is warm" with scenarios {
  expect_output("-t 3 --cold 290 290,291,292,291,290", exit_code: 0, expected: """
    Round 1, nodes 1-5: no disagreement heard of
    sensor  reading  standing  in dispute with
         1   290.00  cleared
         2   291.00  cleared
         3   292.00  cleared
         4   291.00  cleared
         5   290.00  cleared
    all warm

    Salt: warm throughout
    """)
}

test "an alarm says whether the salt is cold, or the sensor may be faulty" with scenarios {
  expect_output(
    "-t 3 --cold 290 "
      + "292,291,289.99,291,292,293,293 300,300,250,300,250,300,300 300,300,250,250,250,300,300",
    exit_code: 4,
    expected: """
      Round 1, nodes 1-7: no disagreement heard of
      sensor  reading  standing  in dispute with
           1   292.00  cleared
           2   291.00  cleared
           3   289.99  cleared
           4   291.00  cleared
           5   292.00  cleared
           6   293.00  cleared
           7   293.00  cleared
      ALARM at 3: cold (289.99 in round 1)

      Round 2, nodes 1-7: explained by faults in 3 and 5
      sensor  reading  standing  in dispute with
           1   300.00  cleared   3
           2   300.00  cleared   3
           3   250.00  faulty    1, 2, 4
           4   300.00  cleared   3, 5
           5   250.00  faulty    4, 6, 7
           6   300.00  cleared   5
           7   300.00  cleared   5
      ALARM at 3: cold or faulty (250.00 in round 2)
      ALARM at 5: cold or faulty (250.00 in round 2)

      Round 3, nodes 1-7: UNEXPLAINED DISAGREEMENT, which no two faulty instruments account for
      sensor  reading  standing  in dispute with
           1   300.00  -         3
           2   300.00  -         3, 4
           3   250.00  -         1, 2
           4   250.00  -         2, 6
           5   250.00  -         6, 7
           6   300.00  -         4, 5
           7   300.00  -         5
      ALARM at 3: cold (250.00 in round 3)
      ALARM at 4: cold (250.00 in round 3)
      ALARM at 5: cold (250.00 in round 3)
      unwatched: 1, 2, 6, 7

      Salt: ALARM in rounds 1-3
      """,
  )
}

test "a late low reading raises an alarm at a node that missed its round" with scenarios {
  expect_output(
    "-t 3 --cold 290 --ticks 4 --down 1:1-4 --down 3:5 300,300,250,300,300 300,300,300,300,300",
    exit_code: 4,
    expected: """
      Round 1, node 1: down

      Round 1, nodes 2-5: explained by a fault in 3
      sensor  reading  standing   in dispute with
           1  missing  undecided
           2   300.00  cleared    3
           3   250.00  faulty     2, 4, 5
           4   300.00  cleared    3
           5   300.00  cleared    3
      ALARM at 3: cold or faulty (250.00 in round 1)
      unwatched: 1

      Round 2, nodes 1-5: no disagreement heard of
      sensor  reading  standing   in dispute with
           1   300.00  cleared
           2   300.00  cleared
           3  missing  undecided
           4   300.00  cleared
           5   300.00  cleared
      ALARM at 3: not lifted (250.00 in round 1)

      Salt: ALARM in rounds 1, 2
      """,
  )
}

test "an alarm is held through silence, a restart and a faulty high reading" with scenarios {
  expect_output(
    "-t 3 --cold 290 --down 3:41-80 --down 1:50-55 "
      + "300,300,250,300,300,300,300 300,300,250,300,300,300,300 "
      + "300,300,565,300,300,300,300 300,300,300,300,300,300,300",
    exit_code: 4,
    expected: """
      Round 1, nodes 1-7: explained by a fault in 3
      sensor  reading  standing  in dispute with
           1   300.00  cleared   3
           2   300.00  cleared   3
           3   250.00  faulty    1, 2, 4, 5
           4   300.00  cleared   3
           5   300.00  cleared   3
           6   300.00  cleared
           7   300.00  cleared
      ALARM at 3: cold or faulty (250.00 in round 1)

      Round 2, nodes 1, 2, 4-7: no disagreement heard of
      sensor  reading  standing   in dispute with
           1   300.00  cleared
           2   300.00  cleared
           3  missing  undecided
           4   300.00  cleared
           5   300.00  cleared
           6   300.00  cleared
           7   300.00  cleared
      ALARM at 3: not lifted (250.00 in round 1)

      Round 2, node 3: down

      Round 3, nodes 1-7: explained by a fault in 3
      sensor  reading  standing  in dispute with
           1   300.00  cleared   3
           2   300.00  cleared   3
           3   565.00  faulty    1, 2, 4, 5
           4   300.00  cleared   3
           5   300.00  cleared   3
           6   300.00  cleared
           7   300.00  cleared
      ALARM at 3: not lifted (250.00 in round 1)

      Round 4, nodes 1-7: no disagreement heard of
      sensor  reading  standing  in dispute with
           1   300.00  cleared
           2   300.00  cleared
           3   300.00  cleared
           4   300.00  cleared
           5   300.00  cleared
           6   300.00  cleared
           7   300.00  cleared
      all warm

      Salt: ALARM in rounds 1-3
      """,
  )
}

test "liars who leave a sensor undecided keep its alarm up" with scenarios {
  expect_output(
    "-t 3 --cold 290 --accuse 2:3 --accuse 4:3 "
      + "300,300,250,300,300,300,300 300,300,300,300,300,300,300",
    exit_code: 4,
    expected: """
      Round 1, nodes 1-7: explained by a fault in 3
      sensor  reading  standing  in dispute with
           1   300.00  cleared   3
           2   300.00  cleared   3
           3   250.00  faulty    1, 2, 4, 5
           4   300.00  cleared   3
           5   300.00  cleared   3
           6   300.00  cleared
           7   300.00  cleared
      ALARM at 3: cold or faulty (250.00 in round 1)

      Round 2, nodes 1-7: explained by a fault in 3, or faults in 2 and 4
      sensor  reading  standing   in dispute with
           1   300.00  cleared
           2   300.00  undecided  3
           3   300.00  undecided  2, 4
           4   300.00  undecided  3
           5   300.00  cleared
           6   300.00  cleared
           7   300.00  cleared
      ALARM at 3: not lifted (250.00 in round 1)
      unwatched: 2, 4

      Salt: ALARM in rounds 1, 2
      """,
  )
}

test "a node that missed the round shows its alarms, and one that's down shows none"
    with scenarios {
  expect_output(
    "-t 3 --cold 290 --ticks 2 --down 1:3 --down 2:3- --down 3:3- 300,250,300 300,300,300",
    exit_code: 4,
    expected: """
      Round 1, nodes 1-3: explained by a fault in 2, or faults in 1 and 3
      sensor  reading  standing   in dispute with
           1   300.00  undecided  2
           2   250.00  undecided  1, 3
           3   300.00  undecided  2
      ALARM at 2: cold or faulty (250.00 in round 1)
      unwatched: 1, 3

      Round 2, node 1: missed this round
      ALARM at 2: not lifted (250.00 in round 1)
      unwatched: 1, 3

      Round 2, nodes 2, 3: down

      Salt: ALARM in rounds 1, 2
      """,
  )
}

test "a node that's down when the others lift an alarm still holds it" with scenarios {
  expect_output(
    "-t 3 --cold 290 --down 1:80 --down 3:81- "
      + "300,300,250,300,300 300,300,300,300,300 300,300,300,300,300",
    exit_code: 4,
    expected: """
      Round 1, nodes 1-5: explained by a fault in 3
      sensor  reading  standing  in dispute with
           1   300.00  cleared   3
           2   300.00  cleared   3
           3   250.00  faulty    1, 2, 4, 5
           4   300.00  cleared   3
           5   300.00  cleared   3
      ALARM at 3: cold or faulty (250.00 in round 1)

      Round 2, node 1: down

      Round 2, nodes 2-5: no disagreement heard of
      sensor  reading  standing  in dispute with
           1   300.00  cleared
           2   300.00  cleared
           3   300.00  cleared
           4   300.00  cleared
           5   300.00  cleared
      all warm

      Round 3, node 1: no disagreement heard of
      sensor  reading  standing   in dispute with
           1   300.00  cleared
           2   300.00  cleared
           3  missing  undecided
           4   300.00  cleared
           5   300.00  cleared
      ALARM at 3: not lifted (250.00 in round 1)

      Round 3, nodes 2, 4, 5: no disagreement heard of
      sensor  reading  standing   in dispute with
           1   300.00  cleared
           2   300.00  cleared
           3  missing  undecided
           4   300.00  cleared
           5   300.00  cleared
      unwatched: 3

      Round 3, node 3: down

      Salt: ALARM in rounds 1, 3
      """,
  )
}

// Node 1 is down at the end of round 2, so it alone still has round 1's alarm.
test "nodes with the same table and different alarms don't share it" with scenarios {
  with_tool(() => {
    warm = "300,300,300,300,300"
    arguments = "-t 3 --down 1:80 --down 3:81- 300,300,250,300,300 {warm} {warm}"
    expect run_command(arguments).stdout.contains("Round 3, nodes 1, 2, 4, 5: ")
    output = run_command("--cold 290 {arguments}").stdout
    expect output.contains("Round 3, node 1: ") and output.contains("Round 3, nodes 2, 4, 5: ")
  })
}

// This pins the order in which a seed's numbers are drawn, for the network and for the liar.
test "a seed gives just this run, with loss, delay, a two-faced liar and a restart" with scenarios {
  expect_output(
    "-t 3 --cold 290 --ticks 4 --loss 25 --delay 3 --seed 11 --accuse 5:6 --vouch 5:6 --down 1:3 "
      + "300,301,250,300,299,300 301,300,300,302,300,301",
    exit_code: 4,
    expected: """
      Round 1, nodes 1, 3: explained by faults in 3 and 5, or faults in 3 and 6
      sensor  reading  standing   in dispute with
           1   300.00  cleared    3
           2   301.00  cleared    3
           3   250.00  faulty     1, 2, 4, 5
           4   300.00  cleared    3
           5   299.00  undecided  3, 6
           6   300.00  undecided  5
      ALARM at 3: cold or faulty (250.00 in round 1)
      unwatched: 5, 6

      Round 1, node 2: explained by faults in 2 and 5, or faults in 3 and 5, or faults in 3 and 6
      sensor  reading  standing   in dispute with
           1   300.00  cleared
           2   301.00  undecided  3
           3   250.00  undecided  2, 5
           4   300.00  cleared
           5   299.00  undecided  3, 6
           6   300.00  undecided  5
      ALARM at 3: cold or faulty (250.00 in round 1)
      unwatched: 2, 5, 6

      Round 1, nodes 4, 6: explained by faults in 3 and 5, or faults in 3 and 6
      sensor  reading  standing   in dispute with
           1   300.00  cleared
           2   301.00  cleared    3
           3   250.00  faulty     2, 4, 5
           4   300.00  cleared    3
           5   299.00  undecided  3, 6
           6   300.00  undecided  5
      ALARM at 3: cold or faulty (250.00 in round 1)
      unwatched: 5, 6

      Round 1, node 5: explained by faults in 3 and 5, or faults in 3 and 6
      sensor  reading  standing   in dispute with
           1   300.00  cleared
           2   301.00  undecided  3
           3   250.00  faulty     2, 4, 5
           4   300.00  cleared    3
           5   299.00  undecided  3, 6
           6   300.00  undecided  5
      ALARM at 3: cold or faulty (250.00 in round 1)
      unwatched: 2, 5, 6

      Round 2, nodes 1-3, 5: explained by a fault in 5, or a fault in 6
      sensor  reading  standing   in dispute with
           1   301.00  cleared
           2   300.00  cleared
           3   300.00  cleared
           4   302.00  cleared
           5   300.00  undecided  6
           6   301.00  undecided  5
      unwatched: 5, 6

      Round 2, node 4: no disagreement heard of
      sensor  reading  standing   in dispute with
           1  missing  undecided
           2   300.00  undecided
           3   300.00  undecided
           4   302.00  cleared
           5   300.00  undecided
           6  missing  undecided
      ALARM at 3: not lifted (250.00 in round 1)
      unwatched: 1, 2, 5, 6

      Round 2, node 6: explained by a fault in 5, or a fault in 6
      sensor  reading  standing   in dispute with
           1   301.00  cleared
           2   300.00  undecided
           3  missing  undecided
           4   302.00  cleared
           5   300.00  undecided  6
           6   301.00  undecided  5
      ALARM at 3: not lifted (250.00 in round 1)
      unwatched: 2, 5, 6

      Salt: ALARM in rounds 1, 2
      """,
  )
}
