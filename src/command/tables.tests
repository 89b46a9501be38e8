// What the command prints without --cold or --brief: each node's headline and table.
import random
import server/scenarios { CommandResult, run_command }
import ../main { expect_output, output_of, with_tool }
import ../model
import ../printed { read_rounds }
import ../report
import ../runs { command_line, random_run, without_chance }
import ../simulation { Simulation }

test "each round gets a diagnosis of its own" with scenarios {
  expect_output("-t 3 565,566.5,400,565,564 565,565,567,563,565", exit_code: 0, expected: """
    Round 1, nodes 1-5: explained by a fault in 3
    sensor  reading  standing  in dispute with
         1   565.00  cleared   3
         2   566.50  cleared   3
         3   400.00  faulty    1, 2, 4, 5
         4   565.00  cleared   3
         5   564.00  cleared   3

    Round 2, nodes 1-5: explained by a fault in 3, or a fault in 4
    sensor  reading  standing   in dispute with
         1   565.00  cleared
         2   565.00  cleared
         3   567.00  undecided  4
         4   563.00  undecided  3
         5   565.00  cleared

    """)
}

test "readings agree up to exactly the tolerance" with scenarios {
  expect_output(
    "-t 3 565,568,565,566,567,565,566 565,568.01,565,566,567,565,566",
    exit_code: 0,
    expected: """
      Round 1, nodes 1-7: no disagreement heard of
      sensor  reading  standing  in dispute with
           1   565.00  cleared
           2   568.00  cleared
           3   565.00  cleared
           4   566.00  cleared
           5   567.00  cleared
           6   565.00  cleared
           7   566.00  cleared

      Round 2, nodes 1-7: explained by a fault in 2, or faults in 1 and 3
      sensor  reading  standing   in dispute with
           1   565.00  undecided  2
           2   568.01  undecided  1, 3
           3   565.00  undecided  2
           4   566.00  cleared
           5   567.00  cleared
           6   565.00  cleared
           7   566.00  cleared

      """,
  )
}

test "an unexplained disagreement shows every reading, and blames nobody" with scenarios {
  expect_output("-t 3 565,565,400,400,400,565,565,565", exit_code: 0, expected: """
    Round 1, nodes 1-8: UNEXPLAINED DISAGREEMENT, which no two faulty instruments account for
    sensor  reading  standing  in dispute with
         1   565.00  -         3
         2   565.00  -         3, 4
         3   400.00  -         1, 2
         4   400.00  -         2, 6
         5   400.00  -         6, 7
         6   565.00  -         4, 5
         7   565.00  -         5
         8   565.00  -

    """)
}

test "a cold patch across the ring's join is unexplained too" with scenarios {
  expect_output("-t 3 400,400,565,565,565,565,565,400", exit_code: 0, expected: """
    Round 1, nodes 1-8: UNEXPLAINED DISAGREEMENT, which no two faulty instruments account for
    sensor  reading  standing  in dispute with
         1   400.00  -         3, 7
         2   400.00  -         3, 4
         3   565.00  -         1, 2
         4   565.00  -         2
         5   565.00  -
         6   565.00  -         8
         7   565.00  -         1, 8
         8   400.00  -         6, 7

    """)
}

test "when most of the ring is cold, the warm sensors get the blame" with scenarios {
  expect_output("-t 3 400,400,400,400,400,565,565", exit_code: 0, expected: """
    Round 1, nodes 1-7: explained by faults in 6 and 7
    sensor  reading  standing  in dispute with
         1   400.00  cleared   6, 7
         2   400.00  cleared   7
         3   400.00  cleared
         4   400.00  cleared   6
         5   400.00  cleared   6, 7
         6   565.00  faulty    1, 4, 5
         7   565.00  faulty    1, 2, 5

    """)
}

test "nodes that know different things get a table each" with scenarios {
  expect_output("-t 1 --loss 100 -5,2,3", exit_code: 0, expected: """
    Round 1, node 1: no disagreement heard of
    sensor  reading  standing   in dispute with
         1    -5.00  undecided
         2  missing  undecided
         3  missing  undecided

    Round 1, node 2: no disagreement heard of
    sensor  reading  standing   in dispute with
         1  missing  undecided
         2     2.00  undecided
         3  missing  undecided

    Round 1, node 3: no disagreement heard of
    sensor  reading  standing   in dispute with
         1  missing  undecided
         2  missing  undecided
         3     3.00  undecided

    """)
}

test "a node that's down, or still in an old round, gives no diagnosis" with scenarios {
  output = output_of("-t 1 --ticks 5 --down 1:6-9 --down 2:6- --down 3:6- 1,1,9 1,1,1")
  expect output.ends_with("Round 2, node 1: missed this round\n\nRound 2, nodes 2, 3: down\n\n")
}

// Nodes 1 and 2 know of the disagreement between them that they hide from the rest.
test "--accuse and --vouch bend the verdicts" with scenarios {
  expect_output(
    "-t 3 --vouch 1 --vouch 2:1 --accuse 2:4 400,565,565,565,565",
    exit_code: 0,
    expected: """
      Round 1, nodes 1, 2: explained by faults in 1 and 2, or faults in 1 and 4
      sensor  reading  standing   in dispute with
           1   400.00  faulty     2-5
           2   565.00  undecided  1, 4
           3   565.00  cleared    1
           4   565.00  undecided  1, 2
           5   565.00  cleared    1

      Round 1, nodes 3-5: explained by faults in 1 and 2, or faults in 1 and 4
      sensor  reading  standing   in dispute with
           1   400.00  faulty     3-5
           2   565.00  undecided  4
           3   565.00  cleared    1
           4   565.00  undecided  1, 2
           5   565.00  cleared    1

      """,
  )
}

test "two sensors that vouch for each other hide only their own dispute" with scenarios {
  expect_output(
    "-t 3 --vouch 3:4 --vouch 4:3 565,565,400,565,565,565,565",
    exit_code: 0,
    expected: """
      Round 1, nodes 1, 2, 5-7: explained by a fault in 3
      sensor  reading  standing  in dispute with
           1   565.00  cleared   3
           2   565.00  cleared   3
           3   400.00  faulty    1, 2, 5
           4   565.00  cleared
           5   565.00  cleared   3
           6   565.00  cleared
           7   565.00  cleared

      Round 1, nodes 3, 4: explained by a fault in 3
      sensor  reading  standing  in dispute with
           1   565.00  cleared   3
           2   565.00  cleared   3
           3   400.00  faulty    1, 2, 4, 5
           4   565.00  cleared   3
           5   565.00  cleared   3
           6   565.00  cleared
           7   565.00  cleared

      """,
  )
}

test "a seed repeats its run, and another gives another" with scenarios {
  with_tool(() => {
    lossy = "-t 3 --loss 60 --delay 2 --ticks 4 565,565,400,565,565,565"
    expect run_command("{lossy} --seed 7") == run_command("{lossy} --seed 7")
    expect run_command("{lossy} --seed 7") != run_command("{lossy} --seed 8")
  })
}

test "on a perfect network, the command prints what a plain model of the ring says" (seed: Int)
    with scenarios {
  var rng = random.new(seed)
  run = without_chance(random_run(edit rng))
  with_tool(() => {
    ended = run_command(command_line(run))
    expect ended.exit_code == 0 and ended.stderr == ""
    expect read_rounds(ended.stdout, run.plan.ring.size) == model.play(run.plan, run.rounds).views
  })
}

test "on a bad network, the command plays the run that its options describe" (seed: Int)
    with scenarios {
  var rng = random.new(seed), run = random_run(edit rng)

  // Which lie a seed picks depends on their order, and the command puts accusations first.
  run.plan.lies.sort_by(lie => lie.outcome == :agrees)
  var simulation = Simulation(run.plan), expected = ""
  for readings in run.rounds {
    conclusions = simulation.run_round(readings)
    expected.add(report.describe_round(simulation, conclusions, :full))
  }

  with_tool(() => {
    expect run_command(command_line(run)) == CommandResult { stdout: expected }
  })
}
