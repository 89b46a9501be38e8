// These tests run the real main on a simulated machine.
import random
import server/scenarios { CommandResult, run_command }
import ./lies { Lie }
import ./model
import ./printed { read_rounds }
import ./runs { Run, random_run }

fn with_tool(scene: fn()) { scenarios.run(main, autostart: false, scene) }

fn expect_output(arguments: Str, expected: Str) {
  with_tool(() => {
    expect run_command(arguments) == CommandResult { stdout: "{expected}\n\n" }
  })
}

fn expect_refusal(arguments: Str, message: Str) {
  with_tool(() => {
    expect run_command(arguments)
      == CommandResult { exit_code: 2, stderr: "sensors: {message} (see --help)\n" }
  })
}

test "each round gets a diagnosis of its own" with scenarios {
  expect_output(
    "-t 3 565,566.5,400,565,564 565,565,567,563,565",
    """
      Round 1, nodes 1-5: explained by a fault in 3
      sensor  reading  standing  in dispute with
           1   565.00  cleared   3
           2   566.50  cleared   3
           3   400.00  faulty    1, 2, 4, 5
           4   565.00  cleared   3
           5   564.00  cleared   3

      Round 2, nodes 1-5: explained by a fault in 3, or a fault in 4
      sensor  reading  standing   in dispute with
           1   565.00  cleared
           2   565.00  cleared
           3   567.00  undecided  4
           4   563.00  undecided  3
           5   565.00  cleared
      """,
  )
}

test "an unexplained disagreement shows every reading, and blames nobody" with scenarios {
  expect_output(
    "-t 3 565,565,400,400,400,565,565,565",
    """
      Round 1, nodes 1-8: UNEXPLAINED DISAGREEMENT, which no two faulty instruments account for
      sensor  reading  standing  in dispute with
           1   565.00  -         3
           2   565.00  -         3, 4
           3   400.00  -         1, 2
           4   400.00  -         2, 6
           5   400.00  -         6, 7
           6   565.00  -         4, 5
           7   565.00  -         5
           8   565.00  -
      """,
  )
}

test "nodes that know different things get a table each" with scenarios {
  expect_output(
    "-t 1 --loss 100 -5,2,3",
    """
      Round 1, node 1: no disagreement heard of
      sensor  reading  standing   in dispute with
           1    -5.00  undecided
           2  missing  undecided
           3  missing  undecided

      Round 1, node 2: no disagreement heard of
      sensor  reading  standing   in dispute with
           1  missing  undecided
           2     2.00  undecided
           3  missing  undecided

      Round 1, node 3: no disagreement heard of
      sensor  reading  standing   in dispute with
           1  missing  undecided
           2  missing  undecided
           3     3.00  undecided
      """,
  )
}

test "a node that's down, or still in an old round, gives no diagnosis" with scenarios {
  with_tool(() => {
    output = run_command("-t 1 --ticks 5 --down 1:6-9 --down 2:6- --down 3:6- 1,1,9 1,1,1").stdout
    expect output.ends_with("Round 2, node 1: missed this round\n\nRound 2, nodes 2, 3: down\n\n")
  })
}

// Nodes 1 and 2 know of the disagreement between them that they hide from the rest.
test "--accuse and --vouch bend the verdicts" with scenarios {
  expect_output(
    "-t 3 --vouch 1 --vouch 2:1 --accuse 2:4 400,565,565,565,565",
    """
      Round 1, nodes 1, 2: explained by faults in 1 and 2, or faults in 1 and 4
      sensor  reading  standing   in dispute with
           1   400.00  faulty     2-5
           2   565.00  undecided  1, 4
           3   565.00  cleared    1
           4   565.00  undecided  1, 2
           5   565.00  cleared    1

      Round 1, nodes 3-5: explained by faults in 1 and 2, or faults in 1 and 4
      sensor  reading  standing   in dispute with
           1   400.00  faulty     3-5
           2   565.00  undecided  4
           3   565.00  cleared    1
           4   565.00  undecided  1, 2
           5   565.00  cleared    1
      """,
  )
}

test "a seed repeats its run, and another gives another" with scenarios {
  with_tool(() => {
    lossy = "-t 3 --loss 60 --delay 2 --ticks 4 565,565,400,565,565,565"
    expect run_command("{lossy} --seed 7") == run_command("{lossy} --seed 7")
    expect run_command("{lossy} --seed 7") != run_command("{lossy} --seed 8")
  })
}

fn command_line(run: Run) -> Text {
  plan = run.plan
  var line = "-t {plan.ring.tolerance} --ticks {plan.ticks_per_round} --seed {plan.seed}"
  line.add(" --loss {plan.conditions.loss} --delay {plan.conditions.max_delay}")
  for outage in plan.outages {
    line.add(" --down {outage.sensor + 1}:{outage.first}-")
    if outage.last is some(last) { line.add("{last}") }
  }

  for lie in plan.lies {
    line.add(if lie.outcome == :agrees { " --vouch" } else { " --accuse" })
    line.add(" {lie.judge + 1}")
    if lie.subject is some(subject) { line.add(":{subject + 1}") }
  }

  for readings in run.rounds {
    line.add(" {readings.map(reading => reading.text()).join(",")}")
  }

  line
}

fn contradict(a: Lie, b: Lie) -> Bool {
  a.judge == b.judge
    and a.outcome != b.outcome
    and (a.subject is none or b.subject is none or a.subject == b.subject)
}

test "on a perfect network, the command prints what a plain model of the ring says" (seed: Int)
    with scenarios {
  var rng = random.new(seed), run = random_run(edit rng)
  run.plan.conditions = Conditions {}

  // The model can't follow a two-faced liar's choices. The next test has those.
  lies = run.plan.lies
  run.plan.lies = lies.filter(lie => not lies.any(other => contradict(lie, other)))

  with_tool(() => {
    ended = run_command(command_line(run))
    expect ended.exit_code == 0 and ended.stderr == ""
    expect read_rounds(ended.stdout, run.plan.ring.size) == model.play(run.plan, run.rounds)
  })
}

test "on a bad network, the command plays the run that its options describe" (seed: Int)
    with scenarios {
  var rng = random.new(seed), run = random_run(edit rng)

  // Which lie a seed picks depends on their order, and the command puts accusations first.
  run.plan.lies.sort_by(lie => lie.outcome == :agrees)
  var simulation = Simulation(run.plan), expected = ""
  for readings in run.rounds {
    simulation.run_round(readings)
    expected.add(report.describe_round(simulation))
  }

  with_tool(() => {
    expect run_command(command_line(run)) == CommandResult { stdout: expected }
  })
}

table Mistake   | arguments: Str                  | message: Str {
  no_tolerance  | "1,2,3"                         | "--tolerance is needed"
  negative      | "-t -1 1,2,3"                   | "--tolerance: can't be negative"
  tiny_ring     | "-t 1 1,2"                      | "a ring needs at least 3 sensors"
  uneven_rounds | "-t 1 1,2,3 1,2,3,4"            | "every round needs the same number of readings"
  over_100      | "-t 1 1,2,3 --loss 101"         | "--loss: has to be from 0 to 100"
  no_such_node  | "-t 1 1,2,3 --down 4"           | "--down names a sensor that isn't in the ring"
  no_such_liar  | "-t 1 1,2,3 --vouch 4"          | "a liar has to be in the ring"
  too_far       | "-t 1 1,2,3,4,5,6 --accuse 1:4" | "a sensor tests only the two nearest on each side"
  no_ticks      | "-t 1 1,2,3 --ticks 0"          | "--ticks: has to be at least 1"
  no_number     | "-t 1 1,,3"                     | "READINGS has to be numbers with at most two decimals and commas between, as in 565,566.5,564"
}

test "a mistake in the arguments is refused" with scenarios {
  mistake = each(Mistake.all)
  expect_refusal(mistake.arguments, mistake.message)
}
