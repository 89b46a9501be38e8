// What --brief leaves of a table, in given cases and then on drawn runs.
import random
import server/scenarios { CommandResult, run_command }
import ../main { expect_output, output_of, with_tool }
import ../runs { Run, command_line, random_cold_run, random_run, random_slope_run }
import ../shortened { shorten }

test "a healthy round is one quiet line, with its range or its one reading" with scenarios {
  expect_output(
    "-t 3 --brief 565,566.5,564,565,565,566,565 565,565,565,565,565,565,565",
    exit_code: 0,
    expected: """
      Round 1, nodes 1-7: no disagreement heard of
      quiet: 1-7 (564.00 to 566.50)

      Round 2, nodes 1-7: no disagreement heard of
      quiet: 1-7 (565.00)

      """,
  )
}

test "a brief table keeps a faulty sensor, and those in dispute with it" with scenarios {
  expect_output(
    "-t 3 --brief 565,566,400,565,564,565,566.25,565,564.5",
    exit_code: 0,
    expected: """
      Round 1, nodes 1-9: explained by a fault in 3
      sensor  reading  standing  in dispute with
           1   565.00  cleared   3
           2   566.00  cleared   3
           3   400.00  faulty    1, 2, 4, 5
           4   565.00  cleared   3
           5   564.00  cleared   3
      quiet: 6-9 (564.50 to 566.25)

      """,
  )
}

test "a brief table keeps the undecided" with scenarios {
  expect_output("-t 3 --brief --accuse 3:4 565,565,565,565,566,565", exit_code: 0, expected: """
    Round 1, nodes 1-6: explained by a fault in 3, or a fault in 4
    sensor  reading  standing   in dispute with
         3   565.00  undecided  4
         4   565.00  undecided  3
    quiet: 1, 2, 5, 6 (565.00 to 566.00)

    """)
}

test "a brief table keeps a sensor whose reading is missing" with scenarios {
  expect_output(
    "-t 3 --brief --cold 90 --down 2:41 99.5,100.25,101,100 99,100,101,100",
    exit_code: 5,
    expected: """
      Round 1, nodes 1-4: no disagreement heard of
      quiet: 1-4 (99.50 to 101.00)
      all warm

      Round 2, nodes 1-4: no disagreement heard of
      sensor  reading  standing   in dispute with
           2  missing  undecided
      quiet: 1, 3, 4 (99.00 to 101.00)
      unwatched: 2

      Salt: not fully watched in round 2
      """,
  )
}

// Sensor 5 is in no dispute, and is the coldest of all.
test "an unexplained disagreement shows every reading, even with --brief" with scenarios {
  expect_output("-t 3 --brief 565,565,400,400,398,400,400,565,565,565", exit_code: 0, expected: """
    Round 1, nodes 1-10: UNEXPLAINED DISAGREEMENT, which no two faulty instruments account for
    sensor  reading  standing  in dispute with
         1   565.00  -         3
         2   565.00  -         3, 4
         3   400.00  -         1, 2
         4   400.00  -         2
         5   398.00  -
         6   400.00  -         8
         7   400.00  -         8, 9
         8   565.00  -         6, 7
         9   565.00  -         7
        10   565.00  -

    """)
}

test "an unexplained round keeps its rows above its alarms" with scenarios {
  expect_output(
    "-t 3 --cold 290 --brief 565,565,250,250,248,250,250,565,565,565",
    exit_code: 4,
    expected: """
      Round 1, nodes 1-10: UNEXPLAINED DISAGREEMENT, which no two faulty instruments account for
      sensor  reading  standing  in dispute with
           1   565.00  -         3
           2   565.00  -         3, 4
           3   250.00  -         1, 2
           4   250.00  -         2
           5   248.00  -
           6   250.00  -         8
           7   250.00  -         8, 9
           8   565.00  -         6, 7
           9   565.00  -         7
          10   565.00  -
      ALARM at 3: cold (250.00 in round 1)
      ALARM at 4: cold (250.00 in round 1)
      ALARM at 5: cold (248.00 in round 1)
      ALARM at 6: cold (250.00 in round 1)
      ALARM at 7: cold (250.00 in round 1)
      unwatched: 1, 2, 8-10

      Salt: ALARM in round 1
      """,
  )
}

test "a reading that's left out doesn't widen its column" with scenarios {
  expect_output(
    "-t 3 --brief --accuse 1:2 9997,9998,9999,10000,9999,9998",
    exit_code: 0,
    expected: """
      Round 1, nodes 1-6: explained by a fault in 1, or a fault in 2
      sensor  reading  standing   in dispute with
           1  9997.00  undecided  2
           2  9998.00  undecided  1
      quiet: 3-6 (9998.00 to 10000.00)

      """,
  )
}

test "with no row left out, there's no quiet line" with scenarios {
  expect_output("-t 3 --brief 565,566,400,565,564", exit_code: 0, expected: """
    Round 1, nodes 1-5: explained by a fault in 3
    sensor  reading  standing  in dispute with
         1   565.00  cleared   3
         2   566.00  cleared   3
         3   400.00  faulty    1, 2, 4, 5
         4   565.00  cleared   3
         5   564.00  cleared   3

    """)
}

test "the quiet line comes above the alarms, and a node that's down says so" with scenarios {
  expect_output(
    "-t 3 --cold 290 --brief --down 7:1-40 "
      + "300,301,250,300,299,300,301,302,301 300,301,300,300,299,300,301,302,301",
    exit_code: 4,
    expected: """
      Round 1, nodes 1-6, 8, 9: explained by a fault in 3
      sensor  reading  standing   in dispute with
           1   300.00  cleared    3
           2   301.00  cleared    3
           3   250.00  faulty     1, 2, 4, 5
           4   300.00  cleared    3
           5   299.00  cleared    3
           7  missing  undecided
      quiet: 6, 8, 9 (300.00 to 302.00)
      ALARM at 3: cold or faulty (250.00 in round 1)
      unwatched: 7

      Round 1, node 7: down

      Round 2, nodes 1-9: no disagreement heard of
      quiet: 1-9 (299.00 to 302.00)
      all warm

      Salt: ALARM in round 1
      """,
  )
}

test "a low reading that's cleared is quiet, and still raises its alarm" with scenarios {
  expect_output("-t 3 --cold 290 --brief 291,289.5,290", exit_code: 4, expected: """
    Round 1, nodes 1-3: no disagreement heard of
    quiet: 1-3 (289.50 to 291.00)
    ALARM at 2: cold (289.50 in round 1)

    Salt: ALARM in round 1
    """)
}

test "the quiet line orders readings below zero by their values" with scenarios {
  expect_output("-t 3 --brief -0.5,-2,1", exit_code: 0, expected: """
    Round 1, nodes 1-3: no disagreement heard of
    quiet: 1-3 (-2.00 to 1.00)

    """)
}

test "quiet sensors that read far apart get a line for each stretch" with scenarios {
  expect_output(
    "-t 3 --brief --down 1 --down 2 565,565,400,400,400,400,400,565,565,565,565,565",
    exit_code: 0,
    expected: """
      Round 1, nodes 1, 2: down

      Round 1, nodes 3-12: explained by faults in 6 and 7, or faults in 7 and 8, or faults in 8 and 9
      sensor  reading  standing   in dispute with
           1  missing  undecided
           2  missing  undecided
           6   400.00  undecided  8
           7   400.00  undecided  8, 9
           8   565.00  undecided  6, 7
           9   565.00  undecided  7
      quiet: 3-5 (400.00)
      quiet: 10-12 (565.00)

      """,
  )
}

test "a difference of exactly the tolerance keeps one quiet line" with scenarios {
  expect_output(
    "-t 3 --cold 290 --brief --down 5 "
      + "300,301,301,301,301,302,303,302,301 300,301,301,301,301,302,303.01,302,301",
    exit_code: 5,
    expected: """
      Round 1, nodes 1-4, 6-9: no disagreement heard of
      sensor  reading  standing   in dispute with
           5  missing  undecided
      quiet: 1-4, 6-9 (300.00 to 303.00)
      unwatched: 5

      Round 1, node 5: down

      Round 2, nodes 1-4, 6-9: no disagreement heard of
      sensor  reading  standing   in dispute with
           5  missing  undecided
      quiet: 1-4 (300.00 to 301.00)
      quiet: 6-9 (301.00 to 303.01)
      unwatched: 5

      Round 2, node 5: down

      Salt: not fully watched in rounds 1, 2
      """,
  )
}

// Nodes 2 and 5 miss the measuring. The last stretch's own readings are over the tolerance apart.
test "a stretch may be one sensor, isn't cut further, and ends at the last sensor" with scenarios {
  expect_output(
    "-t 3 --brief --down 2:1 --down 5:1 300,0,302,303,0,305,304,302,301,300",
    exit_code: 0,
    expected: """
      Round 1, nodes 1-10: no disagreement heard of
      sensor  reading  standing   in dispute with
           2  missing  undecided
           5  missing  undecided
      quiet: 1 (300.00)
      quiet: 3, 4 (302.00 to 303.00)
      quiet: 6-10 (300.00 to 305.00)

      """,
  )
}

test "quiet readings may be as far apart as any two numbers" with scenarios {
  top = "92233720368547758.07"
  missed = "--down 1:1 --down 2:1 --down 6:1 --down 7:1"
  expect output_of("-t 3 --brief {missed} 0,0,{top},{top},{top},0,0,-{top},-{top},-{top}")
    .ends_with("\nquiet: 3-5 ({top})\nquiet: 8-10 (-{top})\n\n")
}

// Returns what the run prints with --brief, having compared it with the same run without.
fn checked_brief(run: Run) -> Text {
  whole = run_command(command_line(run))
  brief = run_command("--brief {command_line(run)}")
  expected = shorten(whole.stdout, run.plan.ring.tolerance)
  expect brief == CommandResult { exit_code: whole.exit_code, stdout: expected }
  brief.stdout
}

test "--brief cuts down the tables of any run, and changes nothing else" (seed: Int)
    with scenarios {
  var rng = random.new(seed)
  run = if rng.chance(0.5) { random_cold_run(edit rng) } else { random_run(edit rng) }
  with_tool(() => { _ = checked_brief(run) })
}

test "on any slope, readings that are far apart share a quiet line only within a stretch" (
  seed: Int,
) with scenarios {
  var rng = random.new(seed)
  run = random_slope_run(edit rng)
  with_tool(() => { _ = checked_brief(run) })
}

test "the drawn brief runs reach every kind of table" with scenarios {
  with_tool(() => {
    var rng = random.new(1), output = ""
    for _ in 0..15 {
      output += checked_brief(random_run(edit rng)) + checked_brief(random_cold_run(edit rng))
    }

    for _ in 0..5 { output += checked_brief(random_slope_run(edit rng)) }

    sections = output.split_text("\n\n").list()
    for has_rows in [false, true] {
      for has_quiet in [false, true] {
        expect sections.any(section => {
          section.contains("\nsensor ") == has_rows and section.contains("\nquiet: ") == has_quiet
        })
      }
    }

    for words in ["UNEXPLAINED", "missed this round", ": down", " to ", ")\nALARM", ")\nquiet"] {
      expect output.contains(words)
    }
  })
}
