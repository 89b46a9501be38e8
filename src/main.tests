// These tests run the real main on a simulated machine. They cover its arguments, its help and lost
// output. Those in command/ cover what it prints, and share the helpers below.
import system { FakeStdout, Stdout }
import server/scenarios { CommandResult, run_command }

pub fn with_tool(scene: fn()) { scenarios.run(main, autostart: false, scene) }

// Returns what the command prints, having checked its exit code and that it reports no error.
pub fn output_of(arguments: Str, exit_code: u8 = 0) -> Text {
  var output = ""
  with_tool(() => {
    ended = run_command(arguments)
    expect ended == CommandResult { exit_code, stdout: ended.stdout }
    output = ended.stdout
  })

  output
}

// `expected` has every line, even a blank one at the end. Only the last line break is added, since
// a multi-line string drops it.
pub fn expect_output(arguments: Str, exit_code: u8, expected: Str) {
  expect output_of(arguments, exit_code) == "{expected}\n"
}

fn expect_refusal(arguments: Str, message: Str) {
  with_tool(() => {
    expect run_command(arguments)
      == CommandResult { exit_code: 2, stderr: "sensors: {message} (see --help)\n" }
  })
}

table Mistake   | arguments: Str                              | message: Str {
  no_tolerance  | "1,2,3"                                     | "--tolerance is needed"
  negative      | "-t -1 1,2,3"                               | "--tolerance: can't be negative"
  tiny_ring     | "-t 1 1,2"                                  | "a ring needs at least 3 sensors"
  uneven_rounds | "-t 1 1,2,3 1,2,3,4"                        | "every round needs the same number of readings"
  over_100      | "-t 1 1,2,3 --loss 101"                     | "--loss: has to be from 0 to 100"
  no_such_node  | "-t 1 1,2,3 --down 4"                       | "--down names a sensor that isn't in the ring"
  no_such_liar  | "-t 1 1,2,3 --vouch 4"                      | "a liar has to be in the ring"
  too_far       | "-t 1 1,2,3,4,5,6 --accuse 1:4"             | "a sensor tests only the two nearest on each side"
  too_far_equal | "-t 3 --accuse 1:4 565,565,565,565,565,565" | "a sensor tests only the two nearest on each side"
  no_ticks      | "-t 1 1,2,3 --ticks 0"                      | "--ticks: has to be at least 1"
  bad_cold      | "-t 3 --cold chilly 300,300,300"            | "--cold has to be a number with at most 2 decimal places"
  fine_cold     | "-t 3 --cold 290.001 300,300,300"           | "--cold has to be a number with at most 2 decimal places"
  no_number     | "-t 1 1,,3"                                 | "READINGS has to be numbers with at most two decimals and commas between, as in 565,566.5,564"
}

test "a mistake in the arguments is refused" with scenarios {
  mistake = each(Mistake.all)
  expect_refusal(mistake.arguments, mistake.message)
}

test "a second limit doesn't replace the first" with scenarios {
  expect_refusal("-t 3 --cold 290 --cold 200 250,250,250", "--cold was given twice")
}

test "no option that takes one value can be given twice, even with the same value" with scenarios {
  option = each("--tolerance", "--cold", "--ticks", "--loss", "--delay", "--seed")
  second = each(" 3", "=3", " 4")
  tolerance = if option == "--tolerance" { "" } else { " -t 3" }
  expect_refusal("{option} 3 1,2,3{tolerance} {option}{second}", "{option} was given twice")
}

test "the tolerance can't be given twice, in either spelling" with scenarios {
  twice = each("-t 3 -t 3", "-t3 --tolerance 3", "--tolerance 3 -t 4")
  expect_refusal("{twice} 1,2,3", "--tolerance was given twice")
}

test "--brief, outages and lies can be repeated" with scenarios {
  option = each("--brief", "--down 2", "--accuse 1:2", "--vouch 3")
  with_tool(() => {
    once = run_command("-t 3 {option} 1,2,9,2,1")
    expect once.exit_code == 0 and run_command("-t 3 {option} {option} 1,2,9,2,1") == once
  })
}

fn round_length(size: Size, options: [Str]) -> Int {
  readings = List.filled(size, "565").join(",")
  make_plan(cli.parse<Options>(program, ["-t", "3", readings[..]] + options)).ticks_per_round
}

test round_length {
  3, []                  => 40
  80, []                 => 40
  81, []                 => 41
  82, []                 => 41
  100, []                => 50
  1001, []               => 501
  3, ["--ticks", "1"]    => 1
  100, ["--ticks", "40"] => 40
}

test "the help shows --brief" with scenarios {
  expect output_of("--help").contains("\n  --brief  ")
}

test "the help gives the default length of a round, and says that it may not be enough"
    with scenarios {
  help = output_of("--help").words().list().join(" ")
  expect help.contains("by default 40, or half the number of sensors rounded up, whichever is more")
  expect help.contains("a bad network, or more than two dead nodes, may still need more")
}

test "losing just the last line counts as lost output" with Stdout, Console = FakeStdout.new() {
  Stdout.write_unbuffered.answer_next(:done)
  Stdout.write_unbuffered.answer_next(:failed(:full))
  plan = Plan { ring: Ring { size: 3, tolerance: 3 }, ticks_per_round: 2, cold: 290 }
  expect play(plan, [Readings { values: [300, 300, 300] }], :full) fails io.Error {
    reason: :full,
    ..,
  }
}
