// The command: simulates a round for each list of readings, and prints what the nodes conclude.
import cli
import io
import ./arguments { Down, Readings, Tests }
import ./network { Conditions, Percent, Ticks }
import ./report { Detail }
import ./ring { Celsius, Ring, Tolerance }
import ./simulation { Plan, Simulation }
import ./summary { Summary }

const program = "sensors"

type Rounds = List<Readings> where it.size > 0

// Simulates a ring of sensors that test their neighbors and gossip the verdicts, and lists each
// sensor as cleared, faulty or undecided.
data Options {
  rounds: Rounds,        // for each round, what sensors 1, 2, 3... read, as in 565,566.5,564
  tolerance: Tolerance,  // how far apart two neighbors' readings may be, and still agree
  cold: Celsius?,        // raise an alarm for a reading below this
  brief: Bool,           // show just the range of the sensors that are cleared and in no dispute

  // how long a round lasts; each node gossips once in a tick
  // (by default 40, or half the number of sensors rounded up, whichever is more;
  // a bad network, or more than two dead nodes, may still need more)
  ticks: Ticks?,

  loss: Percent = 0,    // the share of messages that the network loses
  delay: Ticks = 1,     // the longest that a message takes
  down: List<Down>,     // cut a node's power for these ticks of the run, as in 4:10-20
  accuse: List<Tests>,  // make a sensor always disagree, with one neighbor (3:4) or all (3)
  vouch: List<Tests>,   // make it always agree; with --accuse too, it says either at random
  seed: Int = 1,        // picks the run's random events
}

Options is cli.Cli {
  rounds as "READINGS",
  tolerance as "-t --tolerance DEGREES",
  cold as "--cold DEGREES",
  loss as "--loss PERCENT",
  delay as "--delay TICKS",
  down as "--down SENSOR:TICKS",
  accuse as "--accuse SENSOR:NEIGHBOR",
  vouch as "--vouch SENSOR:NEIGHBOR"
}

// Reports travel two sensors a tick, and two dead nodes side by side send them right round the
// ring.
fn default_ticks(size: Size) -> Ticks { max(40, size.ceil_div(2)) }

fn make_plan(options: Options) -> Plan {
  claim if succeeds { result.cold == options.cold }

  size = options.rounds[0].values.size
  if size < 3 { fail cli.invalid(program, "a ring needs at least 3 sensors") }
  if options.rounds.any(readings => readings.values.size != size) {
    fail cli.invalid(program, "every round needs the same number of readings")
  }

  outages = options.down.map(down => down.outage)
  if outages.any(outage => outage.sensor >= size) {
    fail cli.invalid(program, "--down names a sensor that isn't in the ring")
  }

  ring = Ring { size, tolerance: options.tolerance }
  lies = options.accuse.map(tests => tests.reported_as(:disagrees))
    + options.vouch.map(tests => tests.reported_as(:agrees))
  for lie in lies {
    if lie.judge >= size { fail cli.invalid(program, "a liar has to be in the ring") }
    if lie.subject is some(subject) and not ring.are_neighbors(lie.judge, subject) {
      fail cli.invalid(program, "a sensor tests only the two nearest on each side")
    }
  }

  Plan {
    ring,
    ticks_per_round: options.ticks else default_ticks(size),
    conditions: Conditions { loss: options.loss, max_delay: options.delay },
    outages,
    lies,
    seed: options.seed,
    cold: options.cold,
  }
}

spec fn has_none_below(cold: Celsius, readings: Readings) -> Bool {
  every reading in readings.values { reading >= cold }
}

spec fn has_low_taken(plan: Plan, round: Int, readings: Readings) -> Bool {
  plan.cold is some(cold) and any sensor, reading in readings.values {
    reading < cold and plan.has_power(sensor, (round - 1) * plan.ticks_per_round + 1)
  }
}

// Prints the run, and returns the exit code.
fn play(plan: Plan, rounds: [Readings], detail: Detail) -> u8 {
  // With a limit for cold salt, exit code 0 means that no reading in any round was low.
  claim if succeeds and result == 0 and plan.cold is some(cold) {
    every readings in rounds { has_none_below(cold, readings) }
  }

  // It also means that no round was described in which a node found no explanation.
  claim if succeeds and result == 0 and plan.cold is not none {
    every report.describe_round(described, _, _) returned _ { described.is_explained_to_all() }
  }

  // A low reading whose node had power at the round's first tick always ends the run with 4.
  claim if succeeds {
    every at, readings in rounds {
      if has_low_taken(plan, at + 1, readings) { result == 4 }
    }
  }

  var simulation = Simulation(plan), summary = Summary()
  for at, readings in rounds {
    invariant simulation.tick == at * plan.ticks_per_round
    invariant if summary.taken.is_empty() {
      every earlier in 0..at { not has_low_taken(plan, earlier + 1, rounds[earlier]) }
    }

    invariant if summary.not_fully_watched.is_empty() {
      every report.describe_round(described, _, _) returned _ { described.is_explained_to_all() }
    }

    invariant if summary.not_fully_watched.is_empty() and plan.cold is some(cold) {
      every earlier in rounds[..at] { has_none_below(cold, earlier) }
    }

    conclusions = simulation.run_round(readings.values)
    summary.add_round(simulation, conclusions)
    io.write_stdout(report.describe_round(simulation, conclusions, detail))
  }

  if plan.cold is none { return 0 }
  salt = summary.salt()
  io.write_stdout(report.describe_salt(salt))
  salt.exit_code()
}

fn main() -> u8 {
  options = cli.read<Options>(program, reject_repeats: true) catch e { return cli.report(e) }
  plan = make_plan(options) catch e { return cli.report(e) }
  detail: Detail = if options.brief { :brief } else { :full }
  play(plan, options.rounds, detail) catch e {
    io.report(3, "sensors: the output is incomplete: {e}")
  }
}
