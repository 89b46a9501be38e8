// Drawn runs with --cold, whose output is read back and compared with the plain model's.
import random
import server/scenarios { run_command }
import ../main { with_tool }
import ../model { Had, Played }
import ../printed { Watched, read_rounds, read_watched }
import ../ring { Celsius }
import ../runs {
  Run, command_line, random_blackout_run, random_cold_run, random_patch_run, without_chance,
}
import ../simulation { Plan }

fn limit_of(run: Run) -> Celsius { run.plan.cold else panic("these runs all have --cold") }

fn run_watched(run: Run) -> Watched {
  ended = run_command(command_line(run))
  expect ended.stderr == ""
  watched = read_watched(ended.stdout, u8(ended.exit_code), run.plan.ring.size)

  // Apart from any model, an unexplained disagreement never ends with 0.
  expect not (ended.stdout.contains("UNEXPLAINED") and ended.exit_code == 0)

  // Each low reading that a node took is in an alarm line, and gives 4.
  printed_lows = watched.alarms().map(alarm => (alarm.sensor, alarm.reading, alarm.round))
  for at, readings in run.rounds {
    for sensor, reading in readings {
      if reading < limit_of(run)
          and model.is_up(run.plan, sensor, at * run.plan.ticks_per_round + 1) {
        expect printed_lows.has((sensor, reading, at + 1)) and ended.exit_code == 4
      }
    }
  }

  watched
}

// The readings that a node is known to have had by a round's end: its own, those in its table, and
// those that its alarms show.
fn known_to_have_had(run: Run, watched: Watched, at: Int, node: Size) -> List<Had> {
  var had = List<Had>()
  for sensor, reading in run.rounds[at] {
    took_it = sensor == node and model.is_up(run.plan, node, at * run.plan.ticks_per_round + 1)
    if took_it or model.row_of(sensor, watched.views[at][node])?.reading is not none {
      had.push(Had { sensor, reading, round: at + 1 })
    }
  }

  for alarm in watched.lookouts[at][node]?.alarms else [] {
    expect alarm.reading == run.rounds[alarm.round - 1][alarm.sensor]
    had.push(Had { sensor: alarm.sensor, reading: alarm.reading, round: alarm.round })
  }

  had
}

fn checked_on_a_bad_network(run: Run) -> Watched {
  size = run.plan.ring.size
  watched = run_watched(run)
  had = List.filled_by(run.rounds.size, at => {
    List.filled_by(size, node => known_to_have_had(run, watched, at, node))
  })

  expect watched == model.watch(limit_of(run), size, Played { views: watched.views, had })

  // Apart from any model, a low reading never ends with 0, and the option changes no table.
  has_low = run.rounds.any(readings => readings.any(reading => reading < limit_of(run)))
  expect not (has_low and watched.ending.exit_code == 0)
  plain = run_command(command_line(Run { ..run, plan: Plan { ..run.plan, cold: none } }))
  expect read_rounds(plain.stdout, size) == watched.views
  watched
}

test "on a perfect network, the alarms and the exit code are the plain model's" (seed: Int)
    with scenarios {
  var rng = random.new(seed)
  run = without_chance(random_cold_run(edit rng))
  with_tool(() => {
    expect run_watched(run)
      == model.watch(limit_of(run), run.plan.ring.size, model.play(run.plan, run.rounds))
  })
}

test "on a bad network, an alarm is held until it's lifted, and no table changes" (seed: Int)
    with scenarios {
  var rng = random.new(seed)
  run = random_cold_run(edit rng)
  with_tool(() => { _ = checked_on_a_bad_network(run) })
}

test "whenever the power fails, each low reading that a node took is printed" (seed: Int)
    with scenarios {
  var rng = random.new(seed)
  run = random_blackout_run(edit rng)
  with_tool(() => { _ = checked_on_a_bad_network(run) })
}

test "however little the other nodes have heard, an unexplained round isn't warm" (seed: Int)
    with scenarios {
  var rng = random.new(seed)
  run = random_patch_run(edit rng)
  with_tool(() => { _ = checked_on_a_bad_network(run) })
}

test "the drawn cold runs reach every ending and every kind of alarm" with scenarios {
  with_tool(() => {
    var rng = random.new(1)
    runs = List.filled_by(30, _ => checked_on_a_bad_network(random_cold_run(edit rng)))
      + List.filled_by(10, _ => checked_on_a_bad_network(random_blackout_run(edit rng)))
    expect Set.of(runs.map(run => run.ending.exit_code)).keys().sorted() == [0, 4, 5]
    words = runs.flat_map(run => run.alarms()).map(alarm => alarm.words)
    expect Set.of(words).keys().sorted() == ["cold", "cold or faulty", "never shown", "not lifted"]
  })
}
