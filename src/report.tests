import random
import ./model { Knowledge }
import ./printed { View, read_rounds }
import ./runs { Run, random_run }

// Plays the run, and returns what the nodes printed, having compared it with the plain model's.
fn checked_views(run: Run) -> List<View> {
  size = run.plan.ring.size
  var simulation = Simulation(run.plan), output = "", expected = List<List<View>>()
  for at, readings in run.rounds {
    conclusions = simulation.run_round(readings)
    output.add(describe_round(simulation, conclusions, :full))
    expected.push(simulation.nodes.map(node => {
      if simulation.plan.is_down(node.sensor, simulation.tick) { return View.down }
      heard = node.evidence
      model.view(size, at + 1, Knowledge {
        round: heard.round,
        readings: heard.readings,
        verdicts: heard.verdicts,
      })
    }))
  }

  rounds = read_rounds(output, size)
  expect rounds == expected

  // Apart from any model, a reading that's shown is the one given for that sensor in that round.
  for at, views in rounds {
    for view in views {
      if view is :explained(_, rows) | :unexplained(rows) {
        for sensor, row in rows {
          expect row.reading is none or row.reading == run.rounds[at][sensor]
        }
      }
    }
  }

  rounds.flat_map(views => views)
}

test "in any run, each node prints just what it knows of this round" (seed: Int) {
  var rng = random.new(seed)
  _ = checked_views(random_run(edit rng))
}

test "the drawn runs reach every kind of result" {
  var rng = random.new(1), views = List<View>()
  for _ in 0..30 { views += checked_views(random_run(edit rng)) }
  expect views.has(:down) and views.has(:missed)
  expect views.any(view => view is :unexplained(rows) and rows.all(row => row.reading is not none))
  expect views.any(view => view is :unexplained(rows) and rows.any(row => row.reading is none))
  expect views.any(view => view is :explained(sets, _) and sets.size >= 3)
  for standing in ["cleared", "faulty", "undecided"] {
    expect views.any(
      view => view is :explained(_, rows) and rows.any(row => row.standing == standing)
    )
  }
}
