// Evidence in which one sensor has a reading, and disagrees with sensor 0.
fn report(round: RoundNumber, judge: Sensor, reading: Celsius) -> Evidence {
  var evidence = Evidence(round)
  evidence.add_reading(judge, reading)
  evidence.add_verdict(Verdict { round, judge, subject: 0, outcome: :disagrees })
  evidence
}

fn merged(take first: Evidence, second: Evidence) -> Evidence {
  first.merge(second)
  first
}

test "reports of one round add up, in either order" {
  both = merged(report(1, 1, 565), report(1, 2, 566))
  expect both.readings == Map.of_pairs([(1, 565), (2, 566)])
  expect both.verdicts.map(verdict => verdict.judge) == [1, 2]
  expect both == merged(report(1, 2, 566), report(1, 1, 565))
}

test "a repeated report adds nothing" {
  expect merged(report(1, 1, 565), report(1, 1, 565)) == report(1, 1, 565)
}

test "only the later round is kept, whichever comes first" {
  expect merged(report(1, 1, 565), report(2, 2, 566)) == report(2, 2, 566)
  expect merged(report(2, 2, 566), report(1, 1, 565)) == report(2, 2, 566)
}

test "a sensor's first reading stands" {
  expect merged(report(1, 1, 565), report(1, 1, 400)).readings.get(1) == 565
}
