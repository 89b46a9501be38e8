import ./diagnosis { Standing }

// These tests watch one sensor, with a limit of 290.
fn reading_in(round: RoundNumber, reading: Celsius) -> Evidence {
  var evidence = Evidence(round)
  evidence.add_reading(0, reading)
  evidence
}

fn after_hearing(round: RoundNumber, reading: Celsius) -> Watch {
  var watch = Watch(290)
  watch.hear(reading_in(round, reading))
  watch
}

test "a reading below the limit raises an alarm, and one equal to it doesn't" {
  expect after_hearing(1, 289.99).alarm(0) == LowReading { round: 1, sensor: 0, reading: 289.99 }
  expect after_hearing(1, 289.99).alarm(1) is none
  expect after_hearing(1, 290).alarm(0) is none
}

test "an alarm shows the latest round's low reading, and not the lowest or the last to arrive" {
  var watch = after_hearing(1, 200)
  watch.hear(reading_in(3, 280))
  watch.hear(reading_in(2, 250))
  watch.hear(reading_in(4, 300))
  expect watch.alarm(0) == LowReading { round: 3, sensor: 0, reading: 280 }
}

test "only a cleared reading that isn't low lifts an alarm" {
  var watch = after_hearing(1, 250)
  standing = each(Standing.all)
  reading: Celsius = each(289.99, 290)
  watch.find_warm(reading_in(2, reading), :explained([:nobody], [standing]))
  is_warm = standing == :cleared and reading == 290
  expect watch.is_warm(0, 2) == is_warm
  expect (watch.alarm(0) is none) == is_warm
}

test "nobody is warm in an unexplained round" {
  var watch = after_hearing(1, 250)
  watch.find_warm(reading_in(2, 300), :unexplained)
  expect not watch.is_warm(0, 2) and watch.alarm(0) is not none
}

test "a late reading counts, unless the sensor was found warm in a round after it" {
  var watch = Watch(290)
  watch.find_warm(reading_in(2, 300), :explained([:nobody], [:cleared]))
  watch.hear(reading_in(1, 250))
  expect watch.alarm(0) is none

  watch.hear(reading_in(4, 300))
  watch.hear(reading_in(3, 260))
  expect watch.alarm(0) == LowReading { round: 3, sensor: 0, reading: 260 }
}
