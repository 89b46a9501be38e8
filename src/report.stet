// Words the nodes' conclusions for the operator. Sensors are numbered from 1 here.
import unicode
import ./conclusion { Conclusion }
import ./diagnosis { Diagnosis, is_quiet, quiet_sensors }
import ./evidence { Evidence, RoundNumber }
import ./explanations { Explanation, is_allowed }
import ./node { Node }
import ./ring { Celsius, Ring, Sensor }
import ./simulation { Simulation }
import ./summary { Salt }
import ./watch { LowReading, Watch }

// Whether a table has every sensor's row, or gives just the range of the routine ones.
pub type Detail = full | brief

// What each node concludes at the end of the latest round. Nodes whose text is the same share a
// table. --brief can't make two different tables the same: wherever a sensor's row is left out, it
// would have said "cleared", with no dispute and with the one reading that was given for the round.
pub fn describe_round(simulation: Simulation, conclusions: [Conclusion], detail: Detail) -> Text {
  // Only this round's diagnoses come under this round's heading.
  proved require simulation.ended_with(conclusions)

  var groups = Map<Text, List<Sensor>>()
  for sensor, node in simulation.nodes {
    view = describe_node(node, conclusions[sensor], simulation.round, detail)
    groups.get_or_insert(view, []).push(sensor)
  }

  groups
    .map((view, sensors) => {
      noun = if sensors.size == 1 { "node" } else { "nodes" }
      "Round {simulation.round}, {noun} {sensor_list(sensors)}: {view}\n"
    })
    .join("")
}

fn describe_node(node: Node, conclusion: Conclusion, round: RoundNumber, detail: Detail) -> Text {
  proved require conclusion == :down or node.concludes(conclusion, round)

  // A quiet line never hides a missing reading, a sensor that has to be faulty, or any reading of
  // a round that nothing explains.
  claim before quiet_line(quiet, _) {
    every sensor in quiet {
      node.evidence.readings.has(sensor) and any explanation: Explanation {
        is_allowed(explanation, node.ring, node.evidence) and not explanation.includes(sensor)
      }
    }
  }

  match conclusion {
    :down => "down\n"
    :missed(_) => "missed this round\n{describe_watch(node, conclusion, round)}"
    :diagnosed(found, _) => describe_view(node.ring, node.evidence, found, detail)
      + describe_watch(node, conclusion, round)
  }
}

fn describe_view(ring: Ring, evidence: Evidence, found: Diagnosis, detail: Detail) -> Text {
  headline = match found {
    :explained(smallest, _) => describe_explanations(smallest)
    :unexplained => "UNEXPLAINED DISAGREEMENT, which no two faulty instruments account for"
  }

  quiet = left_out(ring, evidence, found, detail)
  kept = ring.sensors().filter(sensor => not quiet.has(sensor))
  "{headline}\n{sensor_table(kept, evidence, found)}{quiet_lines(quiet, ring, evidence)}"
}

// The sensors whose rows give way to quiet lines.
fn left_out(ring: Ring, evidence: Evidence, found: Diagnosis, detail: Detail) -> List<Sensor> {
  claim every sensor: Sensor {
    result.has(sensor) == (detail == :brief and is_quiet(sensor, ring, evidence, found))
  }

  match detail {
    :full => []
    :brief => quiet_sensors(ring, evidence, found)
  }
}

fn describe_explanations(smallest: [Explanation]) -> Text {
  choices = smallest
    .map(explanation => match explanation {
      :nobody => "no disagreement heard of"
      :one(only) => "a fault in {only + 1}"
      :two(first, second) => "faults in {first + 1} and {second + 1}"
    })
    .join(", or ")
  if smallest.has(:nobody) { choices } else { "explained by {choices}" }
}

// The readings are shown whatever the diagnosis, since a small cold spot looks just like a fault.
fn sensor_table(sensors: [Sensor], evidence: Evidence, found: Diagnosis) -> Text {
  if sensors.is_empty() { return "" }
  var rows: List<List<Text>> = [["sensor", "reading", "standing", "in dispute with"]]
  for sensor in sensors {
    reading = evidence.readings.get(sensor).map(value => value.text()) else "missing"
    standing = match found {
      :explained(_, standings) => standings[sensor].name
      :unexplained => "-"
    }

    rows.push([
      "{sensor + 1}",
      reading,
      standing,
      sensor_list(diagnosis.opponents(sensor, evidence)),
    ])
  }

  unicode.format_table(rows, [:right, :right])
}

// One range for readings that are far apart wouldn't say which sensors are the cold ones.
fn quiet_lines(quiet: [Sensor], ring: Ring, evidence: Evidence) -> Text {
  if quiet.is_empty() { return "" }
  (lowest, highest) = reading_range(quiet, evidence)
  if ring.readings_agree(lowest, highest) { return quiet_line(quiet, evidence) }
  stretches(quiet).map(stretch => quiet_line(stretch, evidence)).join("")
}

fn quiet_line(quiet: [Sensor], evidence: Evidence) -> Text {
  (lowest, highest) = reading_range(quiet, evidence)
  range = if lowest == highest { "{lowest}" } else { "{lowest} to {highest}" }
  "quiet: {sensor_list(quiet)} ({range})\n"
}

fn reading_range(quiet: [Sensor], evidence: Evidence) -> (Celsius, Celsius) {
  // A quiet sensor is cleared, so it has a reading.
  readings = quiet.map(sensor => evidence.readings[sensor])
  (some(lowest), some(highest)) =
    (readings.min(), readings.max()) else panic("a quiet line has at least one sensor")
  (lowest, highest)
}

// The lines that --cold adds below a node's table.
fn describe_watch(node: Node, conclusion: Conclusion, round: RoundNumber) -> Text {
  watch = node.watch else return ""
  var lines = ""
  for low in conclusion.alarms() {
    lines.add(alarm_line(low, alarm_words(low.sensor, watch, node.evidence, conclusion)))
  }

  unwatched = node.ring.sensors().filter(sensor => watch.is_unwatched(sensor, round))
  if not unwatched.is_empty() { lines.add("unwatched: {sensor_list(unwatched)}\n") }
  if lines.is_empty() { "all warm\n" } else { lines }
}

fn alarm_line(low: LowReading, words: Str) -> Text {
  "ALARM at {low.sensor + 1}: {words} ({low.reading} in round {low.round})\n"
}

fn alarm_words(sensor: Sensor, watch: Watch, evidence: Evidence, conclusion: Conclusion) -> Text {
  reads_low = evidence.readings.get(sensor) is some(reading) and watch.is_low(reading)
  match conclusion {
    :diagnosed(:explained(_, standings), _) if reads_low => if standings[sensor] == :cleared {
      "cold"
    } else {
      "cold or faulty"
    }
    :diagnosed(:unexplained, _) if reads_low => "cold"
    else => "not lifted"
  }
}

// The run's last line, below any low readings that no node printed.
pub fn describe_salt(salt: Salt) -> Text {
  match salt {
    :alarm(rounds, never_shown) => {
      lines = never_shown.map(low => alarm_line(low, "never shown"))
      "{lines.join("")}Salt: ALARM in {round_list(rounds)}\n"
    }
    :not_fully_watched(rounds) => "Salt: not fully watched in {round_list(rounds)}\n"
    :warm => "Salt: warm throughout\n"
  }
}

fn round_list(rounds: [RoundNumber]) -> Text {
  noun = if rounds.size == 1 { "round" } else { "rounds" }
  "{noun} {number_list(rounds)}"
}

test round_list {
  [2]          => "round 2"
  [1, 2]       => "rounds 1, 2"
  [1, 2, 3, 5] => "rounds 1-3, 5"
}

fn sensor_list(sensors: [Sensor]) -> Text { number_list(sensors.map(sensor => sensor + 1)) }

test sensor_list {
  []                    => ""
  [6, 5, 5]             => "6, 7"
  [0, 1, 2, 3, 5, 7, 8] => "1-4, 6, 8, 9"
}

// Lists each number once, in order, and shortens stretches of three or more, as in "1-4, 6, 7".
fn number_list(numbers: [Size]) -> Text {
  stretches(Set.of(numbers).keys().sorted())
    .map(stretch => {
      if stretch.size >= 3 {
        "{stretch[0]}-{stretch[stretch.size - 1]}"
      } else {
        stretch.map(number => "{number}").join(", ")
      }
    })
    .join(", ")
}

// Cuts a list wherever a number isn't the next after the one before it.
fn stretches(numbers: [Size]) -> List<List<Size>> {
  claim every stretch in result {
    every number in stretch { numbers.has(number) }
  }

  var found = List<List<Size>>()
  for number in numbers {
    if edit found.last() is some(stretch) and stretch[stretch.size - 1] + 1 == number {
      stretch.push(number)
    } else {
      found.push([number])
    }
  }

  found
}
