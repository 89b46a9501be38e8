// Words the nodes' conclusions for the operator. Sensors are numbered from 1 here.
import unicode
import ./diagnosis { Diagnosis, diagnose }
import ./evidence { Evidence }
import ./explanations { Explanation }
import ./node { Node }
import ./ring { Ring, Sensor }
import ./simulation { Simulation }

// What each node concludes at the end of the latest round. Nodes that say the same share a table.
pub fn describe_round(simulation: Simulation) -> Text {
  // Only this round's evidence is diagnosed under this round's heading.
  claim before diagnose(_, evidence) { evidence.round == simulation.round }

  var groups = Map<Text, List<Sensor>>()
  for node in simulation.nodes {
    groups.get_or_insert(describe_node(node, simulation), []).push(node.sensor)
  }

  groups
    .map((view, sensors) => {
      noun = if sensors.size == 1 { "node" } else { "nodes" }
      "Round {simulation.round}, {noun} {number_list(sensors)}: {view}\n"
    })
    .join("")
}

fn describe_node(node: Node, simulation: Simulation) -> Text {
  if simulation.is_down(node.sensor) { return "down\n" }

  // What it knows of an earlier round mustn't pass for this one's.
  if node.evidence.round != simulation.round { return "missed this round\n" }
  describe_view(node.ring, node.evidence)
}

fn describe_view(ring: Ring, evidence: Evidence) -> Text {
  found = diagnose(ring, evidence)
  headline = match found {
    :explained(_) => describe_explanations(explanations.smallest(ring, evidence))
    :unexplained => "UNEXPLAINED DISAGREEMENT, which no two faulty instruments account for"
  }

  "{headline}\n{sensor_table(ring, evidence, found)}"
}

fn describe_explanations(smallest: [Explanation]) -> Text {
  choices = smallest
    .map(explanation => match explanation {
      :nobody => "no disagreement heard of"
      :one(only) => "a fault in {only + 1}"
      :two(first, second) => "faults in {first + 1} and {second + 1}"
    })
    .join(", or ")
  if smallest.has(:nobody) { choices } else { "explained by {choices}" }
}

// The readings are shown whatever the diagnosis, since a small cold spot looks just like a fault.
fn sensor_table(ring: Ring, evidence: Evidence, found: Diagnosis) -> Text {
  var rows: List<List<Text>> = [["sensor", "reading", "standing", "in dispute with"]]
  for sensor in ring.sensors() {
    reading = evidence.readings.get(sensor).map(value => value.text()) else "missing"
    standing = match found {
      :explained(standings) => standings[sensor].name
      :unexplained => "-"
    }

    rows.push([
      "{sensor + 1}",
      reading,
      standing,
      number_list(diagnosis.opponents(sensor, evidence)),
    ])
  }

  unicode.format_table(rows, [:right, :right])
}

// Lists each sensor once, in order, and shortens runs of three or more, as in "1-4, 6, 7".
fn number_list(sensors: [Sensor]) -> Text {
  var runs = List<List<Int>>()
  for sensor in Set.of(sensors).keys().sorted() {
    number = sensor + 1
    if edit runs.last() is some(run) and run.last() == number - 1 {
      run.push(number)
    } else {
      runs.push([number])
    }
  }

  runs
    .map(run => {
      if run.size >= 3 {
        "{run[0]}-{run[run.size - 1]}"
      } else {
        run.map(number => "{number}").join(", ")
      }
    })
    .join(", ")
}

test number_list {
  []                    => ""
  [6, 5, 5]             => "6, 7"
  [0, 1, 2, 3, 5, 7, 8] => "1-4, 6, 8, 9"
}
