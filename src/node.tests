import ./samples { heard, honest, ring_of }
import ./watch { LowReading }

fn measured(sensor: Sensor, round: RoundNumber, reading: Celsius) -> Node {
  var node = Node(ring_of(8), sensor)
  node.measure(Measurement { round, reading })
  node
}

test "a node judges its neighbors, and nobody further away" {
  var node = measured(0, 1, 565)
  node.receive(measured(1, 1, 566).evidence)
  node.receive(measured(6, 1, 400).evidence)
  node.receive(measured(3, 1, 400).evidence)
  expect node.evidence.verdicts == heard([(0, 6)], agrees: [(0, 1)]).verdicts
  expect node.evidence.readings.size == 4
}

test "a neighbor that measured first is judged once the node has measured too" {
  var node = Node(ring_of(8), 0)
  node.receive(measured(1, 1, 400).evidence)
  expect node.evidence.verdicts.is_empty()
  node.measure(Measurement { round: 1, reading: 565 })
  expect node.evidence.verdicts == heard([(0, 1)]).verdicts
}

test "readings of different rounds aren't compared" {
  var ahead = measured(0, 2, 300), behind = measured(1, 1, 565)
  ahead.receive(behind.evidence)
  behind.receive(ahead.evidence)
  expect ahead.evidence == measured(0, 2, 300).evidence
  expect behind.evidence == ahead.evidence
}

test "a restart forgets the gossip, and keeps the round's reading" {
  var node = measured(0, 1, 565)
  node.receive(measured(1, 1, 400).evidence)
  var restarted = Node(node.ring, node.sensor, node.saved)
  restarted.measure(Measurement { round: 1, reading: 400 })
  expect restarted.evidence == measured(0, 1, 565).evidence

  restarted.receive(measured(1, 1, 400).evidence)
  expect restarted.evidence == node.evidence
}

fn watchful() -> Node { Node(ring_of(5), 0, watch: Watch(290)) }

fn Node.alarm(self, sensor: Sensor) -> LowReading? { (try @watch).alarm(sensor) }

test "a node raises an alarm as soon as it takes or hears a low reading" {
  var node = watchful()
  node.measure(Measurement { round: 1, reading: 250 })
  expect node.alarm(0) == LowReading { round: 1, sensor: 0, reading: 250 }
  node.receive(measured(1, 1, 260).evidence)
  expect node.alarm(1) == LowReading { round: 1, sensor: 1, reading: 260 }
}

test "a late low reading raises an alarm, and stays out of the table" {
  var node = watchful()
  node.measure(Measurement { round: 2, reading: 300 })
  node.receive(measured(1, 1, 250).evidence)
  expect node.alarm(1) == LowReading { round: 1, sensor: 1, reading: 250 }
  expect node.evidence == measured(0, 2, 300).evidence
}

test "a node that missed the round finds nobody warm by an earlier round's table" {
  var node = watchful()
  node.receive(honest([300, 300, 300, 300, 300]))
  expect node.end_round(2) == :missed([])
  expect node.watch == Watch(290)
  expect node.end_round(1) is :diagnosed(:explained(_, _), [])
  expect node.watch is some(watch) and watch.is_warm(3, 1)
}
