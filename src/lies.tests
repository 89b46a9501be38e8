// The claims say what a liar leaves alone. These tests see that it does lie.
import ./node { Measurement }
import ./samples { honest, ring_of }

// Node 2 of six, which has heard everything. Of its neighbors, only 3 is cold.
fn informed_node() -> Node {
  var node = Node(ring_of(6), 2)
  node.measure(Measurement { round: 1, reading: 565 })
  node.receive(honest([565, 565, 565, 400, 565, 565]))
  node
}

// The verdicts that the node gives as its own in one message, as in "1+" for agreeing with 1.
fn told(node: Node, lies: List<Lie>, edit rng: random.Rng) -> Text {
  distort(node, lies, edit rng).verdicts
    .filter(verdict => verdict.judge == node.sensor)
    .map(verdict => "{verdict.subject}{if verdict.outcome == :agrees { "+" } else { "-" }}")
    .sorted()
    .join(" ")
}

test "a lie takes the place of the true verdict" {
  var rng = random.new(1)
  node = informed_node()
  expect told(node, [], edit rng) == "0+ 1+ 3- 4+"
  expect told(node, [Lie { judge: 2, subject: 3, outcome: :agrees }], edit rng) == "0+ 1+ 3+ 4+"
  expect told(node, [Lie { judge: 2, subject: 0, outcome: :disagrees }], edit rng) == "0- 1+ 3- 4+"
  expect told(node, [Lie { judge: 2, outcome: :disagrees }], edit rng) == "0- 1- 3- 4-"
  expect told(node, [Lie { judge: 1, outcome: :disagrees }], edit rng) == "0+ 1+ 3- 4+"
}

test "a liar needs no readings to give its verdicts" {
  var rng = random.new(1)
  expect told(Node(ring_of(6), 2), [Lie { judge: 2, outcome: :agrees }], edit rng) == "0+ 1+ 3+ 4+"
}

test "a two-faced liar picks one outcome for each message" {
  var rng = random.new(1)
  lies = Outcome.all.map(outcome => Lie { judge: 2, subject: 3, outcome })
  messages = List.filled_by(50, _ => told(informed_node(), lies, edit rng))
  expect Set.of(messages).keys().sorted() == ["0+ 1+ 3+ 4+", "0+ 1+ 3- 4+"]
}
