// Sends 1,000 messages at once, and counts those that arrive in each of the next four ticks.
fn arrivals(conditions: Conditions) -> List<Int> {
  var network = Network(conditions, random.new(1))
  for _ in 0..1000 { network.send(0, Frozen.of(Evidence(1))) }
  List.filled_by(4, _ => network.tick().size)
}

test "a perfect network delivers each message once, in the same tick" {
  expect arrivals(Conditions {}) == [1000, 0, 0, 0]
}

test "the given share of messages is lost" {
  expect 650 < arrivals(Conditions { loss: 30 }).sum() < 750
  expect arrivals(Conditions { loss: 100 }).sum() == 0
}

test "delays are spread up to the longest" {
  counts = arrivals(Conditions { max_delay: 3 })
  expect counts[..3].sum() == 1000 and counts[..3].all(count => count > 250)
}
