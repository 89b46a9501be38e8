// Drives a ring of nodes over the simulated network, a tick at a time.
import random
import ./evidence { RoundNumber }
import ./network { Conditions, Network, Ticks }
import ./node { Measurement, Node }
import ./ring { Celsius, Ring }

// The same plan and readings always give the same run.
pub data Plan {
  ring: Ring,
  ticks_per_round: Ticks,
  conditions: Conditions = Conditions {},
  seed: Int = 1,
}

pub type Simulation {
  plan: Plan,
  network: Network,
  pub readonly round: RoundNumber,
  pub readonly nodes: List<Node>,
}

pub fn Simulation.new(plan: Plan) -> Simulation {
  Simulation {
    plan,
    network: Network(plan.conditions, random.stream(plan.seed, 0)),
    round: 0,
    nodes: plan.ring.sensors().map(sensor => Node(plan.ring, sensor)),
  }
}

// Every node measures at the round's first tick. Messages that are still on their way at its end
// arrive during later rounds.
pub fn Simulation.run_round(edit self, readings: [Celsius]) {
  require readings.size == @nodes.size

  @round += 1
  for edit node in @nodes {
    node.measure(Measurement { round: @round, reading: readings[node.sensor] })
  }

  for _ in 0..@plan.ticks_per_round { @gossip() }
}

fn Simulation.gossip(edit self) {
  for node in @nodes {
    message = Frozen.of(node.evidence)
    for neighbor in node.neighbors { @network.send(neighbor, message) }
  }

  for packet in @network.tick() { @nodes[packet.to].receive(packet.message.value) }
}
