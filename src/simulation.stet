// Drives a ring of nodes over the simulated network, a tick at a time.
import random
import ./evidence { RoundNumber }
import ./lies { Lie, distort }
import ./network { Conditions, Network, Ticks }
import ./node { Measurement, Node }
import ./ring { Celsius, Ring, Sensor }

// Ticks count from 1 through the whole run. With no `last`, the node never comes back.
pub data Outage { sensor: Sensor, first: Int = 1, last: Int? = none }

// The same plan and readings always give the same run.
pub data Plan {
  ring: Ring,
  ticks_per_round: Ticks,
  conditions: Conditions = Conditions {},
  outages: List<Outage> = [],
  lies: List<Lie> = [],
  seed: Int = 1,
}

fn Plan.is_down(self, sensor: Sensor, tick: Int) -> Bool {
  @outages.any(
    outage => outage.sensor == sensor and outage.first <= tick <= (outage.last else tick)
  )
}

pub type Simulation {
  plan: Plan,
  network: Network,
  liars_rng: random.Rng,
  tick: Int,
  pub readonly round: RoundNumber,
  pub readonly nodes: List<Node>,
}

pub fn Simulation.new(plan: Plan) -> Simulation {
  Simulation {
    plan,
    network: Network(plan.conditions, random.stream(plan.seed, 0)),
    liars_rng: random.stream(plan.seed, 1),
    tick: 0,
    round: 0,
    nodes: plan.ring.sensors().map(sensor => Node(plan.ring, sensor)),
  }
}

// Messages that are still on their way at the round's end arrive during later rounds.
pub fn Simulation.run_round(edit self, readings: [Celsius]) {
  require readings.size == @nodes.size

  @round += 1
  for step in 0..@plan.ticks_per_round {
    @tick += 1
    @cut_power()
    if step == 0 { @measure(readings) }
    @gossip()
  }
}

pub fn Simulation.is_down(self, sensor: Sensor) -> Bool { @plan.is_down(sensor, @tick) }

// A node that's down waits as it will restart, with only what it had saved.
fn Simulation.cut_power(edit self) {
  for edit node in @nodes {
    if @plan.is_down(node.sensor, @tick) { node = Node(node.ring, node.sensor, node.saved) }
  }
}

fn Simulation.measure(edit self, readings: [Celsius]) {
  for edit node in @nodes {
    if @plan.is_down(node.sensor, @tick) { continue }
    node.measure(Measurement { round: @round, reading: readings[node.sensor] })
  }
}

fn Simulation.gossip(edit self) {
  for node in @nodes {
    if @is_down(node.sensor) { continue }
    truth = Frozen.of(node.evidence)
    is_liar = @plan.lies.any(lie => lie.judge == node.sensor)
    for neighbor in node.neighbors {
      message = if is_liar { Frozen.of(distort(node, @plan.lies, edit @liars_rng)) } else { truth }
      @network.send(neighbor, message)
    }
  }

  for packet in @network.tick() {
    if not @is_down(packet.to) { @nodes[packet.to].receive(packet.message.value) }
  }
}
