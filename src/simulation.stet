// Drives a ring of nodes over the simulated network, a tick at a time.
part guarantees

import random
import ./conclusion { Conclusion }
import ./diagnosis { diagnose }
import ./evidence { RoundNumber }
import ./explanations { Explanation, is_allowed }
import ./lies { Lie, distort, is_message_from }
import ./network { Conditions, Network, Ticks }
import ./node { Measurement, Node }
import ./ring { Celsius, Ring, Sensor }
import ./safety { World, a_diagnosis_does_no_harm, is_harmless, is_truthful, is_within_design }
import ./watch { Watch }

// Ticks count from 1 through the whole run. With no `last`, the node never comes back.
pub data Outage { sensor: Sensor, first: Int = 1, last: Int? = none }

// The same plan and readings always give the same run.
pub data Plan {
  ring: Ring,
  ticks_per_round: Ticks,
  conditions: Conditions = Conditions {},
  outages: List<Outage> = [],
  lies: List<Lie> = [],
  seed: Int = 1,
  cold: Celsius? = none,
}

// The world has this plan's ring, and counts every liar as faulty.
pub spec fn Plan.allows(self, world: World) -> Bool {
  world.ring == @ring and every lie in @lies { world.faulty.has(lie.judge) }
}

pub spec fn Plan.has_power(self, sensor: Int, tick: Int) -> Bool {
  every outage in @outages {
    outage.sensor != sensor or tick < outage.first or (outage.last is some(last) and tick > last)
  }
}

pub fn Plan.is_down(self, sensor: Sensor, tick: Int) -> Bool {
  @outages.any(
    outage => outage.sensor == sensor and outage.first <= tick <= (outage.last else tick)
  )
}

pub type Simulation {
  pub readonly plan: Plan,
  network: Network,
  liars_rng: random.Rng,
  pub readonly tick: Int,
  pub readonly round: RoundNumber,
  pub readonly nodes: List<Node>,

  // What the instruments show in this round.
  given_readings: ProofOnly<List<Celsius>> = proof_only([]),
}
  claim @nodes.size == @plan.ring.size
  claim every at, node in @nodes { node.sensor == at and node.ring == @plan.ring }
  claim every node in @nodes { (node.saved?.round else 0) <= @round }
  claim every node in @nodes { node.watch?.cold == @plan.cold }
  claim every node in @nodes {
    if node.watch is some(watch) {
      every _, round in watch.warm_rounds { round <= @round }
    }
  }

  claim every world: World {
    if @could_be(world) {
      @network.carries_truth(world) and every node in @nodes { node.holds_truth(world) }
    }
  }

// The world is this round's, or that of any round to come.
spec fn Simulation.could_be(self, world: World) -> Bool {
  @plan.allows(world)
    and (world.round > @round or (world.round == @round and world.readings == @given_readings))
}

// Some explanation fits for each node that has a table of this round.
pub spec fn Simulation.is_explained_to_all(self) -> Bool {
  every node in @nodes {
    if not @plan.is_down(node.sensor, @tick) and node.evidence.round == @round {
      any explanation: Explanation { is_allowed(explanation, node.ring, node.evidence) }
    }
  }
}

// There's a conclusion for each node, and it's that node's own.
pub spec fn Simulation.ended_with(self, conclusions: [Conclusion]) -> Bool {
  conclusions.size == @nodes.size and every sensor, node in @nodes {
    if @plan.is_down(sensor, @tick) {
      conclusions[sensor] == :down
    } else {
      node.concludes(conclusions[sensor], @round)
    }
  }
}

pub fn Simulation.new(plan: Plan) -> Simulation {
  claim result.plan == plan and result.round == 0

  Simulation {
    plan,
    network: Network(plan.conditions, random.stream(plan.seed, 0)),
    liars_rng: random.stream(plan.seed, 1),
    tick: 0,
    round: 0,
    nodes: plan.ring.sensors()
      .map(sensor => Node(plan.ring, sensor, watch: plan.cold.map(cold => Watch(cold)))),
  }
}

// Returns what became of each node, in ring order. Messages that are still on their way at the
// round's end arrive during later rounds.
pub fn Simulation.run_round(edit self, readings: [Celsius]) -> List<Conclusion> {
  require readings.size == @nodes.size

  claim @round == old @round + 1 and @plan == old @plan
  claim @tick == old @tick + @plan.ticks_per_round
  claim @ended_with(result)
  claim @has_measured(old @nodes, readings, old @tick + 1)
  claim @has_only_given_readings(readings)
  claim @does_no_harm(readings)
  claim @finds_warm_by_its_tables()
  claim @finds_no_low_warm(readings)
  claim @holds_alarms(old @nodes)
  claim @has_alarms_for_lows(readings, old @tick + 1)

  @round += 1
  @given_readings = proof_only(readings)
  for step in 0..@plan.ticks_per_round {
    invariant @keeps_watches(old @nodes)
    invariant if step == 0 {
      @keeps_saved(old @nodes)
    } else {
      @has_measured(old @nodes, readings, old @tick + 1)
    }

    @tick += 1
    @cut_power()
    if step == 0 { @measure(readings) }
    @gossip()
  }

  conclusions = @end_round()
  proof truth_is_kept(self, readings)
  conclusions
}

// A node that's down waits as it will restart, with only what it had saved.
fn Simulation.cut_power(edit self) {
  claim @keeps_watches(old @nodes)
  claim @keeps_saved(old @nodes)

  for edit node in @nodes {
    if @plan.is_down(node.sensor, @tick) {
      node = Node(node.ring, node.sensor, node.saved, node.watch)
    }
  }
}

fn Simulation.measure(edit self, readings: [Celsius]) {
  proved require readings == @given_readings, readings.size == @nodes.size
  proved require every node in @nodes { (node.saved?.round else 0) < @round }

  claim @keeps_watches(old @nodes)
  claim @has_measured(old @nodes, readings, @tick)

  for edit node in @nodes {
    if @plan.is_down(node.sensor, @tick) { continue }
    node.measure(Measurement { round: @round, reading: readings[node.sensor] })
  }
}

fn Simulation.gossip(edit self) {
  claim @keeps_watches(old @nodes)
  claim @keeps_saved(old @nodes)

  // Each message is from a neighbor that's up, and is bent only as the plan says.
  claim before Network.send(_, to, message) {
    any node in old @nodes {
      node.ring.are_neighbors(node.sensor, to)
        and not (old @plan).is_down(node.sensor, old @tick)
        and is_message_from(message.value, node, old @plan.lies)
    }
  }

  for node in @nodes {
    if @plan.is_down(node.sensor, @tick) { continue }
    truth = Frozen.of(node.evidence)
    is_liar = @plan.lies.any(lie => lie.judge == node.sensor)
    for neighbor in node.neighbors {
      message = if is_liar { Frozen.of(distort(node, @plan.lies, edit @liars_rng)) } else { truth }
      @network.send(neighbor, message)
    }
  }

  for packet in @network.tick() {
    if not @plan.is_down(packet.to, @tick) { @nodes[packet.to].receive(packet.message.value) }
  }
}

fn Simulation.end_round(edit self) -> List<Conclusion> {
  claim @ended_with(result)
  claim @keeps_saved(old @nodes)
  claim every at, node in @nodes {
    if @plan.is_down(at, @tick) {
      identical(node, (old @nodes)[at])
    } else {
      node.has_found_warm((old @nodes)[at], @round)
    }
  }

  var conclusions = List<Conclusion>()
  for edit node in @nodes {
    conclusions.push(if @plan.is_down(node.sensor, @tick) { :down } else { node.end_round(@round) })
  }

  conclusions
}
