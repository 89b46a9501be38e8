// The rules that Simulation.run_round and its steps claim, each under its own name. `earlier` has
// the nodes as they were before the round or the step. None of this runs.
part of simulation

// Each node that was up at this tick has saved its reading of this round. The rest have what they
// had saved before.
spec fn Simulation.has_measured(self, earlier: [Node], readings: [Celsius], tick: Int) -> Bool {
  earlier.size == @nodes.size and readings.size == @nodes.size and every sensor, node in @nodes {
    node.saved
      == if @plan.is_down(sensor, tick) {
        earlier[sensor].saved
      } else {
        Measurement { round: @round, reading: readings[sensor] }
      }
  }
}

// No node has lost or changed its saved measurement.
spec fn Simulation.keeps_saved(self, earlier: [Node]) -> Bool {
  earlier.size == @nodes.size and every at, node in @nodes { node.saved == earlier[at].saved }
}

// No node has forgotten a low reading, or found anybody warm.
spec fn Simulation.keeps_watches(self, earlier: [Node]) -> Bool {
  earlier.size == @nodes.size and every at, node in @nodes { node.keeps_watch(earlier[at]) }
}

// However many instruments are faulty, each reading that a node has for this round is the one that
// was given for that sensor.
spec fn Simulation.has_only_given_readings(self, readings: [Celsius]) -> Bool {
  every node in @nodes {
    if node.evidence.round == @round {
      every sensor, reading in node.evidence.readings { readings.get(sensor) == reading }
    }
  }
}

// With at most two faulty, no node's diagnosis of this round does harm.
spec fn Simulation.does_no_harm(self, readings: [Celsius]) -> Bool {
  every world: World {
    if @plan.allows(world)
        and world.round == @round
        and world.readings == readings
        and is_within_design(world) {
      every node in @nodes { is_diagnosed_harmlessly(node, world) }
    }
  }
}

spec fn is_diagnosed_harmlessly(node: Node, world: World) -> Bool {
  if diagnose(node.ring, node.evidence) returns found {
    if node.evidence.round == world.round { is_harmless(found, world) }
  }
}

// A node finds a sensor warm exactly if it's up, and its table says so.
spec fn Simulation.finds_warm_by_its_tables(self) -> Bool {
  every node in @nodes {
    if node.watch is some(watch) {
      every sensor: Sensor {
        watch.is_warm(sensor, @round)
          == (not @plan.is_down(node.sensor, @tick) and node.finds_warm(sensor, @round))
      }
    }
  }
}

// Whatever the sensors say of each other, one that was given a low reading is never found warm.
spec fn Simulation.finds_no_low_warm(self, readings: [Celsius]) -> Bool {
  every node in @nodes {
    if node.watch is some(watch) {
      every sensor, reading in readings {
        if watch.is_warm(sensor, @round) { reading >= watch.cold }
      }
    }
  }
}

// No silence, lie or restart ends an alarm. Only finding the sensor warm does.
spec fn Simulation.holds_alarms(self, earlier: [Node]) -> Bool {
  earlier.size == @nodes.size and every at, node in @nodes {
    if earlier[at].watch is some(before) {
      node.watch is some(watch) and every sensor: Sensor {
        if before.alarm(sensor) is some(low) and not watch.is_warm(sensor, @round) {
          watch.alarm(sensor) is some(held) and held.round >= low.round
        }
      }
    }
  }
}

// A node has an alarm for each low reading of this round that it took, or has in its table.
spec fn Simulation.has_alarms_for_lows(self, readings: [Celsius], first_tick: Int) -> Bool {
  every node in @nodes {
    if node.watch is some(watch) {
      every sensor, reading in readings {
        took_it = sensor == node.sensor and not @plan.is_down(sensor, first_tick)
        shows_it = node.evidence.round == @round and node.evidence.readings.has(sensor)
        if reading < watch.cold and (took_it or shows_it) { watch.alarm(sensor) is not none }
      }
    }
  }
}

// Whoever is faulty, the nodes' evidence is truthful, and the rules about it follow from that.
proof fn truth_is_kept(simulation: Simulation, readings: [Celsius]) {
  require readings == simulation.given_readings

  claim simulation.has_only_given_readings(readings)
  claim simulation.does_no_harm(readings)

  spec with_liars = World {
    ring: simulation.plan.ring,
    round: simulation.round,
    readings,
    faulty: simulation.plan.lies.map(lie => lie.judge),
  }

  prove simulation.could_be(with_liars)
  prove every world: World {
    if simulation.could_be(world) and world.round == simulation.round and is_within_design(world) {
      every node in simulation.nodes { is_diagnosed_harmlessly(node, world) }
    }
  } by {
    prove every node in simulation.nodes { is_diagnosed_harmlessly(node, world) } by {
      if node.evidence.round == world.round { a_diagnosis_does_no_harm(node.evidence, world) }
    }
  }
}
