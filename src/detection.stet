// Shows that a diagnosis is useful, as safety.stet shows that it's harmless. A node that left every
// sensor undecided would do no harm either. None of this runs.
import ./diagnosis {
  can_be_cleared, diagnose, has_sound_opponent, has_sound_witness, must_be_faulty,
}
import ./evidence { Evidence }
import ./explanations { Explanation, is_allowed }
import ./ring { Ring, Sensor }
import ./safety { World, are_close, as_explanation, is_truthful, is_within_design }

// It's faulty, and reads outside the tolerance of every sound neighbor.
pub spec fn is_plainly_off(sensor: Sensor, world: World) -> Bool {
  world.faulty.has(sensor) and every other: Sensor {
    if is_sound_neighbor(other, sensor, world) { not are_close(other, sensor, world) }
  }
}

spec fn is_sound_neighbor(other: Sensor, sensor: Sensor, world: World) -> Bool {
  world.ring.are_neighbors(other, sensor) and not world.faulty.has(other)
}

// The sensor's reading has arrived, and so has each sound neighbor's verdict on it. The faulty ones
// may have said anything, or nothing.
pub spec fn has_reports_on(sensor: Sensor, evidence: Evidence, world: World) -> Bool {
  evidence.readings.has(sensor) and every other: Sensor {
    if is_sound_neighbor(other, sensor, world) { has_verdict(other, sensor, evidence) }
  }
}

spec fn has_verdict(judge: Sensor, subject: Sensor, evidence: Evidence) -> Bool {
  any verdict in evidence.verdicts { verdict.judge == judge and verdict.subject == subject }
}

// In a smaller ring, two faulty instruments can match the sound ones in number.
pub spec fn meets_assumptions(evidence: Evidence, world: World) -> Bool {
  world.ring.size >= 5
    and is_within_design(world)
    and evidence.round == world.round
    and is_truthful(evidence, world)
}

pub proof fn a_sensor_that_is_plainly_off_is_found(
  sensor: Sensor,
  evidence: Evidence,
  world: World,
) {
  require meets_assumptions(evidence, world)
  require is_plainly_off(sensor, world), has_reports_on(sensor, evidence, world)

  claim diagnose(world.ring, evidence) is :explained(_, standings) and standings[sensor] == :faulty

  prove is_allowed(as_explanation(world.faulty), world.ring, evidence)

  is_in_every_explanation(sensor, evidence, world)
}

pub proof fn the_rest_are_cleared(sensor: Sensor, evidence: Evidence, world: World) {
  require meets_assumptions(evidence, world), sensor < world.ring.size, not world.faulty.has(sensor)
  require has_reports_on(sensor, evidence, world)
  require every bad in world.faulty {
    is_plainly_off(bad, world) and has_reports_on(bad, evidence, world)
  }

  claim diagnose(world.ring, evidence) is :explained(_, standings) and standings[sensor] == :cleared

  truth = as_explanation(world.faulty)
  prove is_allowed(truth, world.ring, evidence)
  prove every bad in world.faulty { must_be_faulty(bad, world.ring, evidence) } by {
    is_in_every_explanation(bad, evidence, world)
  }

  prove every explanation: Explanation {
    if is_allowed(explanation, world.ring, evidence) {
      has_sound_witness(sensor, explanation, evidence)
        and not has_sound_opponent(sensor, explanation, evidence)
    }
  } by {
    prove every bad in world.faulty { explanation.includes(bad) }
    witness = neighbor_outside(sensor, explanation, :nobody, world.ring)
    prove is_sound_neighbor(witness, sensor, world)
    prove has_verdict(witness, sensor, evidence)
    prove are_close(witness, sensor, world)
  }

  prove can_be_cleared(sensor, world.ring, evidence)
  prove not must_be_faulty(sensor, world.ring, evidence)
}

// Three sound neighbors accuse it, and no explanation has room for all three.
proof fn is_in_every_explanation(sensor: Sensor, evidence: Evidence, world: World) {
  require meets_assumptions(evidence, world)
  require is_plainly_off(sensor, world), has_reports_on(sensor, evidence, world)

  claim must_be_faulty(sensor, world.ring, evidence)

  prove every explanation: Explanation {
    if is_allowed(explanation, world.ring, evidence) { explanation.includes(sensor) }
  } by {
    accuser = neighbor_outside(sensor, explanation, as_explanation(world.faulty), world.ring)
    prove is_sound_neighbor(accuser, sensor, world)
    prove has_verdict(accuser, sensor, evidence)
    prove not are_close(accuser, sensor, world)
  }
}

// A neighbor that's in neither set. There are four neighbors, and the sets rule out three at most.
spec fn neighbor_outside(
  sensor: Sensor,
  first: Explanation,
  second: Explanation,
  ring: Ring,
) -> Sensor {
  claim if ring.size >= 5
      and sensor < ring.size
      and (second == :nobody or second.includes(sensor)) {
    ring.are_neighbors(result, sensor)
      and not first.includes(result)
      and not second.includes(result)
  }

  if ring.size < 5 or sensor >= ring.size { return sensor }
  one_on = ring.after(sensor)
  two_on = ring.after(one_on)
  one_back = if sensor >= 1 { sensor - 1 } else { ring.size - 1 }
  two_back = if one_back >= 1 { one_back - 1 } else { ring.size - 1 }
  if not first.includes(one_on) and not second.includes(one_on) { return one_on }
  if not first.includes(two_on) and not second.includes(two_on) { return two_on }
  if not first.includes(one_back) and not second.includes(one_back) { return one_back }
  two_back
}
