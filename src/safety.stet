// Ties a node's diagnosis to what's really in the tank. None of this runs.
//
// The claims in node.stet say that a node starts with truthful evidence, and keeps it so as long as
// the messages that it gets are truthful too. The proof here says that truthful evidence can't lead
// to a harmful diagnosis. The claims in simulation.stet join the two for a whole run.
import ./diagnosis { Diagnosis, diagnose }
import ./evidence { Evidence, RoundNumber }
import ./explanations { Explanation, is_allowed }
import ./ring { Celsius, Ring, Sensor }

// The facts of one round, which no node knows: what each instrument shows, and which are faulty.
pub data World { ring: Ring, round: RoundNumber, readings: List<Celsius>, faulty: List<Sensor> }

pub spec fn are_close(a: Sensor, b: Sensor, world: World) -> Bool {
  world.readings.get(a) is some(first)
    and world.readings.get(b) is some(second)
    and (first.units - second.units).abs() <= world.ring.tolerance.units
}

// At most two instruments are faulty, and sound neighbors read within the tolerance.
pub spec fn is_within_design(world: World) -> Bool {
  world.faulty.size <= 2
    and (every sensor in world.faulty { sensor < world.ring.size })
    and every a: Sensor {
      every b: Sensor {
        if world.ring.are_neighbors(a, b) and not world.faulty.has(a) and not world.faulty.has(b) {
          are_close(a, b, world)
        }
      }
    }
}

// Any report may be missing. A faulty judge's verdicts may be anything, and so may all that's said
// about other rounds.
pub spec fn is_truthful(evidence: Evidence, world: World) -> Bool {
  if evidence.round != world.round { return true }
  (every sensor, reading in evidence.readings { world.readings.get(sensor) == reading })
    and every verdict in evidence.verdicts {
      if not world.faulty.has(verdict.judge) {
        world.ring.are_neighbors(verdict.judge, verdict.subject)
          and (verdict.outcome == :agrees) == are_close(verdict.judge, verdict.subject, world)
      }
    }
}

// There's no false alarm, and a sound sensor is never called faulty. A cleared sensor is sound, or
// reads within the tolerance of a sound neighbor.
pub spec fn is_harmless(diagnosis: Diagnosis, world: World) -> Bool {
  diagnosis is :explained(_, standings) and every sensor, standing in standings {
    match standing {
      :faulty => world.faulty.has(sensor)
      :cleared => not world.faulty.has(sensor) or is_close_to_a_sound_neighbor(sensor, world)
      :undecided => true
    }
  }
}

spec fn is_close_to_a_sound_neighbor(sensor: Sensor, world: World) -> Bool {
  any other: Sensor {
    world.ring.are_neighbors(other, sensor)
      and not world.faulty.has(other)
      and are_close(other, sensor, world)
  }
}

pub proof fn a_diagnosis_does_no_harm(evidence: Evidence, world: World) {
  require is_within_design(world), evidence.round == world.round, is_truthful(evidence, world)

  claim is_harmless(diagnose(world.ring, evidence), world)

  // What really happened is always one of the explanations.
  prove is_allowed(as_explanation(world.faulty), world.ring, evidence)
}

pub spec fn as_explanation(faulty: [Sensor]) -> Explanation {
  claim if faulty.size <= 2 {
    every sensor: Sensor { result.includes(sensor) == faulty.has(sensor) }
  }

  if faulty.size == 0 { return :nobody }
  low = min(faulty[0], faulty[faulty.size - 1])
  high = max(faulty[0], faulty[faulty.size - 1])
  if low == high { :one(low) } else { :two(low, high) }
}
