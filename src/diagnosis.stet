// What a node concludes from the explanations that fit its evidence.
import ./evidence { Evidence, Outcome }
import ./explanations { Explanation, has_none_to_spare, is_allowed }
import ./ring { Ring, Sensor }

pub type Standing = cleared | faulty | undecided

// `explained` has the explanations that fit with no sensor to spare, and a standing for each
// sensor, in ring order.
pub type Diagnosis = explained(smallest: List<Explanation>, standings: List<Standing>) | unexplained

// Somebody that the explanation takes as sound agrees with the sensor.
pub spec fn has_sound_witness(
  sensor: Sensor,
  explanation: Explanation,
  evidence: Evidence,
) -> Bool {
  any verdict in evidence.verdicts {
    verdict.subject == sensor
      and verdict.outcome == :agrees
      and not explanation.includes(verdict.judge)
  }
}

// The sensor accuses, or is accused by, somebody that the explanation takes as sound.
pub spec fn has_sound_opponent(
  sensor: Sensor,
  explanation: Explanation,
  evidence: Evidence,
) -> Bool {
  any verdict in evidence.verdicts {
    verdict.outcome == :disagrees
      and ((verdict.subject == sensor and not explanation.includes(verdict.judge))
        or (verdict.judge == sensor and not explanation.includes(verdict.subject)))
  }
}

pub spec fn must_be_faulty(sensor: Sensor, ring: Ring, evidence: Evidence) -> Bool {
  every explanation: Explanation {
    if is_allowed(explanation, ring, evidence) { explanation.includes(sensor) }
  }
}

// A fault that doesn't show can never be ruled out. So a sensor is cleared if, even where an
// explanation takes it as faulty, the sound sensors back its reading.
pub spec fn can_be_cleared(sensor: Sensor, ring: Ring, evidence: Evidence) -> Bool {
  evidence.readings.has(sensor)
    and (any explanation: Explanation {
      is_allowed(explanation, ring, evidence) and has_sound_witness(sensor, explanation, evidence)
    })
    and every explanation: Explanation {
      if is_allowed(explanation, ring, evidence) and explanation.includes(sensor) {
        has_sound_witness(sensor, explanation, evidence)
          and not has_sound_opponent(sensor, explanation, evidence)
      }
    }
}

// Those who gave this outcome for the sensor.
fn judges(sensor: Sensor, outcome: Outcome, evidence: Evidence) -> List<Sensor> {
  evidence.verdicts.keys()
    .filter(verdict => verdict.subject == sensor and verdict.outcome == outcome)
    .map(verdict => verdict.judge)
}

// Those who accuse the sensor, and those whom it accuses. One may be listed twice.
pub fn opponents(sensor: Sensor, evidence: Evidence) -> List<Sensor> {
  claim every other: Sensor {
    result.has(other) == any verdict in evidence.verdicts {
      verdict.outcome == :disagrees
        and ((verdict.judge == sensor and verdict.subject == other)
          or (verdict.judge == other and verdict.subject == sensor))
    }
  }

  accused = evidence.verdicts.keys()
    .filter(verdict => verdict.judge == sensor and verdict.outcome == :disagrees)
    .map(verdict => verdict.subject)
  judges(sensor, :disagrees, evidence) + accused
}

spec fn is_in_dispute(sensor: Sensor, evidence: Evidence) -> Bool {
  any verdict in evidence.verdicts {
    verdict.outcome == :disagrees and (verdict.judge == sensor or verdict.subject == sensor)
  }
}

fn has_opponent(sensor: Sensor, evidence: Evidence) -> Bool {
  claim result == is_in_dispute(sensor, evidence)

  not opponents(sensor, evidence).is_empty()
}

fn has_sound_member(sensors: [Sensor], explanation: Explanation) -> Bool {
  sensors.any(sensor => not explanation.includes(sensor))
}

fn standing(sensor: Sensor, fitting: [Explanation], ring: Ring, evidence: Evidence) -> Standing {
  proved require every explanation: Explanation {
    fitting.has(explanation) == is_allowed(explanation, ring, evidence)
  }

  claim (result == :faulty) == must_be_faulty(sensor, ring, evidence)
  claim if result != :faulty {
    (result == :cleared) == can_be_cleared(sensor, ring, evidence)
  }

  if fitting.all(explanation => explanation.includes(sensor)) { return :faulty }

  // Only liars can vouch for a reading that nobody has seen.
  if not evidence.readings.has(sensor) { return :undecided }

  witnesses = judges(sensor, :agrees, evidence)
  against = opponents(sensor, evidence)
  prove every explanation: Explanation {
    has_sound_member(witnesses, explanation) == has_sound_witness(sensor, explanation, evidence)
  }

  prove every explanation: Explanation {
    has_sound_member(against, explanation) == has_sound_opponent(sensor, explanation, evidence)
  }

  // Without this, a sensor that nobody has tested could be cleared by elimination.
  has_witness = fitting.any(explanation => has_sound_member(witnesses, explanation))
  is_backed = fitting.all(explanation => {
    not explanation.includes(sensor)
      or (has_sound_member(witnesses, explanation) and not has_sound_member(against, explanation))
  })

  if has_witness and is_backed { :cleared } else { :undecided }
}

pub spec fn is_diagnosis_of(diagnosis: Diagnosis, ring: Ring, evidence: Evidence) -> Bool {
  something_fits = any explanation: Explanation { is_allowed(explanation, ring, evidence) }
  :explained(smallest, standings) = diagnosis else return not something_fits
  something_fits
    and standings.size == ring.size
    and (every sensor in 0..ring.size {
      (standings[sensor] == :faulty) == must_be_faulty(sensor, ring, evidence)
    })
    and (every sensor, found in standings {
      if found != :faulty {
        (found == :cleared) == can_be_cleared(sensor, ring, evidence)
      }
    })
    and every explanation: Explanation {
      smallest.has(explanation)
        == (is_allowed(explanation, ring, evidence)
          and has_none_to_spare(explanation, ring, evidence))
    }
}

pub fn diagnose(ring: Ring, evidence: Evidence) -> Diagnosis {
  claim is_diagnosis_of(result, ring, evidence)

  fitting = explanations.allowed(ring, evidence)
  if fitting.is_empty() { return :unexplained }

  standings = List.filled_by(ring.size, sensor => standing(sensor, fitting, ring, evidence))
  :explained(explanations.smallest(fitting, ring, evidence), standings)
}

pub spec fn is_quiet(sensor: Sensor, ring: Ring, evidence: Evidence, found: Diagnosis) -> Bool {
  sensor < ring.size
    and found is :explained(_, standings)
    and standings.get(sensor) == :cleared
    and not is_in_dispute(sensor, evidence)
}

// The sensors that are cleared and in no dispute. When no explanation fits, none is quiet: the
// middle of a wide cold spot is in no dispute.
pub fn quiet_sensors(ring: Ring, evidence: Evidence, found: Diagnosis) -> List<Sensor> {
  claim every sensor: Sensor {
    result.has(sensor) == is_quiet(sensor, ring, evidence, found)
  }

  :explained(_, standings) = found else return []
  ring.sensors()
    .filter(sensor => standings[sensor] == :cleared and not has_opponent(sensor, evidence))
}
