// The sets of at most two faulty instruments that could account for a round's verdicts.
import ./evidence { Evidence }
import ./ring { Ring, Sensor }

// The instruments that are supposed to be faulty. The smaller of two comes first.
pub type Explanation = nobody | one(Sensor) | two(Sensor, Sensor)

pub fn Explanation.includes(self, sensor: Sensor) -> Bool {
  match self {
    :nobody => false
    :one(only) => sensor == only
    :two(first, second) => sensor == first or sensor == second
  }
}

pub spec fn is_in_ring(explanation: Explanation, ring: Ring) -> Bool {
  match explanation {
    :nobody => true
    :one(only) => only < ring.size
    :two(first, second) => first < second < ring.size
  }
}

// Two sound sensors never disagree. Nothing at all is assumed of a faulty one, nor of a test whose
// verdict is missing.
pub spec fn is_allowed(explanation: Explanation, ring: Ring, evidence: Evidence) -> Bool {
  is_in_ring(explanation, ring) and every verdict in evidence.verdicts {
    if not explanation.includes(verdict.judge) and not explanation.includes(verdict.subject) {
      verdict.outcome == :agrees
    }
  }
}

fn candidates(ring: Ring) -> List<Explanation> {
  claim every explanation: Explanation { result.has(explanation) == is_in_ring(explanation, ring) }

  var found: List<Explanation> = [:nobody]
  for second in 0..ring.size {
    found.push(:one(second))
    for first in 0..second {
      invariant every explanation: Explanation {
        found.has(explanation)
          == (is_in_ring(explanation, Ring { ..ring, size: second })
            or explanation == :one(second)
            or (explanation is :two(a, b) and a < first and b == second))
      }

      found.push(:two(first, second))
    }
  }

  found
}

pub fn allowed(ring: Ring, evidence: Evidence) -> List<Explanation> {
  claim every explanation: Explanation {
    result.has(explanation) == is_allowed(explanation, ring, evidence)
  }

  disputes = evidence.verdicts.keys().filter(verdict => verdict.outcome == :disagrees)
  candidates(ring).filter(explanation => {
    disputes.all(
      dispute => explanation.includes(dispute.judge) or explanation.includes(dispute.subject)
    )
  })
}

// Every sensor of `part` is in `whole` too.
pub spec fn is_part_of(part: Explanation, whole: Explanation) -> Bool {
  match part {
    :nobody => true
    :one(only) => whole.includes(only)
    :two(first, second) => whole.includes(first) and whole.includes(second)
  }
}

pub spec fn has_none_to_spare(explanation: Explanation, ring: Ring, evidence: Evidence) -> Bool {
  every other: Explanation {
    if is_allowed(other, ring, evidence) and is_part_of(other, explanation) { other == explanation }
  }
}

// Of all the allowed explanations, those that have no sensor to spare.
pub fn smallest(fitting: [Explanation], ring: Ring, evidence: Evidence) -> List<Explanation> {
  proved require every explanation: Explanation {
    fitting.has(explanation) == is_allowed(explanation, ring, evidence)
  }

  claim every explanation: Explanation {
    result.has(explanation)
      == (is_allowed(explanation, ring, evidence)
        and has_none_to_spare(explanation, ring, evidence))
  }

  // No possibility is hidden from someone who reads only these.
  claim every explanation: Explanation {
    if is_allowed(explanation, ring, evidence) {
      any listed in result { is_part_of(listed, explanation) }
    }
  }

  singles = fitting.filter(explanation => explanation is :one(_))
  prove every only: Sensor {
    singles.has(:one(only)) == is_allowed(:one(only), ring, evidence)
  }

  // An explanation has a sensor to spare only if it still fits with one fewer.
  prove every explanation in fitting {
    has_none_to_spare(explanation, ring, evidence) == match explanation {
      :nobody => true
      :one(_) => not is_allowed(:nobody, ring, evidence)
      :two(first, second) =>
        not is_allowed(:one(first), ring, evidence) and not is_allowed(:one(second), ring, evidence)
    }
  }

  fitting.filter(explanation => match explanation {
    :nobody => true
    :one(_) => not fitting.has(:nobody)
    :two(first, second) => not singles.has(:one(first)) and not singles.has(:one(second))
  })
}
