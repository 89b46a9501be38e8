// Helpers that build evidence for tests.
import random
import ./diagnosis { Diagnosis }
import ./evidence { Evidence, Outcome, Verdict }
import ./ring { Celsius, Ring, Sensor }

pub fn ring_of(size: Size) -> Ring { Ring { size, tolerance: 3 } }

// Evidence that has just these verdicts, each given as (judge, subject), and their subjects'
// readings.
pub fn heard(disagrees: [(Sensor, Sensor)] = [], agrees: [(Sensor, Sensor)] = []) -> Evidence {
  var evidence = Evidence(1)
  for (judge, subject) in disagrees {
    evidence.add_verdict(Verdict { round: 1, judge, subject, outcome: :disagrees })
  }

  for (judge, subject) in agrees {
    evidence.add_verdict(Verdict { round: 1, judge, subject, outcome: :agrees })
  }

  for verdict in evidence.verdicts.keys() { evidence.add_reading(verdict.subject, 565) }

  evidence
}

// Every verdict that honest judges give on these readings, apart from tests of or by `silent`.
pub fn honest(readings: [Celsius], silent: [Sensor] = []) -> Evidence {
  ring = ring_of(readings.size)
  var evidence = Evidence(1)
  for judge, reading in readings {
    if silent.has(judge) { continue }
    evidence.add_reading(judge, reading)
    for subject in ring.neighbors(judge).filter(subject => not silent.has(subject)) {
      outcome: Outcome = if ring.readings_agree(reading, readings[subject]) {
        :agrees
      } else {
        :disagrees
      }

      evidence.add_verdict(Verdict { round: 1, judge, subject, outcome })
    }
  }

  evidence
}

// Any readings and verdicts at all, whether or not a run could lead to them. Disputes are few, so
// that there's often something to explain them.
pub fn random_evidence(ring: Ring, edit rng: random.Rng) -> Evidence {
  var evidence = Evidence(1)
  for sensor in ring.sensors() {
    if rng.chance(0.8) {
      evidence.add_reading(sensor, Celsius.units(rng.between(-999_99, 999_99)))
    }
  }

  agreements = List.filled(rng.below(4 * ring.size), Outcome.agrees)
  for outcome in agreements + List.filled(rng.below(7), Outcome.disagrees) {
    pair = rng.sample(ring.sensors(), 2)
    evidence.add_verdict(Verdict { round: 1, judge: pair[0], subject: pair[1], outcome })
  }

  evidence
}

// One letter for each sensor: "." if it's cleared, "F" if faulty and "?" if undecided.
pub fn letters(diagnosis: Diagnosis) -> Text {
  :explained(_, standings) = diagnosis else return "unexplained"
  standings
    .map(standing => match standing {
      :cleared => "."
      :faulty => "F"
      :undecided => "?"
    })
    .join("")
}
