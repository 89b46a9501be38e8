// Helpers that build evidence for tests.
import ./evidence { Evidence, Verdict }
import ./ring { Ring, Sensor }

pub fn ring_of(size: Size) -> Ring { Ring { size, tolerance: 3 } }

// Evidence that has just these verdicts, each given as (judge, subject).
pub fn heard(disagrees: [(Sensor, Sensor)] = [], agrees: [(Sensor, Sensor)] = []) -> Evidence {
  var evidence = Evidence(1)
  for (judge, subject) in disagrees {
    evidence.add_verdict(Verdict { round: 1, judge, subject, outcome: :disagrees })
  }

  for (judge, subject) in agrees {
    evidence.add_verdict(Verdict { round: 1, judge, subject, outcome: :agrees })
  }

  evidence
}
