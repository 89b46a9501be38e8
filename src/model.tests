// A slow, plain version of the rules in NOTES.md, for tests to compare with. It calls none of the
// program's own functions, and has to stay that way, or one slip would change both.
import ./evidence { Verdict }
import ./ring { Sensor }

// Every set of at most two sensors that has a part in each disagreement.
pub fn fitting(size: Size, verdicts: Set<Verdict>) -> List<List<Sensor>> {
  var sets: List<List<Sensor>> = [[]]
  for sensor in 0..size {
    sets += sets.filter(set => set.size < 2).map(set => set + [sensor])
  }

  sets.filter(set => verdicts.all(verdict => {
    verdict.outcome == :agrees or set.has(verdict.judge) or set.has(verdict.subject)
  }))
}

// The sets that fit, and contain no other that does.
pub fn smallest(size: Size, verdicts: Set<Verdict>) -> List<List<Sensor>> {
  sets = fitting(size, verdicts)
  sets.filter(set => sets.all(other => other == set or other.any(sensor => not set.has(sensor))))
}
