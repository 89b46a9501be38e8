// A slow, plain version of the rules in NOTES.md, for tests to compare with. It calls none of the
// program's own functions, and has to stay that way, or one slip would change both.
import ./evidence { Verdict }
import ./printed { Row, View }
import ./ring { Celsius, Sensor }

// Every set of at most two sensors that has a part in each disagreement.
pub fn fitting(size: Size, verdicts: Set<Verdict>) -> List<List<Sensor>> {
  var sets: List<List<Sensor>> = [[]]
  for sensor in 0..size {
    sets += sets.filter(set => set.size < 2).map(set => set + [sensor])
  }

  sets.filter(set => verdicts.all(verdict => {
    verdict.outcome == :agrees or set.has(verdict.judge) or set.has(verdict.subject)
  }))
}

// The sets that fit, and contain no other that does.
pub fn smallest(size: Size, verdicts: Set<Verdict>) -> List<List<Sensor>> {
  sets = fitting(size, verdicts)
  sets.filter(set => sets.all(other => other == set or other.any(sensor => not set.has(sensor))))
}

// What one node knows of a round.
pub data Knowledge { round: Int, readings: Map<Sensor, Celsius>, verdicts: Set<Verdict> }

// What a node that's up should print at the end of `round`.
pub fn view(size: Size, round: Int, known: Knowledge) -> View {
  if known.round != round { return :missed }
  sets = fitting(size, known.verdicts)
  rows = List.filled_by(size, sensor => Row {
    reading: known.readings.get(sensor),
    standing: standing(sensor, size, sets, known),
    opponents: opponents(sensor, size, known),
  })

  if sets.is_empty() { return :unexplained(rows) }
  :explained(smallest(size, known.verdicts).sorted(), rows)
}

fn standing(sensor: Sensor, size: Size, sets: [List<Sensor>], known: Knowledge) -> Text {
  if sets.is_empty() { return "-" }
  if sets.all(set => set.has(sensor)) { return "faulty" }

  witnesses = known.verdicts
    .filter(verdict => verdict.subject == sensor and verdict.outcome == :agrees)
    .map(verdict => verdict.judge)
  against = opponents(sensor, size, known)
  is_cleared = known.readings.has(sensor)
    and witnesses.any(witness => not sets.all(set => set.has(witness)))
    and sets.filter(set => set.has(sensor)).all(set => {
      witnesses.any(witness => not set.has(witness)) and against.all(other => set.has(other))
    })

  if is_cleared { "cleared" } else { "undecided" }
}

fn opponents(sensor: Sensor, size: Size, known: Knowledge) -> List<Sensor> {
  var found = List<Sensor>()
  for other in 0..size {
    is_in_dispute = known.verdicts.any(verdict => {
      pair = (verdict.judge, verdict.subject)
      verdict.outcome == :disagrees and (pair == (sensor, other) or pair == (other, sensor))
    })

    if is_in_dispute { found.push(other) }
  }

  found
}
