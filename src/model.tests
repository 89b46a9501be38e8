// A slow, plain version of the rules in NOTES.md, for tests to compare with. It calls none of the
// program's own functions, and has to stay that way, or one slip would change both.
import ./evidence { Outcome, Verdict }
import ./printed { Row, View }
import ./ring { Celsius, Sensor }
import ./simulation { Plan }

// Every set of at most two sensors that has a part in each disagreement.
pub fn fitting(size: Size, verdicts: Set<Verdict>) -> List<List<Sensor>> {
  var sets: List<List<Sensor>> = [[]]
  for sensor in 0..size {
    sets += sets.filter(set => set.size < 2).map(set => set + [sensor])
  }

  sets.filter(set => verdicts.all(verdict => {
    verdict.outcome == :agrees or set.has(verdict.judge) or set.has(verdict.subject)
  }))
}

// The sets that fit, and contain no other that does.
pub fn smallest(size: Size, verdicts: Set<Verdict>) -> List<List<Sensor>> {
  sets = fitting(size, verdicts)
  sets.filter(set => sets.all(other => other == set or other.any(sensor => not set.has(sensor))))
}

// What one node knows of a round.
pub data Knowledge { round: Size, readings: Map<Sensor, Celsius>, verdicts: Set<Verdict> }

// What a node that's up should print at the end of `round`.
pub fn view(size: Size, round: Int, known: Knowledge) -> View {
  if known.round != round { return :missed }
  sets = fitting(size, known.verdicts)
  rows = List.filled_by(size, sensor => Row {
    reading: known.readings.get(sensor),
    standing: standing(sensor, size, sets, known),
    opponents: opponents(sensor, size, known),
  })

  if sets.is_empty() { return :unexplained(rows) }
  :explained(smallest(size, known.verdicts).sorted(), rows)
}

fn standing(sensor: Sensor, size: Size, sets: [List<Sensor>], known: Knowledge) -> Text {
  if sets.is_empty() { return "-" }
  if sets.all(set => set.has(sensor)) { return "faulty" }

  witnesses = known.verdicts
    .filter(verdict => verdict.subject == sensor and verdict.outcome == :agrees)
    .map(verdict => verdict.judge)
  against = opponents(sensor, size, known)
  is_cleared = known.readings.has(sensor)
    and witnesses.any(witness => not sets.all(set => set.has(witness)))
    and sets.filter(set => set.has(sensor)).all(set => {
      witnesses.any(witness => not set.has(witness)) and against.all(other => set.has(other))
    })

  if is_cleared { "cleared" } else { "undecided" }
}

fn opponents(sensor: Sensor, size: Size, known: Knowledge) -> List<Sensor> {
  var found = List<Sensor>()
  for other in 0..size {
    is_in_dispute = known.verdicts.any(verdict => {
      pair = (verdict.judge, verdict.subject)
      verdict.outcome == :disagrees and (pair == (sensor, other) or pair == (other, sensor))
    })

    if is_in_dispute { found.push(other) }
  }

  found
}

// What each node should print in each round, on a network that loses and delays nothing. No test
// may have lies of both kinds, so that nothing is left to chance.
pub fn play(plan: Plan, rounds: [List<Celsius>]) -> List<List<View>> {
  size = plan.ring.size
  var nodes = List.filled(size, nothing_of(0)), saved = List.filled(size, nothing_of(0))
  var views = List<List<View>>(), tick = 0
  for at, readings in rounds {
    for step in 0..plan.ticks_per_round {
      tick += 1
      for sensor in 0..size {
        if not is_up(plan, sensor, tick) {
          nodes[sensor] = saved[sensor]
        } else if step == 0 {
          saved[sensor] = nothing_of(at + 1)
          saved[sensor].readings[sensor] = readings[sensor]
          nodes[sensor] = saved[sensor]
        }
      }

      nodes = List.filled_by(size, sensor => after_gossip(plan, sensor, tick, nodes))
    }

    views.push(List.filled_by(size, sensor => {
      if is_up(plan, sensor, tick) { view(size, at + 1, nodes[sensor]) } else { View.down }
    }))
  }

  views
}

fn nothing_of(round: Size) -> Knowledge { Knowledge { round, readings: Map(), verdicts: Set() } }

fn is_up(plan: Plan, sensor: Sensor, tick: Int) -> Bool {
  plan.outages.all(outage => {
    outage.sensor != sensor or tick < outage.first or (outage.last is some(last) and tick > last)
  })
}

fn neighbors(size: Size, sensor: Sensor) -> List<Sensor> {
  [-2, -1, 1, 2].map(step => (sensor + step + size) % size)
}

// A node pools what it and its neighbors know of the latest round among them, and then judges.
fn after_gossip(plan: Plan, sensor: Sensor, tick: Int, nodes: [Knowledge]) -> Knowledge {
  if not is_up(plan, sensor, tick) { return nodes[sensor] }
  around = neighbors(plan.ring.size, sensor)
  var sources =
    around.filter(other => is_up(plan, other, tick)).map(other => told(plan, other, nodes[other]))
  sources.push(nodes[sensor])

  round = sources.map(source => source.round).max() else panic("a node is its own source")
  var known = nothing_of(round)
  for source in sources.filter(source => source.round == round) {
    for other, reading in source.readings { known.readings[other] = reading }
    known.verdicts.add_all(source.verdicts)
  }

  for subject in around {
    if known.readings.get(sensor) is some(own) and known.readings.get(subject) is some(theirs) {
      outcome: Outcome = if (own - theirs).abs() > plan.ring.tolerance {
        :disagrees
      } else {
        :agrees
      }

      known.verdicts.add(Verdict { round, judge: sensor, subject, outcome })
    }
  }

  known
}

fn told(plan: Plan, judge: Sensor, take known: Knowledge) -> Knowledge {
  for lie in plan.lies.filter(lie => lie.judge == judge) {
    for subject in neighbors(plan.ring.size, judge) {
      if lie.subject is some(only) and only != subject { continue }
      known.verdicts.retain(verdict => verdict.judge != judge or verdict.subject != subject)
      known.verdicts.add(Verdict { round: known.round, judge, subject, outcome: lie.outcome })
    }
  }

  known
}
