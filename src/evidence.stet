// What is known about one measuring round. A node keeps one of these, and gossips copies of it.
import ./ring { Celsius, Sensor }

// Measuring rounds count from 1. A node that has heard of none is in round 0.
pub type RoundNumber = Size

pub type Outcome = agrees | disagrees

// What `judge` says that it found when it compared the reading of `subject` with its own.
pub data Verdict { round: RoundNumber, judge: Sensor, subject: Sensor, outcome: Outcome }
  where judge != subject

// A two-faced judge may give both outcomes for one test. Both are kept, so that the order in which
// they arrive doesn't matter.
pub type Evidence {
  pub readonly round: RoundNumber,
  pub readonly readings: Map<Sensor, Celsius>,
  pub readonly verdicts: Set<Verdict>,
}
  // Verdicts from different measuring rounds are never combined.
  claim every verdict in @verdicts { verdict.round == @round }

pub fn Evidence.new(round: RoundNumber) -> Evidence {
  Evidence { round, readings: Map(), verdicts: Set() }
}

// It has every verdict that `other` has, and a reading for the same sensors at least.
pub spec fn Evidence.covers(self, other: Evidence) -> Bool {
  (every sensor, _ in other.readings { @readings.has(sensor) })
    and every verdict in other.verdicts { @verdicts.has(verdict) }
}

// A sensor has one reading in a round, so a second is ignored.
pub fn Evidence.add_reading(edit self, sensor: Sensor, reading: Celsius) {
  if not @readings.has(sensor) { @readings[sensor] = reading }
}

pub fn Evidence.add_verdict(edit self, verdict: Verdict) {
  proved require verdict.round == @round

  @verdicts.add(verdict)
}

// Takes in what another node knows. The later round wins outright.
pub fn Evidence.merge(edit self, other: Evidence) {
  claim if other.round < old @round { identical(self, old self) }
  claim if other.round > old @round { identical(self, other) }

  // Within a round, nothing is lost, changed or made up.
  claim if other.round == old @round {
    @round == other.round
      and every verdict: Verdict {
        @verdicts.has(verdict) == ((old @verdicts).has(verdict) or other.verdicts.has(verdict))
      }
      and every sensor: Sensor {
        @readings.get(sensor) == ((old @readings).get(sensor) else other.readings.get(sensor))
      }
  }

  if other.round > @round {
    self = other
  } else if other.round == @round {
    for sensor, reading in other.readings { @add_reading(sensor, reading) }
    @verdicts.add_all(other.verdicts)
  }
}
