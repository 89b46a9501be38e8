// One node's watch for cold salt. Unlike its evidence, this spans rounds, and is never gossiped.
import ./diagnosis { Diagnosis }
import ./evidence { Evidence, RoundNumber }
import ./ring { Celsius, Sensor }

// A reading below the limit for cold salt, with where and when it was taken.
pub data LowReading { round: RoundNumber, sensor: Sensor, reading: Celsius }

// An alarm isn't stored, but follows from the two maps. So it doesn't matter in which order a low
// reading and a later round's warm one reach the node.
pub type Watch {
  pub readonly cold: Celsius,

  // For each sensor, the low reading of the latest round that the node has had one from.
  pub readonly lows: Map<Sensor, LowReading>,

  // For each sensor, the latest round in which the node found it warm.
  pub readonly warm_rounds: Map<Sensor, RoundNumber>,
}
  claim every sensor, low in @lows { low.sensor == sensor and low.reading < @cold }

// It has a low reading of the sensor from this round, or from a later one.
pub spec fn Watch.has_low(self, sensor: Sensor, round: RoundNumber) -> Bool {
  @lows.get(sensor) is some(low) and low.round >= round
}

pub spec fn Watch.has_heard(self, message: Evidence) -> Bool {
  every sensor, reading in message.readings {
    if reading < @cold { @has_low(sensor, message.round) }
  }
}

// It has the same limit, and has lost a low reading only to one of a later round.
pub spec fn Watch.remembers(self, earlier: Watch) -> Bool {
  @cold == earlier.cold and every sensor, low in earlier.lows { @has_low(sensor, low.round) }
}

pub fn Watch.new(cold: Celsius) -> Watch { Watch { cold, lows: Map(), warm_rounds: Map() } }

pub fn Watch.is_low(self, reading: Celsius) -> Bool { reading < @cold }

// The low reading that holds an alarm on the sensor, if there is one.
pub fn Watch.alarm(self, sensor: Sensor) -> LowReading? {
  claim result is none or result == @lows.get(sensor)

  // A low reading holds an alarm, unless the sensor was found warm in a later round.
  claim if @lows.get(sensor) is some(low) {
    (result is none) == ((@warm_rounds.get(sensor) else 0) > low.round)
  }

  low = try @lows.get(sensor)
  if @warm_rounds.get(sensor) is some(round) and round > low.round { none } else { low }
}

// Whether `round` is the latest in which the node found the sensor warm.
pub fn Watch.is_warm(self, sensor: Sensor, round: RoundNumber) -> Bool {
  @warm_rounds.get(sensor) == round
}

// The sensor has no alarm, but wasn't found warm in this round either.
pub fn Watch.is_unwatched(self, sensor: Sensor, round: RoundNumber) -> Bool {
  @alarm(sensor) is none and not @is_warm(sensor, round)
}

// Notes a message's low readings, whichever round it's from.
pub fn Watch.hear(edit self, message: Evidence) {
  claim @has_heard(message) and @remembers(old self)
  claim identical(@warm_rounds, old @warm_rounds)

  // It makes up no readings.
  claim every sensor, low in @lows {
    (old @lows).get(sensor) == low
      or (low.round == message.round and message.readings.get(sensor) == low.reading)
  }

  for sensor, reading in message.readings {
    if not @is_low(reading) { continue }
    if @lows.get(sensor) is some(low) and low.round >= message.round { continue }
    @lows[sensor] = LowReading { round: message.round, sensor, reading }
  }
}

// Notes which sensors are warm in the table that a round ended with.
pub fn Watch.find_warm(edit self, evidence: Evidence, found: Diagnosis) {
  claim identical(self, Watch { ..old self, warm_rounds: @warm_rounds })
  claim every sensor: Sensor {
    @warm_rounds.get(sensor)
      == if found is :explained(_, standings)
          and standings.get(sensor) == :cleared
          and evidence.readings.get(sensor) is some(reading)
          and reading >= @cold {
            evidence.round
          } else {
            (old @warm_rounds).get(sensor)
          }
  }

  :explained(_, standings) = found else return
  for sensor, reading in evidence.readings {
    if standings.get(sensor) == :cleared and not @is_low(reading) {
      @warm_rounds[sensor] = evidence.round
    }
  }
}
