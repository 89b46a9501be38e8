// The rules that each node follows. A node has no clock and no network of its own: whatever drives
// it says when to measure and when a round ends, hands it messages, and keeps sending its
// `evidence` to its `neighbors`. Since every message has all that its sender knows of the round,
// any later one makes up for one that's lost.
import ./conclusion { Conclusion }
import ./diagnosis { can_be_cleared, diagnose, is_diagnosis_of, must_be_faulty }
import ./evidence { Evidence, RoundNumber, Verdict }
import ./ring { Celsius, Ring, Sensor }
import ./safety { World, is_truthful }
import ./watch { LowReading, Watch }

pub data Measurement { round: RoundNumber, reading: Celsius }

pub spec fn is_real(measurement: Measurement, sensor: Sensor, world: World) -> Bool {
  measurement.round != world.round or world.readings.get(sensor) == measurement.reading
}

// Once both readings are known, so is the true verdict of `sensor` on `neighbor`.
pub spec fn has_judged(ring: Ring, sensor: Sensor, neighbor: Sensor, evidence: Evidence) -> Bool {
  if evidence.readings.get(sensor) is some(own)
      and evidence.readings.get(neighbor) is some(theirs) {
    any verdict in evidence.verdicts {
      verdict.judge == sensor
        and verdict.subject == neighbor
        and (verdict.outcome == :agrees)
          == ((own.units - theirs.units).abs() <= ring.tolerance.units)
    }
  } else {
    true
  }
}

pub type Node {
  pub readonly ring: Ring,
  pub readonly sensor: Sensor,
  pub readonly neighbors: List<Sensor>,

  // The latest measurement. It's written to lasting memory before anything more is sent.
  pub readonly saved: Measurement?,

  // None if no limit was set for cold salt. It's kept in lasting memory too, and only these two
  // survive a restart.
  pub readonly watch: Watch?,
  pub readonly evidence: Evidence,
}
  claim every other: Sensor { @neighbors.has(other) == @ring.are_neighbors(@sensor, other) }

  // No verdict is ever overdue.
  claim every neighbor in @neighbors { has_judged(@ring, @sensor, neighbor, @evidence) }

  // It has its own reading until it joins a later round.
  claim if @saved is some(last) and last.round >= @evidence.round {
    last.round == @evidence.round and @evidence.readings.has(@sensor)
  }

  // No low reading that it has taken, or that's in its table, has escaped its watch.
  claim if @watch is some(watch) { watch.has_heard(@evidence) }
  claim has_noted(@watch, @sensor, @saved)

pub spec fn has_noted(watch: Watch?, sensor: Sensor, saved: Measurement?) -> Bool {
  if watch is some(kept) and saved is some(last) and last.reading < kept.cold {
    kept.has_low(sensor, last.round)
  } else {
    true
  }
}

// It has forgotten no low reading, and has found nobody warm since.
pub spec fn Node.keeps_watch(self, earlier: Node) -> Bool {
  if earlier.watch is some(before) {
    @watch is some(watch)
      and watch.remembers(before)
      and identical(watch.warm_rounds, before.warm_rounds)
  } else {
    @watch is none
  }
}

// Its table for the round has the sensor cleared, with a reading that isn't low.
pub spec fn Node.finds_warm(self, sensor: Sensor, round: RoundNumber) -> Bool {
  @evidence.round == round
    and sensor < @ring.size
    and can_be_cleared(sensor, @ring, @evidence)
    and not must_be_faulty(sensor, @ring, @evidence)
    and @evidence.readings.get(sensor) is some(reading)
    and @watch is some(watch)
    and reading >= watch.cold
}

// All that it knows is truthful, and so is all that it would know after a restart.
pub spec fn Node.holds_truth(self, world: World) -> Bool {
  is_truthful(@evidence, world)
    and (@saved is none or (@saved is some(last) and is_real(last, @sensor, world)))
}

// Starts a node, with what it had saved if this is a restart. It doesn't measure again, since the
// salt may have changed since its neighbors measured.
pub fn Node.new(
  ring: Ring,
  sensor: Sensor,
  saved: Measurement? = none,
  take watch: Watch? = none,
) -> Node {
  proved require has_noted(watch, sensor, saved)

  claim result.ring == ring and result.sensor == sensor and result.saved == saved
  claim identical(result.watch, watch)
  claim if saved is some(last) {
    result.evidence.round == last.round and result.evidence.readings.get(sensor) == last.reading
  }

  claim every world: World {
    if saved is none or (saved is some(last) and is_real(last, sensor, world)) {
      is_truthful(result.evidence, world)
    }
  }

  neighbors = ring.neighbors(sensor)
  evidence = if saved is some(last) { own_evidence(sensor, last) } else { Evidence(0) }
  Node { ring, sensor, neighbors, saved, watch, evidence }
}

fn own_evidence(sensor: Sensor, measurement: Measurement) -> Evidence {
  var evidence = Evidence(measurement.round)
  evidence.add_reading(sensor, measurement.reading)
  evidence
}

pub fn Node.measure(edit self, measurement: Measurement) {
  // A round is measured only once.
  claim if old @saved is some(last) and measurement.round <= last.round {
    identical(self, old self)
  } else {
    @saved == measurement and @evidence.round == max(old @evidence.round, measurement.round)
  }

  claim @ring == old @ring and @sensor == old @sensor
  claim @keeps_watch(old self)
  claim if @evidence.round == old @evidence.round { @evidence.covers(old @evidence) }
  claim every world: World {
    if world.ring == @ring
        and is_truthful(old @evidence, world)
        and is_real(measurement, @sensor, world) {
      is_truthful(@evidence, world)
    }
  }

  if @saved is some(last) and measurement.round <= last.round { return }
  @receive(own_evidence(@sensor, measurement))
  @saved = measurement
}

// A node that missed a round's measuring still joins it here. It has no reading to judge by, but it
// passes on the others' reports.
pub fn Node.receive(edit self, message: Evidence) {
  claim @evidence.round == max(old @evidence.round, message.round)
  claim identical(self, Node { ..old self, evidence: @evidence, watch: @watch })

  // It keeps all that it knew of the round, and all that the message brings.
  claim if @evidence.round == old @evidence.round { @evidence.covers(old @evidence) }
  claim if @evidence.round == message.round { @evidence.covers(message) }

  // It notes the message's low readings, even if it's from an earlier round.
  claim @keeps_watch(old self)
  claim if @watch is some(watch) { watch.has_heard(message) }

  // It adds no verdicts but its own.
  claim every verdict in @evidence.verdicts {
    verdict.judge == @sensor
      or (old @evidence).verdicts.has(verdict)
      or message.verdicts.has(verdict)
  }

  claim every world: World {
    if world.ring == @ring and is_truthful(old @evidence, world) and is_truthful(message, world) {
      is_truthful(@evidence, world)
    }
  }

  if edit @watch is some(watch) { watch.hear(message) }
  @evidence.merge(message)
  for neighbor in @neighbors {
    if judge(@ring, @sensor, neighbor, @evidence) is some(verdict) {
      @evidence.add_verdict(verdict)
    }
  }
}

// Its watch has changed only in noting the sensors that it finds warm in this round.
pub spec fn Node.has_found_warm(self, earlier: Node, round: RoundNumber) -> Bool {
  if earlier.watch is some(before) {
    @watch is some(watch)
      and watch.cold == before.cold
      and identical(watch.lows, before.lows)
      and every sensor: Sensor {
        watch.warm_rounds.get(sensor)
          == if @finds_warm(sensor, round) { round } else { before.warm_rounds.get(sensor) }
      }
  } else {
    @watch is none
  }
}

// It shows just the alarms that it holds, and has a diagnosis if its evidence is of this round.
pub spec fn Node.concludes(self, conclusion: Conclusion, round: RoundNumber) -> Bool {
  (every low: LowReading { conclusion.alarms().has(low) == @has_alarm(low) }) and match conclusion {
    :down => false
    :missed(_) => @evidence.round != round
    :diagnosed(found, _) => @evidence.round == round and is_diagnosis_of(found, @ring, @evidence)
  }
}

pub spec fn Node.has_alarm(self, low: LowReading) -> Bool {
  low.sensor < @ring.size and @watch is some(watch) and watch.alarm(low.sensor) == low
}

pub fn Node.end_round(edit self, round: RoundNumber) -> Conclusion {
  claim identical(self, Node { ..old self, watch: @watch })
  claim @has_found_warm(old self, round)
  claim @concludes(result, round)

  // Only this round's evidence is diagnosed.
  claim before diagnose(_, evidence) { evidence.round == round }

  // What it knows of an earlier round mustn't pass for this one's, or find anybody warm.
  if @evidence.round != round { return :missed(@alarms()) }

  found = diagnose(@ring, @evidence)
  if edit @watch is some(watch) { watch.find_warm(@evidence, found) }
  :diagnosed(found, @alarms())
}

fn Node.alarms(self) -> List<LowReading> {
  claim every low: LowReading { result.has(low) == @has_alarm(low) }

  watch = @watch else return []
  var alarms = List<LowReading>()
  for sensor in 0..@ring.size {
    invariant every low: LowReading { alarms.has(low) == (low.sensor < sensor and @has_alarm(low)) }

    if watch.alarm(sensor) is some(low) { alarms.push(low) }
  }

  alarms
}

// Returns none until both readings of the round are known.
fn judge(ring: Ring, sensor: Sensor, neighbor: Sensor, evidence: Evidence) -> Verdict? {
  own = try evidence.readings.get(sensor)
  theirs = try evidence.readings.get(neighbor)
  Verdict {
    round: evidence.round,
    judge: sensor,
    subject: neighbor,
    outcome: if ring.readings_agree(own, theirs) { :agrees } else { :disagrees },
  }
}
