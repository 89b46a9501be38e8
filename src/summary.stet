// What a whole run says about the salt, with all the nodes' watches taken together.
import ./conclusion { Conclusion }
import ./evidence { RoundNumber }
import ./node { Node }
import ./ring { Sensor }
import ./simulation { Simulation }
import ./watch { LowReading }

pub type Salt =
  | alarm(rounds: List<RoundNumber>, never_shown: List<LowReading>)
  | not_fully_watched(List<RoundNumber>)
  | warm

pub table Salt.exit_code(self) -> u8 {
  :alarm(_, _)          => 4
  :not_fully_watched(_) => 5
  :warm                 => 0
}

pub type Summary {
  // The rounds in which some node printed an alarm.
  pub readonly alarmed: List<RoundNumber> = [],

  // The rounds in which some sensor was found warm by no node, or some node found no explanation.
  pub readonly not_fully_watched: List<RoundNumber> = [],

  // The low readings that nodes took, by round and then by sensor.
  pub readonly taken: List<LowReading> = [],

  // Those that some node printed in an alarm, in their own round or a later one.
  pub readonly shown: Set<LowReading> = Set(),
}
  claim if @alarmed.is_empty() { @shown.is_empty() }

pub fn Summary.new() -> Summary { Summary {} }

// A node that's up at the round's end has an alarm with this very reading.
spec fn is_shown(low: LowReading, simulation: Simulation) -> Bool {
  any node in simulation.nodes {
    not simulation.plan.is_down(node.sensor, simulation.tick)
      and node.watch is some(watch)
      and watch.alarm(low.sensor) == low
  }
}

// Takes in the round that has just ended.
pub fn Summary.add_round(edit self, simulation: Simulation, conclusions: [Conclusion]) {
  proved require simulation.ended_with(conclusions)

  // A round passes as watched only if some node found each sensor warm.
  claim if @not_fully_watched.is_empty() {
    (old @not_fully_watched).is_empty() and every sensor in 0..simulation.plan.ring.size {
      any node in simulation.nodes {
        node.watch is some(watch) and watch.warm_rounds.get(sensor) == simulation.round
      }
    }
  }

  // Nor does it pass if any node's disagreement is unexplained, whatever the others found.
  claim if @not_fully_watched.is_empty() { simulation.is_explained_to_all() }

  // No low reading that a node took is left out, or forgotten.
  claim every low in old @taken { @taken.has(low) }
  claim every node in simulation.nodes {
    if node.watch is some(watch) and node.saved is some(saved) {
      if saved.round == simulation.round and saved.reading < watch.cold {
        @taken.has(LowReading { round: saved.round, sensor: node.sensor, reading: saved.reading })
      }
    }
  }

  // No reading passes as shown that wasn't.
  claim every low in @shown { (old @shown).has(low) or is_shown(low, simulation) }

  @taken += simulation.nodes.filter_map(node => low_taken(node, simulation.round))
  alarms = conclusions.flat_map(conclusion => conclusion.alarms())
  if not alarms.is_empty() {
    @alarmed.push(simulation.round)
    @shown.extend(alarms)
  }

  is_watched = simulation.plan.ring.sensors().all(sensor => is_found_warm(sensor, simulation))
    and not conclusions.any(conclusion => conclusion is :diagnosed(:unexplained, _))
  if not is_watched { @not_fully_watched.push(simulation.round) }
}

fn low_taken(node: Node, round: RoundNumber) -> LowReading? {
  watch = try node.watch
  saved = try node.saved
  if saved.round != round or not watch.is_low(saved.reading) { return none }
  LowReading { round, sensor: node.sensor, reading: saved.reading }
}

fn is_found_warm(sensor: Sensor, simulation: Simulation) -> Bool {
  simulation.nodes.any(
    node => node.watch is some(watch) and watch.is_warm(sensor, simulation.round)
  )
}

pub fn Summary.salt(self) -> Salt {
  // A low reading that was taken gives an alarm, which lists it unless a node has shown it.
  claim every low in @taken {
    result is :alarm(_, listed) and listed.has(low) != @shown.has(low)
  }

  never_shown = @taken.filter(low => not @shown.has(low))
  if not @alarmed.is_empty() or not never_shown.is_empty() {
    var rounds = (@alarmed + never_shown.map(low => low.round)).sorted()
    rounds.dedup()
    return :alarm(rounds, never_shown)
  }

  if not @not_fully_watched.is_empty() { return :not_fully_watched(@not_fully_watched) }
  :warm
}
