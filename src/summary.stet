// What a whole run says about the salt, with all the nodes' watches taken together.
import ./evidence { RoundNumber }
import ./ring { Sensor }
import ./simulation { Simulation }

pub type Salt = alarm(List<RoundNumber>) | not_fully_watched(List<RoundNumber>) | warm

pub table Salt.exit_code(self) -> u8 {
  :alarm(_)             => 4
  :not_fully_watched(_) => 5
  :warm                 => 0
}

pub type Summary {
  // The rounds in which some node printed an alarm.
  pub readonly alarmed: List<RoundNumber> = [],

  // The rounds in which some sensor was found warm by no node.
  pub readonly unwatched: List<RoundNumber> = [],
}

pub fn Summary.new() -> Summary { Summary {} }

// Takes in the round that has just ended.
pub fn Summary.add_round(edit self, simulation: Simulation) {
  // A round passes as watched only if some node found each sensor warm.
  claim if @unwatched.is_empty() {
    (old @unwatched).is_empty() and every sensor in 0..simulation.plan.ring.size {
      any node in simulation.nodes {
        node.watch is some(watch) and watch.warm_rounds.get(sensor) == simulation.round
      }
    }
  }

  sensors = simulation.plan.ring.sensors()
  if sensors.any(sensor => is_alarm_shown(sensor, simulation)) { @alarmed.push(simulation.round) }
  if not sensors.all(sensor => is_found_warm(sensor, simulation)) {
    @unwatched.push(simulation.round)
  }
}

// A node that's down keeps its alarms, but prints none.
fn is_alarm_shown(sensor: Sensor, simulation: Simulation) -> Bool {
  simulation.nodes.any(node => {
    node.watch is some(watch)
      and watch.alarm(sensor) is not none
      and not simulation.is_down(node.sensor)
  })
}

fn is_found_warm(sensor: Sensor, simulation: Simulation) -> Bool {
  simulation.nodes.any(
    node => node.watch is some(watch) and watch.is_warm(sensor, simulation.round)
  )
}

pub fn Summary.salt(self) -> Salt {
  if not @alarmed.is_empty() { return :alarm(@alarmed) }
  if not @unwatched.is_empty() { return :not_fully_watched(@unwatched) }
  :warm
}
