// A simulated radio network, which loses, delays and reorders messages, but doesn't alter them.
import random
import ./evidence { Evidence }
import ./ring { Sensor }

pub type Percent = Int where 0 <= it <= 100, "has to be from 0 to 100"
pub type Ticks = Int where it >= 1, "has to be at least 1"

// A message with a delay of 1 arrives at the end of the tick in which it's sent.
pub data Conditions { loss: Percent = 0, max_delay: Ticks = 1 }

pub data Packet { to: Sensor, message: Frozen<Evidence>, ticks_left: Int }

pub type Network { conditions: Conditions, rng: random.Rng, in_flight: List<Packet> }

pub fn Network.new(conditions: Conditions, rng: random.Rng) -> Network {
  Network { conditions, rng, in_flight: [] }
}

pub fn Network.send(edit self, to: Sensor, take message: Frozen<Evidence>) {
  if @rng.below(100) < @conditions.loss { return }
  @in_flight.push(Packet { to, message, ticks_left: @rng.between(1, @conditions.max_delay) })
}

// Ends a tick, and returns the packets that arrive.
pub fn Network.tick(edit self) -> List<Packet> {
  for edit packet in @in_flight { packet.ticks_left -= 1 }
  arrived = @in_flight.filter(packet => packet.ticks_left == 0)
  @in_flight.retain(packet => packet.ticks_left > 0)
  arrived
}
