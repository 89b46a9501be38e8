// A simulated radio network, which loses, delays and reorders messages, but doesn't alter them.
import random
import ./evidence { Evidence }
import ./ring { Sensor }
import ./safety { World, is_truthful }

pub type Percent = Int where 0 <= it <= 100, "has to be from 0 to 100"
pub type Ticks = Int where it >= 1, "has to be at least 1"

// A message with a delay of 1 arrives at the end of the tick in which it's sent.
pub data Conditions { loss: Percent = 0, max_delay: Ticks = 1 }

pub data Packet { to: Sensor, message: Frozen<Evidence>, ticks_left: Int }

pub type Network { conditions: Conditions, rng: random.Rng, in_flight: List<Packet> }

pub spec fn Network.carries_truth(self, world: World) -> Bool {
  every packet in @in_flight { is_truthful(packet.message.value, world) }
}

pub fn Network.new(conditions: Conditions, rng: random.Rng) -> Network {
  Network { conditions, rng, in_flight: [] }
}

pub fn Network.send(edit self, to: Sensor, take message: Frozen<Evidence>) {
  claim every world: World {
    if (old self).carries_truth(world) and is_truthful(message.value, world) {
      @carries_truth(world)
    }
  }

  if @rng.below(100) < @conditions.loss { return }
  @in_flight.push(Packet { to, message, ticks_left: @rng.between(1, @conditions.max_delay) })
}

// Ends a tick, and returns the packets that arrive.
pub fn Network.tick(edit self) -> List<Packet> {
  claim every world: World {
    if (old self).carries_truth(world) {
      @carries_truth(world) and every packet in result { is_truthful(packet.message.value, world) }
    }
  }

  for edit packet in @in_flight { packet.ticks_left -= 1 }
  arrived = @in_flight.filter(packet => packet.ticks_left == 0)
  @in_flight.retain(packet => packet.ticks_left > 0)
  arrived
}
