// How a simulated faulty instrument bends its verdicts. The nodes' own rules know nothing of this.
import random
import ./evidence { Evidence, Outcome, Verdict }
import ./node { Node }
import ./ring { Sensor }
import ./safety { World, is_truthful }

// `judge` reports this outcome for `subject`, or with no subject, for all of its neighbors.
pub data Lie { judge: Sensor, subject: Sensor? = none, outcome: Outcome }

fn Lie.is_about(self, judge: Sensor, subject: Sensor) -> Bool {
  @judge == judge and (@subject else subject) == subject
}

spec fn is_bent(verdict: Verdict, node: Node, lies: [Lie]) -> Bool {
  verdict.judge == node.sensor and any lie in lies {
    lie.judge == verdict.judge and (lie.subject is none or lie.subject == verdict.subject)
  }
}

// It has the node's round and readings. It adds or drops a verdict only if that's the node's own,
// and one that it was told to lie about.
pub spec fn is_message_from(message: Evidence, node: Node, lies: [Lie]) -> Bool {
  message.round == node.evidence.round
    and (every sensor: Sensor {
      message.readings.get(sensor) == node.evidence.readings.get(sensor)
    })
    and every verdict: Verdict {
      if not is_bent(verdict, node, lies) {
        message.verdicts.has(verdict) == node.evidence.verdicts.has(verdict)
      }
    }
}

// The message that a node sends in place of its evidence. If several lies are about one test, each
// message picks one, so that different neighbors may be told different things.
pub fn distort(node: Node, lies: [Lie], edit rng: random.Rng) -> Evidence {
  claim is_message_from(result, node, lies)

  // So it stays within what the safety proof allows a faulty instrument.
  claim every world: World {
    if world.faulty.has(node.sensor) and is_truthful(node.evidence, world) {
      is_truthful(result, world)
    }
  }

  round = node.evidence.round
  var message = Evidence(round)
  for sensor, reading in node.evidence.readings { message.add_reading(sensor, reading) }
  for verdict in node.evidence.verdicts {
    invariant every kept in message.verdicts { node.evidence.verdicts.has(kept) }

    is_replaced =
      verdict.judge == node.sensor and lies.any(lie => lie.is_about(node.sensor, verdict.subject))
    if not is_replaced { message.add_verdict(verdict) }
  }

  for subject in node.neighbors {
    if rng.choice(lies.filter(lie => lie.is_about(node.sensor, subject))) is some(lie) {
      message.add_verdict(Verdict { round, judge: node.sensor, subject, outcome: lie.outcome })
    }
  }

  message
}
