import ./diagnosis { diagnose }
import ./evidence { Outcome, Verdict }
import ./samples { honest, letters, ring_of }

fn plan_for(size: Size) -> Plan { Plan { ring: ring_of(size), ticks_per_round: 40 } }

fn run(plan: Plan, rounds: [List<Celsius>]) -> Simulation {
  var simulation = Simulation(plan)
  for readings in rounds { _ = simulation.run_round(readings) }
  simulation
}

// What each node concludes.
fn Simulation.conclusions(self) -> List<Text> {
  @nodes.map(node => letters(diagnose(node.ring, node.evidence)))
}

// Readings that are all the same, apart from those of the `cold` sensors.
fn readings_with(size: Size, cold: [Int]) -> List<Celsius> {
  List.filled_by(size, sensor => if cold.has(sensor) {
    Celsius.units(400_00)
  } else {
    Celsius.units(565_00)
  })
}

test "gossip brings every verdict to every node, though half of it is lost" {
  readings = readings_with(12, [3])
  plan = Plan { ..plan_for(12), conditions: Conditions { loss: 50, max_delay: 4 } }
  expect run(plan, [readings]).nodes.all(node => node.evidence == honest(readings))
}

// One tick to swap readings, and then the verdicts go halfway round at two sensors a tick.
test "on a perfect network, every report gets through in just the ticks that README.md gives" {
  size = each(5..=20)
  readings = readings_with(size, [0])
  enough = 1 + (size / 2).ceil_div(2)
  for ticks in [enough - 1, enough] {
    nodes = run(Plan { ..plan_for(size), ticks_per_round: ticks }, [readings]).nodes
    expect nodes.all(node => node.evidence == honest(readings)) == (ticks == enough)
  }
}

test "every node finds any one or two sensors that are plainly off" {
  for size in 5..=9 {
    for second in 0..size {
      for first in 0..=second {
        plan = Plan { ..plan_for(size), ticks_per_round: 4 }
        expected =
          List.filled_by(size, at => if at == first or at == second { "F" } else { "." }).join("")
        expect run(plan, [readings_with(size, [first, second])]).conclusions()
          == List.filled(size, expected)
      }
    }
  }
}

test "late messages about last round's faults don't count in this one" (seed: Int) {
  plan = Plan { ..plan_for(6), conditions: Conditions { max_delay: 10 }, seed }
  simulation = run(plan, [readings_with(6, [0, 1]), readings_with(6, [4])])
  expect simulation.conclusions().all(found => found == "....F.")
}

// Node 0 comes back after round 2's measuring, when the others are down, so all that it can hear is
// what they sent in round 1.
test "a message that's on its way at a round's end arrives in the next" {
  outages: List<Outage> = [
    Outage { sensor: 0, last: 41 },
    Outage { sensor: 1, first: 41 },
    Outage { sensor: 2, first: 41 },
  ]
  plan = Plan { ..plan_for(3), outages }
  rounds: List<List<Celsius>> = [readings_with(3, [1]), readings_with(3, [])]
  expect run(plan, rounds).nodes[0].evidence.round == 0

  slow = Plan { ..plan, conditions: Conditions { max_delay: 20 } }
  expect run(slow, rounds).nodes[0].evidence == honest(rounds[0], silent: [0])
}

test "when every message is lost, nothing is decided" {
  plan = Plan { ..plan_for(5), conditions: Conditions { loss: 100 } }
  expect run(plan, [readings_with(5, [1])]).conclusions().all(found => found == "?????")
}

test "a node that restarts, even twice, catches up with the rest" {
  readings = readings_with(8, [2])
  outages: List<Outage> = [
    Outage { sensor: 2, first: 2, last: 9 },
    Outage { sensor: 2, first: 30, last: 30 },
  ]
  simulation = run(Plan { ..plan_for(8), outages }, [readings])
  expect simulation.nodes.all(node => node.evidence == honest(readings))
}

test "a restart wipes what the node had heard" {
  plan = Plan { ..plan_for(8), outages: [Outage { sensor: 2, first: 40 }] }
  expect run(plan, [readings_with(8, [])]).conclusions()[2] == "????????"
}

// Node 0 measures, and loses power just as the others get theirs.
test "a node that's down sends nothing" {
  outages: List<Outage> = [
    Outage { sensor: 0, first: 2 },
    Outage { sensor: 1, last: 1 },
    Outage { sensor: 2, last: 1 },
  ]
  simulation = run(Plan { ..plan_for(3), outages }, [readings_with(3, [])])
  expect simulation.nodes.map(node => node.evidence.round) == [1, 0, 0]
}

test "a node that missed the measuring catches up, and its old reading isn't used" {
  plan = Plan { ..plan_for(8), outages: [Outage { sensor: 2, first: 35, last: 45 }] }
  simulation = run(plan, [readings_with(8, [2]), readings_with(8, [5])])
  expect simulation.conclusions().all(found => found == "..?..F..")
}

test "gossip gets past two dead nodes" {
  for second in 1..8 {
    plan = Plan { ..plan_for(8), outages: [Outage { sensor: 0 }, Outage { sensor: second }] }
    readings = readings_with(8, [])
    for node in run(plan, [readings]).nodes {
      if node.sensor == 0 or node.sensor == second { continue }
      expect node.evidence == honest(readings, silent: [0, second])
    }
  }
}

// The default length of a round relies on this.
test "gossip gets past any two dead nodes in half as many ticks as there are sensors" {
  size = each(5..=14)
  readings = readings_with(size, [2])
  for second in 1..size {
    outages: List<Outage> = [Outage { sensor: 0 }, Outage { sensor: second }]
    plan = Plan { ..plan_for(size), ticks_per_round: size.ceil_div(2), outages }
    for node in run(plan, [readings]).nodes {
      if node.sensor == 0 or node.sensor == second { continue }
      expect node.evidence == honest(readings, silent: [0, second])
    }
  }
}

// What node 7 of eight concludes. It's never one of the liars.
fn verdict_despite(lies: List<Lie>, cold: [Int] = [], outages: List<Outage> = []) -> Text {
  run(Plan { ..plan_for(8), lies, outages }, [readings_with(8, cold)]).conclusions()[7]
}

test "a bad sensor can't hide by agreeing with everyone" {
  expect verdict_despite([Lie { judge: 2, outcome: :agrees }], cold: [2]) == "..F....."
}

test "a sensor that reads well, and accuses everyone, is faulty" {
  expect verdict_despite([Lie { judge: 2, outcome: :disagrees }]) == "..F....."
}

test "two liars can't frame a sound sensor" {
  lies: List<Lie> = [
    Lie { judge: 2, subject: 3, outcome: :disagrees },
    Lie { judge: 4, subject: 3, outcome: :disagrees },
  ]
  expect verdict_despite(lies) == "..???..."
}

test "a liar can't get a bad sensor cleared" {
  expect verdict_despite([Lie { judge: 3, outcome: :agrees }], cold: [2]) == "..F....."
}

test "a two-faced sensor is caught" {
  lies: List<Lie> = [Lie { judge: 2, outcome: :agrees }, Lie { judge: 2, outcome: :disagrees }]
  expect verdict_despite(lies) == "..F....."
}

// In a round of one tick, each of the liar's four neighbors gets just one message from it.
test "a two-faced sensor can tell its neighbors different things in one tick" {
  lies = Outcome.all.map(outcome => Lie { judge: 0, subject: 1, outcome })
  accusation = Verdict { round: 1, judge: 0, subject: 1, outcome: :disagrees }
  times_heard = List.filled_by(20, seed => {
    plan = Plan { ..plan_for(5), ticks_per_round: 1, lies, seed }
    run(plan, [readings_with(5, [])]).nodes.count(node => node.evidence.verdicts.has(accusation))
  })

  expect times_heard.any(count => 0 < count < 4)
}

test "two liars can't get a dead sensor cleared" {
  lies: List<Lie> = [Lie { judge: 1, outcome: :agrees }, Lie { judge: 3, outcome: :agrees }]
  expect verdict_despite(lies, outages: [Outage { sensor: 2 }]) == "..?....."
}

// For each node, the round of the reading that holds its alarm on the sensor, or 0 with no alarm.
fn Simulation.alarms_on(self, sensor: Sensor) -> List<Int> {
  @nodes.map(node => Int(node.watch?.alarm(sensor)?.round else 0))
}

test "an alarm outlasts restarts, and is lifted only by a node that finds the sensor warm" {
  outages: List<Outage> = [
    Outage { sensor: 0, first: 39, last: 40 },
    Outage { sensor: 1, first: 80, last: 80 },
  ]
  plan = Plan { ..plan_for(5), outages, cold: 500 }
  cold = readings_with(5, [2])
  warm = readings_with(5, [])
  expect run(plan, [cold]).alarms_on(2) == [1, 1, 1, 1, 1]
  expect run(plan, [cold, warm]).alarms_on(2) == [0, 1, 0, 0, 0]
  expect run(plan, [cold, warm, warm]).alarms_on(2) == [0, 0, 0, 0, 0]
}

// Node 0 is down for all of round 1, and node 2 for all of round 2.
test "a node doesn't pass its alarms on" {
  outages: List<Outage> = [Outage { sensor: 0, last: 40 }, Outage { sensor: 2, first: 41 }]
  plan = Plan { ..plan_for(5), outages, cold: 500 }
  expect run(plan, [readings_with(5, [2]), readings_with(5, [])]).alarms_on(2) == [0, 1, 1, 1, 1]
}

// Messages take up to 70 ticks, so round 1's low reading keeps arriving in round 3, in which
// sensor 2 is down and can't be found warm again. Node 0 restarts in that round too.
test "a node that found a sensor warm ignores its older readings, even after a restart" {
  outages: List<Outage> = [
    Outage { sensor: 0, first: 82, last: 82 },
    Outage { sensor: 2, first: 81 },
  ]
  plan = Plan { ..plan_for(5), conditions: Conditions { max_delay: 70 }, outages, cold: 500 }
  rounds: List<List<Celsius>> = [readings_with(5, [2]), readings_with(5, []), readings_with(5, [])]
  expect run(plan, rounds[..1]).alarms_on(2)[0] == 1
  expect run(plan, rounds[..2]).alarms_on(2)[0] == 0
  expect run(plan, rounds).alarms_on(2)[0] == 0
}
