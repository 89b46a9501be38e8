// Helpers that draw whole runs for tests, and write them as arguments.
import random
import ./evidence { Outcome }
import ./lies { Lie }
import ./network { Conditions }
import ./ring { Celsius, Ring, Sensor }
import ./simulation { Outage, Plan }

pub fn random_lies(ring: Ring, liars: [Sensor], edit rng: random.Rng) -> List<Lie> {
  var lies = List<Lie>()
  for judge in liars {
    for subject in ring.neighbors(judge) {
      if rng.chance(0.3) { lies.push(Lie { judge, subject, outcome: :disagrees }) }
      if rng.chance(0.4) { lies.push(Lie { judge, subject, outcome: :agrees }) }
    }
  }

  lies
}

pub fn random_outages(ring: Ring, ticks: Int, edit rng: random.Rng) -> List<Outage> {
  var outages = List<Outage>()
  for _ in 0..rng.below(6) {
    first = rng.between(1, ticks)
    outages.push(Outage { sensor: rng.below(ring.size), first, last: first + rng.below(8) })
  }

  outages
}

pub data Run { plan: Plan, rounds: List<List<Celsius>> }

// Three rounds in which anything may go wrong, with any number of faulty instruments.
pub fn random_run(edit rng: random.Rng) -> Run {
  ring = Ring { size: rng.between(3, 12), tolerance: Celsius.units(rng.below(4) * 75) }
  ticks = rng.between(1, 6)
  var plan = Plan {
    ring,
    ticks_per_round: ticks,
    conditions: Conditions { loss: rng.below(70), max_delay: rng.between(1, 5) },
    outages: random_outages(ring, 3 * ticks, edit rng),
    lies: random_lies(ring, rng.sample(ring.sensors(), rng.below(4)), edit rng),
    seed: rng.below(1000),
  }

  if rng.chance(0.3) {
    plan.outages.push(Outage { sensor: rng.below(ring.size), first: rng.between(1, 3 * ticks) })
  }

  if rng.chance(0.3) {
    outcome = Outcome.all[rng.below(2)]
    plan.lies.push(Lie { judge: rng.below(ring.size), outcome })
  }

  // No reading comes up in two rounds, so that one from an earlier round would show.
  var rounds = List<List<Celsius>>()
  for level in [565_00, 290_00, 0] {
    var readings = List.filled(ring.size, Celsius.units(level))
    for sensor in rng.sample(ring.sensors(), rng.below(ring.size / 2 + 2)) {
      readings[sensor] = Celsius.units(level + rng.between(-6, 6) * 75)
    }

    rounds.push(readings)
  }

  Run { plan, rounds }
}

// Five rounds of salt that's near the limit of 290. Some runs are calm, so that they can end warm.
pub fn random_cold_run(edit rng: random.Rng) -> Run {
  var plan = Plan { ..random_run(edit rng).plan, cold: 290 }
  size = plan.ring.size
  plan.outages += random_outages(plan.ring, 5 * plan.ticks_per_round, edit rng)
  plan.conditions.max_delay = rng.between(1, 3 * plan.ticks_per_round)
  is_calm = rng.chance(0.15)
  if is_calm {
    plan = Plan { ring: plan.ring, ticks_per_round: 4, cold: 290 }
  }

  // A round's readings differ from any other round's in their hundredths.
  cold_share = if rng.chance(0.3) { 0.0 } else { 0.5 }
  var rounds = List<List<Celsius>>()
  for at in 0..5 {
    var readings = List.filled(size, Celsius.units(290_00 + at))
    if rng.chance(cold_share) {
      for sensor in rng.sample(plan.ring.sensors(), rng.between(1, 3)) {
        readings[sensor] = Celsius.units(290_00 + at + rng.between(-5, 2) * 75)
      }
    }

    rounds.push(readings)
  }

  Run { plan, rounds }
}

// A cold run in which most nodes lose power at some rounds' ends, when their alarms are due. Some
// of them miss the next round's measuring too.
pub fn random_blackout_run(edit rng: random.Rng) -> Run {
  var run = random_cold_run(edit rng)
  for round in 1..=run.rounds.size {
    if rng.chance(0.5) { continue }
    end = round * run.plan.ticks_per_round
    for sensor in run.plan.ring.sensors() {
      if rng.chance(0.9) {
        run.plan.outages.push(Outage { sensor, first: end, last: end + rng.below(2) })
      }
    }
  }

  run
}

// Two rounds, each with a wide patch that's cooler than the rest, but not low. They're so short
// that often only some nodes hear of both its edges, and the others clear every sensor between
// them.
pub fn random_patch_run(edit rng: random.Rng) -> Run {
  ring = Ring { size: rng.between(8, 11), tolerance: 3 }
  plan = Plan {
    ring,
    ticks_per_round: 2,
    conditions: Conditions { loss: rng.below(20) },
    seed: rng.below(1000),
    cold: 290,
  }

  var rounds = List<List<Celsius>>()
  for _ in 0..2 {
    var readings = List.filled(ring.size, Celsius.units(565_00))
    first = rng.below(ring.size)
    for at in first..first + rng.between(3, 5) { readings[at % ring.size] = 400 }
    rounds.push(readings)
  }

  Run { plan, rounds }
}

// Two rounds in which the salt's temperature drifts around the ring, while some nodes miss the
// measuring. So sensors that are in no dispute may still read far apart.
pub fn random_slope_run(edit rng: random.Rng) -> Run {
  ring = Ring { size: rng.between(6, 14), tolerance: 2 }
  var plan = Plan { ring, ticks_per_round: 5 }, rounds = List<List<Celsius>>()
  for at in 0..2 {
    first = 5 * at + 1
    for sensor in rng.sample(ring.sensors(), rng.below(4)) {
      plan.outages.push(Outage { sensor, first, last: first })
    }

    var readings = List<Celsius>(), level = 300_00
    for _ in 0..ring.size {
      level += rng.between(-1, 1) * 1_00
      readings.push(Celsius.units(level))
    }

    rounds.push(readings)
  }

  Run { plan, rounds }
}

// The arguments that make the command play this run.
pub fn command_line(run: Run) -> Text {
  plan = run.plan
  var line = "-t {plan.ring.tolerance} --ticks {plan.ticks_per_round} --seed {plan.seed}"
  line.add(" --loss {plan.conditions.loss} --delay {plan.conditions.max_delay}")
  if plan.cold is some(cold) { line.add(" --cold {cold}") }
  for outage in plan.outages {
    line.add(" --down {outage.sensor + 1}:{outage.first}-")
    if outage.last is some(last) { line.add("{last}") }
  }

  for lie in plan.lies {
    line.add(if lie.outcome == :agrees { " --vouch" } else { " --accuse" })
    line.add(" {lie.judge + 1}")
    if lie.subject is some(subject) { line.add(":{subject + 1}") }
  }

  for readings in run.rounds {
    line.add(" {readings.map(reading => reading.text()).join(",")}")
  }

  line
}

fn contradict(a: Lie, b: Lie) -> Bool {
  a.judge == b.judge
    and a.outcome != b.outcome
    and (a.subject is none or b.subject is none or a.subject == b.subject)
}

// The model can't follow a bad network or a two-faced liar's choices. Other tests have those.
pub fn without_chance(take run: Run) -> Run {
  run.plan.conditions = Conditions {}
  lies = run.plan.lies
  run.plan.lies = lies.filter(lie => not lies.any(other => contradict(lie, other)))
  run
}
