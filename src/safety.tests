// These tests try the proved rules on whole simulated rings, with liars, restarts and a bad network
// all at once. They share no spec function with the proofs.
import random
import ./network { Conditions }
import ./runs { random_lies, random_outages }
import ./samples { letters, ring_of }
import ./simulation { Plan, Simulation }

// Sound sensors read up to 3 degrees above `level`, and faulty ones up to 6 either side of it.
fn random_readings(
  ring: Ring,
  faulty: [Sensor],
  level: Int,
  edit rng: random.Rng,
) -> List<Celsius> {
  ring.sensors().map(sensor => {
    offset = if faulty.has(sensor) { rng.between(-6, 6) } else { rng.between(0, 3) }
    Celsius.units((level + offset) * 100)
  })
}

fn expect_no_harm(evidence: Evidence, ring: Ring, readings: [Celsius], faulty: [Sensor]) {
  expect evidence.readings.all((sensor, reading) => reading == readings[sensor])
  found = letters(diagnose(ring, evidence))
  expect found != "unexplained"
  for sensor in ring.sensors() {
    if found[sensor] == 'F' { expect faulty.has(sensor) }
    if found[sensor] == '.' and faulty.has(sensor) {
      expect ring.neighbors(sensor).any(other => {
        not faulty.has(other) and (readings[other] - readings[sensor]).abs() <= 3
      })
    }
  }
}

test "whatever goes wrong, no node blames a sound sensor or clears a bad reading" (seed: Int) {
  var rng = random.new(seed)
  ring = ring_of(rng.between(3, 9))
  faulty = rng.sample(ring.sensors(), rng.between(0, 2))
  ticks = rng.between(1, 8)
  var simulation = Simulation(Plan {
    ring,
    ticks_per_round: ticks,
    conditions: Conditions { loss: rng.below(80), max_delay: rng.between(1, 10) },
    outages: random_outages(ring, 3 * ticks, edit rng),
    lies: random_lies(ring, faulty, edit rng),
    seed,
  })

  // The salt cools between rounds, so that mixing two of them would show.
  var history = List<List<Celsius>>()
  for level in [565, 500, 290] {
    readings = random_readings(ring, faulty, level, edit rng)
    _ = simulation.run_round(readings)
    history.push(readings)
    for node in simulation.nodes.filter(node => node.evidence.round > 0) {
      expect_no_harm(node.evidence, ring, history[node.evidence.round - 1], faulty)
    }
  }
}

test "once reports get through, sensors that are plainly off are found, whatever they say" (
  seed: Int,
) {
  var rng = random.new(seed)
  ring = ring_of(rng.between(5, 9))
  faulty = rng.sample(ring.sensors(), rng.between(0, 2))

  // Each node is up for the measuring, and any may restart after it.
  outages = random_outages(ring, 5, edit rng).filter(outage => outage.first > 1)
  var simulation = Simulation(Plan {
    ring,
    ticks_per_round: 40,
    conditions: Conditions { loss: 20, max_delay: 2 },
    outages,
    lies: random_lies(ring, faulty, edit rng),
    seed,
  })

  _ = simulation.run_round(
    ring.sensors().map(sensor => Celsius.units(if faulty.has(sensor) { 400_00 } else { 565_00 }))
  )
  expected = ring.sensors().map(sensor => if faulty.has(sensor) { "F" } else { "." }).join("")
  expect simulation.nodes.all(node => letters(diagnose(ring, node.evidence)) == expected)
}
