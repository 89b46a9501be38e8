// A slow, plain version of the rules in NOTES.md, for tests to compare with. It calls none of the
// program's own functions, and has to stay that way, or one slip would change both.
import ./evidence { Outcome, Verdict }
import ./printed { Alarm, Ending, Lookout, Row, View, Watched }
import ./ring { Celsius, Sensor }
import ./simulation { Plan }

// Every set of at most two sensors that has a part in each disagreement.
pub fn fitting(size: Size, verdicts: Set<Verdict>) -> List<List<Sensor>> {
  var sets: List<List<Sensor>> = [[]]
  for sensor in 0..size {
    sets += sets.filter(set => set.size < 2).map(set => set + [sensor])
  }

  sets.filter(set => verdicts.all(verdict => {
    verdict.outcome == :agrees or set.has(verdict.judge) or set.has(verdict.subject)
  }))
}

// The sets that fit, and contain no other that does.
pub fn smallest(size: Size, verdicts: Set<Verdict>) -> List<List<Sensor>> {
  sets = fitting(size, verdicts)
  sets.filter(set => sets.all(other => other == set or other.any(sensor => not set.has(sensor))))
}

// What one node knows of a round.
pub data Knowledge { round: Size, readings: Map<Sensor, Celsius>, verdicts: Set<Verdict> }

// What a node that's up should print at the end of `round`.
pub fn view(size: Size, round: Int, known: Knowledge) -> View {
  if known.round != round { return :missed }
  sets = fitting(size, known.verdicts)
  rows = List.filled_by(size, sensor => Row {
    reading: known.readings.get(sensor),
    standing: standing(sensor, size, sets, known),
    opponents: opponents(sensor, size, known),
  })

  if sets.is_empty() { return :unexplained(rows) }
  :explained(smallest(size, known.verdicts).sorted(), rows)
}

fn standing(sensor: Sensor, size: Size, sets: [List<Sensor>], known: Knowledge) -> Text {
  if sets.is_empty() { return "-" }
  if sets.all(set => set.has(sensor)) { return "faulty" }

  witnesses = known.verdicts
    .filter(verdict => verdict.subject == sensor and verdict.outcome == :agrees)
    .map(verdict => verdict.judge)
  against = opponents(sensor, size, known)
  is_cleared = known.readings.has(sensor)
    and witnesses.any(witness => not sets.all(set => set.has(witness)))
    and sets.filter(set => set.has(sensor)).all(set => {
      witnesses.any(witness => not set.has(witness)) and against.all(other => set.has(other))
    })

  if is_cleared { "cleared" } else { "undecided" }
}

fn opponents(sensor: Sensor, size: Size, known: Knowledge) -> List<Sensor> {
  var found = List<Sensor>()
  for other in 0..size {
    is_in_dispute = known.verdicts.any(verdict => {
      pair = (verdict.judge, verdict.subject)
      verdict.outcome == :disagrees and (pair == (sensor, other) or pair == (other, sensor))
    })

    if is_in_dispute { found.push(other) }
  }

  found
}

// A reading that a node took or heard, and the round that it's from.
pub data Had { sensor: Sensor, reading: Celsius, round: Int }

// For each round and each node, its table, and the readings that it had during that round.
pub data Played { views: List<List<View>>, had: List<List<List<Had>>> }

// What each node should print in each round, on a network that loses and delays nothing. No test
// may have lies of both kinds, so that nothing is left to chance.
pub fn play(plan: Plan, rounds: [List<Celsius>]) -> Played {
  size = plan.ring.size
  var nodes = List.filled(size, nothing_of(0)), saved = List.filled(size, nothing_of(0))
  var views = List<List<View>>(), had = List<List<List<Had>>>(), tick = 0
  for at, readings in rounds {
    had.push(List.filled(size, List<Had>()))
    for step in 0..plan.ticks_per_round {
      tick += 1
      for sensor in 0..size {
        if not is_up(plan, sensor, tick) {
          nodes[sensor] = saved[sensor]
        } else if step == 0 {
          saved[sensor] = nothing_of(at + 1)
          saved[sensor].readings[sensor] = readings[sensor]
          nodes[sensor] = saved[sensor]
          had[at][sensor].push(Had { sensor, reading: readings[sensor], round: at + 1 })
        }
      }

      for node in 0..size {
        for message in messages_to(plan, node, tick, nodes) {
          for sensor, reading in message.readings {
            had[at][node].push(Had { sensor, reading, round: message.round })
          }
        }
      }

      nodes = List.filled_by(size, sensor => after_gossip(plan, sensor, tick, nodes))
    }

    views.push(List.filled_by(size, sensor => {
      if is_up(plan, sensor, tick) { view(size, at + 1, nodes[sensor]) } else { View.down }
    }))
  }

  Played { views, had }
}

fn nothing_of(round: Size) -> Knowledge { Knowledge { round, readings: Map(), verdicts: Set() } }

pub fn is_up(plan: Plan, sensor: Sensor, tick: Int) -> Bool {
  plan.outages.all(outage => {
    outage.sensor != sensor or tick < outage.first or (outage.last is some(last) and tick > last)
  })
}

fn neighbors(size: Size, sensor: Sensor) -> List<Sensor> {
  [-2, -1, 1, 2].map(step => (sensor + step + size) % size)
}

fn messages_to(plan: Plan, sensor: Sensor, tick: Int, nodes: [Knowledge]) -> List<Knowledge> {
  neighbors(plan.ring.size, sensor)
    .filter(other => is_up(plan, sensor, tick) and is_up(plan, other, tick))
    .map(other => told(plan, other, nodes[other]))
}

// A node pools what it and its neighbors know of the latest round among them, and then judges.
fn after_gossip(plan: Plan, sensor: Sensor, tick: Int, nodes: [Knowledge]) -> Knowledge {
  if not is_up(plan, sensor, tick) { return nodes[sensor] }
  var sources = messages_to(plan, sensor, tick, nodes)
  sources.push(nodes[sensor])

  round = sources.map(source => source.round).max() else panic("a node is its own source")
  var known = nothing_of(round)
  for source in sources.filter(source => source.round == round) {
    for other, reading in source.readings { known.readings[other] = reading }
    known.verdicts.add_all(source.verdicts)
  }

  for subject in neighbors(plan.ring.size, sensor) {
    if known.readings.get(sensor) is some(own) and known.readings.get(subject) is some(theirs) {
      outcome: Outcome = if (own - theirs).abs() > plan.ring.tolerance {
        :disagrees
      } else {
        :agrees
      }

      known.verdicts.add(Verdict { round, judge: sensor, subject, outcome })
    }
  }

  known
}

fn told(plan: Plan, judge: Sensor, take known: Knowledge) -> Knowledge {
  for lie in plan.lies.filter(lie => lie.judge == judge) {
    for subject in neighbors(plan.ring.size, judge) {
      if lie.subject is some(only) and only != subject { continue }
      known.verdicts.retain(verdict => verdict.judge != judge or verdict.subject != subject)
      known.verdicts.add(Verdict { round: known.round, judge, subject, outcome: lie.outcome })
    }
  }

  known
}

// What a run should print with this limit for cold salt.
pub fn watch(cold: Celsius, size: Size, played: Played) -> Watched {
  var raised = List.filled(size, List<Had>()), lookouts = List<List<Lookout?>>()
  var alarmed = List<Int>(), not_fully_watched = List<Int>()
  for at, views in played.views {
    for node in 0..size {
      for had in played.had[at][node] {
        was_warm_since = played.views[min(had.round, at)..at].any(
          earlier => is_warm(had.sensor, cold, earlier[node])
        )

        if had.reading < cold and not was_warm_since { raised[node].push(had) }
      }

      raised[node].retain(low => not is_warm(low.sensor, cold, views[node]))
    }

    round_lookouts = List.filled_by(size, node => lookout(cold, size, raised[node], views[node]))
    lookouts.push(round_lookouts)
    if round_lookouts.any(lines => lines is some(said) and said.alarms.size > 0) {
      alarmed.push(at + 1)
    }

    if views.any(view => view is :unexplained(_)) { not_fully_watched.push(at + 1) }
    for sensor in 0..size {
      if not views.any(view => is_warm(sensor, cold, view)) {
        not_fully_watched.push_unique(at + 1)
      }
    }
  }

  closing = never_shown(cold, played, lookouts)
  for alarm in closing { alarmed.push_unique(alarm.round) }

  ending = if alarmed.size > 0 {
    Ending { words: "ALARM", rounds: alarmed.sorted(), exit_code: 4 }
  } else if not_fully_watched.size > 0 {
    Ending { words: "not fully watched", rounds: not_fully_watched, exit_code: 5 }
  } else {
    Ending { words: "warm throughout", rounds: [], exit_code: 0 }
  }

  Watched { views: played.views, lookouts, closing, ending }
}

// A node took a reading if it had its own sensor's during that reading's round.
fn never_shown(cold: Celsius, played: Played, lookouts: [List<Lookout?>]) -> List<Alarm> {
  shown = lookouts.flat_map(round => round).flat_map(lookout => lookout?.alarms else [])
  var lines = List<Alarm>()
  for at, nodes in played.had {
    round = at + 1
    for sensor, had in nodes {
      own = had.first_where(one => one.sensor == sensor and one.round == round) else continue
      if own.reading < cold
          and not shown.any(alarm => alarm.sensor == sensor and alarm.round == round) {
        lines.push(Alarm { sensor, words: "never shown", reading: own.reading, round })
      }
    }
  }

  lines
}

pub fn row_of(sensor: Sensor, view: View) -> Row? {
  if view is :explained(_, rows) | :unexplained(rows) { rows[sensor] } else { none }
}

fn is_warm(sensor: Sensor, cold: Celsius, view: View) -> Bool {
  row_of(sensor, view) is some(row)
    and row.standing == "cleared"
    and row.reading is some(reading)
    and reading >= cold
}

fn lookout(cold: Celsius, size: Size, raised: [Had], view: View) -> Lookout? {
  if view == :down { return none }
  var said = Lookout {}
  for sensor in 0..size {
    if raised.filter(low => low.sensor == sensor).max_by(low => low.round) is some(low) {
      words = alarm_words(cold, row_of(sensor, view))
      said.alarms.push(Alarm { sensor, words, reading: low.reading, round: low.round })
    } else if not is_warm(sensor, cold, view) {
      said.unwatched.push(sensor)
    }
  }

  said
}

fn alarm_words(cold: Celsius, table_row: Row?) -> Text {
  if table_row is some(row) and row.reading is some(reading) and reading < cold {
    if row.standing == "cleared" or row.standing == "-" { return "cold" }
    if row.standing == "faulty" or row.standing == "undecided" { return "cold or faulty" }
  }

  "not lifted"
}
