// Reads the program's output back, as an operator would. Sensors count from 0 in what's returned.
import ./ring { Celsius, Sensor }

pub data Row { reading: Celsius?, standing: Text, opponents: List<Sensor> }

// What one node says. `explained` has the headline's sets of sensors, sorted.
pub type View = down | missed | unexplained(List<Row>) | explained(List<List<Sensor>>, List<Row>)

// Returns each node's view, for each round. It expects every node to be listed once in each.
pub fn read_rounds(output: Str, size: Size) -> List<List<View>> {
  read_sections(output, size).map(round => round.map(lines => read_view(lines[0], lines[1..])))
}

// Returns each node's headline and the lines below it, for each round.
fn read_sections(output: Str, size: Size) -> List<List<List<Text>>> {
  var rounds = List<Map<Sensor, List<Text>>>()
  for section in output.trim_suffix("\n\n").split_text("\n\n") {
    lines = section.lines()
    (heading, some(headline)) = lines[0].cut_text(": ") else panic("no headline: {section}")
    (round, some(nodes)) = heading.cut_text(", node") else panic("no nodes: {section}")
    if round != "Round {rounds.size}" {
      rounds.push(Map())
      expect round == "Round {rounds.size}"
    }

    edit views = rounds[rounds.size - 1]
    for node in read_sensors(nodes.trim_prefix("s")) {
      expect not views.has(node)
      views[node] = ([headline] + lines[1..]).map(line => "{line}")
    }
  }

  expect rounds.all(views => views.size == size)
  rounds.map(views => List.filled_by(size, node => views[node]))
}

fn read_view(headline: Str, table: [Text]) -> View {
  if table.is_empty() and headline == "down" { return :down }
  if table.is_empty() and headline == "missed this round" { return :missed }

  expect table[0].words().list().join(" ") == "sensor reading standing in dispute with"
  rows = List.filled_by(table.size - 1, sensor => read_row(sensor, table[sensor + 1]))
  if headline.starts_with("UNEXPLAINED DISAGREEMENT") { return :unexplained(rows) }
  if headline == "no disagreement heard of" { return :explained([[]], rows) }

  choices = headline.strip_prefix("explained by ") else panic("unknown headline: {headline}")
  :explained(choices.split_text(", or ").map(choice => read_choice(choice)).sorted(), rows)
}

pub data Alarm { sensor: Sensor, words: Text, reading: Celsius, round: Int }

// What one node says of the salt. With both lists empty, it's "all warm".
pub data Lookout { alarms: List<Alarm> = [], unwatched: List<Sensor> = [] }

// The last line, as in "ALARM" and its rounds, which count from 1, and the exit code.
pub data Ending { words: Text, rounds: List<Int>, exit_code: u8 }

// The output of a run with --cold. A node that's down has no lookout. `closing` has the alarms that
// stand between the last round and the last line.
pub data Watched {
  views: List<List<View>>,
  lookouts: List<List<Lookout?>>,
  closing: List<Alarm>,
  ending: Ending,
}

// Every alarm line of the run.
pub fn Watched.alarms(self) -> List<Alarm> {
  @lookouts.flat_map(round => round).flat_map(lookout => lookout?.alarms else []) + @closing
}

pub fn read_watched(output: Str, exit_code: u8, size: Size) -> Watched {
  (above, some(last_line)) = output.cut_text("Salt: ") else panic("no last line: {output}")
  sections = above.split_text("\n\n").list()
  rounds = read_sections(sections[..sections.size - 1].join("\n\n"), size)
  Watched {
    views: rounds.map(
      round => round.map(lines => read_view(lines[0], lines[1..table_end(lines, size)]))
    ),
    lookouts: rounds.map(
      round => round.map(lines => read_lookout(lines[table_end(lines, size)..]))
    ),
    closing: sections[sections.size - 1].lines().map(line => read_alarm(line)),
    ending: read_ending(last_line, exit_code),
  }
}

fn table_end(lines: [Text], size: Size) -> Int {
  if lines[0] == "down" or lines[0] == "missed this round" { 1 } else { size + 2 }
}

fn read_lookout(lines: [Text]) -> Lookout? {
  last = try lines.last()
  if lines.size == 1 and last == "all warm" { return Lookout {} }
  unwatched = last.strip_prefix("unwatched: ")
    else return Lookout { alarms: lines.map(line => read_alarm(line)) }

  Lookout {
    alarms: lines[..lines.size - 1].map(line => read_alarm(line)),
    unwatched: read_sensors(unwatched),
  }
}

fn read_alarm(line: Str) -> Alarm {
  (place, some(rest)) = line.cut_text(": ") else panic("not an alarm: {line}")
  (words, some(low)) = rest.cut_text(" (") else panic("no reading: {line}")
  (reading, some(round)) = low.cut_text(" in round ") else panic("no round: {line}")
  Alarm {
    sensor: read_sensor(place.trim_prefix("ALARM at ")),
    words,
    reading: Celsius.read(reading) else panic("not a reading: {line}"),
    round: round.trim_suffix(")").to_int() else panic("not a round: {line}"),
  }
}

fn read_ending(line: Str, exit_code: u8) -> Ending {
  (words, rest) = line.trim_suffix("\n").cut_text(" in round")
  list = rest else return Ending { words, rounds: [], exit_code }
  rounds = read_sensors(list.trim_prefix("s")).map(at => at + 1)
  expect list.starts_with("s") == (rounds.size > 1)
  Ending { words, rounds, exit_code }
}

fn read_choice(text: Str) -> List<Sensor> {
  match text.words().list() {
    ["a", "fault", "in", only] => [read_sensor(only)]
    ["faults", "in", first, "and", second] => [read_sensor(first), read_sensor(second)]
    else => panic("unknown explanation: {text}")
  }
}

fn read_row(sensor: Sensor, line: Str) -> Row {
  words = line.words().list()
  expect read_sensor(words[0]) == sensor
  reading = Celsius.read(words[1])
  expect reading is not none or words[1] == "missing"
  Row { reading, standing: words[2], opponents: read_sensors(words[3..].join(" ")) }
}

// Reads a list such as "1-4, 6, 7".
fn read_sensors(text: Str) -> List<Sensor> {
  var sensors = List<Sensor>()
  for word in text.words() {
    (first, last) = word.trim_suffix(",").cut('-')
    for sensor in read_sensor(first)..=read_sensor(last else first) { sensors.push(sensor) }
  }

  sensors
}

fn read_sensor(text: Str) -> Sensor { (text.to_int() else panic("not a sensor: {text}")) - 1 }
