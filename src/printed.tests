// Reads the program's output back, as an operator would. Sensors count from 0 in what's returned.
import ./ring { Celsius, Sensor }

pub data Row { reading: Celsius?, standing: Text, opponents: List<Sensor> }

// What one node says. `explained` has the headline's sets of sensors, sorted.
pub type View = down | missed | unexplained(List<Row>) | explained(List<List<Sensor>>, List<Row>)

// Returns each node's view, for each round. It expects every node to be listed once in each.
pub fn read_rounds(output: Str, size: Size) -> List<List<View>> {
  var rounds = List<Map<Sensor, View>>()
  for section in output.trim_suffix("\n\n").split_text("\n\n") {
    lines = section.lines()
    (heading, some(headline)) = lines[0].cut_text(": ") else panic("no headline: {section}")
    (round, some(nodes)) = heading.cut_text(", node") else panic("no nodes: {section}")
    if round != "Round {rounds.size}" {
      rounds.push(Map())
      expect round == "Round {rounds.size}"
    }

    edit views = rounds[rounds.size - 1]
    for node in read_sensors(nodes.trim_prefix("s")) {
      expect not views.has(node)
      views[node] = read_view(headline, lines[1..])
    }
  }

  expect rounds.all(views => views.size == size)
  rounds.map(views => List.filled_by(size, node => views[node]))
}

fn read_view(headline: Str, table: [Str]) -> View {
  if table.is_empty() and headline == "down" { return :down }
  if table.is_empty() and headline == "missed this round" { return :missed }

  expect table[0].words().list().join(" ") == "sensor reading standing in dispute with"
  rows = List.filled_by(table.size - 1, sensor => read_row(sensor, table[sensor + 1]))
  if headline.starts_with("UNEXPLAINED DISAGREEMENT") { return :unexplained(rows) }
  if headline == "no disagreement heard of" { return :explained([[]], rows) }

  choices = headline.strip_prefix("explained by ") else panic("unknown headline: {headline}")
  :explained(choices.split_text(", or ").map(choice => read_choice(choice)).sorted(), rows)
}

fn read_choice(text: Str) -> List<Sensor> {
  match text.words().list() {
    ["a", "fault", "in", only] => [read_sensor(only)]
    ["faults", "in", first, "and", second] => [read_sensor(first), read_sensor(second)]
    else => panic("unknown explanation: {text}")
  }
}

fn read_row(sensor: Sensor, line: Str) -> Row {
  words = line.words().list()
  expect read_sensor(words[0]) == sensor
  reading = Celsius.read(words[1])
  expect reading is not none or words[1] == "missing"
  Row { reading, standing: words[2], opponents: read_sensors(words[3..].join(" ")) }
}

// Reads a list such as "1-4, 6, 7".
fn read_sensors(text: Str) -> List<Sensor> {
  var sensors = List<Sensor>()
  for word in text.words() {
    (first, last) = word.trim_suffix(",").cut('-')
    for sensor in read_sensor(first)..=read_sensor(last else first) { sensors.push(sensor) }
  }

  sensors
}

fn read_sensor(text: Str) -> Sensor { (text.to_int() else panic("not a sensor: {text}")) - 1 }
