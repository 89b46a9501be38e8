// A plain model of --brief, which cuts down the text that's printed without it. It calls none of
// the program's own functions, and has to stay that way, or one slip would change both.
import ./ring { Celsius }

data Row { number: Int, reading: Text, standing: Text, opponents: Text }

// Only the tables change. Every other line stays as it is, where it is.
pub fn shorten(output: Str, tolerance: Celsius) -> Text {
  var shortened = "", rows = List<Row>()
  for line in output.lines() {
    words = line.words().list()
    if line.starts_with("sensor ") { continue }
    if words.first()?.to_int() is some(number) {
      rows.push(Row {
        number,
        reading: words[1],
        standing: words[2],
        opponents: words[3..].join(" "),
      })
    } else {
      shortened.add(table_of(rows.filter(row => is_kept(row))))
      shortened.add(quiet_lines(rows.filter(row => not is_kept(row)), tolerance))
      shortened.add("{line}\n")
      rows.clear()
    }
  }

  shortened
}

// A standing of "-" is from an unexplained round.
fn is_kept(row: Row) -> Bool {
  row.standing is "faulty" | "undecided" | "-" or row.opponents != ""
}

// No drawn sensor or reading is wider than its heading.
fn table_of(rows: [Row]) -> Text {
  if rows.is_empty() { return "" }
  width = if rows.any(row => row.standing == "undecided") { 9 } else { 8 }
  var text = "sensor  reading  {"standing".pad_end(width)}  in dispute with\n"
  for row in rows {
    numbers = "{row.number}".pad_start(6) + row.reading.pad_start(9)
    line = "{numbers}  {row.standing.pad_end(width)}  {row.opponents}"
    text.add("{line.trim_end()}\n")
  }

  text
}

fn value_of(row: Row) -> Celsius { Celsius.read(row.reading) else panic("no reading: {row}") }

// If any two readings are too far apart, a line ends at each row whose next number isn't quiet.
fn quiet_lines(rows: [Row], tolerance: Celsius) -> Text {
  is_split = rows.any(a => rows.any(b => value_of(a) - value_of(b) > tolerance))
  var text = "", line = List<Row>()
  for row in rows {
    line.push(row)
    if is_split and not rows.any(next => next.number == row.number + 1) {
      text.add(quiet_line(line))
      line.clear()
    }
  }

  text + quiet_line(line)
}

fn quiet_line(rows: [Row]) -> Text {
  if rows.is_empty() { return "" }
  by_value = rows.sorted_by(row => value_of(row))
  var ends: List<Text> = [by_value[0].reading, by_value[rows.size - 1].reading]
  ends.dedup()
  "quiet: {list_of(rows.map(row => row.number))} ({ends.join(" to ")})\n"
}

// A number that's between two others gives way to a dash.
fn list_of(numbers: [Int]) -> Text {
  var text = "", separator = ""
  for number in numbers {
    if numbers.has(number - 1) and numbers.has(number + 1) {
      separator = "-"
    } else {
      text.add("{separator}{number}")
      separator = ", "
    }
  }

  text
}
