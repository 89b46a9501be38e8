// The values on the command line that have a syntax of their own.
import ./evidence { Outcome }
import ./lies { Lie }
import ./ring { Celsius, Sensor }
import ./simulation { Outage }

// One round's readings in ring order, as in "565,566.5,564".
pub data Readings { values: List<Celsius> }

pub Readings is Shown {
  fn text(self) -> Text { @values.map(value => value.text()).join(",") }
}

pub Readings is FromText {
  misfit = "has to be numbers with at most two decimals and commas between, as in 565,566.5,564"

  fn read(text: Str) -> Readings? {
    var values = List<Celsius>()
    for piece in text.split(',') { values.push(try Celsius.read(piece.trim())) }
    Readings { values }
  }
}

// Reads a number that counts from 1.
fn read_ordinal(text: Str) -> Int? {
  number = try text.to_int()
  if number >= 1 { number } else { none }
}

fn read_sensor(text: Str) -> Sensor? { Sensor.of((try read_ordinal(text)) - 1) }

// An outage: "4" for the whole run, "4:10" for one tick, "4:10-20", or "4:10-" for the rest of it.
pub data Down { outage: Outage }

pub Down is Shown {
  fn text(self) -> Text {
    last = @outage.last.map(tick => "{tick}") else ""
    "{@outage.sensor + 1}:{@outage.first}-{last}"
  }
}

pub Down is FromText {
  misfit = "has to be a sensor and its ticks, counted from 1, as in 4, 4:10, 4:10-20 or 4:10-"

  fn read(text: Str) -> Down? {
    (number, ticks) = text.cut(':')
    sensor = try read_sensor(number)
    (start, end) = (ticks else "1-").cut('-')
    first = try read_ordinal(start)
    if end == "" { return Down { outage: Outage { sensor, first } } }
    last = try read_ordinal(end else start)
    if last < first { return none }
    Down { outage: Outage { sensor, first, last } }
  }
}

// The tests that a lie is about: "3:4" for sensor 3's test of sensor 4, or "3" for all of its
// tests.
pub data Tests { judge: Sensor, subject: Sensor? }

pub fn Tests.reported_as(self, outcome: Outcome) -> Lie {
  Lie { judge: @judge, subject: @subject, outcome }
}

pub Tests is Shown {
  fn text(self) -> Text {
    if @subject is some(subject) { "{@judge + 1}:{subject + 1}" } else { "{@judge + 1}" }
  }
}

pub Tests is FromText {
  misfit = "has to be a sensor, or a sensor and its neighbor, counted from 1, as in 3 or 3:4"

  fn read(text: Str) -> Tests? {
    (first, second) = text.cut(':')
    judge = try read_sensor(first)
    some(subject) = second else return Tests { judge, subject: none }
    Tests { judge, subject: try read_sensor(subject) }
  }
}
