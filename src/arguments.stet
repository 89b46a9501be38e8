// The values on the command line that have a syntax of their own.
import ./ring { Celsius }

// One round's readings in ring order, as in "565,566.5,564".
pub data Readings { values: List<Celsius> }

pub Readings is Shown {
  fn text(self) -> Text { @values.map(value => value.text()).join(",") }
}

pub Readings is FromText {
  misfit = "has to be numbers with at most two decimals and commas between, as in 565,566.5,564"

  fn read(text: Str) -> Readings? {
    var values = List<Celsius>()
    for piece in text.split(',') { values.push(try Celsius.read(piece.trim())) }
    Readings { values }
  }
}
