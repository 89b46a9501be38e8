// The layout of the sensors, and what it means for two of them to agree.

// A sensor's position in the ring, from 0. People see it counted from 1.
pub type Sensor = Size

pub type Celsius = Decimal(2)
pub type Tolerance = Celsius where it >= 0, "can't be negative"

// A sensor's neighbors are this many on each side. Two faulty instruments can be outvoted only if
// each has three sound neighbors, so one on each side isn't enough.
const reach = 2

pub data Ring { size: Size, tolerance: Tolerance }

// One step around the ring. The last sensor is followed by the first.
pub spec fn Ring.after(self, sensor: Int) -> Int {
  if sensor == @size - 1 { 0 } else { sensor + 1 }
}

pub fn Ring.are_neighbors(self, a: Sensor, b: Sensor) -> Bool {
  claim if result { a != b and a < @size and b < @size }

  // They're one or two steps apart, in either direction.
  claim if a != b and a < @size and b < @size {
    result == (b == @after(a) or b == @after(@after(a)) or a == @after(b) or a == @after(@after(b)))
  }

  gap = (a - b).abs()
  a < @size and b < @size and 0 < min(gap, @size - gap) <= reach
}

pub fn Ring.sensors(self) -> List<Sensor> {
  claim result.size == @size and every at, sensor in result { sensor == at }

  List.filled_by(@size, sensor => sensor)
}

pub fn Ring.neighbors(self, sensor: Sensor) -> List<Sensor> {
  claim every other: Sensor { result.has(other) == @are_neighbors(sensor, other) }

  @sensors().filter(other => @are_neighbors(sensor, other))
}

// A broken instrument may show any number at all, so the difference is taken in 128 bits.
pub fn Ring.readings_agree(self, a: Celsius, b: Celsius) -> Bool {
  claim result == (a.units - b.units <= @tolerance.units and b.units - a.units <= @tolerance.units)

  i128(max(a.units, b.units)) - min(a.units, b.units) <= @tolerance.units
}
