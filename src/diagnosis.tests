import ./samples { heard, honest, letters, ring_of }

fn of_eight(evidence: Evidence) -> Text { letters(diagnose(ring_of(8), evidence)) }

test "a healthy ring is cleared, and a silent one is undecided" {
  expect of_eight(honest([565, 566, 565, 564, 565, 566, 565, 564])) == "........"
  expect of_eight(heard()) == "????????"
}

test "two bad sensors can't cover for each other" {
  expect of_eight(honest([565, 565, 400, 400, 565, 565, 565, 565])) == "..FF...."
}

test "a sensor that upsets only one neighbor leaves both undecided" {
  expect of_eight(honest([565, 565, 567, 563, 565, 565, 565, 565])) == "..??...."
}

test "a cold patch of three sensors is unexplained" {
  expect of_eight(honest([565, 565, 400, 400, 400, 565, 565, 565])) == "unexplained"
}

test "one witness may be an accomplice, so it takes two" {
  expect of_eight(heard(agrees: [(1, 2)])) == "????????"
  expect of_eight(heard(agrees: [(1, 2), (3, 2)])) == "??.?????"
}

test "a liar whose victim agrees with it doesn't get the victim blamed" {
  expect of_eight(heard([(2, 3)], agrees: [(3, 2)])) == "????????"
}

test "a silent sensor stays undecided, even when both faults are found" {
  expect of_eight(honest([400, 565, 565, 400, 565, 565, 565, 565], silent: [6])) == "F..F..?."
}

test "a faulty witness clears nobody" {
  accusations: List<(Sensor, Sensor)> = [(1, 0), (2, 0), (7, 0), (2, 3), (4, 3), (5, 3)]
  expect of_eight(heard(accusations, agrees: [(0, 6)])) == "F??F????"
}
