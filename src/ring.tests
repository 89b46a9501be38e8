import ./samples { ring_of }

test "neighbors are the two nearest on each side, around the join too" {
  expect ring_of(8).neighbors(4) == [2, 3, 5, 6]
  expect ring_of(8).neighbors(0) == [1, 2, 6, 7]
  expect ring_of(8).neighbors(7) == [0, 1, 5, 6]
}

test "in a tiny ring, everyone else is a neighbor, once" {
  expect ring_of(3).neighbors(0) == [1, 2]
  expect ring_of(4).neighbors(1) == [0, 2, 3]
  expect ring_of(5).neighbors(2) == [0, 1, 3, 4]
}

test "a difference of exactly the tolerance still agrees" {
  expect ring_of(5).readings_agree(565, 568) and ring_of(5).readings_agree(568, 565)
  expect not ring_of(5).readings_agree(565, 568.01) and not ring_of(5).readings_agree(568.01, 565)
}

test "the wildest readings disagree, and don't overflow" {
  lowest = Celsius.units(Int.min_value())
  highest = Celsius.units(Int.max_value())
  expect not ring_of(5).readings_agree(lowest, highest)
}
