test "a repeated wavelength is kept once, with its first position" {
  expect Catalogue([3, 3, 5, 8, 8, 8]).lines == [
    Line { wavelength: 3, position: 0 },
    Line { wavelength: 5, position: 2 },
    Line { wavelength: 8, position: 3 },
  ]
}

test "the nearer neighbour wins, and the shorter one wins a tie" {
  catalogue = Catalogue([10, 20])
  expect catalogue.nearest(14, 1)?.wavelength == 10
  expect catalogue.nearest(15, 1)?.wavelength == 10
  expect catalogue.nearest(16, 1)?.wavelength == 20
}

test "a peak beyond an end gets the line at that end" {
  catalogue = Catalogue([10, 20])
  expect catalogue.nearest(-99, 0)?.wavelength == 10
  expect catalogue.nearest(99, 2)?.wavelength == 20
}

test "distances too large for an Int are compared exactly" {
  catalogue = Catalogue([Int.min_value(), Int.max_value()])
  expect catalogue.nearest(-1, 1)?.wavelength == Int.min_value()
  expect catalogue.nearest(0, 1)?.wavelength == Int.max_value()
}

test "an empty catalogue has no nearest line" (peak: Int) {
  expect Catalogue([]).nearest(peak, 0) is none
}
