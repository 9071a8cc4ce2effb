fn nearest_in(wavelengths: List<Int>, peak: Int) -> Line? { Wide([wavelengths]).nearest(peak)[0] }

test "a repeated wavelength is given with its first position" {
  expect [3, 5, 8].map(peak => nearest_in([3, 3, 5, 8, 8, 8], peak)?.position) == [0, 2, 3]
}

test "the nearer neighbour wins, and the shorter one wins a tie" {
  expect nearest_in([10, 20], each(14, 15))?.wavelength == 10
  expect nearest_in([10, 20], 16)?.wavelength == 20
}

test "a peak beyond an end gets the line at that end" {
  expect nearest_in([10, 20], -99)?.wavelength == 10
  expect nearest_in([10, 20], 99)?.wavelength == 20
}

test "distances too large for an Int are compared exactly" {
  expect nearest_in([Int.min_value(), Int.max_value()], -1)?.wavelength == Int.min_value()
  expect nearest_in([Int.min_value(), Int.max_value()], 0)?.wavelength == Int.max_value()
}

test "an empty catalogue has no nearest line" (peak: Int) { expect nearest_in([], peak) is none }
