// These give the claims sorted catalogues, which generated lists seldom are.

test "the laws hold for any wavelengths" (lists: List<List<Int>>, peak: Int) {
  expect build_and_ask(lists.map(list => list.sorted()), peak).size == lists.size
}

test "the laws hold for wavelengths that are close together" (lists: List<List<i8>>, peak: i8) {
  catalogues = lists.map(list => list.map(wavelength => Int(wavelength)).sorted())
  expect build_and_ask(catalogues, peak).size == lists.size
}
