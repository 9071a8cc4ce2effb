import ./wide { Wide }

// The wide layout is the plain version of this one.
fn expect_same_as_wide(catalogues: [List<Int>], peaks: [Int]) {
  compact = Compact.new(catalogues) else panic("these catalogues should fit")
  wide = Wide(catalogues)
  for peak in peaks { expect compact.nearest(peak) == wide.nearest(peak) }
  expect compact.distinct_wavelengths() == wide.catalogues.map(list => Set.of(list).keys())
}

// With so few values, lines are often repeated, and own and borrowed keys are often equal.
type Crowded = Int where -8 <= it < 8

test "crowded catalogues give the wide layout's answers" (lists: List<List<Crowded>>) {
  catalogues = lists.map(list => list.map(wavelength => Int(wavelength)).sorted())
  expect_same_as_wide(catalogues, List.filled_by(20, i => i - 10))
}

const widest_span = (1 << 31) - 1

type Offset = Int where 0 <= it <= widest_span

test "catalogues that use all 32 bits give the wide layout's answers" (
  lists: List<List<Offset>>,
  offsets: List<Offset>,
) {
  shortest = each(Int.min_value(), -1 << 30, 0, Int.max_value() - (1 << 32))
  var catalogues = lists.map(list => list.map(offset => shortest + offset).sorted())
  catalogues.push([0, 1, widest_span - 1, widest_span].map(offset => shortest + offset))
  peaks = offsets.map(offset => shortest + offset) + catalogues.flatten()
  expect_same_as_wide(catalogues, peaks + [Int.min_value(), Int.max_value()])
}

test "a run of repeats can start anywhere in a block, and cross into others" {
  (start, length) = (each(0..=block_size), each(2..=2 * block_size + 1))
  wavelengths = List.filled_by(30, i => 3 * (i - (i - start).clamp(0, length - 1)))
  expect_same_as_wide([wavelengths, List.filled_by(90, i => i)], List.filled_by(90, i => i))
}

test "the wavelengths are read back, however the levels are cut into stretches and blocks" {
  catalogues = List.filled_by(each(0, 1, 64, 65, 129, 200), number => {
    List.filled_by(number * 11 % 37, i => i * (number % 5))
  })

  expect_same_as_wide(catalogues, [])
}

test "wavelengths that don't fit are left to the wide layout" {
  expect Compact.new([[5], [5 + widest_span]]) is not none
  expect Compact.new([[5], [6 + widest_span]]) is none
  expect Compact.new([[Int.max_value()]]) is none
}
