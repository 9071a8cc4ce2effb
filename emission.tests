// The index's answers. What it costs, and all of an instrument, are tested in tests/.

import random
import ./tests/layouts

// The spec's own yardstick: a separate binary search of one catalogue.
fn search(wavelengths: [Int], peak: Int) -> Line? {
  if wavelengths.is_empty() { return none }
  at = wavelengths.partition_point(w => w < peak)
  is_shorter_best = at == wavelengths.size
    or (at > 0 and i128(peak) - wavelengths[at - 1] <= i128(wavelengths[at]) - peak)
  wavelength = if is_shorter_best { wavelengths[at - 1] } else { wavelengths[at] }
  Line { wavelength, position: wavelengths.partition_point(w => w < wavelength) }
}

// What "nearest" means, with no search at all. The first of the equally near lines is kept.
fn scan(wavelengths: [Int], peak: Int) -> Line? {
  position = try wavelengths.find_min_by(w => max(i128(w) - peak, i128(peak) - w))
  Line { wavelength: wavelengths[position], position }
}

fn line(wavelength: Int, position: Size) -> Line? { Line { wavelength, position } }

test "each catalogue gives its own nearest line" {
  index = Index([[10, 20, 30], [], [17], [1, 2, 19, 40]])
  expect index.nearest(18) == [line(20, 1), none, line(17, 0), line(19, 2)]
}

test "a tie goes to the shorter wavelength, and to the first of its repeats" {
  index = Index([[5, 10, 10, 10, 20, 20]])
  expect index.nearest(each(9, 10, 15)) == [line(10, 1)]
  expect index.nearest(each(16, 20, 21)) == [line(20, 4)]
}

test "a peak beyond either end gets the line at that end" {
  index = Index([[10, 20], [5, 6, 7, 30]])
  expect index.nearest(Int.min_value()) == [line(10, 0), line(5, 0)]
  expect index.nearest(Int.max_value()) == [line(20, 1), line(30, 3)]
}

test "a borrowed entry isn't returned, even when it's exactly at the peak" {
  index = Index([[], [-1000, 1000], List.filled_by(100, i => i)])
  for peak in 1..100 {
    expect index.nearest(peak) == [none, line(1000, 1), line(peak, peak)]
  }
}

test "an index of no catalogues gives no answers" (peak: Int) {
  expect Index([]).nearest(peak).is_empty()
}

test "the first line that's out of order is reported" {
  expect Index([[1, 2], [3, 3, 2, 1], [9, 8]]) fails Unsorted { catalogue: 1, position: 2 }
  expect "{Unsorted { catalogue: 1, position: 2 }}"
    == "catalogue 1 isn't sorted: line 2 is shorter than the one before it"
}

test "a line that's out of order is found wherever it is" {
  (catalogue, position) = (each(0, 2, 3), each(1..4))
  var catalogues: List<List<Int>> = [[1, 2, 3, 4], [], [5, 5, 5, 5], [1, 1, 2, 2]]
  catalogues[catalogue][position] = each(0, Int.min_value())
  expect Index(catalogues) fails Unsorted { catalogue, position }
}

test "any catalogues give the answers of a search and of a scan" (
  lists: List<List<Int>>,
  peaks: List<Int>,
) {
  catalogues = lists.map(wavelengths => wavelengths.sorted())
  index = Index(catalogues)
  for peak in peaks {
    expect index.nearest(peak) == catalogues.map(wavelengths => search(wavelengths, peak))
    expect index.nearest(peak) == catalogues.map(wavelengths => scan(wavelengths, peak))
  }
}

test "wavelengths that are close together give the answers of a scan" (
  lists: List<List<i8>>,
  peak: i8,
) {
  catalogues = lists.map(list => list.map(wavelength => Int(wavelength)).sorted())
  expect Index(catalogues).nearest(peak) == catalogues.map(wavelengths => scan(wavelengths, peak))
}

const extremes = [Int.min_value(), Int.min_value() + 1, -1, 0, Int.max_value() - 1, Int.max_value()]

fn chosen_extremes(bits: Int) -> List<Int> {
  var chosen = List<Int>()
  for i, wavelength in extremes {
    if ((bits >> i) & 1) == 1 { chosen.push(wavelength) }
  }

  chosen
}

test "the ends of Int's range are ordinary wavelengths" {
  for bits in 0..64 * 64 {
    catalogues = [chosen_extremes(bits / 64), chosen_extremes(bits % 64)]
    index = Index(catalogues)
    for peak in extremes {
      expect index.nearest(peak) == catalogues.map(wavelengths => scan(wavelengths, peak))
    }
  }
}

test "the compact layout is used where it fits" {
  (compact_unit, wide_unit) = (layouts.Layout.compact.unit, layouts.Layout.wide.unit)
  expect Index([[], [compact_unit, 9 * compact_unit], [0]]).layout is :compact(_)
  expect Index([[], [wide_unit, 9 * wide_unit], [0]]).layout is :wide(_)
  expect Index([[-5], [(1 << 31) - 6]]).layout is :compact(_)
  expect Index([[-5], [(1 << 31) - 5]]).layout is :wide(_)
}

// Generated lists are too short for an entry to be borrowed through several levels. These range
// from empty to long, and from all repeats to spread out.
fn uneven_catalogue(unit: Int, edit rng: random.Rng) -> List<Int> {
  size = rng.below(1 << rng.below(11))
  width = 1 << rng.below(10)
  start = rng.between(0, 512 - width)
  List.filled_by(size, _ => unit * (start + rng.below(width))).sorted()
}

// Tries peaks this far apart, from before the first line to after the last, in both layouts.
fn expect_uneven_answers(catalogue_count: Int, seed: Int, stride: Int) {
  unit = each(layouts.Layout.all).unit
  var rng = random.new(seed)
  catalogues = List.filled_by(catalogue_count, _ => uneven_catalogue(unit, edit rng))
  index = Index(catalogues)
  for step in -1..=512 by stride {
    peak = unit * step
    expect index.nearest(peak) == catalogues.map(wavelengths => search(wavelengths, peak))
  }
}

test "a cascade of uneven catalogues is right for every peak" {
  expect_uneven_answers(catalogue_count: 40, seed: each(0..20), stride: 1)
}

// Up to 64 catalogues, each is a stretch of its own. These counts fill the stretches unevenly.
test "any number of catalogues is right, however it's cut into stretches" {
  count = each(1, 15, 16, 17, 63, 64, 65, 97, 128, 129, 200)
  expect_uneven_answers(catalogue_count: count, seed: count, stride: 9)
}
