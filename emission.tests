import cores
import random
import sim
import tasks
import ./tests/layouts

// The spec's own yardstick: a separate binary search of one catalogue.
fn search(wavelengths: [Int], peak: Int) -> Line? {
  if wavelengths.is_empty() { return none }
  at = wavelengths.partition_point(w => w < peak)
  is_shorter_best = at == wavelengths.size
    or (at > 0 and i128(peak) - wavelengths[at - 1] <= i128(wavelengths[at]) - peak)
  wavelength = if is_shorter_best { wavelengths[at - 1] } else { wavelengths[at] }
  Line { wavelength, position: wavelengths.partition_point(w => w < wavelength) }
}

// What "nearest" means, with no search at all. The first of the equally near lines is kept.
fn scan(wavelengths: [Int], peak: Int) -> Line? {
  position = try wavelengths.find_min_by(w => max(i128(w) - peak, i128(peak) - w))
  Line { wavelength: wavelengths[position], position }
}

fn line(wavelength: Int, position: Size) -> Line? { Line { wavelength, position } }

test "each catalogue gives its own nearest line" {
  index = Index([[10, 20, 30], [], [17], [1, 2, 19, 40]])
  expect index.nearest(18) == [line(20, 1), none, line(17, 0), line(19, 2)]
}

test "a tie goes to the shorter wavelength, and to the first of its repeats" {
  index = Index([[5, 10, 10, 10, 20, 20]])
  expect index.nearest(each(9, 10, 15)) == [line(10, 1)]
  expect index.nearest(each(16, 20, 21)) == [line(20, 4)]
}

test "a peak beyond either end gets the line at that end" {
  index = Index([[10, 20], [5, 6, 7, 30]])
  expect index.nearest(Int.min_value()) == [line(10, 0), line(5, 0)]
  expect index.nearest(Int.max_value()) == [line(20, 1), line(30, 3)]
}

test "a borrowed entry isn't returned, even when it's exactly at the peak" {
  index = Index([[], [-1000, 1000], List.filled_by(100, i => i)])
  for peak in 1..100 {
    expect index.nearest(peak) == [none, line(1000, 1), line(peak, peak)]
  }
}

test "an index of no catalogues gives no answers" (peak: Int) {
  expect Index([]).nearest(peak).is_empty()
}

test "the first line that's out of order is reported" {
  expect Index([[1, 2], [3, 3, 2, 1], [9, 8]]) fails Unsorted { catalogue: 1, position: 2 }
  expect "{Unsorted { catalogue: 1, position: 2 }}"
    == "catalogue 1 isn't sorted: line 2 is shorter than the one before it"
}

test "a line that's out of order is found wherever it is" {
  (catalogue, position) = (each(0, 2, 3), each(1..4))
  var catalogues: List<List<Int>> = [[1, 2, 3, 4], [], [5, 5, 5, 5], [1, 1, 2, 2]]
  catalogues[catalogue][position] = each(0, Int.min_value())
  expect Index(catalogues) fails Unsorted { catalogue, position }
}

test "any catalogues give the answers of a search and of a scan" (
  lists: List<List<Int>>,
  peaks: List<Int>,
) {
  catalogues = lists.map(wavelengths => wavelengths.sorted())
  index = Index(catalogues)
  for peak in peaks {
    expect index.nearest(peak) == catalogues.map(wavelengths => search(wavelengths, peak))
    expect index.nearest(peak) == catalogues.map(wavelengths => scan(wavelengths, peak))
  }
}

test "wavelengths that are close together give the answers of a scan" (
  lists: List<List<i8>>,
  peak: i8,
) {
  catalogues = lists.map(list => list.map(wavelength => Int(wavelength)).sorted())
  expect Index(catalogues).nearest(peak) == catalogues.map(wavelengths => scan(wavelengths, peak))
}

const extremes = [Int.min_value(), Int.min_value() + 1, -1, 0, Int.max_value() - 1, Int.max_value()]

fn chosen_extremes(bits: Int) -> List<Int> {
  var chosen = List<Int>()
  for i, wavelength in extremes {
    if ((bits >> i) & 1) == 1 { chosen.push(wavelength) }
  }

  chosen
}

test "the ends of Int's range are ordinary wavelengths" {
  for bits in 0..64 * 64 {
    catalogues = [chosen_extremes(bits / 64), chosen_extremes(bits % 64)]
    index = Index(catalogues)
    for peak in extremes {
      expect index.nearest(peak) == catalogues.map(wavelengths => scan(wavelengths, peak))
    }
  }
}

test "the compact layout is used where it fits" {
  (compact_unit, wide_unit) = (layouts.Layout.compact.unit, layouts.Layout.wide.unit)
  expect Index([[], [compact_unit, 9 * compact_unit], [0]]).layout is :compact(_)
  expect Index([[], [wide_unit, 9 * wide_unit], [0]]).layout is :wide(_)
  expect Index([[-5], [(1 << 31) - 6]]).layout is :compact(_)
  expect Index([[-5], [(1 << 31) - 5]]).layout is :wide(_)
}

// Generated lists are too short for an entry to be borrowed through several levels. These range
// from empty to long, and from all repeats to spread out.
fn uneven_catalogue(unit: Int, edit rng: random.Rng) -> List<Int> {
  size = rng.below(1 << rng.below(11))
  width = 1 << rng.below(10)
  start = rng.between(0, 512 - width)
  List.filled_by(size, _ => unit * (start + rng.below(width))).sorted()
}

// Tries peaks this far apart, from before the first line to after the last, in both layouts.
fn expect_uneven_answers(catalogue_count: Int, seed: Int, stride: Int) {
  unit = each(layouts.Layout.all).unit
  var rng = random.new(seed)
  catalogues = List.filled_by(catalogue_count, _ => uneven_catalogue(unit, edit rng))
  index = Index(catalogues)
  for step in -1..=512 by stride {
    peak = unit * step
    expect index.nearest(peak) == catalogues.map(wavelengths => search(wavelengths, peak))
  }
}

test "a cascade of uneven catalogues is right for every peak" {
  expect_uneven_answers(catalogue_count: 40, seed: each(0..20), stride: 1)
}

// Up to 64 catalogues, each is a stretch of its own. These counts fill the stretches unevenly.
test "any number of catalogues is right, however it's cut into stretches" {
  count = each(1, 15, 16, 17, 63, 64, 65, 97, 128, 129, 200)
  expect_uneven_answers(catalogue_count: count, seed: count, stride: 9)
}

// Large catalogues, each shaped to show a different cost that could grow too fast.
type Shape =
  | even      // The spec's million lines in 500 catalogues.
  | few       // Every catalogue has bridges from the top list.
  | many      // There are far more catalogues than lines in each.
  | lopsided  // Many empty catalogues borrow from one long one.
  | repeated  // One catalogue is two long runs of repeats.

fn Shape.catalogues(self, unit: Int) -> List<List<Int>> {
  match self {
    :even => interleaved(500, 2000, unit)
    :few => interleaved(64, 4000, unit)
    :many => interleaved(20_000, 2, unit)
    :lopsided => List.filled(2000, List<Int>()) + interleaved(1, 200_000, unit)
    :repeated => [List.filled(100_000, 0) + List.filled(100_000, unit)]
  }
}

fn interleaved(catalogue_count: Int, lines_each: Int, unit: Int) -> List<List<Int>> {
  List.filled_by(catalogue_count, number => {
    List.filled_by(lines_each, i => unit * (i * catalogue_count + number))
  })
}

// Builds an index and asks it for one peak. It fails if that goes over a limit.
fn build_within(limits: tasks.Limits, catalogues: [List<Int>]) {
  _ = tasks.isolated(limits, f: () => Index(catalogues).nearest(0).size)
}

// Unlike the claim on `numbers_kept`, this sees every field, spare room, and what's only used while
// building.
test "memory is in proportion to the lines and the catalogues" {
  (layout, bytes_per_line) = each((layouts.Layout.compact, 12), (layouts.Layout.wide, 28))
  catalogues = each(Shape.all).catalogues(layout.unit)
  memory = bytes_per_line * catalogues.sum(list => list.size) + 128 * catalogues.size
  expect build_within(tasks.Limits { memory }, catalogues) succeeds
}

// A test's CPU time is a count of calls and loop passes, so a slow or busy machine doesn't matter.
test "the work of building is in proportion to the lines and the catalogues" {
  catalogues = each(Shape.all).catalogues(each(layouts.Layout.all).unit)
  time = 1us * (catalogues.sum(list => list.size) / 10 + catalogues.size)
  expect build_within(tasks.Limits { cpu: :total(time) }, catalogues) succeeds
}

// The claims count only the top search and the blocks. This counts all of a query's work, and a
// binary search of each catalogue would take it well over the limit.
test "the work of a query is in proportion to the catalogues, however many lines there are" {
  unit = each(layouts.Layout.all).unit
  catalogues = each(Shape.all).catalogues(unit)
  index = Index(catalogues)
  peaks = List.filled_by(20, i => unit * ((1 << i) - 2))
  nanoseconds_each = 130 * catalogues.size + 3000
  limits = tasks.Limits { cpu: :total(1us * (peaks.size * nanoseconds_each / 1000)) }
  expect tasks.isolated(limits, f: () => peaks.sum(peak => index.nearest(peak).size))
    == peaks.size * catalogues.size
}

test "a build that goes over either limit is noticed" {
  sim.allow_panics(1)
  limits = each(tasks.Limits { memory: 1 << 20 }, tasks.Limits { cpu: :total(1ms) })
  expect build_within(limits, Shape.few.catalogues(1)) fails tasks.StopReport { .. }
}

test "the work of setting up an instrument is in proportion to the lines and the catalogues" {
  unit = each(layouts.Layout.all).unit
  catalogues = each(Shape.all).catalogues(unit)
  index = Index(catalogues)
  time = 1us * (catalogues.sum(list => list.size) / 10 + catalogues.size)
  expect tasks.isolated(tasks.Limits { cpu: :total(time) }, f: () => {
    Instrument(index, 0, unit << 20, unit).chances.size
  }) == catalogues.size
}

// The range is so long that every chance is about 0, so the rounds go on while any peak can match.
test "the work of a flame doesn't grow with the number of lines" {
  unit = each(layouts.Layout.all).unit
  catalogues = each(Shape.all).catalogues(unit)
  instrument = Instrument(Index(catalogues), 0, Int.max_value(), 0)
  peaks = List.filled_by(20, i => unit * i * i)
  nanoseconds_each = 200 * catalogues.size + 5000
  limits = tasks.Limits { cpu: :total(1us * (peaks.size * nanoseconds_each / 1000)) }
  expect tasks.isolated(limits, f: () => instrument.analyze(peaks, 1).substances.size) > 0
}

// A resolution of 1 keeps every peak here. Comparing each with all those kept would be far too
// slow.
test "a flame of 100,000 peaks has the same limit on its work, whatever the resolution" {
  (resolution, kept) = each((0, 100_000), (1, 100_000), (2, 50_000), (100_000, 1))
  instrument = Instrument(Index([]), 0, 99_999, 0, resolution)
  peaks = List.filled_by(100_000, i => i * 7919 % 100_000)
  limits = tasks.Limits { cpu: :total(2us * peaks.size) }
  expect tasks.isolated(limits, f: () => instrument.analyze(peaks, 1).unexplained.size) == kept
}

test "instruments share their index's memory" {
  catalogues = Shape.few.catalogues(each(layouts.Layout.all).unit)
  limits = tasks.Limits { memory: 40 * catalogues.sum(list => list.size) }
  expect tasks.isolated(limits, f: () => {
    index = Index(catalogues)
    List.filled_by(10, tolerance => Instrument(index, 0, 999, tolerance)).size
  }) == 10
}

test "one instrument serves several cores at once" {
  instrument = Instrument(Index(interleaved(8, 3, 1)), 0, 999, 0)
  flames = List.filled_by(8, number => [number, number + 8, number + 16])
  named = cores.map(flames, peaks => instrument.analyze(peaks, 1).substances[0].catalogue)
  expect named == [0, 1, 2, 3, 4, 5, 6, 7]
}
