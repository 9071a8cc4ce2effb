import emission { Index, Instrument, Refusal }
import ./model

const lowest = Int.min_value()
const highest = Int.max_value()

// The first catalogue is so dense that it's near every peak.
fn four_catalogues() -> Instrument {
  Instrument(
    Index([List.filled_by(200, i => 2 + 5 * i), [100, 200, 300], [], [500, 700]]),
    0,
    999,
    2,
  )
}

test "a chance is the share of the range that's near a line, rounded down" {
  expect four_catalogues().chances == [1_000_000, 15_000, 0, 10_000]
  expect Instrument(Index([[1]]), 0, 2, 0).chances == [333_333]
}

test "overlapping lines count once, and a line outside the range counts too" {
  expect Instrument(Index([[10, 10, 10, 12, 101], [10, 14]]), 0, 99, 2).chances == [80_000, 90_000]
}

test "one index serves several instruments, and still answers peaks" {
  index = Index([[10, 20]])
  (sharp, blurred) = (Instrument(index, 0, 99, 0), Instrument(index, 0, 99, 5))
  expect sharp.chances == [20_000] and blurred.chances == [210_000]
  expect index.nearest(19)[0]?.wavelength == 20
}

test "chances are exact over all of Int's range" {
  index = Index([[lowest], [highest], [lowest, highest], [0]])
  expect Instrument(index, lowest, highest, highest).chances
    == [500_000, 500_000, 1_000_000, 999_999]
  expect Instrument(Index([[0], []]), lowest, highest, highest).chances == [999_999, 0]
}

test "a reversed range is refused, and otherwise a negative tolerance is" {
  expect Instrument(Index([]), 5, 4, each(0, -1)) fails Refusal.reversed_range
  expect Instrument(Index([]), 5, 5, -1) fails Refusal.negative_tolerance
  expect Instrument(Index([]), 5, 5, 0) succeeds
}

// With so few values, lines often overlap, and distances and scores often tie.
type Crowded = Int where -20 <= it <= 20
type Tolerance = Int where 0 <= it <= 4

// A line that's far from the rest makes an index take the wide layout.
fn in_each_layout(lists: [List<Crowded>]) -> List<List<Int>> {
  var catalogues = lists.map(list => list.map(wavelength => Int(wavelength)).sorted())
  if each(false, true) { catalogues.push([lowest, highest]) }
  catalogues
}

test "any catalogues have the model's chances" (
  lists: List<List<Crowded>>,
  ends: (Crowded, Crowded),
  tolerance: Tolerance,
) {
  catalogues = in_each_layout(lists)
  (shortest, longest) = (min(ends.0, ends.1), max(ends.0, ends.1))
  expect Instrument(Index(catalogues), shortest, longest, tolerance).chances
    == model.Setup { catalogues, shortest, longest, tolerance }.chances()
}
