// Times the index on a million made-up lines in 500 catalogues, and checks every answer against a
// separate binary search. It exits with 1 if any differs.

import emission { Index, Line }
import random

const catalogue_count = 500
const line_count = 1_000_000
const peak_count = 20_000
const spectrum_width = 1_000_000_000
const fine_unit = 1000

type Shape =
  | even      // Every catalogue covers the whole spectrum.
  | banded    // Each catalogue has a band of its own, so most peaks are beyond its ends.
  | repeated  // There are only a thousand distinct wavelengths.
  | lopsided  // The last catalogue has all the lines.
  | wide      // Like even, in a unit too fine for the compact layout.

fn made_up_catalogue(shape: Shape, number: Int, edit rng: random.Rng) -> List<Int> {
  share = line_count / catalogue_count
  band = spectrum_width / catalogue_count
  var wavelengths = match shape {
    :wide => List.filled_by(share, _ => rng.below(spectrum_width * fine_unit))
    :even => List.filled_by(share, _ => rng.below(spectrum_width))
    :banded => List.filled_by(share, _ => number * band + rng.below(band))
    :repeated => List.filled_by(share, _ => rng.below(1000) * (spectrum_width / 1000))
    :lopsided if number < catalogue_count - 1 => List<Int>()
    :lopsided => List.filled_by(line_count, _ => rng.below(spectrum_width))
  }

  wavelengths.sort()
  wavelengths
}

fn search(wavelengths: [Int], peak: Int) -> Line? {
  if wavelengths.is_empty() { return none }
  var at = wavelengths.partition_point(wavelength => wavelength < peak)
  if at == wavelengths.size or (at > 0 and peak - wavelengths[at - 1] <= wavelengths[at] - peak) {
    at -= 1
    while at > 0 and wavelengths[at - 1] == wavelengths[at] { at -= 1 }
  }

  Line { wavelength: wavelengths[at], position: at }
}

fn search_each(catalogues: [List<Int>], peak: Int) -> List<Line?> {
  catalogues.map(wavelengths => search(wavelengths, peak))
}

// The checksum keeps the compiler from dropping the work that's timed.
data Timing { elapsed: Duration, checksum: Int }

fn time_queries(peaks: [Int], query: fn(Int) -> List<Line?>) -> Timing {
  start = Clock.monotonic()
  checksum = peaks.sum(peak => query(peak).sum(answer => answer?.position else 0))
  Timing { elapsed: Clock.monotonic() - start, checksum }
}

data Mismatch { shape: Shape, peak: Int }

fn measure(shape: Shape) {
  var rng = random.new(1)
  catalogues = List.filled_by(catalogue_count, number => made_up_catalogue(shape, number, edit rng))
  width = if shape is :wide { spectrum_width * fine_unit } else { spectrum_width }
  margin = width / 100
  peaks = List.filled_by(peak_count, _ => rng.between(-margin, width + margin))

  start = Clock.monotonic()
  index = Index.new(catalogues)
  Console.print("{shape}: built in {(Clock.monotonic() - start).ms()} ms")

  cascade = time_queries(peaks, peak => index.nearest(peak))
  searches = time_queries(peaks, peak => search_each(catalogues, peak))
  for (name, timing) in [("the index", cascade), ("separate searches", searches)] {
    Console.print(
      "  {peak_count} peaks by {name}: {timing.elapsed.ms()} ms (sum {timing.checksum})"
    )
  }

  for peak in peaks {
    if index.nearest(peak) != search_each(catalogues, peak) { fail Mismatch { shape, peak } }
  }
}

fn main() {
  for shape in Shape.all { measure(shape) }
  Console.print("every answer matches")
}
