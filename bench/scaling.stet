// Checks that a query's time hardly depends on the number of lines, and is in proportion to the
// number of catalogues, in both layouts. It exits with 1 if it isn't.

import emission { Index }
import ./timing { best_time }

// Wavelengths in the first unit get the compact layout, and those in the second get the wide one.
const units = [1, 1 << 32]
const spectrum_width = 1 << 24

// The deeper search and the caches make the ratios 1 to 2. A scan in place of the search gives 15.
const max_ratio = 6.0

const peak_count = 16
const round_count = 300

data Shape { catalogue_count: Int, lines_each: Int }

data TooSlow { small: Shape, large: Shape, unit: Int }

fn evenly_spaced(shape: Shape, unit: Int) -> Index {
  spacing = spectrum_width / shape.lines_each
  Index.new(List.filled_by(shape.catalogue_count, number => {
    List.filled_by(shape.lines_each, i => unit * (i * spacing + number))
  }))
}

// There are few peaks, so that what they read stays in the cache and only the work is timed.
fn ask_round(index: Index, unit: Int, repeats: Int, edit checksum: Int) {
  for _ in 0..repeats {
    for i in 1..=peak_count {
      checksum += index.nearest(unit * (spectrum_width / peak_count) * i)[0]?.position else 0
    }
  }
}

// Returns the seconds that a round takes for each catalogue. Rounds are short, and the best is
// taken, so a busy machine doesn't matter.
fn time_per_catalogue(shape: Shape, unit: Int, edit checksum: Int) -> F64 {
  index = evenly_spaced(shape, unit)
  repeats = 100.ceil_div(shape.catalogue_count)
  best = best_time(round_count, () => ask_round(index, unit, repeats, edit checksum))
  best.float_seconds() / F64(repeats * shape.catalogue_count)
}

fn compare(small: Shape, large: Shape) {
  for unit in units {
    var checksum = 0
    small_time = time_per_catalogue(small, unit, edit checksum)
    ratio = time_per_catalogue(large, unit, edit checksum) / small_time
    Console.print("{large} to {small}, in units of {unit}: {ratio.to_fixed(2)} (sum {checksum})")
    if not ratio <= max_ratio { fail TooSlow { small, large, unit } }
  }
}

fn Shape.new(catalogue_count: Int, lines_each: Int) -> Shape {
  Shape { catalogue_count, lines_each }
}

fn main() {
  compare(Shape(1, 1 << 12), Shape(1, 1 << 22))  // A longer top list.
  compare(Shape(256, 16), Shape(256, 1 << 14))   // Longer levels.
  compare(Shape(256, 16), Shape(1 << 13, 16))    // More levels.
}
