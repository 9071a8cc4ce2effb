// Checks the answers for the most lines in all that the compact layout takes, and for one more. It
// needs about 4 GB of memory, and exits with 1 if any is wrong.

import emission { Index, Line }

const catalogue_count = 70
const spacing = 100

// The compact layout has to number its blocks below 2^27. It allows a block for each line and each
// catalogue, and 64 more for the empty levels that fill up the last stretch (`Cascade.has_room`).
const most_blocks = (1 << 27) - 1
const spare_blocks = 64
const most_lines = most_blocks - catalogue_count - spare_blocks

data Mismatch { line_count: Int, peak: Int, catalogue: Int }

// Lines are evenly spaced from the catalogue's own number, so the answers need no search.
fn check(line_count: Int) {
  sizes = List.filled_by(catalogue_count, number => (line_count + number) / catalogue_count)
  index = Index.new(List.filled_by(catalogue_count, number => {
    List.filled_by(sizes[number], i => number + i * spacing)
  }))

  for peak in catalogue_count..(sizes[0] + 1000) * spacing by 997 {
    for catalogue, answer in index.nearest(peak) {
      position = min((peak - catalogue + spacing / 2 - 1) / spacing, sizes[catalogue] - 1)
      expected = Line { wavelength: catalogue + position * spacing, position }
      if answer != expected { fail Mismatch { line_count, peak, catalogue } }
    }
  }
}

fn main() {
  for line_count in [most_lines, most_lines + 1] { check(line_count) }
  Console.print("every answer matches")
}
