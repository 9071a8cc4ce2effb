// Checks the answers for the longest catalogues that the compact layout takes, and for longer ones
// whose counts wouldn't fit in it. It exits with 1 if any is wrong.

import emission { Index, Line }

const spacing = 10

data Mismatch { size: Int, peak: Int }

// Lines are evenly spaced, so the answers can be worked out without a search.
fn check(size: Int) {
  index = Index.new(List.filled(3, List.filled_by(size, i => i * spacing)))
  for peak in 0..(size + 100) * spacing by 97 {
    position = min((peak + spacing / 2 - 1) / spacing, size - 1)
    expected: Line? = Line { wavelength: position * spacing, position }
    if index.nearest(peak) != List.filled(3, expected) { fail Mismatch { size, peak } }
  }
}

fn main() {
  for size in [(6 << 20) - 1, 7 << 20] { check(size) }
  Console.print("every answer matches")
}
