// What a caller can rely on, from building an index through to asking it. These are worded apart
// from line.stet's `is_answer`, so that a slip in that definition would show.

import ./emission { Index, Line }

pub fn build_and_ask(catalogues: [List<Int>], peak: Int) -> List<Line?> {
  claim succeeds == every wavelengths in catalogues { wavelengths.is_sorted() }
  claim if succeeds { result.size == catalogues.size }
  claim if succeeds {
    every depth, wavelengths in catalogues { (result[depth] is none) == wavelengths.is_empty() }
  }

  // A substance is never credited with another's line.
  claim if succeeds {
    every depth, wavelengths in catalogues {
      if result[depth] is some(line) { is_first_of(wavelengths, line) }
    }
  }

  claim if succeeds {
    every depth, wavelengths in catalogues {
      if result[depth] is some(line) {
        every other in wavelengths {
          other == line.wavelength or beats(line.wavelength, other, peak)
        }
      }
    }
  }

  Index.new(catalogues).nearest(peak)
}

spec fn is_first_of(wavelengths: [Int], line: Line) -> Bool {
  line.position < wavelengths.size
    and wavelengths[line.position] == line.wavelength
    and every i in 0..line.position { wavelengths[i] != line.wavelength }
}

// Whether a wavelength is nearer the peak than another, or is as near and shorter.
spec fn beats(wavelength: Int, other: Int, peak: Int) -> Bool {
  distance = max(wavelength - peak, peak - wavelength)
  other_distance = max(other - peak, peak - other)
  distance < other_distance or (distance == other_distance and wavelength < other)
}
