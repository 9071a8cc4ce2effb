// What a caller can rely on, from building an index through to asking it. These are worded apart
// from line.stet's `is_answer`, so that a slip in that definition would show.

import ./emission { Analysis, Index, Instrument, Line }
import ./line { is_answer }
import ./proofs/keys { is_ascending }

pub fn build_and_ask(catalogues: [List<Int>], peak: Int) -> List<Line?> {
  claim succeeds == every wavelengths in catalogues { wavelengths.is_sorted() }
  claim if succeeds { result.size == catalogues.size }
  claim if succeeds {
    every depth, wavelengths in catalogues { (result[depth] is none) == wavelengths.is_empty() }
  }

  // A substance is never credited with another's line.
  claim if succeeds {
    every depth, wavelengths in catalogues {
      if result[depth] is some(line) { is_first_of(wavelengths, line) }
    }
  }

  claim if succeeds {
    every depth, wavelengths in catalogues {
      if result[depth] is some(line) {
        every other in wavelengths {
          other == line.wavelength or beats(line.wavelength, other, peak)
        }
      }
    }
  }

  Index.new(catalogues).nearest(peak)
}

spec fn is_first_of(wavelengths: [Int], line: Line) -> Bool {
  line.position < wavelengths.size
    and wavelengths[line.position] == line.wavelength
    and every i in 0..line.position { wavelengths[i] != line.wavelength }
}

// Whether a wavelength is nearer the peak than another, or is as near and shorter.
spec fn beats(wavelength: Int, other: Int, peak: Int) -> Bool {
  distance = max(wavelength - peak, peak - wavelength)
  other_distance = max(other - peak, peak - other)
  distance < other_distance or (distance == other_distance and wavelength < other)
}

// Reordering the peaks never changes the substances named, their order or their scores.
pub fn analyze_reordered(
  instrument: Instrument,
  peaks: [Int],
  reordered: [Int],
  least_score: Int,
) -> (Analysis, Analysis) {
  proved require is_permutation(peaks, reordered)
  claim succeeds == (least_score >= 1)
  claim if succeeds {
    result.0.substances.size == result.1.substances.size
      and every round, one in result.0.substances {
        other = result.1.substances[round]
        one.catalogue == other.catalogue and one.score == other.score
      }
  }

  prove peaks.sorted() == reordered.sorted()
  (instrument.analyze(peaks, least_score), instrument.analyze(reordered, least_score))
}

// A substance is only matched by the nearest of the lines that it was given, within the tolerance.
pub fn build_and_analyze(
  catalogues: [List<Int>],
  range: (Int, Int),
  tolerance: Int,
  resolution: Int,
  peaks: [Int],
  least_score: Int,
) -> Analysis {
  claim if succeeds {
    every substance in result.substances {
      every each in substance.matches {
        (wavelengths, peak, wavelength) =
          (catalogues[substance.catalogue], peaks[each.peak], each.line.wavelength)
        is_first_of(wavelengths, each.line)
          and range.0 <= peak <= range.1
          and peak - tolerance <= wavelength <= peak + tolerance
          and every other in wavelengths { other == wavelength or beats(wavelength, other, peak) }
      }
    }
  } by {
    answer_beats_the_rest(catalogues[substance.catalogue], peaks[each.peak], each.line)
  }

  Instrument.new(Index.new(catalogues), range.0, range.1, tolerance, resolution)
    .analyze(peaks, least_score)
}

proof fn answer_beats_the_rest(wavelengths: [Int], peak: Int, line: Line) {
  require is_ascending(wavelengths), is_answer(wavelengths, peak, line)
  claim is_first_of(wavelengths, line)
  claim every other in wavelengths {
    other == line.wavelength or beats(line.wavelength, other, peak)
  }
}

// One broad peak is never used twice, and never lost altogether.
pub fn analyze_with_resolution(
  index: Index,
  range: (Int, Int),
  tolerance: Int,
  resolution: Int,
  peaks: [Int],
  least_score: Int,
) -> Analysis {
  claim if succeeds {
    every one in 0..peaks.size {
      every other in 0..one {
        if -resolution < peaks[one] - peaks[other] < resolution {
          result.set_aside.has(one) or result.set_aside.has(other)
        }
      }
    }
  }

  claim if succeeds {
    every one in 0..peaks.size {
      if range.0 <= peaks[one] <= range.1 and result.set_aside.has(one) {
        any other in 0..peaks.size {
          not result.set_aside.has(other) and -resolution < peaks[one] - peaks[other] < resolution
        }
      }
    }
  }

  Instrument.new(index, range.0, range.1, tolerance, resolution).analyze(peaks, least_score)
}

// With no resolution, only the peaks outside the range are set aside, even if some are repeated.
pub fn analyze_without_resolution(
  index: Index,
  range: (Int, Int),
  tolerance: Int,
  peaks: [Int],
  least_score: Int,
) -> Analysis {
  claim if succeeds {
    every number, peak in peaks {
      result.set_aside.has(number) == (peak < range.0 or range.1 < peak)
    }
  }

  Instrument.new(index, range.0, range.1, tolerance).analyze(peaks, least_score)
}
