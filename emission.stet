// Finds the emission line nearest a measured peak in each of many catalogues, with a single binary
// search, by fractional cascading.
//
// Wavelengths are whole numbers, in any unit that you like, so that ties are exact.

pub module

import ./catalogue { Catalogue }
import ./level { Level, add_forecasts, lookahead, merge }

// An emission line: its `wavelength`, and its `position` in its catalogue, counting from 0. If the
// wavelength is repeated there, that's the position of the first.
pub type Line = catalogue.Line

// The line at this position is shorter than the one before it. Both numbers count from 0.
pub data Unsorted { catalogue: Size, position: Size }

Unsorted is Shown {
  fn text(self) -> Text {
    "catalogue {@catalogue} isn't sorted: line {@position} is shorter than the one before it"
  }
}

// A fixed index over some catalogues. It keeps its own copy of their lines.
pub type Index {
  levels: List<Level>,    // There's one for each catalogue, in the caller's order.
  top_sample: List<Int>,  // The first level's sample, which gets the only binary search.
}

// Builds an index in time proportional to the number of lines and catalogues. Each catalogue lists
// its wavelengths from shortest to longest, and may be empty or have repeats.
pub fn Index.new(catalogues: [List<Int>]) -> Index fails Unsorted {
  claim succeeds == every wavelengths in catalogues { wavelengths.is_sorted() }
  claim if succeeds {
    result.levels.size == catalogues.size
      and every depth, level in result.levels { level.catalogue.is_made_of(catalogues[depth]) }
  }

  // There's at most one block for every three lines, and one more for each catalogue.
  claim if succeeds {
    3 * result.levels.sum(level => level.block_count() - 1) <= catalogues.sum(list => list.size)
  }

  check_sorted(catalogues)

  var levels = List<Level>(), sample = List<Int>()
  levels.reserve(catalogues.size)
  for depth, wavelengths in reverse catalogues {
    invariant 3 * levels.sum(built => built.block_count() - 1) + sample.size
      <= catalogues[depth..].sum(list => list.size)

    (level, own_sample) = merge(Catalogue(wavelengths), sample)
    levels.push(level)
    sample = own_sample
  }

  levels.reverse()
  add_forecasts(edit levels)
  Index { levels, top_sample: sample }
}

fn check_sorted(catalogues: [List<Int>]) fails Unsorted {
  for catalogue, wavelengths in catalogues {
    for position in 1..wavelengths.size {
      if wavelengths[position] < wavelengths[position - 1] { fail Unsorted { catalogue, position } }
    }
  }
}

// Returns the line nearest the peak in each catalogue, in the catalogues' order. A tie goes to the
// shorter wavelength, and an empty catalogue gives none.
pub simd fn Index.nearest(self, peak: Int) -> List<Line?> {
  claim result.size == @levels.size
  claim every depth, level in @levels {
    if result[depth] is some(line) {
      level.catalogue.lines.has(line)
    } else {
      level.catalogue.lines.is_empty()
    }
  }

  var answers = List<Line?>()
  answers.reserve(@levels.size)
  var block = @top_sample.partition_point(wavelength => wavelength < peak)

  // This loop has no vectors. `simd` is there so that counting bits takes one instruction.
  for depth, level in @levels {
    if @levels.get(depth + lookahead) is some(later) { later.prefetch(level.forecast(block)) }
    bridges = level.bridges(peak, block)
    answers.push(level.catalogue.nearest(peak, bridges.rank))
    block = bridges.next_block
  }

  answers
}
