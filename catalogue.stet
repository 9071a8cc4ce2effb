// One substance's own lines. Every answer is read from here, where nothing borrowed from another
// catalogue is ever stored.

// An emission line. Its position is its index in the list that the catalogue was made from. If the
// wavelength is repeated there, that's the index of the first.
pub data Line { wavelength: Int, position: Size }

pub type Catalogue { pub readonly lines: List<Line> }
  claim is_rising(@lines)

pub fn Catalogue.new(wavelengths: [Int]) -> Catalogue {
  require wavelengths.is_sorted()

  claim result.is_made_of(wavelengths)

  var lines = List<Line>()
  lines.reserve(wavelengths.size)
  for position, wavelength in wavelengths {
    if position == 0 or wavelengths[position - 1] != wavelength {
      lines.push(Line { wavelength, position })
    }
  }

  Catalogue { lines }
}

// Returns the line nearest a peak, given the peak's rank: the number of lines shorter than it.
pub inline fn Catalogue.nearest(self, peak: Int, rank: Int) -> Line? {
  require 0 <= rank <= @lines.size

  claim (result is none) == @lines.is_empty()

  // Even a wrong rank can't produce a line that isn't this catalogue's.
  claim if result is some(found) { @lines.has(found) }

  claim if is_rank(@lines, peak, rank) and result is some(found) {
    every other in @lines {
      other == found or beats(found.wavelength, other.wavelength, peak)
    }
  }

  if @lines.is_empty() { return none }

  // Beyond either end, these are the same line.
  below = max(rank - 1, 0)
  above = min(rank, @lines.size - 1)

  // The choice is arithmetic, since a branch on it would be mispredicted half the time.
  is_past_midpoint =
    2 * i128(peak) > i128(@lines[below].wavelength) + i128(@lines[above].wavelength)
  @lines[below + Int(is_past_midpoint & (below < above))]
}

// Whether a wavelength is nearer the peak than another, or is as near and shorter.
spec fn beats(wavelength: Int, other: Int, peak: Int) -> Bool {
  distance = max(wavelength - peak, peak - wavelength)
  other_distance = max(other - peak, peak - other)
  distance < other_distance or (distance == other_distance and wavelength < other)
}

spec fn is_rising(lines: [Line]) -> Bool {
  every j in 0..lines.size {
    every i in 0..j { lines[i].wavelength < lines[j].wavelength }
  }
}

spec fn is_rank(lines: [Line], peak: Int, rank: Int) -> Bool {
  every i, line in lines { (i < rank) == (line.wavelength < peak) }
}

// No wavelength is made up or lost, and each keeps its first position.
pub spec fn Catalogue.is_made_of(self, wavelengths: [Int]) -> Bool {
  (every line in @lines { is_first_of(wavelengths, line) }) and every wavelength in wavelengths {
    any line in @lines { line.wavelength == wavelength }
  }
}

spec fn is_first_of(wavelengths: [Int], line: Line) -> Bool {
  line.position < wavelengths.size
    and wavelengths[line.position] == line.wavelength
    and every i in 0..line.position { wavelengths[i] != line.wavelength }
}
