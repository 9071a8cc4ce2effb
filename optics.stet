// What an instrument measures, and how likely a catalogue is to be near a peak by luck.

// Chances and scores are counted in millionths of a match.
pub const million = 1_000_000

// The range includes both of its ends.
pub data Optics { shortest: Int, longest: Int, tolerance: Int }
  where shortest <= longest and tolerance >= 0

pub fn Optics.measures(self, peak: Int) -> Bool { @shortest <= peak <= @longest }

// Returns how far a line is from a peak, or none if that's more than the tolerance.
pub fn Optics.distance_if_near(self, line: Int, peak: Int) -> Int? {
  gap = i128(max(line, peak)) - min(line, peak)
  if gap <= @tolerance { Int(gap) } else { none }
}

pub fn Optics.chances(self, catalogues: [List<Int>]) -> List<Int> {
  catalogues.map(lines => @chance(lines))
}

// Returns the share of the range that's within the tolerance of any of these ascending lines.
fn Optics.chance(self, lines: [Int]) -> Int {
  claim result >= 0

  // A range can hold 2^64 wavelengths. Those below `counted_to` have been dealt with.
  var covered = i128(0), counted_to = i128(@shortest)
  for line in lines {
    start = max(i128(line) - @tolerance, counted_to)
    end = min(i128(line) + @tolerance, i128(@longest)) + 1
    if start < end {
      covered += end - start
      counted_to = end
    }
  }

  Int(covered * million / (i128(@longest) - @shortest + 1))
}
