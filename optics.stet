// What an instrument measures, and how likely a catalogue is to be near a peak by luck.

part proofs/optics

import ./proofs/keys { are_ascending, is_ascending }

// Chances and scores are counted in millionths of a match.
pub const million = 1_000_000

// The range includes both of its ends.
pub data Optics { shortest: Int, longest: Int, tolerance: Int, resolution: Int }
  where shortest <= longest and tolerance >= 0 and resolution >= 0

pub fn Optics.measures(self, peak: Int) -> Bool { @shortest <= peak <= @longest }

// Whether a peak is far enough past a shorter one not to be its echo.
pub fn Optics.resolves(self, shorter: Int, peak: Int) -> Bool {
  i128(peak) - shorter >= @resolution
}

// Returns how far a line is from a peak, or none if that's more than the tolerance.
pub fn Optics.distance_if_near(self, line: Int, peak: Int) -> Int? {
  // A gap that's too large for an Int is more than any tolerance.
  gap = try max(line, peak).checked_sub(min(line, peak))
  if gap <= @tolerance { gap } else { none }
}

// What a chance means, counted one wavelength at a time.
pub spec fn Optics.share_near(self, lines: [Int]) -> Int {
  @count_near(lines, @longest + 1) * 1_000_000 / (@longest - @shortest + 1)
}

spec fn Optics.count_near(self, lines: [Int], end: Int) -> Int {
  range_list(@shortest, end).count(wavelength => @is_near(lines, wavelength))
}

spec fn Optics.is_near(self, lines: [Int], wavelength: Int) -> Bool {
  any line in lines { line - @tolerance <= wavelength <= line + @tolerance }
}

pub fn Optics.chances(self, catalogues: [List<Int>]) -> List<Int> {
  claim result.size == catalogues.size and every chance in result { chance >= 0 }
  claim if are_ascending(catalogues) {
    every c in 0..result.size { result[c] == @share_near(catalogues[c]) }
  }

  catalogues.map(lines => @chance(lines))
}

// Returns the share of the range that's within the tolerance of any of these ascending lines.
fn Optics.chance(self, lines: [Int]) -> Int {
  claim result >= 0
  claim if is_ascending(lines) { result == @share_near(lines) }

  // A range can hold 2^64 wavelengths. Those below `counted_to` have been dealt with.
  var covered = i128(0), counted_to = i128(@shortest)
  for at, line in lines {
    invariant if is_ascending(lines) { covered == @count_near(lines, counted_to) }

    // A gap before this line is near no earlier line, and a later one starts no sooner.
    invariant @are_spent(lines, at, counted_to)

    start = max(i128(line) - @tolerance, counted_to)
    end = min(i128(line) + @tolerance, i128(@longest)) + 1
    if start < end {
      proof line_adds_its_stretch(self, lines, at, counted_to)
      covered += end - start
      counted_to = end
    }
  }

  proof stretch_adds(self, lines, counted_to, @longest + 1, false)
  Int(covered * million / (i128(@longest) - @shortest + 1))
}
