// A slow, plain version of an instrument, written from README.md's rules. It shares no code with
// the real one.

pub data Setup { catalogues: List<List<Int>>, shortest: Int, longest: Int, tolerance: Int }

fn distance(a: Int, b: Int) -> i128 { max(i128(a) - b, i128(b) - a) }

pub fn Setup.chances(self) -> List<Int> {
  range = List.filled_by(@longest - @shortest + 1, i => @shortest + i)
  @catalogues.map(lines => {
    near = range.count(wavelength => lines.any(line => distance(line, wavelength) <= @tolerance))
    near * 1_000_000 / range.size
  })
}
