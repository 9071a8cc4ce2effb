// An emission line. Its position is its index in the list that the catalogue was made from. If the
// wavelength is repeated there, that's the index of the first.
pub data Line { wavelength: Int, position: Size }

// Whether no line is nearer the peak than this one, and no earlier line is as near.
pub spec fn is_nearest(wavelengths: [Int], peak: Int, position: Int) -> Bool {
  opaque

  0 <= position < wavelengths.size and every i in 0..wavelengths.size {
    gap = distance(wavelengths[i], peak) - distance(wavelengths[position], peak)
    if i < position { gap > 0 } else { gap >= 0 }
  }
}

spec fn distance(a: Int, b: Int) -> Int { max(a - b, b - a) }

pub spec fn line_count(catalogues: [List<Int>]) -> Int { catalogues.sum(list => list.size) }
