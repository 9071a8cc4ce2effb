// An emission line. Its position is its index in the list that the catalogue was made from. If the
// wavelength is repeated there, that's the index of the first.
pub data Line { wavelength: Int, position: Size }

// Whether this is a catalogue's right answer for a peak. There's only one.
pub spec fn is_answer(wavelengths: [Int], peak: Int, answer: Line?) -> Bool {
  opaque

  line = answer else return wavelengths.is_empty()
  0 <= line.position < wavelengths.size
    and line.wavelength == wavelengths[line.position]
    and is_nearest(wavelengths, peak, line.position)
}

pub spec fn are_answers(catalogues: [List<Int>], peak: Int, answers: [Line?]) -> Bool {
  answers.size == catalogues.size
    and every depth in 0..catalogues.size { is_answer(catalogues[depth], peak, answers[depth]) }
}

// Whether no line is nearer the peak than this one, and no earlier line is as near.
pub spec fn is_nearest(wavelengths: [Int], peak: Int, position: Int) -> Bool {
  opaque

  0 <= position < wavelengths.size and every i in 0..wavelengths.size {
    gap = distance(wavelengths[i], peak) - distance(wavelengths[position], peak)
    if i < position { gap > 0 } else { gap >= 0 }
  }
}

pub spec fn distance(a: Int, b: Int) -> Int { max(a - b, b - a) }

pub spec fn line_count(catalogues: [List<Int>]) -> Int { catalogues.sum(list => list.size) }
