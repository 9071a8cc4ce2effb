// Names the substances in a whole flame.

part of emission

// Why an instrument or a flame was refused.
pub type Refusal = reversed_range | negative_tolerance

Refusal is Shown {
  fn text(self) -> Text {
    match self {
      :reversed_range => "the range's shortest wavelength is longer than its longest"
      :negative_tolerance => "the tolerance is negative"
    }
  }
}

// A range and a tolerance for an index. It shares the index's memory, and may outlive it.
pub type Instrument {
  index: Index,
  optics: Optics,

  // For each catalogue, the share of the range that's within the tolerance of any of its lines, in
  // millionths, rounded down.
  pub readonly chances: List<Int>,
}

// Sets up an instrument that measures from `shortest` to `longest`, both included, in time
// proportional to the number of lines and catalogues.
pub fn Instrument.new(index: Index, shortest: Int, longest: Int, tolerance: Int) -> Instrument
    fails Refusal {
  if shortest > longest { fail :reversed_range }
  if tolerance < 0 { fail :negative_tolerance }

  optics = Optics { shortest, longest, tolerance }
  chances = match index.layout {
    :compact(compact) => optics.chances(compact.distinct_wavelengths())
    :wide(wide) => optics.chances(wide.catalogues)
  }

  Instrument { index, optics, chances }
}
