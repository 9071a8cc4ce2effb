// An index for any wavelengths. Its keys are Ints, and it reads each answer from a copy of that
// catalogue, where nothing borrowed is ever stored.

import ./cascade { Cascade }
import ./level { Block }
import ./line { Line }

pub type Wide { cascade: Cascade<Int, Block<Int>>, catalogues: List<List<Int>> }

// The catalogues have to be sorted.
pub fn Wide.new(catalogues: [List<Int>]) -> Wide {
  cascade = Cascade<Int, Block<Int>>.new(catalogues, midpoint, (_, _, block) => block)
  Wide { cascade, catalogues: copy catalogues }
}

// The longest peak that goes to the shorter of two lines.
inline fn midpoint(shorter: Int, longer: Int) -> Int {
  tested claim is_as_near(shorter, longer, result) and not is_as_near(shorter, longer, result + 1)
  require shorter < longer

  Int((i128(shorter) + longer) >> 1)
}

spec fn is_as_near(wavelength: Int, other: Int, peak: Int) -> Bool {
  max(wavelength - peak, peak - wavelength) <= max(other - peak, peak - other)
}

pub simd fn Wide.nearest(self, peak: Int) -> List<Line?> {
  var answers = List<Line?>.filled(@catalogues.size, none)
  var number = @cascade.top_sample.partition_point(key => key < peak)
  for depth, wavelengths in @catalogues {
    bridges = @cascade.blocks[@cascade.first_blocks[depth] + number].bridges(number, peak)
    if not wavelengths.is_empty() {
      answers[depth] = Line {
        wavelength: wavelengths[bridges.position],
        position: bridges.position,
      }
    }

    number = bridges.next_block
  }

  answers
}
