// An index for any wavelengths. Its keys are Ints, and it reads each answer from a copy of that
// catalogue, where nothing borrowed is ever stored.

import ./cascade { Cascade }
import ./level { Block, Encoding }
import ./line { Line }
import ./proofs/keys { are_ascending }
import ./proofs/merged { Level }
import ./top { max_stretches }

pub type Wide { cascade: Cascade<Unpacked>, catalogues: List<List<Int>> }

pub fn Wide.new(catalogues: [List<Int>]) -> Wide {
  proved require are_ascending(catalogues)

  if not Cascade<Unpacked>.can_count(catalogues) { too_many_lines() }
  Wide { cascade: Cascade.new(catalogues, Unpacked {}), catalogues: copy catalogues }
}

// The catalogues alone would fill two petabytes, but a proof doesn't know that no machine has that.
pub fn too_many_lines() -> never { panic("there are about 2^48 lines or more") }

// Stores blocks as they are.
pub data Unpacked {}

pub Unpacked is Encoding {
  Key = Int
  Count = Int
  Stored = Block<Int>
  sample_limit = 1 << 48

  spec fn covers(self, _wavelength: Int) -> Bool { true }
  spec fn key_of(self, sum: Int) -> Int { sum >> 1 }

  spec fn is_stored(self, stored: Block<Int>, level: Level<Int>, number: Int) -> Bool {
    opaque

    level.has_block(number, stored)
  }

  inline fn midpoint(self, shorter: Int, longer: Int) -> Int { midpoint(shorter, longer) }
  inline fn store(
    self,
    _wavelengths: [Int],
    _number: Int,
    block: Block<Int>,
    _level: ProofOnly<Level<Int>>,
  ) -> Block<Int> {
    block
  }
}

// The longest peak that goes to the shorter of two lines.
inline fn midpoint(shorter: Int, longer: Int) -> Int {
  claim is_as_near(shorter, longer, result) and not is_as_near(shorter, longer, result + 1)
  require shorter < longer

  Int((i128(shorter) + longer) >> 1)
}

spec fn is_as_near(wavelength: Int, other: Int, peak: Int) -> Bool {
  max(wavelength - peak, peak - wavelength) <= max(other - peak, peak - other)
}

pub simd fn Wide.nearest(self, peak: Int) -> List<Line?> {
  var answers = List<Line?>.filled(@catalogues.size, none)
  var numbers = [0; max_stretches], positions = [0; max_stretches]
  @cascade.top.each_bridge(peak, (stretch, earlier, in_page) => {
    numbers[stretch] = earlier + in_page
  })

  length = @cascade.stretch_length()
  for step, starts in @cascade.level_starts {
    // Each loop is short, so that many of its loads from memory are under way at once.
    for stretch in 0..@cascade.stretch_count {
      @cascade.blocks.prefetch(starts[stretch] + numbers[stretch])
    }

    for stretch in 0..@cascade.stretch_count {
      bridges = @cascade.blocks[starts[stretch] + numbers[stretch]].bridges(numbers[stretch], peak)
      numbers[stretch] = bridges.next_block
      positions[stretch] = bridges.position
    }

    for stretch in 0..@cascade.stretch_count {
      depth = stretch * length + step
      if @catalogues.get(depth) is some(wavelengths) and not wavelengths.is_empty() {
        position = positions[stretch]
        answers[depth] = Line { wavelength: wavelengths[position], position }
      }
    }
  }

  answers
}
