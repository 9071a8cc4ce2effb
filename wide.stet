// An index for any wavelengths. Its keys are Ints, and it reads each answer from a copy of that
// catalogue, where nothing borrowed is ever stored.

part proofs/wide

import ./cascade { Cascade, catalogue_at, is_done, step_finds_block, top_leads_to_stretches }
import ./level { Block, Encoding }
import ./line { Line, are_answers, is_answer, is_nearest, line_count }
import ./proofs/keys { are_ascending }
import ./proofs/merged { Level, block_gives_ranks }
import ./top { max_stretches, rank_in }

pub type Wide { cascade: Cascade<Unpacked>, pub readonly catalogues: List<List<Int>> }
  claim @cascade.catalogues == @catalogues and are_ascending(@catalogues)

pub fn Wide.new(catalogues: [List<Int>]) -> Wide {
  proved require are_ascending(catalogues)
  claim result.catalogues == catalogues
  claim 10 * result.numbers_kept() <= 32 * line_count(catalogues) + 120 * catalogues.size + 8000
  claim never panics except [too_many_lines]

  if not Cascade<Unpacked>.can_count(catalogues) { too_many_lines() }
  Wide { cascade: Cascade.new(catalogues, Unpacked {}), catalogues: copy catalogues }
}

// The catalogues alone would fill two petabytes, but a proof doesn't know that no machine has that.
pub fn too_many_lines() -> never { panic("there are about 2^48 lines or more") }

// A list's own size, capacity and address count as three numbers.
pub spec fn Wide.numbers_kept(self) -> Int {
  @cascade.numbers_kept() + line_count(@catalogues) + 3 * @catalogues.size
}

// Stores blocks as they are.
pub data Unpacked {}

pub Unpacked is Encoding {
  Key = Int
  Count = Int
  Stored = Block<Int>
  sample_limit = 1 << 48

  spec fn covers(self, _wavelength: Int) -> Bool { true }
  spec fn key_of(self, sum: Int) -> Int { sum >> 1 }

  spec fn is_stored(self, stored: Block<Int>, level: Level<Int>, number: Int) -> Bool {
    opaque

    level.has_block(number, stored)
  }

  // The longest peak that goes to the shorter of two lines.
  inline fn midpoint(self, shorter: Int, longer: Int) -> Int { Int((i128(shorter) + longer) >> 1) }

  inline fn store(
    self,
    _wavelengths: [Int],
    _number: Int,
    block: Block<Int>,
    _level: ProofOnly<Level<Int>>,
  ) -> Block<Int> {
    block
  }
}

pub simd fn Wide.nearest(self, peak: Int) -> List<Line?> {
  claim are_answers(@catalogues, peak, result)
  claim top.find_page.calls.size == 1 and top.probe.calls.size <= top.max_probes
  claim Block.bridges.calls.size <= @catalogues.size + 64
  claim never panics

  length = @cascade.stretch_length()
  var answers = List<Line?>.filled(@catalogues.size, none)
  var numbers = [0; max_stretches], positions = [0; max_stretches]
  proof top_leads_to_stretches(@cascade, peak)
  @cascade.top.each_bridge(peak, (stretch, earlier, in_page) => {
    invariant every s in 0..stretch { numbers[s] == rank_in(@cascade.top.samples, s, peak) }

    numbers[stretch] = earlier + in_page
  })

  for step, starts in @cascade.level_starts {
    invariant every s in 0..@cascade.stretch_count {
      @cascade.leads_to(peak, s * length + step, numbers[s])
    }

    invariant @has_answers(peak, answers, step, 0)
    invariant Block.bridges.calls.size <= step * max_stretches

    // Each loop is short, so that many of its loads from memory are under way at once.
    for stretch in 0..@cascade.stretch_count {
      proof step_finds_block(@cascade, peak, stretch, step, numbers[stretch])
      @cascade.blocks.prefetch(starts[stretch] + numbers[stretch])
    }

    for stretch in 0..@cascade.stretch_count {
      invariant every s in 0..stretch { @cascade.leads_to(peak, s * length + step + 1, numbers[s]) }
      invariant every s in 0..stretch { @is_position(peak, s * length + step, positions[s]) }
      invariant Block.bridges.calls.size <= step * max_stretches + stretch

      proof bridges_lead_on(self, peak, stretch, step, numbers[stretch])
      bridges = @cascade.blocks[starts[stretch] + numbers[stretch]].bridges(numbers[stretch], peak)
      numbers[stretch] = bridges.next_block
      positions[stretch] = bridges.position
    }

    for stretch in 0..@cascade.stretch_count {
      invariant @has_answers(peak, answers, step, stretch)

      depth = stretch * length + step
      prove @is_position(peak, depth, positions[stretch])
      if @catalogues.get(depth) is some(wavelengths) and not wavelengths.is_empty() {
        position = positions[stretch]
        answers[depth] = Line { wavelength: wavelengths[position], position }
      }
    }
  }

  answers
}
