// The levels of all the catalogues, chained together in the caller's order, under one top list.

import ./level { Encoding, block_size, keys_of, merge }
import ./proofs/keys { can_encode }
import ./top { Top, max_stretches }

pub type Cascade<E: Encoding> {
  pub readonly top: Top<E.Key, E.Count>,
  pub readonly blocks: List<E.Stored>,

  // The stretches have the same length, and the last is filled up with empty levels.
  pub readonly stretch_count: Size,

  // For each step along the stretches, where each one's level starts in `blocks`.
  pub readonly level_starts: List<[E.Count; max_stretches]>,
} where stretch_count <= max_stretches

pub inline fn Cascade.new(catalogues: [List<Int>], encoding: E) -> Cascade<E> {
  proved require every depth in 0..catalogues.size { can_encode(catalogues[depth], encoding) }

  // There's at most one block for every six lines, and one more for each level.
  tested claim 6 * (result.blocks.size - result.level_count()) <= catalogues.sum(list => list.size)

  length = max(catalogues.size.ceil_div(max_stretches), 1)
  stretch_count = catalogues.size.ceil_div(length)
  level_count = stretch_count * length

  var blocks = List<E.Stored>()
  var level_starts = List.filled(length, [E.Count.from_int(0); max_stretches])
  var sample = List<E.Key>(), top_samples = List.filled(stretch_count, List<E.Key>())
  blocks.reserve_exact(catalogues.sum(list => list.size) / (block_size - 1) + level_count)
  for stretch in reverse 0..stretch_count {
    for step in reverse 0..length {
      depth = stretch * length + step
      wavelengths = if depth < catalogues.size { catalogues[depth][..] } else { no_lines }
      level_starts[step][stretch] = E.Count.from_int(blocks.size)
      sample = merge(wavelengths, keys_of(wavelengths, encoding), sample, encoding, edit blocks)
    }

    top_samples[stretch] = sample
  }

  Cascade { top: Top<E.Key, E.Count>.new(top_samples), blocks, stretch_count, level_starts }
}

const no_lines: [Int] = []

pub inline fn Cascade.stretch_length(self) -> Size { @level_starts.size }

pub inline fn Cascade.level_count(self) -> Int { @stretch_count * @stretch_length() }
