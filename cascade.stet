// The levels of all the catalogues, chained together in the caller's order, under one top list.

import ./level { Block, Word, block_size, keys_of, merge }
import ./top { Top, max_stretches }

// `W` is the type of its keys, `N` is that of its counts, and `B` is the form that its blocks are
// stored in.
pub type Cascade<W, N, B> {
  pub readonly top: Top<W, N>,
  pub readonly blocks: List<B>,

  // The stretches have the same length, and the last is filled up with empty levels.
  pub readonly stretch_count: Size,

  // For each step along the stretches, where each one's level starts in `blocks`.
  pub readonly level_starts: List<[N; max_stretches]>,
} where stretch_count <= max_stretches

// `midpoint` gives the key between two neighbouring lines. `store` is given a catalogue, and one of
// its blocks with its number.
pub inline fn Cascade.new<W: Word, N: Plain, B: Plain>(
  catalogues: [List<Int>],
  midpoint: fn(Int, Int) -> W,
  count_of: fn(Int) -> N,
  store: fn([Int], Int, Block<W>) -> B,
) -> Cascade<W, N, B> {
  // There's at most one block for every six lines, and one more for each level.
  tested claim 6 * (result.blocks.size - result.level_count()) <= catalogues.sum(list => list.size)

  length = max(catalogues.size.ceil_div(max_stretches), 1)
  stretch_count = catalogues.size.ceil_div(length)
  level_count = stretch_count * length

  var blocks = List<B>(), level_starts = List.filled(length, [count_of(0); max_stretches])
  var sample = List<W>(), top_samples = List.filled(stretch_count, List<W>())
  blocks.reserve_exact(catalogues.sum(list => list.size) / (block_size - 1) + level_count)
  for stretch in reverse 0..stretch_count {
    for step in reverse 0..length {
      depth = stretch * length + step
      wavelengths = if depth < catalogues.size { catalogues[depth][..] } else { no_lines }
      level_starts[step][stretch] = count_of(blocks.size)
      sample = merge(keys_of(wavelengths, midpoint), sample, (number, block) => {
        blocks.push(store(wavelengths, number, block))
      })
    }

    top_samples[stretch] = sample
  }

  Cascade { top: Top<W, N>.new(top_samples, count_of), blocks, stretch_count, level_starts }
}

const no_lines: [Int] = []

pub inline fn Cascade.stretch_length(self) -> Size { @level_starts.size }

pub inline fn Cascade.level_count(self) -> Int { @stretch_count * @stretch_length() }
