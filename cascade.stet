// The levels of all the catalogues, chained together in the caller's order.

import ./level { Block, Word, block_size, keys_of, merge }

// `W` is the type of its keys, and `B` is the form that its blocks are stored in.
pub type Cascade<W, B> {
  pub readonly blocks: List<B>,
  pub readonly first_blocks: List<Int>,  // Where each level starts in `blocks`.
  pub readonly top_sample: List<W>,      // The first level's sample, which gets the binary search.
}

// `midpoint` gives the key between two neighbouring lines. `store` is given a catalogue, and one of
// its blocks with its number.
pub inline fn Cascade.new<W: Word + Plain + Ordered, B: Plain>(
  catalogues: [List<Int>],
  midpoint: fn(Int, Int) -> W,
  store: fn([Int], Int, Block<W>) -> B,
) -> Cascade<W, B> {
  // There's at most one block for every six lines, and one more for each level.
  tested claim 6 * (result.blocks.size - catalogues.size) <= catalogues.sum(list => list.size)

  var blocks = List<B>(), first_blocks = List.filled(catalogues.size, 0), sample = List<W>()
  blocks.reserve_exact(catalogues.sum(list => list.size) / (block_size - 1) + catalogues.size)
  for depth, wavelengths in reverse catalogues {
    first_blocks[depth] = blocks.size
    sample = merge(keys_of(wavelengths, midpoint), sample, (number, block) => {
      blocks.push(store(wavelengths, number, block))
    })
  }

  Cascade { blocks, first_blocks, top_sample: sample }
}
