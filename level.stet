// One level of the cascade: a catalogue merged with a sample of the next level.
//
// The merged entries are stored in blocks of four, and the last entry of each full block goes into
// the sample that the level before borrows. So if n entries of that sample are shorter than a peak,
// the first entry that isn't shorter is in block n, and three comparisons find it.

import ./catalogue { Catalogue }

const block_size = 4

// A query learns each block's index from the block before, so it would wait for memory at every
// level. Instead it starts loading what it will probably need this many levels early.
pub const lookahead = 8

// This fills the slots after the last entry. No peak is longer, so a search never passes one. A
// real line may have this wavelength too, since padding is never recognized by its value.
const padding = Int.max_value()

// Where an entry leads. Each bridge counts the entries of one kind that come before it.
pub data Bridges {
  rank: Int,        // Its place among its own catalogue's lines.
  next_block: Int,  // The block to search in the next level.
}

// Every entry is either the catalogue's own or borrowed, so one count for the block and one bit for
// each entry hold both bridges of all four.
type Block {
  // The last entry's wavelength is in the sample. A peak that gets here isn't longer than that.
  wavelengths: [Int; block_size - 1] = [padding; block_size - 1],

  // Bit k is set if entry k is borrowed. The bits above those count the borrowed entries in earlier
  // blocks.
  borrowed: u64,

  // Roughly where this block's peaks will be, `lookahead` levels on. It's only used to prefetch, so
  // a bad forecast costs time and can't change an answer.
  forecast: Forecast = Forecast { block: 0, rank: 0 },
}

pub type Forecast { block: Size, rank: Size }

// There's always a slot after the last entry, for the peaks that are beyond them all.
pub type Level { pub readonly catalogue: Catalogue, blocks: List<Block> }

pub spec fn Level.block_count(self) -> Int { @blocks.size }

// Merges a catalogue with the next level's sample. Returns the level, and its own sample.
pub fn merge(take catalogue: Catalogue, next_sample: [Int]) -> (Level, List<Int>) {
  claim result.0.catalogue.lines == (old catalogue).lines

  // Each level passes on a quarter of its entries, so all the samples together hold at most a third
  // as many as there are lines.
  claim result.1.size == ((old catalogue).lines.size + next_sample.size) / 4
  claim result.0.blocks.size == result.1.size + 1

  lines = catalogue.lines[..]
  entry_count = lines.size + next_sample.size
  var blocks = List<Block>(), sample = List<Int>()
  blocks.reserve(entry_count / block_size + 1)
  sample.reserve(entry_count / block_size)

  var block = Block { borrowed: 0 }, borrowed_count = 0
  for entry in 0..entry_count {
    own_count = entry - borrowed_count
    is_borrowed = own_count == lines.size
      or (next_sample.get(borrowed_count) is some(next) and next < lines[own_count].wavelength)
    wavelength = if is_borrowed { next_sample[borrowed_count] } else { lines[own_count].wavelength }
    borrowed_count += Int(is_borrowed)

    slot = entry % block_size
    block.borrowed |= u64(is_borrowed) << slot
    if slot < block_size - 1 {
      block.wavelengths[slot] = wavelength
    } else {
      sample.push(wavelength)
      blocks.push(block)
      block = Block { borrowed: u64(borrowed_count) << block_size }
    }
  }

  blocks.push(block)
  (Level { catalogue, blocks }, sample)
}

// Returns the bridges of the first entry that isn't shorter than the peak, given its block.
pub inline fn Level.bridges(self, peak: Int, block_index: Int) -> Bridges {
  block = @blocks[block_index]
  var slot = 0
  for wavelength in block.wavelengths { slot += Int(wavelength < peak) }

  earlier_slots = (u64(1) << slot) - 1
  borrowed_count = Int(block.borrowed >> block_size) + (block.borrowed & earlier_slots).count_ones()
  Bridges { rank: block_index * block_size + slot - borrowed_count, next_block: borrowed_count }
}

// Gives each block its forecast, by following one of its wavelengths down the levels.
pub fn add_forecasts(edit levels: [Level]) {
  claim levels.sum(level => level.block_count() - 1)
    == (old levels).sum(level => level.block_count() - 1)

  for first in 0..levels.size - lookahead {
    for start in 0..levels[first].blocks.size {
      peak = levels[first].blocks[start].wavelengths[1]
      var block = start
      for level in levels[first..first + lookahead] {
        block = level.bridges(peak, block).next_block
      }

      rank = levels[first + lookahead].bridges(peak, block).rank
      levels[first].blocks[start].forecast = Forecast { block, rank }
    }
  }
}

pub inline fn Level.forecast(self, block_index: Int) -> Forecast { @blocks[block_index].forecast }

// Starts loading the blocks and lines around the place that an earlier level forecast.
pub inline fn Level.prefetch(self, forecast: Forecast) {
  // What lies between each pair is smaller than a cache line, so it's loaded with them.
  for offset in [-1, 1] { @blocks.prefetch(forecast.block + offset) }
  for offset in [-2, 2] { @catalogue.lines.prefetch(forecast.rank + offset) }
}
