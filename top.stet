// The list above all the levels, which gets a query's only binary search.
//
// A query learns each block from the level before, so a walk from the first level to the last would
// wait for memory at every one. Instead the chain is cut into stretches, which a query walks side
// by side. The top list is the merged samples of each stretch's first level, and each of its
// entries has a bridge into every stretch.

import masks
import ./level { Counter, Word }

pub const max_stretches = 64

// As in a level, a count for the page and a bit for each entry hold all the bridges.
const page_size = 32

pub type Stretch = Int where 0 <= it < max_stretches
pub type InPage = u32 where it <= page_size

type Page<W, N> {
  keys: [W; page_size],
  earlier: [N; max_stretches],    // How many entries of earlier pages came from each stretch.
  sampled: [u32; max_stretches],  // Bit k is set if entry k came from that stretch.
}

// `W` is the type of its keys, and `N` of its counts. There's always a slot after the last entry,
// for the peaks that are above them all.
pub type Top<W, N> {
  last_keys: List<W>,  // The last key of each full page.
  pages: List<Page<W, N>>,
}

// Takes the sample of each stretch's first level.
pub inline fn Top.new<W: Word, N: Counter>(samples: [List<W>]) -> Top<W, N> {
  require samples.size <= max_stretches

  var entries = List<(W, u8)>()
  entries.reserve_exact(samples.sum(sample => sample.size))
  for stretch, sample in samples {
    for key in sample { entries.push((key, u8(stretch))) }
  }

  entries.sort_by_int(((key, _)) => key.int())

  full_count = entries.size / page_size
  var pages = List<Page<W, N>>()
  var counts = [0; max_stretches]
  var earlier = [N.from_int(0); max_stretches]
  pages.reserve_exact(full_count + 1)
  for number in 0..=full_count {
    var page = Page { keys: [W.padding(); page_size], earlier, sampled: [0; max_stretches] }
    for slot, (key, stretch) in entries.chunk_up_to(number, page_size) {
      page.keys[slot] = key
      page.sampled[Int(stretch)] |= u32(1) << slot
      counts[Int(stretch)] += 1
      earlier[Int(stretch)] = N.from_int(counts[Int(stretch)])
    }

    pages.push(page)
  }

  Top { last_keys: pages[..full_count].map(page => page.keys[page_size - 1]), pages }
}

// Visits each stretch with two counts. Their sum is the number of the block to search in its first
// level.
pub inline fn Top.each_bridge<W: Word, N: Plain>(self, peak: W, visit: fn(Stretch, N, InPage)) {
  page = @pages[@last_keys.partition_point(key => key < peak)]
  below = masks.bitmask_x32(slot => page.keys[slot] < peak)
  for stretch in 0..max_stretches {
    visit(stretch, page.earlier[stretch], u32((page.sampled[stretch] & below).count_ones()))
  }
}
