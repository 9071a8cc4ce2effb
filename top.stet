// The list above all the levels, which gets a query's only binary search.
//
// A query learns each block from the level before, so a walk from the first level to the last would
// wait for memory at every one. Instead the chain is cut into stretches, which a query walks side
// by side. The top list is the merged samples of each stretch's first level, and each of its
// entries has a bridge into every stretch.

import masks
import ./level { Word }

pub const max_stretches = 64

// As in a level, a count for the page and a bit for each entry hold all the bridges.
const page_size = 32

type Page<W> {
  keys: [W; page_size],
  earlier: [W; max_stretches],    // How many entries of earlier pages came from each stretch.
  sampled: [u32; max_stretches],  // Bit k is set if entry k came from that stretch.
}

// There's always a slot after the last entry, for the peaks that are above them all.
pub type Top<W> {
  last_keys: List<W>,  // The last key of each full page.
  pages: List<Page<W>>,
}

// Takes the sample of each stretch's first level.
pub fn Top.new<W: Word>(samples: [List<W>]) -> Top<W> {
  require samples.size <= max_stretches

  var entries = List<(W, u8)>()
  entries.reserve_exact(samples.sum(sample => sample.size))
  for stretch, sample in samples {
    for key in sample { entries.push((key, u8(stretch))) }
  }

  entries.sort_by_int(((key, _)) => key.int())

  full_count = entries.size / page_size
  var pages = List<Page<W>>(), earlier = [W.of_int(0); max_stretches]
  pages.reserve_exact(full_count + 1)
  for number in 0..=full_count {
    var page = Page { keys: [W.padding(); page_size], earlier, sampled: [0; max_stretches] }
    for slot, (key, stretch) in entries.chunk_up_to(number, page_size) {
      page.keys[slot] = key
      page.sampled[Int(stretch)] |= u32(1) << slot
      earlier[Int(stretch)] += W.of_int(1)
    }

    pages.push(page)
  }

  Top { last_keys: pages[..full_count].map(page => page.keys[page_size - 1]), pages }
}

// Returns the number of the block to search in each stretch's first level.
pub inline fn Top.bridges<W: Word>(self, peak: W) -> [W; max_stretches] {
  page = @pages[@last_keys.partition_point(key => key < peak)]
  below = masks.bitmask_x32(slot => page.keys[slot] < peak)
  var numbers = copy page.earlier
  for stretch in 0..max_stretches {
    numbers[stretch] += W.of_int((page.sampled[stretch] & below).count_ones())
  }

  numbers
}
