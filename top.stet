// The list above all the levels, which gets a query's only binary search.
//
// A query learns each block from the level before, so a walk from the first level to the last would
// wait for memory at every one. Instead the chain is cut into stretches, which a query walks side
// by side. The top list is the merged samples of each stretch's first level, and each of its
// entries has a bridge into every stretch.

part proofs/top

import masks
import ./level { Counter, Word }
import ./proofs/bits { ones_below }
import ./proofs/keys { is_ascending, is_rank }

pub const max_stretches = 64

// A binary search of the longest list that there can be takes this many comparisons.
pub const max_probes = 49

// As in a level, a count for the page and a bit for each entry hold all the bridges.
const page_size = 32

pub type InPage = u32 where it <= page_size

type Page<W, N> {
  keys: [W; page_size],
  earlier: [N; max_stretches],    // How many entries of earlier pages came from each stretch.
  sampled: [u32; max_stretches],  // Bit k is set if entry k came from that stretch.
}

// `W` is the type of its keys, and `N` of its counts. There's always a slot after the last entry,
// for the peaks that are above them all.
pub type Top<W: Word, N: Counter> {
  last_keys: List<W>,  // The last key of each full page.
  pages: List<Page<W, N>>,
  pub readonly samples: ProofOnly<List<List<W>>>,
  entries: ProofOnly<List<(W, u8)>>,
}
  claim is_merge_of(@entries, @samples)
  claim @last_keys.size == @entries.size / page_size and @pages.size == @last_keys.size + 1
  claim every n in 0..@last_keys.size { @last_keys[n] == key_at(@entries, (n + 1) * page_size - 1) }
  claim every n in 0..@pages.size { is_page(@pages[n], @entries, n) }

// Takes the sample of each stretch's first level.
pub inline fn Top.new(samples: [List<W>]) -> Top<W, N> {
  spec entry_count = samples.sum(sample => sample.size)

  require samples.size <= max_stretches
  proved require entry_count < min(N.limit, 1 << 48)
  claim result.samples == samples

  // A page is 160 numbers, and a full one has its last key kept as well.
  claim result.numbers_kept() == 161 * (entry_count / 32) + 160
  claim never panics

  entries = merged_entries(samples)
  full_count = entries.size / page_size
  var pages = List<Page<W, N>>()
  var counts = [0; max_stretches]
  var earlier = [N.from_int(0); max_stretches]
  pages.reserve_exact(full_count + 1)
  for number in 0..full_count + 1 {
    invariant pages.size == number and every n in 0..number { is_page(pages[n], entries, n) }
    invariant has_counts(counts, earlier, entries, min(number * page_size, entries.size))

    pages.push(next_page(entries, number, edit counts, edit earlier))
  }

  prove every n in 0..full_count {
    pages[n].keys[page_size - 1] == key_at(entries, (n + 1) * page_size - 1)
  }

  Top {
    last_keys: pages[..full_count].map(page => page.keys[page_size - 1]),
    pages,
    samples: proof_only(samples),
    entries: proof_only(entries),
  }
}

// Returns all the samples' keys in order, each with its stretch.
inline fn merged_entries<W: Word>(samples: [List<W>]) -> List<(W, u8)> {
  require samples.size <= max_stretches
  proved require samples.sum(sample => sample.size) < 1 << 48
  claim is_merge_of(result, samples) and result.size == samples.sum(sample => sample.size)
  claim never panics

  var entries = List<(W, u8)>()
  entries.reserve_exact(samples.sum(sample => sample.size))
  for stretch, sample in samples {
    spec before = entries
    for done, key in sample {
      invariant entries == before + sample[..done].map(each => (each, u8(stretch)))

      entries.push((key, u8(stretch)))
    }

    proof adding_a_sample(before, entries, samples, stretch)
  }

  entries.sort_by_int(((key, _)) => key.int())
  entries
}

// Makes a page, and adds its entries to the counts, which are kept in both of their types.
inline fn next_page<W: Word, N: Counter>(
  entries: [(W, u8)],
  number: Int,
  edit counts: [Int; max_stretches],
  edit earlier: [N; max_stretches],
) -> Page<W, N> {
  spec first = number * page_size

  proved require 0 <= first <= entries.size < N.limit
    and has_counts(counts, earlier, entries, first)
  proved require every i in 0..entries.size { entries[i].1 < max_stretches }
  claim is_page(result, entries, number)
  claim has_counts(counts, earlier, entries, min(first + page_size, entries.size))
  claim never panics

  var page = Page { keys: [W.padding(); page_size], earlier, sampled: [0; max_stretches] }
  for slot, (key, stretch) in entries.chunk_up_to(number, page_size) {
    invariant has_counts(counts, earlier, entries, first + slot)

    page.keys[slot] = key
    page.sampled[Int(stretch)] |= u32(1) << slot
    counts[Int(stretch)] += 1
    earlier[Int(stretch)] = N.from_int(counts[Int(stretch)])
  }

  page
}

// Visits each stretch with two counts. Their sum is the number of the block to search in its first
// level.
pub inline fn Top.each_bridge(self, peak: W, visit: fn(Int, N, InPage)) {
  (number, below) = @search(peak)
  page = @pages[number]
  for stretch in 0..max_stretches {
    visit(stretch, page.earlier[stretch], u32((page.sampled[stretch] & below).count_ones()))
  }
}

// Returns the number of the peak's page, and a bit for each of its entries that's below the peak.
inline fn Top.search(self, peak: W) -> (Int, u32) {
  claim 0 <= result.0 < @pages.size
  claim find_page.calls.size == 1
  claim probe.calls.size <= max_probes
  claim every stretch in 0..max_stretches {
    page = @pages[result.0]
    page.earlier[stretch].value() + (page.sampled[stretch] & result.1).count_ones()
      == rank_in(@samples, stretch, peak)
  }

  claim never panics

  number = find_page(@last_keys, peak)
  page = @pages[number]
  below = masks.bitmask_x32(slot => page.keys[slot] < peak)
  prove every stretch in 0..max_stretches {
    page.earlier[stretch].value() + (page.sampled[stretch] & below).count_ones()
      == rank_in(@samples, stretch, peak)
  } by {
    page_gives_rank(page, @entries, @samples, number, below, stretch, peak)
  }

  (number, below)
}

// Returns how many of the keys are below the peak. It's `partition_point`, written out so that the
// limit on its comparisons can be proved.
inline fn find_page<W: Word>(last_keys: [W], peak: W) -> Int {
  proved require is_ascending(last_keys)
  claim is_rank(last_keys, peak, result)
  claim probe.calls.size <= max_probes
  claim never panics
  claim terminates

  var low = 0, size = last_keys.size
  while size > 0 {
    // The rank is from `low` to `low + size`, and each comparison halves that.
    invariant 0 <= low <= low + size <= last_keys.size
      and (low == 0 or last_keys[low - 1] < peak)
      and (low + size == last_keys.size or peak <= last_keys[low + size])
    invariant probe.calls.size <= max_probes and size < 1 << (max_probes - probe.calls.size)

    // The number of passes doesn't depend on the peak, so no branch is mispredicted.
    half = size >> 1
    low += if probe(last_keys[low + half], peak) { size - half } else { 0 }
    size = half
  }

  low
}

// One comparison of the binary search. It has a name so that claims can count them.
inline fn probe<W: Word>(key: W, peak: W) -> Bool { key < peak }

// How many keys of a stretch's sample are below the peak.
pub spec fn rank_in<W: Word>(samples: [List<W>], stretch: Int, peak: W) -> Int {
  opaque

  if 0 <= stretch < samples.size { samples[stretch].count(key => key < peak) } else { 0 }
}

pub spec fn Top.numbers_kept(self) -> Int {
  @last_keys.size + @pages.size * (page_size + 2 * max_stretches)
}
