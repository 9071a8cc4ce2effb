// What the top list's pages mean, and why one of them gives a peak's rank in every sample.

part of top

spec fn key_at<W: Word>(entries: [(W, u8)], i: Int) -> W {
  if 0 <= i < entries.size { entries[i].0 } else { W.padding() }
}

spec fn is_from<W: Word>(entries: [(W, u8)], stretch: Int, i: Int) -> Bool {
  0 <= i < entries.size and entries[i].1 == stretch
}

// How many of the entries before `end` came from a stretch.
spec fn count_from<W: Word>(entries: [(W, u8)], stretch: Int, end: Int) -> Int {
  claim 0 <= result <= max(end, 0)

  if end <= 0 { return 0 }
  count_from(entries, stretch, end - 1) + Int(is_from(entries, stretch, end - 1))
}

spec fn count_below<W: Word>(entries: [(W, u8)], stretch: Int, peak: W) -> Int {
  entries.count(entry => entry.1 == stretch and entry.0 < peak)
}

// Whether the entries are those of the first `count` samples, in any order.
spec fn has_samples<W: Word>(entries: [(W, u8)], samples: [List<W>], count: Int) -> Bool {
  opaque

  (every entry in entries { entry.1 < max_stretches }) and every stretch in 0..max_stretches {
    every peak: W {
      count_below(entries, stretch, peak)
        == if stretch < count { rank_in(samples, stretch, peak) } else { 0 }
    }
  }
}

spec fn is_merge_of<W: Word>(entries: [(W, u8)], samples: [List<W>]) -> Bool {
  opaque

  has_samples(entries, samples, samples.size) and entries.sorted((a, b) => a.0 < b.0)
}

proof fn adding_a_sample<W: Word>(
  before: [(W, u8)],
  entries: [(W, u8)],
  samples: [List<W>],
  added: Int,
) {
  require 0 <= added < samples.size <= max_stretches, has_samples(before, samples, added)
  require entries == before + samples[added].map(key => (key, u8(added)))
  claim has_samples(entries, samples, added + 1)
}

spec fn has_counts<W: Word, N: Counter>(
  counts: [Int; max_stretches],
  earlier: [N; max_stretches],
  entries: [(W, u8)],
  end: Int,
) -> Bool {
  every stretch in 0..max_stretches {
    counts[stretch] == count_from(entries, stretch, end)
      and earlier[stretch].value() == counts[stretch]
  }
}

// Whether a word marks which of `count` entries, from the first, came from a stretch.
spec fn marks<W: Word>(
  word: u32,
  entries: [(W, u8)],
  stretch: Int,
  first: Int,
  count: Int,
) -> Bool {
  opaque

  every k in 0..page_size {
    has_bit32(word, k) == (k < count and is_from(entries, stretch, first + k))
  }
}

spec fn is_page<W: Word, N: Counter>(page: Page<W, N>, entries: [(W, u8)], number: Int) -> Bool {
  opaque

  first = number * page_size
  (every k in 0..page_size { page.keys[k] == key_at(entries, first + k) })
    and every stretch in 0..max_stretches {
      page.earlier[stretch].value() == count_from(entries, stretch, first)
        and marks(page.sampled[stretch], entries, stretch, first, page_size)
    }
}

// All of the earlier pages are below the peak, and none of the later ones is.
proof fn page_gives_rank<W: Word, N: Counter>(
  page: Page<W, N>,
  entries: [(W, u8)],
  samples: [List<W>],
  number: Int,
  below: u32,
  stretch: Int,
  peak: W,
) {
  spec first = number * page_size

  require is_merge_of(entries, samples), is_page(page, entries, number)
  require 0 <= stretch < max_stretches, 0 <= first <= entries.size
  require number == 0 or key_at(entries, first - 1) < peak
  require peak <= key_at(entries, first + page_size - 1)
  require every slot in 0..page_size { has_bit32(below, slot) == (page.keys[slot] < peak) }

  claim page.earlier[stretch].value() + (page.sampled[stretch] & below).count_ones()
    == rank_in(samples, stretch, peak)

  word = page.sampled[stretch] & below
  end = min(first + page_size, entries.size)
  unfold is_merge_of(entries, samples)

  earlier_pages_count(entries, stretch, peak, first)
  slots_count(entries, stretch, peak, first, word, page_size)
  bits.count_ones_adds_bits(word, page_size)
  later_pages_count(entries, stretch, peak, end)
}

proof fn earlier_pages_count<W: Word>(entries: [(W, u8)], stretch: Int, peak: W, end: Int) {
  require 0 <= end <= entries.size, every i in 0..end { entries[i].0 < peak }
  claim count_below(entries[..end], stretch, peak) == count_from(entries, stretch, end)

  if end > 0 { earlier_pages_count(entries, stretch, peak, end - 1) }
}

proof fn slots_count<W: Word>(
  entries: [(W, u8)],
  stretch: Int,
  peak: W,
  first: Int,
  word: u32,
  count: Int,
) {
  require 0 <= first <= entries.size, 0 <= count <= page_size
  require every k in 0..page_size {
    has_bit32(word, k)
      == (is_from(entries, stretch, first + k) and key_at(entries, first + k) < peak)
  }

  claim count_below(entries[..min(first + count, entries.size)], stretch, peak)
    == count_below(entries[..first], stretch, peak) + ones_below(word, count)

  if count > 0 { slots_count(entries, stretch, peak, first, word, count - 1) }
}

proof fn later_pages_count<W: Word>(entries: [(W, u8)], stretch: Int, peak: W, end: Int) {
  require 0 <= end <= entries.size, every i in end..entries.size { peak <= entries[i].0 }
  claim count_below(entries, stretch, peak) == count_below(entries[..end], stretch, peak)
}
