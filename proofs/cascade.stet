// What a chain of levels means, and why each level that's added keeps it right.

part of cascade

// A level, the sample that it passes on, and the index of its first block.
data Link<W: Word> { level: Level<W>, sample: List<W>, start: Int }

spec fn blank_links<W: Word>(count: Int) -> [Link<W>] {
  claim result.size == max(count, 0)

  level = Level<W> { wavelengths: [], own: [], borrowed: [] }
  range_list(0, count).map(_ => Link { level, sample: [], start: 0 })
}

spec fn sample_at<W: Word>(links: [Link<W>], depth: Int) -> [W] {
  if 0 <= depth < links.size { links[depth].sample } else { [] }
}

// The index after a level's last block.
spec fn end_at<W: Word>(links: [Link<W>], depth: Int) -> Int {
  if 0 <= depth < links.size { links[depth].start + links[depth].sample.size + 1 } else { 0 }
}

pub spec fn catalogue_at(catalogues: [List<Int>], depth: Int) -> [Int] {
  if 0 <= depth < catalogues.size { catalogues[depth] } else { [] }
}

// The number of lines in the catalogues from this one on.
spec fn lines_from(catalogues: [List<Int>], depth: Int) -> Int {
  opaque

  line_count(catalogues[min(max(depth, 0), catalogues.size)..])
}

// Whether a level's blocks are where its link says.
spec fn is_placed<E: Encoding>(link: Link<E.Key>, blocks: [E.Stored], encoding: E) -> Bool {
  opaque

  end = link.start + link.level.full_count() + 1
  can_store(link.level, encoding)
    and link.level.has_sample(link.sample)
    and 0 <= link.start
    and end <= blocks.size
    and every i in link.start..end { encoding.is_stored(blocks[i], link.level, i - link.start) }
}

// Whether each level from `first` on is its catalogue, merged with the sample of the next.
spec fn is_chain<E: Encoding>(
  links: [Link<E.Key>],
  first: Int,
  catalogues: [List<Int>],
  blocks: [E.Stored],
  encoding: E,
) -> Bool {
  opaque

  first >= 0 and every depth in first..links.size {
    is_placed(links[depth], blocks, encoding)
      and links[depth].level.wavelengths == catalogue_at(catalogues, depth)
      and links[depth].level.borrowed == sample_at(links, depth + 1)
      and links[depth].start == end_at(links, depth + 1)
  }
}

// Whether it's also small enough. The sample is counted since its entries will be stored again.
spec fn is_built_from<E: Encoding>(
  links: [Link<E.Key>],
  first: Int,
  catalogues: [List<Int>],
  blocks: [E.Stored],
  encoding: E,
) -> Bool {
  full_count = blocks.size - (links.size - first)
  is_chain(links, first, catalogues, blocks, encoding)
    and blocks.size == end_at(links, first)
    and full_count >= 0
    and 6 * full_count + sample_at(links, first).size <= lines_from(catalogues, first)
}

proof fn next_level_fits<E: Encoding>(
  links: [Link<E.Key>],
  depth: Int,
  level: Level<E.Key>,
  catalogues: [List<Int>],
  blocks: [E.Stored],
  encoding: E,
) {
  require 0 <= depth < links.size < catalogues.size + max_stretches
  require Cascade<E>.has_room(catalogues),
    is_built_from(links, depth + 1, catalogues, blocks, encoding)
  require level.wavelengths == catalogue_at(catalogues, depth),
    can_encode(level.wavelengths, encoding)
  require keys.has_keys(level.wavelengths, encoding, level.own), are_keys(level.own)
  require level.borrowed == sample_at(links, depth + 1)
  claim can_store(level, encoding) and blocks.size + level.full_count() < E.Count.limit

  if links.get(depth + 1) is some(next) { merged.sample_can_be_merged(next.level, next.sample) }
}

proof fn chain_grows<E: Encoding>(
  links: [Link<E.Key>],
  depth: Int,
  link: Link<E.Key>,
  catalogues: [List<Int>],
  before: [E.Stored],
  blocks: [E.Stored],
  encoding: E,
) {
  require 0 <= depth < links.size, catalogues.size <= links.size
  require is_built_from(links, depth + 1, catalogues, before, encoding)
  require link.level.wavelengths == catalogue_at(catalogues, depth)
  require link.level.borrowed == sample_at(links, depth + 1), is_placed(link, blocks, encoding)
  require link.start == before.size, blocks.size == before.size + link.sample.size + 1
  require every i in 0..before.size { identical(blocks[i], before[i]) }
  claim is_built_from(links.with_item_at(depth, link), depth, catalogues, blocks, encoding)

  unfold is_placed(link, blocks, encoding)
  prove every later in depth + 1..links.size { is_placed(links[later], blocks, encoding) }
}

// Whether the table has the start of each level from `first` on, and 0 everywhere else.
spec fn has_starts<W: Word, N: Counter>(
  starts: [[N; max_stretches]],
  links: [Link<W>],
  first: Int,
) -> Bool {
  opaque

  first >= 0 and every step in 0..starts.size {
    every stretch in 0..max_stretches {
      depth = stretch * starts.size + step
      starts[step][stretch].value()
        == if first <= depth < links.size { links[depth].start } else { 0 }
    }
  }
}

proof fn starts_grow<W: Word, N: Counter>(
  links: [Link<W>],
  stretch: Int,
  step: Int,
  link: Link<W>,
  before: [[N; max_stretches]],
  starts: [[N; max_stretches]],
) {
  spec depth = stretch * starts.size + step

  require 0 <= stretch < max_stretches, 0 <= step < starts.size, before.size == starts.size
  require depth < links.size, has_starts(before, links, depth + 1)
  require starts[step][stretch].value() == link.start
  require every row in 0..starts.size {
    every column in 0..max_stretches {
      (row == step and column == stretch) or identical(starts[row][column], before[row][column])
    }
  }

  claim has_starts(starts, links.with_item_at(depth, link), depth)
}

// The rest is what a query's proof needs.

pub spec fn Cascade.level(self, depth: Int) -> Level<E.Key> {
  opaque

  if 0 <= depth < @links.size {
    @links[depth].level
  } else {
    Level { wavelengths: [], own: [], borrowed: [] }
  }
}

// Whether this is the block to search for a peak, in the level at this depth. Past the last level,
// it's block 0.
pub spec fn Cascade.leads_to(self, peak: E.Key, depth: Int, number: Int) -> Bool {
  opaque

  is_rank(sample_at(@links, depth), peak, number)
}

pub proof fn top_leads_to_stretches<E: Encoding>(cascade: Cascade<E>, peak: E.Key) {
  claim every stretch in 0..max_stretches {
    number = rank_in(cascade.top.samples, stretch, peak)
    0 <= number <= 1 << 48 and cascade.leads_to(peak, stretch * cascade.stretch_length(), number)
  } by {
    if cascade.links.get(stretch * cascade.stretch_length()) is some(link) {
      merged.sample_can_be_merged(link.level, link.sample)
      keys.count_is_rank(link.sample, peak)
    }
  }
}

// A walk that has come the right way finds its block, and can go on by the peak's rank among what
// that level borrowed.
pub proof fn step_finds_block<E: Encoding>(
  cascade: Cascade<E>,
  peak: E.Key,
  stretch: Int,
  step: Int,
  number: Int,
) {
  spec depth = stretch * cascade.stretch_length() + step
  spec level = cascade.level(depth)
  spec place = cascade.level_starts[step][stretch].value() + number

  require 0 <= stretch < cascade.stretch_count, 0 <= step < cascade.stretch_length()
  require cascade.leads_to(peak, depth, number)

  claim can_store(level, cascade.encoding) and level.stops_in(peak, number)
  claim level.wavelengths == catalogue_at(cascade.catalogues, depth)
  claim 0 <= number <= place < cascade.blocks.size
    and cascade.encoding.is_stored(cascade.blocks[place], level, number)
  claim every next in 0..level.borrowed.size + 1 {
    cascade.leads_to(peak, depth + 1, next) == is_rank(level.borrowed, peak, next)
  }

  link = cascade.links[depth]

  // Without this, the lemma is only proved for this package's own encodings.
  prove cascade.level_starts[step][stretch].value() == link.start
  merged.rank_picks_block(link.level, link.sample, peak, number)
}

// A level's blocks end where those of the level before it start.
proof fn level_is_placed<E: Encoding>(cascade: Cascade<E>, depth: Int) {
  require 0 <= depth < cascade.links.size

  spec link = cascade.links[depth]

  claim is_placed(link, cascade.blocks, cascade.encoding)
    and identical(cascade.level(depth), link.level)
  claim end_at(cascade.links, depth)
    == if depth == 0 { cascade.blocks.size } else { cascade.links[depth - 1].start }
}

// A lane with no stretch starts each step at block 0, whose level borrows nothing.
pub proof fn idle_lane_stays<E: Encoding>(cascade: Cascade<E>, stretch: Int, step: Int) {
  spec level = cascade.level(cascade.level_count() - 1)

  require cascade.stretch_count <= stretch < max_stretches, 0 <= step < cascade.stretch_length()

  claim cascade.level_starts[step][stretch].value() == 0
  claim if cascade.stretch_count > 0 {
    cascade.blocks.size > 0
      and level.borrowed.is_empty()
      and cascade.encoding.is_stored(cascade.blocks[0], level, 0)
  }
}

// Whether a level is among the first `step` of its stretch, or is the next in one of the first
// `ahead` stretches.
pub spec fn is_done(depth: Int, length: Int, step: Int, ahead: Int) -> Bool {
  require length > 0

  depth % length < step or (depth % length == step and depth / length < ahead)
}
