// The levels of all the catalogues, chained together in the caller's order, under one top list.

part proofs/cascade

import ./level { Counter, Encoding, Word, block_size, keys_of, merge }
import ./line { line_count }
import ./proofs/keys { are_keys, can_encode, is_rank }
import ./proofs/merged { Level, can_store }
import ./top { Top, max_stretches, rank_in }

pub type Cascade<E: Encoding> {
  pub readonly top: Top<E.Key, E.Count>,
  pub readonly blocks: List<E.Stored>,

  // The stretches have the same length, and the last is filled up with empty levels.
  pub readonly stretch_count: Size,

  // For each step along the stretches, where each one's level starts in `blocks`.
  pub readonly level_starts: List<[E.Count; max_stretches]>,

  // What it was made from, and what each level means.
  pub readonly catalogues: ProofOnly<List<List<Int>>>,
  pub readonly encoding: ProofOnly<E>,
  links: ProofOnly<List<Link<E.Key>>>,
} where stretch_count <= max_stretches
  claim @level_starts.size > 0 and @links.size == @stretch_count * @level_starts.size
  claim @catalogues.size <= @links.size <= @blocks.size < E.Count.limit
  claim @level_starts.size <= @catalogues.size / max_stretches + 1
  claim is_chain(@links, 0, @catalogues, @blocks, @encoding)
  claim @blocks.size == end_at(@links, 0)
  claim has_starts(@level_starts, @links, 0)
  claim @top.samples.size == @stretch_count
  claim every stretch in 0..@stretch_count {
    @top.samples[stretch] == sample_at(@links, stretch * @level_starts.size)
  }

// No sample is over a sixth as long as the longest catalogue, and that bounds a block's count.
// There are fewer blocks than lines and levels together, and that bounds their indexes.
pub spec fn Cascade.has_room(catalogues: [List<Int>]) -> Bool {
  (every list in catalogues { list.size < (block_size - 1) * E.sample_limit })
    and line_count(catalogues) + catalogues.size + max_stretches < E.Count.limit
}

pub fn Cascade.can_count(catalogues: [List<Int>]) -> Bool {
  claim result == Cascade<E>.has_room(catalogues)
  claim never panics

  catalogues.all(list => list.size < (block_size - 1) * E.sample_limit)
    and catalogues.sum(list => i128(list.size)) + catalogues.size + max_stretches < E.Count.limit
}

pub inline fn Cascade.new(catalogues: [List<Int>], encoding: E) -> Cascade<E> {
  proved require every depth in 0..catalogues.size { can_encode(catalogues[depth], encoding) }
  proved require Cascade<E>.has_room(catalogues)
  claim result.catalogues == catalogues and identical(result.encoding, encoding)

  // There's at most one block for every six lines, and one more for each level.
  claim 6 * (result.blocks.size - result.level_count()) <= line_count(catalogues)
  claim result.level_count() < catalogues.size + max_stretches

  // With the top list, that makes under 2.2 numbers for each line.
  claim 10 * result.numbers_kept() <= 22 * line_count(catalogues) + 90 * catalogues.size + 8000
  claim never panics

  (stretch_count, length) = cut_into_stretches(catalogues.size)
  level_count = stretch_count * length

  var blocks = List<E.Stored>()
  var level_starts = List.filled(length, [E.Count.from_int(0); max_stretches])
  var sample = List<E.Key>(), top_samples = List.filled(stretch_count, List<E.Key>())
  spec var links = blank_links<E.Key>(level_count)
  blocks.reserve_exact(catalogues.sum(list => list.size) / (block_size - 1) + level_count)
  for stretch in reverse 0..stretch_count {
    invariant links.size == level_count and level_starts.size == length
    invariant is_built_from(links, stretch * length, catalogues, blocks, encoding)
    invariant sample == sample_at(links, stretch * length)
    invariant has_starts(level_starts, links, stretch * length)
    invariant top_samples.size == stretch_count
    invariant every later in stretch..stretch_count {
      top_samples[later] == sample_at(links, later * length)
    }

    invariant top_samples.sum(each => each.size) <= blocks.size - (level_count - stretch * length)

    for step in reverse 0..length {
      invariant links.size == level_count and level_starts.size == length
      invariant is_built_from(links, stretch * length + step, catalogues, blocks, encoding)
      invariant sample == sample_at(links, stretch * length + step)
      invariant has_starts(level_starts, links, stretch * length + step)
      invariant every later in stretch + 1..stretch_count {
        top_samples[later] == sample_at(links, later * length)
      }

      invariant top_samples.sum(each => each.size) + (if step < length { sample.size } else { 0 })
        <= blocks.size - (level_count - stretch * length - step)

      depth = stretch * length + step
      prove 0 <= depth < level_count
      spec starts_before = level_starts
      spec blocks_before = blocks
      level_starts[step][stretch] = E.Count.from_int(blocks.size)

      wavelengths = if depth < catalogues.size { catalogues[depth][..] } else { no_lines }
      own = keys_of(wavelengths, encoding)
      spec level = Level { wavelengths, own, borrowed: sample }
      proof next_level_fits(links, depth, level, catalogues, blocks, encoding)
      sample = merge(wavelengths, own, sample, encoding, edit blocks)

      spec link = Link { level, sample, start: blocks_before.size }
      proof chain_grows(links, depth, link, catalogues, blocks_before, blocks, encoding)
      proof starts_grow(links, stretch, step, link, starts_before, level_starts)
      spec links = links.with_item_at(depth, link)
    }

    top_samples[stretch] = sample
  }

  Cascade {
    top: Top<E.Key, E.Count>.new(top_samples),
    blocks,
    stretch_count,
    level_starts,
    catalogues: proof_only(catalogues),
    encoding: proof_only(encoding),
    links: proof_only(links),
  }
}

// Returns the number of stretches, and their length.
inline fn cut_into_stretches(catalogue_count: Size) -> (Size, Size) {
  claim result.0 <= max_stretches and 1 <= result.1 <= catalogue_count / max_stretches + 1
  claim catalogue_count <= result.0 * result.1 < catalogue_count + max_stretches
  claim never panics

  length = max(catalogue_count.ceil_div(max_stretches), 1)
  (catalogue_count.ceil_div(length), length)
}

const no_lines: [Int] = []

pub inline fn Cascade.stretch_length(self) -> Size { @level_starts.size }

pub inline fn Cascade.level_count(self) -> Int { @stretch_count * @stretch_length() }

// Returns the blocks of one level. The levels are stored last first.
pub fn Cascade.blocks_of(self, depth: Size) -> [E.Stored] {
  spec level = @level(depth)

  proved require depth < @catalogues.size
  claim result.size == level.full_count() + 1
  claim every number in 0..result.size { @encoding.is_stored(result[number], level, number) }

  proof level_is_placed(self, depth)
  end = if depth == 0 { @blocks.size } else { @start_of(depth - 1) }
  @blocks[@start_of(depth)..end]
}

fn Cascade.start_of(self, depth: Size) -> Int {
  proved require depth < @links.size
  claim result == @links[depth].start

  @level_starts[depth % @stretch_length()][depth / @stretch_length()].value()
}

// A block is eight numbers in either layout.
pub spec fn Cascade.numbers_kept(self) -> Int {
  @top.numbers_kept() + 8 * @blocks.size + max_stretches * @level_starts.size + 1
}
