// An index for wavelengths that lie close enough together for 32-bit keys. A block is then half a
// cache line and holds its own answers, and a query searches 16 levels at once with vectors.
//
// A wavelength is stored as its offset from the shortest of all. A key is the sum of two offsets,
// which is twice their midpoint, so taking one line from its key gives the next.

part proofs/compact

import ./cascade {
  Cascade, catalogue_at, idle_lane_stays, is_done, step_finds_block, top_leads_to_stretches,
}
import ./level { Block, Counter, Encoding, block_size, key_count, stored_slots }
import ./line { Line, are_answers, is_answer, is_nearest, line_count }
import ./proofs/bits { ones_below }
import ./proofs/keys { are_ascending, has_same_lines, is_ascending }
import ./proofs/merged { Level, can_store }
import ./top { max_stretches, rank_in }

// The number of levels that are searched at once.
const lane_count = 16

// A packed block's words are its keys, and then these two.
const first_line_word = key_count  // The offset of the line that the block starts at.
const bridges_word = key_count + 1

// The word for the bridges has a bit for each borrowed entry, then a bit for each entry that
// leads to a longer line, and then the count of borrowed entries in earlier blocks.
const count_shift = 2 * key_count
const count_limit = 1 << (32 - count_shift)

// The words are one array so that a row of blocks turns into vectors. The rules show that no
// subtraction in `offset` can overflow, which spares it six guards. They're checked as each block
// is built, and the test against the first key is a quick way to pass the second rule.
type PackedBlock { words: [u32; 8] }
  where words[0] <= words[1] <= words[2] <= words[3] <= words[4] <= words[5]
    and (words[first_line_word] <= words[0] or every slot in 0..key_count {
      not leads_on(words[bridges_word], slot) or words[first_line_word] <= words[slot]
    })

// Whether an entry is the catalogue's own, and the last of its repeats.
inline fn leads_on(bridges: u32, slot: Int) -> Bool {
  require 0 <= slot < key_count

  (bridges & (u32(1) << (key_count + slot))) != 0
}

// A count of blocks. Its range leaves room for a query's sums.
const block_limit = 1 << 27
type Count = u32 where it < block_limit

Count is Counter {
  limit = block_limit

  inline fn value(self) -> Int { self }
  inline fn from_int(count: Int) -> Count { u32(count) }
}

// Any offset can be added to this.
type Origin = Int where it <= Int.max_value() - Int(u32.max_value())

pub type Compact {
  cascade: Cascade<Packing>,
  shortest: Origin,
  longest: Int,
  catalogue_count: Size,
  empty_catalogues: List<Size>,
}
  claim @cascade.encoding.shortest == @shortest and 0 <= @longest - @shortest < 1 << 31
  claim every list in @cascade.catalogues { list.is_empty() or list[list.size - 1] <= @longest }
  claim @catalogue_count == @cascade.catalogues.size
  claim are_the_empty_ones(@empty_catalogues, @cascade.catalogues)

pub spec fn Compact.catalogues(self) -> [List<Int>] { @cascade.catalogues }

pub spec fn Compact.numbers_kept(self) -> Int {
  @cascade.numbers_kept() + @empty_catalogues.size + 3
}

// These catalogues always get this layout. The numbers are README.md's, and not the code's.
pub spec fn are_ordinary(catalogues: [List<Int>]) -> Bool {
  line_count(catalogues) + catalogues.size <= 134_000_000 and every list in catalogues {
    list.size <= 6_000_000 and every wavelength in list {
      wavelength <= Int.max_value() - (1 << 32) and every other_list in catalogues {
        every other in other_list { other - wavelength < 1 << 31 }
      }
    }
  }
}

// Returns none if the catalogues don't fit in 32-bit words.
pub fn Compact.new(catalogues: [List<Int>]) -> Compact? {
  proved require are_ascending(catalogues)
  claim if are_ordinary(catalogues) { result is not none }
  claim if result is some(compact) { compact.catalogues() == catalogues }
  claim if result is some(compact) {
    10 * compact.numbers_kept() <= 22 * line_count(catalogues) + 100 * catalogues.size + 9000
  }

  claim never panics

  shortest = try Origin.of(shortest_of(catalogues))
  longest = longest_of(catalogues)
  if i128(longest) - shortest > u32.max_value() / 2 or not Cascade<Packing>.can_count(catalogues) {
    return none
  }

  Compact {
    cascade: Cascade.new(catalogues, Packing { shortest }),
    shortest,
    longest,
    catalogue_count: catalogues.size,
    empty_catalogues: find_empty(catalogues),
  }
}

fn find_empty(catalogues: [List<Int>]) -> List<Size> {
  claim are_the_empty_ones(result, catalogues) and result.size <= catalogues.size
  claim never panics

  var depths = List<Size>()
  for depth, wavelengths in catalogues {
    if wavelengths.is_empty() { depths.push(depth) }
  }

  depths
}

fn shortest_of(catalogues: [List<Int>]) -> Int {
  claim every list in catalogues { list.is_empty() or result <= list[0] }
  claim (result == 0 and every list in catalogues { list.is_empty() })
    or any list in catalogues { not list.is_empty() and result == list[0] }

  catalogues.filter_map(list => list.first()).min() else 0
}

fn longest_of(catalogues: [List<Int>]) -> Int {
  claim every list in catalogues { list.is_empty() or list[list.size - 1] <= result }
  claim (result == 0 and every list in catalogues { list.is_empty() })
    or any list in catalogues { not list.is_empty() and result == list[list.size - 1] }

  catalogues.filter_map(list => list.last()).max() else 0
}

data Packing { shortest: Int }

Packing is Encoding {
  Key = u32
  Count = Count
  Stored = PackedBlock
  sample_limit = count_limit

  spec fn covers(self, wavelength: Int) -> Bool { 0 <= wavelength - @shortest < 1 << 31 }
  spec fn key_of(self, sum: Int) -> Int { sum - 2 * @shortest }

  spec fn is_stored(self, stored: PackedBlock, level: Level<u32>, number: Int) -> Bool {
    is_packed(stored.words, level, number, @shortest)
  }

  inline fn midpoint(self, shorter: Int, longer: Int) -> u32 {
    u32((shorter - @shortest) + (longer - @shortest))
  }

  inline fn store(
    self,
    wavelengths: [Int],
    number: Int,
    block: Block<u32>,
    level: ProofOnly<Level<u32>>,
  ) -> PackedBlock {
    pack(block, number, wavelengths, @shortest, level)
  }
}

inline fn pack(
  block: Block<u32>,
  number: Int,
  wavelengths: [Int],
  shortest: Int,
  level: ProofOnly<Level<u32>>,
) -> PackedBlock {
  proved require can_store(level, Packing { shortest }) and level.wavelengths == wavelengths
  proved require 0 <= number <= level.full_count() and level.has_block(number, block)
  claim is_packed(result.words, level, number, shortest)
  claim never panics

  proof merged.padding_comes_last(level, number * block_size)
  lines = wavelengths[number * block_size - block.borrowed_before..]
  first = if lines.is_empty() { u32(0) } else { u32(lines[0] - shortest) }
  leading = leading_slots(lines, block.borrowed)
  prove every slot in 0..key_count {
    has_bit32(leading, slot) == moves_on(level, number * block_size + slot)
  } by {
    merged.bits_count_borrowed(level, number, block.borrowed, slot)
  }

  bridges = pack_bridges(block.borrowed_before, leading, block.borrowed)
  keys = block.keys
  words = [keys[0], keys[1], keys[2], keys[3], keys[4], keys[5], first, bridges]
  proof packed_words_are_in_order(words, level, number, shortest)
  PackedBlock { words }
}

inline fn pack_bridges(borrowed_before: Size, leading: u32, borrowed: u32) -> u32 {
  proved require borrowed_before < count_limit, leading <= stored_slots, borrowed <= stored_slots
  claim result >> count_shift == borrowed_before
  claim every slot in 0..key_count { leads_on(result, slot) == has_bit32(leading, slot) }
  claim every slot in 0..key_count { has_bit32(result, slot) == has_bit32(borrowed, slot) }
  claim never panics

  (u32(borrowed_before) << count_shift) | (leading << key_count) | borrowed
}

// Returns a bit for each entry that leads to a longer line, given the lines from the block's first.
inline fn leading_slots(lines: [Int], borrowed: u32) -> u32 {
  claim result <= stored_slots
  claim every slot in 0..key_count { has_bit32(result, slot) == is_leading(lines, borrowed, slot) }
  claim never panics

  if lines.size >= block_size and has_no_repeats(lines[..block_size]) {
    return ~borrowed & stored_slots
  }

  var leading = u32(0), position = 0
  for slot in 0..key_count {
    invariant position == min(slot - ones_below(borrowed, slot), max(lines.size - 1, 0))

    if ((borrowed >> slot) & 1) == 0 and position + 1 < lines.size {
      leading |= u32(lines[position] != lines[position + 1]) << slot
      position += 1
    }
  }

  leading
}

inline fn has_no_repeats(run: [Int]) -> Bool {
  require run.size == block_size

  run[0] < run[1] < run[2] < run[3] < run[4] < run[5] < run[6]
}

// Returns the slot of the first entry that isn't below the key.
inline fn PackedBlock.slot(self, key: u32) -> u32 {
  var slot = u32(0)
  for k in 0..key_count {
    slot += if @words[k] < key { 1 } else { 0 }
  }

  slot
}

inline fn PackedBlock.next_block(self, slot: u32) -> Count {
  require slot <= key_count

  earlier_slots = (u32(1) << slot) - 1
  (@words[bridges_word] >> count_shift) + u32((@words[bridges_word] & earlier_slots).count_ones())
}

// Returns the offset of the nearest line. The steps are written out so that their guards are
// proved.
inline fn PackedBlock.offset(self, key: u32) -> u32 {
  halfway = @pass(2, key, @pass(1, key, @pass(0, key, @words[first_line_word])))
  @pass(5, key, @pass(4, key, @pass(3, key, halfway)))
}

// Moves on to the next line, if this entry leads to one and is below the key.
inline fn PackedBlock.pass(self, slot: Int, key: u32, offset: u32) -> u32 {
  require 0 <= slot < key_count

  if (@words[slot] < key) & leads_on(@words[bridges_word], slot) {
    @words[slot] - offset
  } else {
    offset
  }
}

// A block's number in its level. The top list gives it as a Count and a little more.
type Number = u32 where it < 2 * block_limit

// A query's progress along each stretch.
type Walk {
  // The next block to search, by its number in its level and by its index among all the blocks.
  numbers: [Number; max_stretches] = [0; max_stretches],
  places: [u32; max_stretches] = [0; max_stretches],

  // The answer from the level that was just searched. A position is signed so that its guard comes
  // after the vector code.
  offsets: [u32; max_stretches] = [0; max_stretches],
  positions: [i32; max_stretches] = [0; max_stretches],
}

// Searches a block in each of 16 stretches, and follows its bridges. The three loops have to stay
// apart, or the compiler doesn't vectorize them.
inline fn Walk.advance(
  edit self,
  first: Int,
  blocks: [PackedBlock],
  key: u32,
  next_starts: [Count; max_stretches],
) {
  require 0 <= first <= max_stretches - lane_count
  proved require every s in first..first + lane_count { @places[s] < blocks.size }
  claim PackedBlock.slot.calls.size <= lane_count
  claim every s in 0..max_stretches {
    if first <= s < first + lane_count {
      @lane(s).follows((old self).lane(s), blocks, key, next_starts[s])
    } else {
      @lane(s) == (old self).lane(s)
    }
  }

  claim never panics

  var row = [PackedBlock { words: [0; 8] }; lane_count]
  for lane in 0..lane_count { row[lane] = blocks[Int(@places[first + lane])] }

  var slots: [Count; lane_count] = [0; lane_count], next: [Count; lane_count] = [0; lane_count]
  var offsets = [u32(0); lane_count]
  for lane in 0..lane_count {
    block = row[lane]
    slot = block.slot(key)
    slots[lane] = slot
    next[lane] = block.next_block(slot)
    offsets[lane] = block.offset(key)
  }

  for lane in 0..lane_count {
    stretch = first + lane
    @positions[stretch] = i32(@numbers[stretch] * block_size + slots[lane]) - i32(next[lane])
    @offsets[stretch] = offsets[lane]
    @numbers[stretch] = next[lane]
    @places[stretch] = next_starts[stretch] + next[lane]
  }
}

pub simd fn Compact.nearest(self, peak: Int) -> List<Line?> {
  claim are_answers(@catalogues(), peak, result)
  claim top.find_page.calls.size == 1 and top.probe.calls.size <= top.max_probes
  claim PackedBlock.slot.calls.size <= @catalogues().size + 64
  claim never panics

  // A peak beyond all the lines has the same answers as one at the last of them.
  key = u32(2 * (peak.clamp(@shortest, @longest) - @shortest))
  blocks = @cascade.blocks[..]
  length = @cascade.stretch_length()
  stretch_count = @cascade.stretch_count
  shortest = @shortest

  // A lane with no stretch stays at block 0, which is in the last level and borrows nothing.
  var walk = Walk {}
  first_starts = @cascade.level_starts[0]
  proof top_leads_to_stretches(@cascade, key)
  @cascade.top.each_bridge(key, (stretch, earlier, in_page) => {
    invariant every s in 0..stretch {
      walk.numbers[s] == rank_in(@cascade.top.samples, s, key)
        and walk.places[s] == first_starts[s] + walk.numbers[s]
    }

    walk.numbers[stretch] = earlier + in_page
    walk.places[stretch] = first_starts[stretch] + earlier + in_page
  })

  prove every s in 0..max_stretches { @is_on_course(key, s, 0, walk.lane(s)) } by {
    lane_sets_out(self, key, s, walk.lane(s))
  }

  var answers = List<Line?>.filled(@cascade.level_count(), none)
  for step in 0..length {
    invariant every s in 0..max_stretches { @is_on_course(key, s, step, walk.lane(s)) }
    invariant @has_answers(peak, answers, step, 0)
    invariant PackedBlock.slot.calls.size <= step * max_stretches

    // There's nothing after the last step, so any starts will do for it.
    next_starts = @cascade.level_starts[min(step + 1, length - 1)]
    for group in 0..max_stretches / lane_count {
      invariant every s in 0..max_stretches {
        @is_on_course(key, s, if s < group * lane_count { step + 1 } else { step }, walk.lane(s))
      }

      invariant every s in 0..min(group * lane_count, stretch_count) {
        @has_found(peak, s * length + step, walk.lane(s))
      }

      invariant PackedBlock.slot.calls.size <= step * max_stretches + group * lane_count

      if group * lane_count >= stretch_count { break }
      spec before = walk
      prove every s in group * lane_count..(group + 1) * lane_count {
        walk.places[s] < blocks.size
      } by {
        lane_has_a_block(self, key, s, step, walk.lane(s))
      }

      walk.advance(group * lane_count, blocks, key, next_starts)
      prove every s in group * lane_count..(group + 1) * lane_count {
        @is_on_course(key, s, step + 1, walk.lane(s))
          and (s >= stretch_count or @has_found(peak, s * length + step, walk.lane(s)))
      } by {
        lane_moves_on(self, peak, key, s, step, before.lane(s), walk.lane(s))
      }
    }

    prove every s in 0..max_stretches { @is_on_course(key, s, step + 1, walk.lane(s)) }
    for stretch in 0..stretch_count {
      invariant @has_answers(peak, answers, step, stretch)

      prove @has_found(peak, stretch * length + step, walk.lane(stretch))
      blocks.prefetch(Int(walk.places[stretch]))
      answers[stretch * length + step] = Line {
        wavelength: shortest + Int(walk.offsets[stretch]),
        position: Int(walk.positions[stretch]),
      }
    }
  }

  // The loop above gives every level a line, so that it needs no test for each. That includes the
  // levels that fill up the last stretch, and the empty catalogues, whose blocks look like those of
  // one line at the shortest wavelength.
  answers.truncate(@catalogue_count)
  for done, depth in @empty_catalogues {
    invariant answers.size == @catalogue_count
    invariant every d in 0..answers.size {
      if not @catalogues()[d].is_empty() or @empty_catalogues[..done].has(d) {
        is_answer(@catalogues()[d], peak, answers[d])
      }
    }

    answers[depth] = none
  }

  answers
}

// Returns each catalogue's wavelengths in order, without repeats. This layout keeps no copy of
// them, so they're read back from the blocks.
pub fn Compact.distinct_wavelengths(self) -> List<List<Int>> {
  claim result.size == @catalogues().size
  claim every depth in 0..result.size { has_same_lines(result[depth], @catalogues()[depth]) }

  var lists = List<List<Int>>()
  for depth in 0..@catalogue_count {
    invariant lists.size == depth

    lists.push(unpack(@cascade.blocks_of(depth), @shortest, proof_only(@cascade.level(depth))))
  }

  // An empty catalogue's blocks look like those of one line at the shortest wavelength.
  for done, depth in @empty_catalogues {
    invariant every d in 0..lists.size {
      if not @catalogues()[d].is_empty() or @empty_catalogues[..done].has(d) {
        has_same_lines(lists[d], @catalogues()[d])
      }
    }

    lists[depth] = []
  }

  lists
}

// Returns the distinct wavelengths that a level's entries lead to.
fn unpack(blocks: [PackedBlock], shortest: Origin, level: ProofOnly<Level<u32>>) -> List<Int> {
  proved require can_store(level, Packing { shortest }), blocks.size == level.full_count() + 1
  proved require every number in 0..blocks.size {
    is_packed(blocks[number].words, level, number, shortest)
  }

  claim level.wavelengths.is_empty() or has_same_lines(result, level.wavelengths)

  var wavelengths = List<Int>()
  for number, block in blocks {
    var offset = block.words[first_line_word]
    for slot in 0..block_size {
      invariant are_read(wavelengths, level, number * block_size + slot)
      invariant slot == block_size
        or offset == offset_at(level, number * block_size + slot, shortest)

      proof key_gives_next_offset(level, number * block_size + slot, shortest)
      wavelength = shortest + Int(offset)
      if wavelengths.last() != wavelength { wavelengths.push(wavelength) }
      if slot < key_count and leads_on(block.words[bridges_word], slot) {
        offset = block.words[slot] - offset
      }
    }
  }

  wavelengths
}
