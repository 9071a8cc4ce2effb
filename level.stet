// One level of the cascade: a catalogue merged with a sample of the next level.
//
// A line's key is its reach: the midpoint between it and the next longer line, which is the longest
// peak that it's nearest to. So the number of a catalogue's keys that are below a peak is the
// position of the answer. Repeats share a key, so that count always stops at the first of them. The
// longest line reaches every peak, and needs no key.
//
// The merged entries are cut into blocks of seven, and the last entry of each full block goes into
// the sample that the level before borrows. So if n entries of that sample are below a peak, the
// first entry that isn't below it is in block n, and six comparisons find it.

import ./proofs/keys { are_keys, can_encode, double_reach, has_keys, keys_can_be_merged }
import ./proofs/merged { Level, can_store }

pub const block_size = 7

// A block doesn't store its last key. That's in the sample, and no peak that gets here is above it.
pub const key_count = block_size - 1

// A kind of number that keys can be stored as.
pub trait Word: Plain + Ordered {
  // This fills the slots after the last entry. It's above every key, and no peak is above it.
  padding() -> Self
    claim every word: Self { not result < word }

  int(self) -> Int
}

Int is Word {
  inline fn padding() -> Int { Int.max_value() }
  inline fn int(self) -> Int { self }
}

u32 is Word {
  inline fn padding() -> u32 { u32.max_value() }
  inline fn int(self) -> Int { Int(self) }
}

// A kind of number that counts of blocks can be stored as.
pub trait Counter: Plain {
  // Every count is below this.
  const limit: Int

  value(self) -> Int

  from_int(count: Int) -> Self
    claim result.value() == count
}

Int is Counter {
  limit = 1 << 48  // No list is longer.

  inline fn value(self) -> Int { self }
  inline fn from_int(count: Int) -> Int { count }
}

// How a layout stores its levels.
pub trait Encoding {
  type Key: Word
  type Count: Counter
  type Stored: Plain

  // A level has to borrow fewer entries than this.
  const sample_limit: Int

  // Whether it can store this wavelength.
  spec covers(self, wavelength: Int) -> Bool

  // The key between two lines, given their sum. A larger sum never has a smaller key.
  spec key_of(self, sum: Int) -> Int

  midpoint(self, shorter: Int, longer: Int) -> Self.Key
    proved require shorter < longer and @covers(shorter) and @covers(longer)
    claim result.int() == @key_of(shorter + longer) and result < Self.Key.padding()

  // Whether this is the stored form of one of a level's blocks.
  spec is_stored(self, stored: Self.Stored, level: Level<Self.Key>, number: Int) -> Bool

  // Takes a catalogue, and one of its blocks with its number.
  store(
    self,
    wavelengths: [Int],
    number: Int,
    block: Block<Self.Key>,
    level: ProofOnly<Level<Self.Key>>,
  ) -> Self.Stored
    proved require can_store(level, self) and level.wavelengths == wavelengths
    proved require 0 <= number <= level.full_count() and level.has_block(number, block)
    claim @is_stored(result, level, number)
}

// Every entry is either the catalogue's own or borrowed, so one count for the block and one bit for
// each entry hold both bridges of all seven.
pub data Block<W> {
  keys: [W; key_count],
  borrowed_before: Size,  // The number of borrowed entries in earlier blocks.
  borrowed: u32,          // Bit k is set if entry k is borrowed.
}

// A bit for each entry whose key is stored.
pub const stored_slots = (u32(1) << key_count) - 1

// Takes the keys and bits of all seven entries. The keys are named one by one, which keeps them in
// registers.
inline fn Block.of<W: Word>(keys: [W], borrowed_before: Size, borrowed: u32) -> Block<W> {
  require keys.size == block_size
  claim result.borrowed_before == borrowed_before and result.borrowed <= stored_slots
  claim every k in 0..key_count { result.keys[k] == keys[k] }
  claim every k in 0..key_count { has_bit32(result.borrowed, k) == has_bit32(borrowed, k) }

  stored = [keys[0], keys[1], keys[2], keys[3], keys[4], keys[5]]
  Block { keys: stored, borrowed_before, borrowed: borrowed & stored_slots }
}

// Where an entry leads. Each bridge counts the entries of one kind that come before it.
pub data Bridges {
  position: Int,    // Its place in its own catalogue.
  next_block: Int,  // The block to search in the next level.
}

// Returns the bridges of the first entry that isn't below the peak. `number` is this block's place
// in its level.
pub inline fn Block.bridges<W: Word>(self, number: Int, peak: W) -> Bridges {
  var below = u32(0)
  for slot in 0..key_count { below |= u32(@keys[slot] < peak) << slot }

  next_block = @borrowed_before + (@borrowed & below).count_ones()
  Bridges { position: number * block_size + below.count_ones() - next_block, next_block }
}

// Returns the keys of a sorted catalogue's lines.
pub inline fn keys_of<E: Encoding>(wavelengths: [Int], encoding: E) -> List<E.Key> {
  proved require can_encode(wavelengths, encoding)
  claim has_keys(wavelengths, encoding, result) and are_keys(result)
  claim never panics

  longest = wavelengths.last() else return []
  count = wavelengths.partition_point(wavelength => wavelength < longest)
  var keys = List.filled(count, E.Key.padding()), key = E.Key.padding()
  for i in reverse 0..count {
    invariant keys.size == count and (i == count or key == keys[i])
    invariant every j in i..count {
      keys[j] < E.Key.padding() and keys[j].int() == encoding.key_of(double_reach(wavelengths, j))
    }

    if wavelengths[i] != wavelengths[i + 1] {
      key = encoding.midpoint(wavelengths[i], wavelengths[i + 1])
    }

    keys[i] = key
  }

  proof keys_can_be_merged(wavelengths, encoding, keys)
  keys
}

// Merges a catalogue's keys with the next level's sample. It adds the level to `blocks`, and
// returns its own sample. There's always a slot after the last entry, for the peaks that are above
// them all.
pub inline fn merge<E: Encoding>(
  wavelengths: [Int],
  own: [E.Key],
  next_sample: [E.Key],
  encoding: E,
  edit blocks: List<E.Stored>,
) -> List<E.Key> {
  spec level = Level { wavelengths, own, borrowed: next_sample }
  spec start = old blocks.size

  proved require can_store(level, encoding) and start + level.full_count() < 1 << 48

  // Each level passes on a seventh of its entries, so all the samples together hold at most a sixth
  // as many as there are lines.
  claim result.size == (own.size + next_sample.size) / 7
  claim level.has_sample(result)
  claim blocks.size == start + result.size + 1
  claim every i in 0..start { identical(blocks[i], (old blocks)[i]) }
  claim every i in start..blocks.size { encoding.is_stored(blocks[i], level, i - start) }
  claim never panics

  full_count = (own.size + next_sample.size) / block_size
  var sample = List<E.Key>(), own_count = 0, borrowed_count = 0
  sample.reserve(full_count)
  for number in 0..full_count + 1 {
    invariant sample.size == min(number, full_count)
    invariant own_count + borrowed_count == number * block_size
    invariant 0 <= borrowed_count <= next_sample.size
    invariant borrowed_count == level.borrowed_before(number * block_size)
    invariant blocks.size == start + number

    // The blocks so far are those of the plain merge.
    invariant every i in start..blocks.size { encoding.is_stored(blocks[i], level, i - start) }

    spec first = number * block_size
    borrowed_before = borrowed_count

    // In a long catalogue, most blocks borrow nothing.
    next_borrowed = next_sample.get(borrowed_count) else E.Key.padding()
    if own.slice(own_count, own_count + block_size) is some(run)
        and run[key_count] <= next_borrowed {
      proof merged.run_is_own(level, first, block_size)
      block = Block.of(run, borrowed_before, 0)
      blocks.push(encoding.store(wavelengths, number, block, proof_only(level)))
      sample.push(run[key_count])
      own_count += block_size
      continue
    }

    var keys = [E.Key.padding(); block_size], borrowed = u32(0)
    for slot in 0..block_size {
      invariant own_count + borrowed_count == number * block_size + slot
      invariant borrowed_count == level.borrowed_before(first + slot)
      invariant every k in 0..slot { keys[k] == level.key(first + k) }
      invariant every k in 0..32 {
        has_bit32(borrowed, k) == (k < slot and level.is_borrowed(first + k))
      }

      own_key = own.get(own_count) else E.Key.padding()
      borrowed_key = next_sample.get(borrowed_count) else E.Key.padding()
      is_borrowed = borrowed_key < own_key
      keys[slot] = min(own_key, borrowed_key)
      borrowed |= u32(is_borrowed) << slot
      borrowed_count += Int(is_borrowed)
      own_count += Int(not is_borrowed)
    }

    if number < full_count { sample.push(keys[key_count]) }
    block = Block.of(keys, borrowed_before, borrowed)
    blocks.push(encoding.store(wavelengths, number, block, proof_only(level)))
  }

  sample
}
