// What a level means, with no blocks or bits: a plain merge of two sorted lists of keys, which goes
// on forever with padding. None of this is compiled.

import ../level { Block, Encoding, Word, block_size, key_count }
import ./bits { count_ones_adds_bits, ones_below }
import ./keys { are_keys, can_encode, has_keys, is_rank }

pub spec fn padded<W: Word>(keys: [W], i: Int) -> W {
  if 0 <= i < keys.size { keys[i] } else { W.padding() }
}

pub data Level<W: Word> { wavelengths: List<Int>, own: List<W>, borrowed: List<W> }

pub spec fn Level.is_valid(self) -> Bool { are_keys(@own) and are_keys(@borrowed) }

// Whether this is a catalogue's level, and the encoding has room for it.
pub spec fn can_store<E: Encoding>(level: Level<E.Key>, encoding: E) -> Bool {
  level.is_valid()
    and can_encode(level.wavelengths, encoding)
    and has_keys(level.wavelengths, encoding, level.own)
    and level.borrowed.size < E.sample_limit
}

pub spec fn Level.size(self) -> Int { @own.size + @borrowed.size }

// The number of full blocks, which is also the size of the level's sample.
pub spec fn Level.full_count(self) -> Int { @size() / block_size }

pub spec fn Level.borrowed_before(self, entry: Int) -> Int {
  claim 0 <= result <= max(entry, 0) and result <= @borrowed.size

  if entry <= 0 { return 0 }
  count = @borrowed_before(entry - 1)
  if padded(@borrowed, count) < padded(@own, entry - 1 - count) { count + 1 } else { count }
}

pub spec fn Level.own_before(self, entry: Int) -> Int { entry - @borrowed_before(entry) }

pub spec fn Level.is_borrowed(self, entry: Int) -> Bool {
  padded(@borrowed, @borrowed_before(entry)) < padded(@own, @own_before(entry))
}

pub spec fn Level.key(self, entry: Int) -> W {
  opaque

  if @is_borrowed(entry) {
    padded(@borrowed, @borrowed_before(entry))
  } else {
    padded(@own, @own_before(entry))
  }
}

pub spec fn Level.has_sample(self, sample: [W]) -> Bool {
  sample.size == @full_count()
    and every i in 0..sample.size { sample[i] == @key(i * block_size + key_count) }
}

pub proof fn keys_ascend<W: Word>(level: Level<W>, first: Int, last: Int) {
  require level.is_valid(), 0 <= first <= last
  decreases last
  claim level.key(first) <= level.key(last)

  if first < last { keys_ascend(level, first, last - 1) }
}

pub proof fn padding_comes_last<W: Word>(level: Level<W>, entry: Int) {
  require level.is_valid(), 0 <= entry
  decreases entry
  claim if entry <= level.size() { level.own_before(entry) <= level.own.size }
  claim if entry >= level.size() { level.borrowed_before(entry) == level.borrowed.size }
  claim (level.key(entry) < W.padding()) == (entry < level.size())

  if entry > 0 { padding_comes_last(level, entry - 1) }
}

pub proof fn sample_can_be_merged<W: Word>(level: Level<W>, sample: [W]) {
  require level.is_valid(), level.has_sample(sample)
  claim are_keys(sample)

  prove every j in 0..sample.size {
    every i in 0..j { sample[i] <= sample[j] }
  } by {
    keys_ascend(level, i * block_size + key_count, j * block_size + key_count)
  }
}

// Whether this is the first entry that isn't below the peak.
pub spec fn Level.stops_at(self, peak: W, entry: Int) -> Bool {
  entry >= 0 and (entry == 0 or @key(entry - 1) < peak) and peak <= @key(entry)
}

// Whether that entry is in this block.
pub spec fn Level.stops_in(self, peak: W, number: Int) -> Bool {
  0 <= number <= @full_count()
    and (number == 0 or @key(number * block_size - 1) < peak)
    and peak <= @key(number * block_size + key_count)
}

// A peak's rank in the sample is the block to search.
pub proof fn rank_picks_block<W: Word>(level: Level<W>, sample: [W], peak: W, number: Int) {
  require level.is_valid(), level.has_sample(sample), is_rank(sample, peak, number)
  claim level.stops_in(peak, number)

  padding_comes_last(level, number * block_size + key_count)
}

// The entry that's found there gives its rank in both of the lists that were merged.
pub proof fn bridges_are_ranks<W: Word>(level: Level<W>, peak: W, entry: Int) {
  require level.is_valid(), level.stops_at(peak, entry)
  claim is_rank(level.own, peak, level.own_before(entry))
  claim is_rank(level.borrowed, peak, level.borrowed_before(entry))

  earlier_keys_are_below(level, peak, entry)
}

proof fn earlier_keys_are_below<W: Word>(level: Level<W>, peak: W, entry: Int) {
  require level.is_valid(), entry >= 0, entry == 0 or level.key(entry - 1) < peak
  decreases entry
  claim level.own_before(entry) == 0 or padded(level.own, level.own_before(entry) - 1) < peak
  claim level.borrowed_before(entry) == 0
    or padded(level.borrowed, level.borrowed_before(entry) - 1) < peak

  if entry > 0 { earlier_keys_are_below(level, peak, entry - 1) }
}

// Whether a word's low bits say which of a block's entries are borrowed.
pub spec fn Level.has_bits(self, number: Int, word: u32) -> Bool {
  every slot in 0..key_count {
    has_bit32(word, slot) == @is_borrowed(number * block_size + slot)
  }
}

pub spec fn Level.has_block(self, number: Int, block: Block<W>) -> Bool {
  block.borrowed_before == @borrowed_before(number * block_size)
    and block.borrowed < 1 << key_count
    and @has_bits(number, block.borrowed)
    and every slot in 0..key_count { block.keys[slot] == @key(number * block_size + slot) }
}

pub proof fn bits_count_borrowed<W: Word>(level: Level<W>, number: Int, word: u32, slot: Int) {
  require number >= 0, 0 <= slot <= key_count, level.has_bits(number, word)
  decreases slot
  claim level.borrowed_before(number * block_size + slot)
    == level.borrowed_before(number * block_size) + ones_below(word, slot)

  if slot > 0 { bits_count_borrowed(level, number, word, slot - 1) }
}

// The first slot of a block, from this one on, whose key isn't below the peak.
pub spec fn Level.slot_for(self, peak: W, number: Int, from: Int) -> Int {
  require 0 <= from <= key_count
  decreases key_count - from
  claim from <= result <= key_count
  claim every slot in from..result { @key(number * block_size + slot) < peak }
  claim result == key_count or peak <= @key(number * block_size + result)

  if from == key_count or peak <= @key(number * block_size + from) { return from }
  @slot_for(peak, number, from + 1)
}

pub proof fn search_stops_in_block<W: Word>(level: Level<W>, peak: W, number: Int) {
  spec stop = level.slot_for(peak, number, 0)

  require level.is_valid(), level.stops_in(peak, number)

  claim level.stops_at(peak, number * block_size + stop)
  claim every slot in 0..key_count {
    (level.key(number * block_size + slot) < peak) == (slot < stop)
  }

  prove every slot in stop..key_count { peak <= level.key(number * block_size + slot) } by {
    keys_ascend(level, number * block_size + stop, number * block_size + slot)
  }
}

// If the last of some own keys comes before the next borrowed one, they all do.
pub proof fn run_is_own<W: Word>(level: Level<W>, entry: Int, count: Int) {
  spec start = level.own_before(entry)

  require level.is_valid(), entry >= 0, count >= 0, start + count <= level.own.size
  require count == 0
    or level.own[start + count - 1] <= padded(level.borrowed, level.borrowed_before(entry))
  decreases count

  claim level.borrowed_before(entry + count) == level.borrowed_before(entry)
  claim every k in 0..count { not level.is_borrowed(entry + k) }
  claim every k in 0..count { level.key(entry + k) == level.own[start + k] }

  if count > 0 { run_is_own(level, entry, count - 1) }
}

// A block's bridges are the peak's ranks in the two lists that were merged.
pub proof fn block_gives_ranks(level: Level<Int>, number: Size, block: Block<Int>, peak: Int) {
  require level.is_valid(), level.stops_in(peak, number), level.has_block(number, block)
  claim is_rank(level.own, peak, block.bridges(number, peak).position)
  claim is_rank(level.borrowed, peak, block.bridges(number, peak).next_block)

  slot = level.slot_for(peak, number, 0)
  search_stops_in_block(level, peak, number)
  bridges_are_ranks(level, peak, number * block_size + slot)
  bits_count_borrowed(level, number, block.borrowed, slot)
  count_ones_adds_bits(block.borrowed, slot)
  bridges_at_slot(block, number, peak, slot)
}

proof fn bridges_at_slot(block: Block<Int>, number: Size, peak: Int, slot: Int) {
  spec bridges = block.bridges(number, peak)

  require 0 <= slot <= key_count, every k in 0..key_count { (block.keys[k] < peak) == (k < slot) }

  claim bridges.next_block
      == block.borrowed_before + bits.low_bits(block.borrowed, slot).count_ones()
    and bridges.position == number * block_size + slot - bridges.next_block
}
