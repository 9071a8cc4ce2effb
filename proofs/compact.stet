// What the words of a packed block mean.

part of compact

// The line that a peak which stops at this entry is nearest to, as an offset from the shortest.
spec fn offset_at(level: Level<u32>, entry: Int, shortest: Int) -> Int {
  position = min(level.own_before(entry), level.own.size)
  (level.wavelengths.get(position) else shortest) - shortest
}

// Whether an entry is the catalogue's own, and the last of its repeats.
spec fn moves_on(level: Level<u32>, entry: Int) -> Bool {
  not level.is_borrowed(entry) and differs_from_next(level.wavelengths, level.own_before(entry))
}

// The same, given a block's bits and the lines from its first.
spec fn is_leading(lines: [Int], borrowed: u32, slot: Int) -> Bool {
  not has_bit32(borrowed, slot) and differs_from_next(lines, slot - ones_below(borrowed, slot))
}

spec fn differs_from_next(lines: [Int], i: Int) -> Bool {
  0 <= i < lines.size - 1 and lines[i] != lines[i + 1]
}

spec fn is_packed(words: [u32; 8], level: Level<u32>, number: Int, shortest: Int) -> Bool {
  opaque

  first = number * block_size
  words[6] == offset_at(level, first, shortest)
    and words[7] >> count_shift == level.borrowed_before(first)
    and level.has_bits(number, words[7])
    and (every slot in 0..key_count { words[slot] == level.key(first + slot) })
    and every slot in 0..key_count { leads_on(words[7], slot) == moves_on(level, first + slot) }
}

// Taking a line from its key gives the next line.
proof fn key_gives_next_offset(level: Level<u32>, entry: Int, shortest: Int) {
  spec offset = offset_at(level, entry, shortest)
  spec next = offset_at(level, entry + 1, shortest)

  require can_store(level, Packing { shortest }), entry >= 0

  claim next == if moves_on(level, entry) { level.key(entry) - offset } else { offset }
  claim 0 <= offset <= next

  unfold level.key(entry)
  prove level.own_before(entry + 1) == level.own_before(entry) + Int(not level.is_borrowed(entry))
}

// The rules on PackedBlock hold.
proof fn packed_words_are_in_order(words: [u32; 8], level: Level<u32>, number: Int, shortest: Int) {
  require can_store(level, Packing { shortest }),
    number >= 0,
    is_packed(words, level, number, shortest)
  claim words[0] <= words[1] <= words[2] <= words[3] <= words[4] <= words[5]
  claim every slot in 0..key_count { not leads_on(words[7], slot) or words[6] <= words[slot] }

  first = number * block_size
  unfold is_packed(words, level, number, shortest)
  prove every slot in 1..key_count { words[slot - 1] <= words[slot] } by {
    merged.keys_ascend(level, first + slot - 1, first + slot)
  }

  prove every slot in 0..key_count { not leads_on(words[7], slot) or words[6] <= words[slot] } by {
    merged.bits_count_borrowed(level, number, words[7], slot)
    key_gives_next_offset(level, first + slot, shortest)
    prove offset_at(level, first, shortest) <= offset_at(level, first + slot, shortest)
  }
}
