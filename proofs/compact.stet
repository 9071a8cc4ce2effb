// What the words of a packed block mean, and why each step of a query is right.

part of compact

// The line that a peak which stops at this entry is nearest to, as an offset from the shortest.
spec fn offset_at(level: Level<u32>, entry: Int, shortest: Int) -> Int {
  position = min(level.own_before(entry), level.own.size)
  (level.wavelengths.get(position) else shortest) - shortest
}

// Whether an entry is the catalogue's own, and the last of its repeats.
spec fn moves_on(level: Level<u32>, entry: Int) -> Bool {
  not level.is_borrowed(entry) and differs_from_next(level.wavelengths, level.own_before(entry))
}

// The same, given a block's bits and the lines from its first.
spec fn is_leading(lines: [Int], borrowed: u32, slot: Int) -> Bool {
  not has_bit32(borrowed, slot) and differs_from_next(lines, slot - ones_below(borrowed, slot))
}

spec fn differs_from_next(lines: [Int], i: Int) -> Bool {
  0 <= i < lines.size - 1 and lines[i] != lines[i + 1]
}

spec fn is_packed(words: [u32; 8], level: Level<u32>, number: Int, shortest: Int) -> Bool {
  opaque

  first = number * block_size
  words[first_line_word] == offset_at(level, first, shortest)
    and words[bridges_word] >> count_shift == level.borrowed_before(first)
    and level.has_bits(number, words[bridges_word])
    and (every slot in 0..key_count { words[slot] == level.key(first + slot) })
    and every slot in 0..key_count {
      leads_on(words[bridges_word], slot) == moves_on(level, first + slot)
    }
}

// Taking a line from its key gives the next line.
proof fn key_gives_next_offset(level: Level<u32>, entry: Int, shortest: Int) {
  spec offset = offset_at(level, entry, shortest)
  spec next = offset_at(level, entry + 1, shortest)

  require can_store(level, Packing { shortest }), entry >= 0

  claim next == if moves_on(level, entry) { level.key(entry) - offset } else { offset }
  claim 0 <= offset <= next
}

// The rules on PackedBlock hold.
proof fn packed_words_are_in_order(words: [u32; 8], level: Level<u32>, number: Int, shortest: Int) {
  require can_store(level, Packing { shortest }),
    number >= 0,
    is_packed(words, level, number, shortest)
  claim words[0] <= words[1] <= words[2] <= words[3] <= words[4] <= words[5]
  claim every slot in 0..key_count {
    not leads_on(words[bridges_word], slot) or words[first_line_word] <= words[slot]
  }

  first = number * block_size
  prove every slot in 1..key_count { words[slot - 1] <= words[slot] } by {
    merged.keys_ascend(level, first + slot - 1, first + slot)
  }

  prove every slot in 0..key_count {
    not leads_on(words[bridges_word], slot) or words[first_line_word] <= words[slot]
  } by {
    merged.bits_count_borrowed(level, number, words[bridges_word], slot)
    key_gives_next_offset(level, first + slot, shortest)
  }
}

// Searching a packed block finds the right entry, and that entry's bridge and line.
proof fn packed_search(
  block: PackedBlock,
  level: Level<u32>,
  number: Int,
  shortest: Int,
  key: u32,
) {
  spec stop = level.slot_for(key, number, 0)
  spec first = number * block_size

  require can_store(level, Packing { shortest }), level.stops_in(key, number)
  require is_packed(block.words, level, number, shortest)

  claim block.slot(key) == stop
  claim block.next_block(block.slot(key)) == level.borrowed_before(first + stop)
  claim block.offset(key) == offset_at(level, first + stop, shortest)

  packed_bridge(block, level, number, shortest, u32(stop))

  offsets = range_list(0, block_size).map(slot => offset_at(level, first + slot, shortest))
  prove every slot in 0..key_count {
    offsets[slot + 1]
      == if leads_on(block.words[bridges_word], slot) {
        block.words[slot] - offsets[slot]
      } else {
        offsets[slot]
      }
  } by {
    key_gives_next_offset(level, first + slot, shortest)
  }

  passes_follow_offsets(block, key, stop, offsets)
}

proof fn packed_bridge(
  block: PackedBlock,
  level: Level<u32>,
  number: Int,
  shortest: Int,
  slot: u32,
) {
  require is_packed(block.words, level, number, shortest), number >= 0, slot <= key_count
  claim block.next_block(slot) == level.borrowed_before(number * block_size + slot)

  merged.bits_count_borrowed(level, number, block.words[bridges_word], slot)
  bits.count_ones_adds_bits(block.words[bridges_word], slot)
}

proof fn passes_follow_offsets(block: PackedBlock, key: u32, stop: Int, offsets: [Int]) {
  require 0 <= stop <= key_count,
    offsets.size == block_size,
    offsets[0] == block.words[first_line_word]
  require every slot in 0..key_count { (block.words[slot] < key) == (slot < stop) }
  require every slot in 0..key_count {
    offsets[slot + 1]
      == if leads_on(block.words[bridges_word], slot) {
        block.words[slot] - offsets[slot]
      } else {
        offsets[slot]
      }
  }

  claim block.offset(key) == offsets[stop]
}

spec fn are_the_empty_ones(depths: [Size], catalogues: [List<Int>]) -> Bool {
  (every depth in depths { depth < catalogues.size and catalogues[depth].is_empty() })
    and every depth in 0..catalogues.size {
      if catalogues[depth].is_empty() {
        any each in depths { each == depth }
      }
    }
}

// One stretch's part of a Walk.
data Lane { number: Number, place: u32, offset: u32, position: i32 }

spec fn Walk.lane(self, stretch: Int) -> Lane {
  require 0 <= stretch < max_stretches

  Lane {
    number: @numbers[stretch],
    place: @places[stretch],
    offset: @offsets[stretch],
    position: @positions[stretch],
  }
}

// Whether this is what a lane holds once it has searched its block.
spec fn Lane.follows(self, before: Lane, blocks: [PackedBlock], key: u32, next_start: Int) -> Bool {
  opaque

  block = blocks.get(before.place) else return false
  @number == block.next_block(block.slot(key))
    and @place == next_start + @number
    and @offset == block.offset(key)
    and @position == Int(before.number) * block_size + block.slot(key) - @number
}

// Whether a lane is at the block that it has to search in this step.
spec fn Compact.is_on_course(self, key: u32, stretch: Int, step: Int, lane: Lane) -> Bool {
  opaque

  require 0 <= stretch < max_stretches, step >= 0

  length = @cascade.stretch_length()
  if stretch >= @cascade.stretch_count { return lane.place == 0 }
  step >= length
    or (@cascade.leads_to(key, stretch * length + step, lane.number)
      and lane.place == @cascade.level_starts[step][stretch] + lane.number)
}

// Whether a lane holds the answer for the level at this depth.
spec fn Compact.has_found(self, peak: Int, depth: Int, lane: Lane) -> Bool {
  opaque

  wavelengths = catalogue_at(@catalogues(), depth)
  position = Int(lane.position)
  position >= 0
    and (wavelengths.is_empty()
      or (wavelengths.get(position) == @shortest + Int(lane.offset)
        and is_nearest(wavelengths, peak, position)))
}

// The empty catalogues are left out, since their answers are put right afterward.
spec fn Compact.has_answers(self, peak: Int, answers: [Line?], step: Int, ahead: Int) -> Bool {
  answers.size == @cascade.level_count() and every depth in 0..@catalogue_count {
    if not @catalogues()[depth].is_empty()
        and is_done(depth, @cascade.stretch_length(), step, ahead) {
      is_answer(@catalogues()[depth], peak, answers[depth])
    }
  }
}

proof fn lane_sets_out(compact: Compact, key: u32, stretch: Int, lane: Lane) {
  spec cascade = compact.cascade

  require 0 <= stretch < max_stretches, lane.number == rank_in(cascade.top.samples, stretch, key)
  require lane.place == cascade.level_starts[0][stretch] + lane.number

  claim compact.is_on_course(key, stretch, 0, lane)

  top_leads_to_stretches(cascade, key)
}

proof fn lane_has_a_block(compact: Compact, key: u32, stretch: Int, step: Int, lane: Lane) {
  spec cascade = compact.cascade

  require 0 <= stretch < max_stretches, 0 <= step < cascade.stretch_length()
  require cascade.stretch_count > 0, compact.is_on_course(key, stretch, step, lane)

  claim lane.place < cascade.blocks.size
}

// One step of a walk finds its level's answer, and the next level's block.
proof fn lane_moves_on(
  compact: Compact,
  peak: Int,
  key: u32,
  stretch: Int,
  step: Int,
  before: Lane,
  lane: Lane,
) {
  spec cascade = compact.cascade
  spec depth = stretch * cascade.stretch_length() + step
  spec next_step = min(step + 1, cascade.stretch_length() - 1)

  require 0 <= stretch < max_stretches,
    0 <= step < cascade.stretch_length(),
    cascade.stretch_count > 0
  require key == 2 * (min(max(peak, compact.shortest), compact.longest) - compact.shortest)
  require compact.is_on_course(key, stretch, step, before)
  require lane.follows(before, cascade.blocks, key, cascade.level_starts[next_step][stretch])

  claim compact.is_on_course(key, stretch, step + 1, lane)
  claim stretch >= cascade.stretch_count or compact.has_found(peak, depth, lane)

  block = cascade.blocks[before.place]
  if stretch >= cascade.stretch_count {
    // An idle lane's next level starts at block 0 too.
    idle_lane_stays(cascade, stretch, next_step)

    // Block 0's bridges all lead to block 0 again.
    packed_bridge(
      block,
      cascade.level(cascade.level_count() - 1),
      0,
      compact.shortest,
      block.slot(key),
    )
    return
  }

  level = cascade.level(depth)
  entry = Int(before.number) * block_size + level.slot_for(key, before.number, 0)
  step_finds_block(cascade, key, stretch, step, before.number)
  packed_search(block, level, before.number, compact.shortest, key)
  merged.bridges_are_ranks(level, key, entry)
  if not level.wavelengths.is_empty() {
    rank_is_nearest(level, compact.shortest, compact.longest, peak, key, lane.position)
  }
}

// A peak that's beyond all the lines gets the same answers when it's moved to the last of them.
proof fn rank_is_nearest(
  level: Level<u32>,
  shortest: Int,
  longest: Int,
  peak: Int,
  key: u32,
  position: Int,
) {
  require can_store(level, Packing { shortest }), keys.is_rank(level.own, key, position)
  require level.wavelengths.last() is some(last) and last <= longest
  require key == 2 * (min(max(peak, shortest), longest) - shortest)
  claim is_nearest(level.wavelengths, peak, position)

  // Every reach is between the two ends, so moving the peak doesn't take it past one.
  keys.first_to_reach_is_nearest(level.wavelengths, peak, position)
}

// Whether these are the wavelengths that a level's first `count` entries lead to.
spec fn are_read(found: [Int], level: Level<u32>, count: Int) -> Bool {
  opaque

  lines = level.wavelengths
  if lines.is_empty() { return true }
  if count <= 0 { return found.is_empty() }
  position = min(level.own_before(count - 1), level.own.size)
  0 <= position < lines.size
    and found.last() == lines[position]
    and is_ascending(found)
    and (every line in found { lines.has(line) })
    and every i in 0..position + 1 { found.has(lines[i]) }
}
