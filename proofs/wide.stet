// Why each step of a query in the wide layout is right.

part of wide

spec fn Wide.is_position(self, peak: Int, depth: Int, position: Int) -> Bool {
  opaque

  wavelengths = catalogue_at(@catalogues, depth)
  wavelengths.is_empty()
    or (0 <= position < wavelengths.size and is_nearest(wavelengths, peak, position))
}

spec fn Wide.has_answers(self, peak: Int, answers: [Line?], step: Int, ahead: Int) -> Bool {
  answers.size == @catalogues.size and every depth in 0..answers.size {
    if @catalogues[depth].is_empty() or is_done(depth, @cascade.stretch_length(), step, ahead) {
      is_answer(@catalogues[depth], peak, answers[depth])
    }
  }
}

// One step of a walk finds its level's answer, and the next level's block.
proof fn bridges_lead_on(wide: Wide, peak: Int, stretch: Int, step: Int, number: Int) {
  spec depth = stretch * wide.cascade.stretch_length() + step
  spec place = wide.cascade.level_starts[step][stretch] + number
  spec bridges = wide.cascade.blocks[place].bridges(number, peak)

  require 0 <= stretch < wide.cascade.stretch_count, 0 <= step < wide.cascade.stretch_length()
  require wide.cascade.leads_to(peak, depth, number)

  claim 0 <= number <= place < wide.cascade.blocks.size
  claim wide.cascade.leads_to(peak, depth + 1, bridges.next_block)
  claim wide.is_position(peak, depth, bridges.position)

  level = wide.cascade.level(depth)
  step_finds_block(wide.cascade, peak, stretch, step, number)
  block_gives_ranks(level, number, wide.cascade.blocks[place], peak)
  if not level.wavelengths.is_empty() {
    keys.first_to_reach_is_nearest(level.wavelengths, peak, bridges.position)
  }
}
