// Why one pass over the lines counts the wavelengths that are near them.

part of optics

// Whether the first `count` lines are near nothing in the range from `start` on.
spec fn Optics.are_spent(self, lines: [Int], count: Int, start: Int) -> Bool {
  every i in 0..min(count, lines.size) {
    max(lines[i] - @tolerance, start) > min(lines[i] + @tolerance, @longest)
  }
}

proof fn stretch_adds(optics: Optics, lines: [Int], start: Int, end: Int, is_near: Bool) {
  require optics.shortest <= start <= end
  require every wavelength in start..end { optics.is_near(lines, wavelength) == is_near }
  decreases end - start
  claim optics.count_near(lines, end)
    == optics.count_near(lines, start) + if is_near { end - start } else { 0 }

  if start < end { stretch_adds(optics, lines, start, end - 1, is_near) }
}

proof fn line_adds_its_stretch(optics: Optics, lines: [Int], at: Int, counted_to: Int) {
  require 0 <= at < lines.size,
    optics.shortest <= counted_to,
    optics.are_spent(lines, at, counted_to)

  spec start = max(lines[at] - optics.tolerance, counted_to)
  spec end = min(lines[at] + optics.tolerance, optics.longest) + 1

  claim if is_ascending(lines) and start < end {
    optics.count_near(lines, end) == optics.count_near(lines, counted_to) + end - start
  }

  if is_ascending(lines) and start < end {
    stretch_adds(optics, lines, counted_to, start, false)
    stretch_adds(optics, lines, start, end, true)
  }
}

pub proof fn repeats_are_ignored(optics: Optics, found: [Int], wavelengths: [Int]) {
  require keys.has_same_lines(found, wavelengths)
  claim optics.share_near(found) == optics.share_near(wavelengths)

  count_same(
    range_list(optics.shortest, optics.longest + 1),
    each => optics.is_near(found, each),
    each => optics.is_near(wavelengths, each),
  )
}
