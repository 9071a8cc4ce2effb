// Finds the emission line nearest a measured peak in each of many catalogues, with a single binary
// search, by fractional cascading.
//
// Wavelengths are whole numbers, in any unit that you like, so that ties are exact.

pub module

part instrument, terms, proofs/instrument

import ./compact { Compact, are_ordinary }
import ./flame {
  Fate, Winner, are_sifted, ascending_order, count_matched, count_open, invert, name_substances,
  report,
}
import ./level
import ./line { are_answers, distance, is_answer, line_count }
import ./optics { Optics, repeats_are_ignored }
import ./proofs/keys { is_ascending }
import ./top
import ./wide { Wide, too_many_lines }

// An emission line: its `wavelength`, and its `position` in its catalogue, counting from 0. If the
// wavelength is repeated there, that's the position of the first.
pub type Line = line.Line

// The line at this position is shorter than the one before it. Both numbers count from 0.
pub data Unsorted { catalogue: Size, position: Size }

Unsorted is Shown {
  fn text(self) -> Text {
    "catalogue {@catalogue} isn't sorted: line {@position} is shorter than the one before it"
  }
}

// A fixed index over some catalogues. It keeps its own copy of their lines, which its copies and
// its instruments share.
pub type Index { layout: Frozen<Layout> }

// Both layouts give the same answers. The compact one is faster and smaller, where it fits.
type Layout = compact(Compact) | wide(Wide)

// The catalogues that an index was built from.
pub spec fn Index.catalogues(self) -> [List<Int>] {
  match @layout {
    :compact(compact) => compact.catalogues()
    :wide(wide) => wide.catalogues
  }
}

// How many numbers an index's lists hold, each of four or eight bytes.
spec fn Index.numbers_kept(self) -> Int {
  match @layout {
    :compact(compact) => compact.numbers_kept()
    :wide(wide) => wide.numbers_kept()
  }
}

// Builds an index in time proportional to the number of lines and catalogues. Each catalogue lists
// its wavelengths from shortest to longest, and may be empty or have repeats.
pub fn Index.new(catalogues: [List<Int>]) -> Index fails Unsorted {
  claim succeeds == every wavelengths in catalogues { wavelengths.is_sorted() }
  claim if fails unsorted { is_first_disorder(catalogues, unsorted) }
  claim if succeeds { result.catalogues() == catalogues }
  claim if succeeds and are_ordinary(catalogues) { result.layout is :compact(_) }

  // It keeps at most 3.2 numbers for each line, 12 for each catalogue, and 900 more.
  claim if succeeds {
    10 * result.numbers_kept() <= 32 * line_count(catalogues) + 120 * catalogues.size + 9000
  }

  // It only panics on more lines than any machine can hold.
  claim never panics except [too_many_lines]
  claim before too_many_lines() { line_count(catalogues) + catalogues.size > 1 << 47 }
  claim terminates

  check_sorted(catalogues)
  if Compact.new(catalogues) is some(compact) {
    return Index { layout: Frozen.of(:compact(compact)) }
  }

  Index { layout: Frozen.of(:wide(Wide(catalogues))) }
}

// Whether that line is shorter than the one before it, and all the earlier lines are in order. If
// this called `is_sorted`, which is ordinary code, an importer would lose all of Index.new's
// claims.
spec fn is_first_disorder(catalogues: [List<Int>], unsorted: Unsorted) -> Bool {
  wavelengths = catalogues.get(unsorted.catalogue) else return false
  0 < unsorted.position < wavelengths.size
    and wavelengths[unsorted.position] < wavelengths[unsorted.position - 1]
    and (every i in 1..unsorted.position { wavelengths[i - 1] <= wavelengths[i] })
    and every earlier in 0..unsorted.catalogue { is_ascending(catalogues[earlier]) }
}

fn check_sorted(catalogues: [List<Int>]) fails Unsorted {
  claim succeeds == every wavelengths in catalogues { wavelengths.is_sorted() }
  claim if fails unsorted { is_first_disorder(catalogues, unsorted) }

  for catalogue, wavelengths in catalogues {
    for position in 1..wavelengths.size {
      if wavelengths[position] < wavelengths[position - 1] { fail Unsorted { catalogue, position } }
    }
  }
}

// Returns the line nearest the peak in each catalogue, in the catalogues' order. A tie goes to the
// shorter wavelength, and an empty catalogue gives none.
pub fn Index.nearest(self, peak: Int) -> List<Line?> {
  claim are_answers(@catalogues(), peak, result)

  // These follow from that, and are spelled out for an importer's proofs.
  claim result.size == @catalogues().size
  claim every catalogue in 0..result.size {
    size = @catalogues()[catalogue].size
    if result[catalogue] is some(line) { 0 <= line.position < size } else { size == 0 }
  }

  // It makes one binary search, and then searches one block for each catalogue, and at most 64
  // more.
  claim top.find_page.calls.size == 1 and top.probe.calls.size <= 49
  claim compact.PackedBlock.slot.calls.size + level.Block.bridges.calls.size
    <= @catalogues().size + 64

  claim never panics
  claim terminates

  match @layout {
    :compact(compact) => compact.nearest(peak)
    :wide(wide) => wide.nearest(peak)
  }
}
