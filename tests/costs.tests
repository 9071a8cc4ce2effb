// What the tests of costs share: large catalogues, and two ways to measure work.
//
// Both ways count calls and loop passes, so a slow or busy machine doesn't matter. A fixed bound is
// a limit on CPU time, which a test works out from that count, and which stops work that would run
// for hours. A limit doesn't say how much was used, so to compare two runs, `steps_of` reads the
// count itself.

import runtime
import tasks
import ./layouts { Layout }

// Large catalogues, each shaped to show a different cost that could grow too fast.
pub type Shape =
  | even      // The spec's million lines in 500 catalogues.
  | few       // Every catalogue has bridges from the top list.
  | many      // There are far more catalogues than lines in each.
  | lopsided  // Many empty catalogues borrow from one long one.
  | repeated  // One catalogue is two long runs of repeats.

pub fn Shape.catalogues(self, layout: Layout) -> List<List<Int>> {
  unit = layout.unit
  match self {
    :even => interleaved(500, 2000, unit)
    :few => interleaved(64, 4000, unit)
    :many => interleaved(20_000, 2, unit)
    :lopsided => List.filled(2000, List<Int>()) + interleaved(1, 200_000, unit)
    :repeated => [List.filled(100_000, 0) + List.filled(100_000, unit)]
  }
}

fn interleaved(catalogue_count: Int, lines_each: Int, unit: Int) -> List<List<Int>> {
  List.filled_by(catalogue_count, number => {
    List.filled_by(lines_each, i => unit * (i * catalogue_count + number))
  })
}

pub fn line_count(catalogues: [List<Int>]) -> Int { catalogues.sum(list => list.size) }

// A limit on work that's in proportion to the lines and the catalogues.
pub fn one_pass_limit(catalogues: [List<Int>]) -> tasks.Limits {
  tasks.Limits { cpu: :total(1us * (line_count(catalogues) / 10 + catalogues.size)) }
}

// The work that one peak may take, in nanoseconds. It has nothing for the number of lines.
pub data PeakAllowance { fixed: Int, per_catalogue: Int }

pub fn PeakAllowance.limit(self, peak_count: Size, catalogue_count: Size) -> tasks.Limits {
  nanoseconds = peak_count * (@fixed + @per_catalogue * catalogue_count)
  tasks.Limits { cpu: :total(1us * (nanoseconds / 1000)) }
}

pub fn steps_of<E>(work: fn() fails E) -> Int fails E {
  start = steps_so_far()
  work()
  steps_so_far() - start
}

fn steps_so_far() -> Int {
  runtime.read(:test_steps) else panic("a test counts its steps")
}
