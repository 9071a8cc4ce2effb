// Compares the work of one flame with another's. Work is a count of calls and loop passes, so a
// slow or busy machine doesn't matter.

import emission { Index, Instrument }
import runtime

const highest = Int.max_value()

fn steps_so_far() -> Int {
  runtime.read(:test_steps) else panic("a test counts its steps")
}

fn work_of(instrument: Instrument, peaks: [Int], least_score: Int) -> Int {
  start = steps_so_far()
  _ = instrument.analyze(peaks, least_score)
  steps_so_far() - start
}

// This leaves out sorting the peaks and looking them up, which would swamp the rest in a flame
// that's small enough for a test.
fn work_of_naming(instrument: Instrument, peaks: [Int], least_score: Int) -> Int {
  work_of(instrument, peaks, least_score) - work_of(instrument, peaks, highest)
}

test "catalogues that go from fewest lines to most take about as much work as the reverse" {
  catalogues = List.filled_by(50, k => List.filled_by(k + 1, j => 1000 * j + k))
  peaks = catalogues.flat_map(lines => lines)
  works = [catalogues, catalogues.reversed()].map(order => {
    work_of_naming(Instrument(Index(order), 0, highest, 10), peaks, 5_000_000)
  })

  expect works[0] <= 2 * works[1]
}
