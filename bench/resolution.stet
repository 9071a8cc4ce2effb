// Times long flames with a resolution. It exits with 1 if one takes over three times as long as its
// kept peaks would alone, plus sorting.

import emission { Index, Instrument }
import random
import ./made_up { longest, made_up_catalogues, picometre, shortest }
import ./timing { best_time }

data TooSlow { elapsed: Duration }

fn time_long_flame(index: Index, peaks: [Int], resolution: Int) -> Duration {
  instrument = Instrument.new(index, shortest, longest, 5 * picometre, resolution)
  best_time(3, () => { _ = instrument.analyze(peaks, 5_000_000) })
}

fn check_resolution(index: Index, peaks: [Int], resolution: Int) {
  // With no catalogues, a flame is only sorted and sifted, and every kept peak is unexplained.
  empty = Index.new([])
  kept = Instrument.new(empty, shortest, longest, 0, resolution)
    .analyze(peaks, 1).unexplained
    .map(number => peaks[number])

  elapsed = time_long_flame(index, peaks, resolution)
  (alone, sorting) = (time_long_flame(index, kept, 0), time_long_flame(empty, peaks, resolution))
  Console.print("{peaks.size} peaks, resolution {resolution} fm: {elapsed.ms()} ms")
  Console.print("  the {kept.size} kept take {alone.ms()} ms alone, and sorting {sorting.ms()} ms")
  if elapsed > (alone + sorting) * 3 { fail TooSlow { elapsed } }
}

fn main() {
  var rng = random.new(1)
  index = Index.new(made_up_catalogues(edit rng))
  peaks = List.filled_by(100_000, _ => rng.between(shortest, longest))
  for resolution in [1, 5 * picometre, Int.max_value()] {
    check_resolution(index, peaks, resolution)
  }

  // This flame names every catalogue, so it has 500 rounds, and nearly all of its peaks are echoes.
  sparse =
    List.filled_by(500, k => List.filled_by(6, j => shortest + (6 * k + j) * 100 * picometre))
  lines = sparse.flat_map(list => list)
  check_resolution(Index.new(sparse), List.filled_by(1_000_000, i => lines[i % lines.size]), 1)
}
