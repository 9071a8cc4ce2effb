// Times a thousand flames of 60 peaks against a million made-up lines in 500 catalogues. It exits
// with 1 if that takes over 10 seconds, or if the tally of what's named is wrong, or if a long
// flame with a resolution takes much longer than its kept peaks would alone, plus sorting.

import emission { Analysis, Index, Instrument }
import random
import ./made_up { longest, made_up_catalogues, shortest }

const picometre = 1000

data Flame { substances: List<Int>, peaks: List<Int> }
data TooSlow { elapsed: Duration }

// How many of the substances that were named had been put in, and how many hadn't.
data Tally { present: Int = 0, absent: Int = 0 }

// Five substances give 12 peaks each, which are off by up to 2 pm.
fn made_up_flame(catalogues: [List<Int>], edit rng: random.Rng) -> Flame {
  var substances = List<Int>(), peaks = List<Int>()
  while substances.size < 5 {
    catalogue = rng.below(catalogues.size)
    lines = catalogues[catalogue]
    if lines.is_empty() or substances.has(catalogue) { continue }
    substances.push(catalogue)
    for _ in 0..12 {
      peaks.push(lines[rng.below(lines.size)] + rng.between(-2 * picometre, 2 * picometre))
    }
  }

  rng.shuffle(edit peaks)
  Flame { substances, peaks }
}

fn analyze_all(index: Index, batch: [Flame], tolerance: Int, least_score: Int) -> List<Analysis> {
  start = Clock.monotonic()
  instrument = Instrument.new(index, shortest, longest, tolerance)
  ready = Clock.monotonic()
  analyses = batch.map(flame => instrument.analyze(flame.peaks, least_score))
  elapsed = Clock.monotonic() - ready

  named = analyses.sum(analysis => analysis.substances.size)
  Console.print("{tolerance / picometre} pm, least score {least_score}: {named} named")
  Console.print("  set up in {(ready - start).ms()} ms, and analyzed in {elapsed.ms()} ms")
  if elapsed > 10s { fail TooSlow { elapsed } }
  analyses
}

// Returns the best of three times, or of more if they're short, since a busy machine can spoil
// some.
fn time_long_flame(index: Index, peaks: [Int], resolution: Int) -> Duration {
  instrument = Instrument.new(index, shortest, longest, 5 * picometre, resolution)
  var best = 1h, tries = 0
  while tries < 3 or (tries < 20 and best < 20ms) {
    tries += 1
    start = Clock.monotonic()
    _ = instrument.analyze(peaks, 5_000_000)
    best = min(best, Clock.monotonic() - start)
  }

  best
}

fn check_resolution(index: Index, peaks: [Int], resolution: Int) {
  // With no catalogues, a flame is only sorted and sifted, and every kept peak is unexplained.
  empty = Index.new([])
  kept = Instrument.new(empty, shortest, longest, 0, resolution)
    .analyze(peaks, 1).unexplained
    .map(number => peaks[number])

  elapsed = time_long_flame(index, peaks, resolution)
  (alone, sorting) = (time_long_flame(index, kept, 0), time_long_flame(empty, peaks, resolution))
  Console.print("{peaks.size} peaks, resolution {resolution} fm: {elapsed.ms()} ms")
  Console.print("  the {kept.size} kept take {alone.ms()} ms alone, and sorting {sorting.ms()} ms")
  if elapsed > (alone + sorting) * 3 { fail TooSlow { elapsed } }
}

fn main() {
  var rng = random.new(1)
  catalogues = made_up_catalogues(edit rng)
  batch = List.filled_by(1000, _ => made_up_flame(catalogues, edit rng))
  index = Index.new(catalogues)

  var tally = Tally {}
  for number, analysis in analyze_all(index, batch, 5 * picometre, 5_000_000) {
    for named in analysis.substances {
      if batch[number].substances.has(named.catalogue) {
        tally.present += 1
      } else {
        tally.absent += 1
      }
    }
  }

  // The absent ones are all dense catalogues. Lines and peaks both crowd toward the short end here,
  // so those are luckier than their chances say, and they take peaks from the others.
  Console.print("  {tally.present} of them had been put in, and {tally.absent} hadn't")
  if tally != (Tally { present: 3475, absent: 557 }) { fail tally }

  // The lowest least score makes the most rounds, and a wide tolerance the most requests.
  for tolerance in [0, 5, 500, 5000, 700_000] {
    _ = analyze_all(index, batch, tolerance * picometre, 1)
  }

  peaks = List.filled_by(100_000, _ => rng.between(shortest, longest))
  for resolution in [1, 5 * picometre, Int.max_value()] {
    check_resolution(index, peaks, resolution)
  }

  // This flame names every catalogue, so it has 500 rounds, and nearly all of its peaks are echoes.
  sparse =
    List.filled_by(500, k => List.filled_by(6, j => shortest + (6 * k + j) * 100 * picometre))
  lines = sparse.flat_map(list => list)
  check_resolution(Index.new(sparse), List.filled_by(1_000_000, i => lines[i % lines.size]), 1)
}
