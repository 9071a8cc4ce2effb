// Measures what flames of evenly random peaks name in the day's catalogues, for README.md's advice
// on choosing the least score.

import emission { Index, Instrument }
import random
import ./made_up { longest, made_up_catalogues, picometre, shortest }

const tolerance = 5 * picometre
const flame_count = 1000

// With any higher least score, this flame names nothing.
fn first_score(instrument: Instrument, peaks: [Int]) -> Int {
  instrument.analyze(peaks, least_score: 1).substances.first()?.score else 0
}

fn measure(catalogues: [List<Int>], edit rng: random.Rng) {
  instrument = Instrument.new(Index.new(catalogues), shortest, longest, tolerance)
  Console.print(
    "{catalogues.size} catalogues, with chances up to {instrument.chances.max() else 0}"
  )

  for peak_count in [60, 200, 1000] {
    scores = List.filled_by(flame_count, _ => {
      first_score(instrument, List.filled_by(peak_count, _ => rng.between(shortest, longest)))
    })

    Console.print("  {peak_count} peaks: the highest score is {scores.max() else 0}")
    for least_score in [5_000_000, 10_000_000, 20_000_000] {
      count = scores.count(score => score >= least_score)
      Console.print("    {count} of {flame_count} name something at {least_score}")
    }
  }
}

fn main() {
  var rng = random.new(1)
  catalogues = made_up_catalogues(edit rng)
  measure(catalogues, edit rng)
  measure(catalogues.filter(lines => lines.size < 1000), edit rng)
}
