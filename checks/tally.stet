// Checks how many of the substances that a thousand made-up flames name were really put in them. It
// exits with 1 if that tally changes.

import emission { Index, Instrument }
import random
import /bench/made_up { longest, made_up_catalogues, made_up_flames, picometre, shortest }

// How many of the substances that were named had been put in, and how many hadn't.
data Tally { present: Int = 0, absent: Int = 0 }

fn main() {
  var rng = random.new(1)
  catalogues = made_up_catalogues(edit rng)
  instrument = Instrument.new(Index.new(catalogues), shortest, longest, 5 * picometre)

  var tally = Tally {}
  for flame in made_up_flames(catalogues, edit rng) {
    for named in instrument.analyze(flame.peaks, 5_000_000).substances {
      if flame.substances.has(named.catalogue) { tally.present += 1 } else { tally.absent += 1 }
    }
  }

  // The absent ones are all dense catalogues. Lines and peaks both crowd toward the short end here,
  // so those are luckier than their chances say, and they take peaks from the others.
  Console.print("{tally.present} of those named had been put in, and {tally.absent} hadn't")
  if tally != (Tally { present: 3475, absent: 557 }) { fail tally }
}
