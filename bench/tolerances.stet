// Times a thousand flames of 60 peaks against the day's catalogues, at several tolerances. It exits
// with 1 if they take over 10 seconds at any of those.

import emission { Index, Instrument }
import random
import ./made_up { Flame, longest, made_up_catalogues, made_up_flames, picometre, shortest }

data TooSlow { elapsed: Duration }

fn time_flames(index: Index, flames: [Flame], tolerance: Int, least_score: Int) {
  start = Clock.monotonic()
  instrument = Instrument.new(index, shortest, longest, tolerance)
  ready = Clock.monotonic()
  analyses = flames.map(flame => instrument.analyze(flame.peaks, least_score))
  elapsed = Clock.monotonic() - ready

  named = analyses.sum(analysis => analysis.substances.size)
  Console.print("{tolerance / picometre} pm, least score {least_score}: {named} named")
  Console.print("  set up in {(ready - start).ms()} ms, and analyzed in {elapsed.ms()} ms")
  if elapsed > 10s { fail TooSlow { elapsed } }
}

fn main() {
  var rng = random.new(1)
  catalogues = made_up_catalogues(edit rng)
  flames = made_up_flames(catalogues, edit rng)
  index = Index.new(catalogues)
  time_flames(index, flames, 5 * picometre, 5_000_000)

  // The lowest least score makes the most rounds, and a wide tolerance the most requests.
  for tolerance in [0, 5, 500, 5000, 700_000] {
    time_flames(index, flames, tolerance * picometre, 1)
  }
}
