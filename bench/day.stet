// An analyst's day of flames: builds an index of a million made-up lines in 500 uneven catalogues,
// asks it for 50,000 peaks one at a time, and reads every answer. It does all that 20 times.

import emission { Index }
import random
import ./made_up { made_up_catalogues, made_up_peaks }

const round_count = 20

fn main() {
  var rng = random.new(1)
  catalogues = made_up_catalogues(edit rng)
  peaks = made_up_peaks(catalogues, edit rng)

  var wavelength_sum = 0, position_sum = 0, building = 0s, asking = 0s
  for _ in 0..round_count {
    start = Clock.monotonic()
    index = Index.new(catalogues)
    built = Clock.monotonic()
    for peak in peaks {
      for answer in index.nearest(peak) {
        if answer is some(line) {
          wavelength_sum += line.wavelength
          position_sum += line.position
        }
      }
    }

    building += built - start
    asking += Clock.monotonic() - built
  }

  // The times go to the log, so that any two builds print the same.
  Console.print("wavelengths sum to {wavelength_sum}, and positions to {position_sum}")
  Log.line("building took {building.ms()} ms, and asking {asking.ms()} ms")
}
