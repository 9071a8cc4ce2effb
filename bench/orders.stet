// Times long flames against 500 catalogues, where catalogue k has k + 1 lines, in that order and in
// reverse. It exits with 1 if either order takes over twice as long as the other, or if an answer
// is wrong.

import emission { Analysis, Index, Instrument, Line, Match, Refusal, Substance }
import random
import ./made_up { longest, picometre, shortest }
import ./timing { best_time }

const catalogue_count = 500
const least_score = 5_000_000
const no_limit = Int.max_value()

data Run { instrument: Instrument, peaks: [Int] }

data TooUneven { flame: Text }
data WrongAnswer { flame: Text }

fn Run.analyze(self) -> Analysis { @instrument.analyze(@peaks, least_score) }

fn Run.time(self, tries: Int) -> Duration {
  best_time(tries, () => { _ = @analyze() })
}

// These flames take seconds, so they're only tried again if a busy machine may have spoiled a try.
fn compare(flame: Str, rising: Run, falling: Run) {
  for tries in [1, 3] {
    (rising_time, falling_time) = (rising.time(tries), falling.time(tries))
    Console.print("{flame}: {rising_time.ms()} ms, and {falling_time.ms()} ms with the most first")
    if max(rising_time, falling_time) <= min(rising_time, falling_time) * 2 { return }
  }

  fail TooUneven { flame }
}

fn compare_orders(
  flame: Str,
  catalogues: [List<Int>],
  peaks: [Int],
  set_up: fn(Index) -> Instrument fails Refusal,
) {
  compare(
    flame,
    Run { instrument: set_up(Index(catalogues)), peaks },
    Run { instrument: set_up(Index(catalogues.reversed())), peaks },
  )
}

fn random_catalogues(longest_line: Int, edit rng: random.Rng) -> List<List<Int>> {
  List.filled_by(
    catalogue_count,
    k => List.filled_by(k + 1, _ => rng.between(shortest, longest_line)).sorted(),
  )
}

fn compare_random_lines() {
  var rng = random.new(1)
  spread = random_catalogues(longest, edit rng)
  peaks = rng.sample(spread.flat_map(lines => lines), 100_000)
  for tolerance in [500 * picometre, 5000 * picometre] {
    compare_orders("spread lines at {tolerance / picometre} pm", spread, peaks, index => {
      Instrument(index, 0, no_limit, tolerance)
    })
  }

  crowded = random_catalogues(shortest + 4000 * picometre, edit rng)
  once = rng.sample(crowded.flat_map(lines => lines), 50_000)
  compare_orders("crowded lines, each twice", crowded, once + once, index => {
    Instrument(index, shortest, longest, 50 * picometre, resolution: 1)
  })
}

// Catalogue k has k + 1 lines, so those before it have 1 + 2 + ... + k.
fn lines_before(k: Int) -> Int { k * (k + 1) / 2 }

// Catalogues are named from the most lines down to five, and each line matches its own peak. The
// peaks are every catalogue's lines in turn, and any echoes come after them all.
fn staggered_answer(is_reversed: Bool, echo_count: Size) -> Analysis {
  last_named = 4
  var substances = List<Substance>()
  for k in reverse last_named..catalogue_count {
    substances.push(Substance {
      catalogue: if is_reversed { catalogue_count - 1 - k } else { k },
      chance: 0,
      score: (k + 1) * 1_000_000,
      matches: List.filled_by(k + 1, j => {
        Match { peak: lines_before(k) + j, line: Line { wavelength: 1000 * j + k, position: j } }
      }),
    })
  }

  Analysis {
    substances,
    unexplained: List.filled_by(lines_before(last_named), peak => peak),
    set_aside: List.filled_by(echo_count, echo => lines_before(catalogue_count) + echo),
  }
}

fn compare_staggered_lines() {
  catalogues = List.filled_by(catalogue_count, k => List.filled_by(k + 1, j => 1000 * j + k))
  peaks = catalogues.flat_map(lines => lines)
  falling = Run { instrument: Instrument(Index(catalogues.reversed()), 0, no_limit, 50), peaks }
  if falling.analyze() != staggered_answer(true, 0) { fail WrongAnswer { flame: "most first" } }

  for (flame, resolution, given) in [
    ("staggered lines", 0, peaks),
    ("staggered lines, each twice", 1, peaks + peaks),
  ] {
    instrument = Instrument(Index(catalogues), 0, no_limit, 50, resolution)
    rising = Run { instrument, peaks: given }
    if rising.analyze() != staggered_answer(false, given.size - peaks.size) {
      fail WrongAnswer { flame }
    }

    compare(flame, rising, falling)
  }
}

fn main() {
  compare_staggered_lines()
  compare_random_lines()
}
