// Times long flames against 500 catalogues, where catalogue k has k + 1 lines, in that order and in
// reverse. It exits with 1 if either order takes over twice as long as the other, or if an answer
// is wrong.

import emission { Analysis, Index, Instrument, Line, Match, Substance }
import random
import ./made_up { longest, picometre, shortest }

const least_score = 5_000_000
const no_limit = Int.max_value()

data Run { instrument: Instrument, peaks: [Int] }

data TooUneven { flame: Text }
data WrongAnswer { flame: Text }

fn Run.analyze(self) -> Analysis { @instrument.analyze(@peaks, least_score) }

fn Run.time(self) -> Duration {
  start = Clock.monotonic()
  _ = @analyze()
  Clock.monotonic() - start
}

// Takes the best times of up to three tries, since a busy machine can spoil one.
fn compare(flame: Str, rising: Run, falling: Run) {
  var rising_time = 1h, falling_time = 1h
  for _ in 0..3 {
    rising_time = min(rising_time, rising.time())
    falling_time = min(falling_time, falling.time())
    Console.print("{flame}: {rising_time.ms()} ms, and {falling_time.ms()} ms with the most first")
    if max(rising_time, falling_time) <= min(rising_time, falling_time) * 2 { return }
  }

  fail TooUneven { flame }
}

fn random_catalogues(longest_line: Int, edit rng: random.Rng) -> List<List<Int>> {
  List.filled_by(500, k => List.filled_by(k + 1, _ => rng.between(shortest, longest_line)).sorted())
}

fn compare_random_lines() {
  var rng = random.new(1)
  spread = random_catalogues(longest, edit rng)
  peaks = rng.sample(spread.flat_map(lines => lines), 100_000)
  for tolerance in [500 * picometre, 5000 * picometre] {
    compare(
      "spread lines at {tolerance / picometre} pm",
      Run { instrument: Instrument(Index(spread), 0, no_limit, tolerance), peaks },
      Run { instrument: Instrument(Index(spread.reversed()), 0, no_limit, tolerance), peaks },
    )
  }

  crowded = random_catalogues(shortest + 4000 * picometre, edit rng)
  once = rng.sample(crowded.flat_map(lines => lines), 50_000)
  twice = once + once
  compare(
    "crowded lines, each twice",
    Run {
      instrument: Instrument(Index(crowded), shortest, longest, 50 * picometre, 1),
      peaks: twice,
    },
    Run {
      instrument: Instrument(Index(crowded.reversed()), shortest, longest, 50 * picometre, 1),
      peaks: twice,
    },
  )
}

// Catalogues are named from the most lines down to five, and each line matches its own peak.
fn staggered_answer(is_reversed: Bool, echo_count: Size) -> Analysis {
  var substances = List<Substance>()
  for k in reverse 4..500 {
    substances.push(Substance {
      catalogue: if is_reversed { 499 - k } else { k },
      chance: 0,
      score: (k + 1) * 1_000_000,
      matches: List.filled_by(k + 1, j => {
        Match { peak: k * (k + 1) / 2 + j, line: Line { wavelength: 1000 * j + k, position: j } }
      }),
    })
  }

  Analysis {
    substances,
    unexplained: List.filled_by(10, peak => peak),
    set_aside: List.filled_by(echo_count, echo => 125_250 + echo),
  }
}

fn compare_staggered_lines() {
  catalogues = List.filled_by(500, k => List.filled_by(k + 1, j => 1000 * j + k))
  peaks = catalogues.flat_map(lines => lines)
  falling = Run { instrument: Instrument(Index(catalogues.reversed()), 0, no_limit, 50), peaks }
  if falling.analyze() != staggered_answer(true, 0) { fail WrongAnswer { flame: "most first" } }

  for (flame, resolution, given) in [
    ("staggered lines", 0, peaks),
    ("staggered lines, each twice", 1, peaks + peaks),
  ] {
    instrument = Instrument(Index(catalogues), 0, no_limit, 50, resolution)
    rising = Run { instrument, peaks: given }
    if rising.analyze() != staggered_answer(false, given.size - peaks.size) {
      fail WrongAnswer { flame }
    }

    compare(flame, rising, falling)
  }
}

fn main() {
  compare_staggered_lines()
  compare_random_lines()
}
