// The memory and the work that instruments and their flames take. costs.tests says why work is
// measured in two ways.

import emission { Index, Instrument }
import random
import tasks
import ./costs { PeakAllowance, Shape, line_count, one_pass_limit, steps_of }
import ./layouts { Layout }

const highest = Int.max_value()

// ## Setting up

test "the work of setting up an instrument is in proportion to the lines and the catalogues" {
  layout = each(Layout.all)
  catalogues = each(Shape.all).catalogues(layout)
  index = Index(catalogues)
  expect tasks.isolated(one_pass_limit(catalogues), f: () => {
    Instrument(index, 0, layout.unit << 20, layout.unit).chances.size
  }) == catalogues.size
}

test "instruments share their index's memory" {
  catalogues = Shape.few.catalogues(each(Layout.all))
  limits = tasks.Limits { memory: 40 * line_count(catalogues) }
  expect tasks.isolated(limits, f: () => {
    index = Index(catalogues)
    List.filled_by(10, tolerance => Instrument(index, 0, 999, tolerance)).size
  }) == 10
}

// ## Limits on a flame

// The range is so long that every chance is about 0, so the rounds go on while any peak can match.
test "the work of a flame doesn't grow with the number of lines" {
  layout = each(Layout.all)
  catalogues = each(Shape.all).catalogues(layout)
  instrument = Instrument(Index(catalogues), 0, highest, 0)
  peaks = List.filled_by(20, i => layout.unit * i * i)
  limits = PeakAllowance { fixed: 5000, per_catalogue: 200 }.limit(peaks.size, catalogues.size)
  expect tasks.isolated(limits, f: () => instrument.analyze(peaks, 1).substances.size) > 0
}

// A resolution of 1 keeps every peak here. Comparing each with all those kept would be far too
// slow.
test "a flame of 100,000 peaks has the same limit on its work, whatever the resolution" {
  (resolution, kept) = each((0, 100_000), (1, 100_000), (2, 50_000), (100_000, 1))
  instrument = Instrument(Index([]), 0, 99_999, 0, resolution)
  peaks = List.filled_by(100_000, i => i * 7919 % 100_000)
  limits = tasks.Limits { cpu: :total(2us * peaks.size) }
  expect tasks.isolated(limits, f: () => instrument.analyze(peaks, 1).unexplained.size) == kept
}

// ## One flame compared with another

fn work_of(instrument: Instrument, peaks: [Int], least_score: Int) -> Int {
  steps_of(() => { _ = instrument.analyze(peaks, least_score) })
}

// This leaves out sorting the peaks and looking them up, which would swamp the rest in a flame
// that's small enough for a test.
fn work_of_naming(instrument: Instrument, peaks: [Int], least_score: Int) -> Int {
  work_of(instrument, peaks, least_score) - work_of(instrument, peaks, highest)
}

test "catalogues that go from fewest lines to most take about as much work as the reverse" {
  catalogues = List.filled_by(50, k => List.filled_by(k + 1, j => 1000 * j + k))
  peaks = catalogues.flat_map(lines => lines)
  works = [catalogues, catalogues.reversed()].map(order => {
    work_of_naming(Instrument(Index(order), 0, highest, 10), peaks, 5_000_000)
  })

  expect works[0] <= 2 * works[1]
}

// What makes one catalogue score more than another.
type Family =
  | sizes    // It has more lines.
  | twins    // The same, but each has a copy, which looks as good until one of them is named.
  | chances  // All have as many lines in the flame, and it has fewer others.

const spectrum = 1_000_000

data Sample { catalogues: List<List<Int>>, peaks: List<Int> }

fn random_lines(count: Int, edit rng: random.Rng) -> List<Int> {
  List.filled_by(count, _ => rng.below(spectrum)).sorted()
}

// The catalogues go from the least promising to the most.
fn Family.sample(self, edit rng: random.Rng) -> Sample {
  var catalogues = List<List<Int>>(), peaks = List<Int>()
  for k in 1..=40 {
    shown = random_lines(if self is :chances { 15 } else { k }, edit rng)
    peaks.extend(shown)
    catalogues.append(match self {
      :sizes => [shown]
      :twins => [shown, shown]
      :chances => [(shown + random_lines(40 - k, edit rng)).sorted()]
    })
  }

  Sample { catalogues, peaks }
}

test "the order of any catalogues makes little difference to the work of a flame" (
  family: Family,
  seed: Int,
) {
  var rng = random.new(seed)
  sample = family.sample(edit rng)
  (tolerance, resolution) = (rng.between(0, 8000), rng.below(2))
  longest = if family is :chances or rng.chance(0.5) { 100 * spectrum } else { highest }

  var shuffled = copy sample.catalogues
  rng.shuffle(edit shuffled)
  works = [sample.catalogues, sample.catalogues.reversed(), shuffled]
    .map(catalogues => {
      work_of_naming(
        Instrument(Index(catalogues), 0, longest, tolerance, resolution),
        sample.peaks,
        1,
      )
    })
    .sorted()

  expect works[2] <= works[0] * 3 / 2
}

// With no catalogues, all that's left to do is to sort the peaks and list them.
fn work_of_sorting(peaks: [Int]) -> Int { work_of(Instrument(Index([]), 0, highest, 0), peaks, 1) }

test "a flame of many echoes and many rounds takes the work of its kept peaks, plus sorting" {
  kept = List.filled_by(200, k => k)
  instrument = Instrument(Index(kept.map(peak => [peak])), 0, highest, 0, resolution: 1)
  peaks = List.filled_by(50_000, i => i % 200)
  expect work_of(instrument, peaks, 1)
    <= (work_of(instrument, kept, 1) + work_of_sorting(peaks)) * 11 / 10
}

type Discard = repeat | echo | too_short | too_long

test "no peak that's set aside adds to the work of naming substances" (
  family: Family,
  discard: Discard,
  seed: Int,
) {
  var rng = random.new(seed)
  sample = family.sample(edit rng)
  longest = 100 * spectrum
  instrument = Instrument(Index(sample.catalogues), 0, longest, rng.below(2000), resolution: 3)
  discards = List.filled_by(2000, i => match discard {
    :repeat => sample.peaks[i % sample.peaks.size]
    :echo => sample.peaks[i % sample.peaks.size] + rng.between(1, 2)
    :too_short => -1 - i
    :too_long => longest + 1 + i
  })

  peaks = sample.peaks + discards
  var is_kept = List.filled(peaks.size, true)
  for number in instrument.analyze(peaks, highest).set_aside { is_kept[number] = false }

  var kept = List<Int>()
  for number, peak in peaks {
    if is_kept[number] { kept.push(peak) }
  }

  expect work_of_naming(instrument, peaks, 1) <= work_of_naming(instrument, kept, 1) * 11 / 10
}
