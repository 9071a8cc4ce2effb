// An instrument's answers. What they cost is tested in instrument_costs.tests.

import cores
import emission { Analysis, Index, Instrument, Line, Match, Refusal, Substance }
import random
import ./model

const lowest = Int.min_value()
const highest = Int.max_value()

// The first catalogue is so dense that it's near every peak.
fn four_catalogues() -> Instrument {
  Instrument(
    Index([List.filled_by(200, i => 2 + 5 * i), [100, 200, 300], [], [500, 700]]),
    0,
    999,
    2,
  )
}

// A match is written as its peak's number, its wavelength and its position.
fn named(catalogue: Size, chance: Int, score: Int, matches: [(Int, Int, Int)]) -> Substance {
  Substance {
    catalogue,
    chance,
    score,
    matches: matches.map(((peak, wavelength, position)) => {
      Match { peak, line: Line { wavelength, position } }
    }),
  }
}

// ## Refusals

test "a reversed range is refused, and otherwise a negative tolerance is" {
  expect Instrument(Index([]), 5, 4, each(0, -1)) fails Refusal.reversed_range
  expect Instrument(Index([]), 5, 5, -1) fails Refusal.negative_tolerance
  expect Instrument(Index([]), 5, 5, 0) succeeds
}

test "a negative resolution is refused, if the range and the tolerance are accepted" {
  resolution = each(-1, lowest)
  expect Instrument(Index([]), 5, 4, each(0, -1), resolution) fails Refusal.reversed_range
  expect Instrument(Index([]), 5, 5, -1, resolution) fails Refusal.negative_tolerance
  expect Instrument(Index([]), 5, 5, 0, resolution) fails Refusal.negative_resolution
}

test "a least score under 1 is refused, even with no peaks" {
  expect four_catalogues().analyze([], each(0, -1, lowest)) fails Refusal.least_score_too_low
}

test "each refusal has its own words" {
  expect Refusal.all.map(refusal => "{refusal}") == [
    "the range's shortest wavelength is longer than its longest",
    "the tolerance is negative",
    "the least score is under 1",
    "the resolution is negative",
  ]
}

// ## Sharing

test "one index serves several instruments, and still answers peaks" {
  index = Index([[10, 20]])
  (sharp, blurred) = (Instrument(index, 0, 99, 0), Instrument(index, 0, 99, 5))
  expect sharp.chances == [20_000] and blurred.chances == [210_000]
  expect index.nearest(19)[0]?.wavelength == 20
}

test "one instrument serves several cores at once" {
  // Each flame is all the lines of one catalogue.
  flames = List.filled_by(8, number => List.filled_by(3, i => number + 8 * i))
  instrument = Instrument(Index(flames), 0, 999, 0)
  found = cores.map(flames, peaks => instrument.analyze(peaks, 1).substances[0].catalogue)
  expect found == [0, 1, 2, 3, 4, 5, 6, 7]
}

// ## Chances

test "a chance is the share of the range that's near a line, rounded down" {
  expect four_catalogues().chances == [1_000_000, 15_000, 0, 10_000]
  expect Instrument(Index([[1]]), 0, 2, 0).chances == [333_333]
}

test "overlapping lines count once, and a line outside the range counts too" {
  expect Instrument(Index([[10, 10, 10, 12, 101], [10, 14]]), 0, 99, 2).chances == [80_000, 90_000]
}

test "chances are exact over all of Int's range" {
  index = Index([[lowest], [highest], [lowest, highest], [0]])
  expect Instrument(index, lowest, highest, highest).chances
    == [500_000, 500_000, 1_000_000, 999_999]
  expect Instrument(Index([[0], []]), lowest, highest, highest).chances == [999_999, 0]
}

// ## Matches

test "a line outside the range can match, but a peak outside it is set aside" {
  instrument = Instrument(Index([[10, 10, 10, 12, 101]]), 0, 99, 2)
  expect instrument.analyze([99, 100, 10], 1) == Analysis {
    substances: [named(0, 80_000, 1_840_000, [(0, 101, 4), (2, 10, 0)])],
    unexplained: [],
    set_aside: [1],
  }
}

test "a line matches the nearest, shorter, earlier peak, and the losers try no other line" {
  expect Instrument(Index([[10, 14]]), 0, 99, 2).analyze([12, 9, 11, 9], 1) == Analysis {
    substances: [named(0, 90_000, 640_000, [(1, 10, 0)])],
    unexplained: [0, 2, 3],
    set_aside: [],
  }
}

test "a repeated peak is matched once, and its substance isn't named again" {
  expect Instrument(Index([[1]]), 0, 2, 0).analyze([1, 1, 1], 1) == Analysis {
    substances: [named(0, 333_333, 1, [(0, 1, 0)])],
    unexplained: [1, 2],
    set_aside: [],
  }
}

test "distances are exact over all of Int's range" {
  instrument = Instrument(Index([[lowest], [highest]]), lowest, highest, highest)
  expect instrument.analyze([-1], 1).substances == [named(0, 500_000, 500_000, [(0, lowest, 0)])]
  expect instrument.analyze([0], 1).substances == [named(1, 500_000, 500_000, [(0, highest, 0)])]
  expect instrument.analyze([highest, lowest], 1).unexplained == [0, 1]
}

test "a range can be one wavelength" {
  instrument = Instrument(Index([[3], [8], []]), 5, 5, 2)
  expect instrument.chances == [1_000_000, 0, 0]
  expect instrument.analyze([5, 4, 6], 1)
    == Analysis { substances: [], unexplained: [0], set_aside: [1, 2] }
}

test "no catalogues, or no peaks, names nothing" {
  expect Instrument(Index([]), 0, 9, 1).analyze([5, 10], 1)
    == Analysis { substances: [], unexplained: [0], set_aside: [1] }
  expect four_catalogues().analyze([], 1)
    == Analysis { substances: [], unexplained: [], set_aside: [] }
}

// ## Rounds

test "a dense catalogue isn't named, though it's near every peak" {
  expect four_catalogues().analyze([702, 100, 1000, 199, 498, 301, 850], 1) == Analysis {
    substances: [
      named(1, 15_000, 2_910_000, [(1, 100, 0), (3, 200, 1), (5, 300, 2)]),
      named(3, 10_000, 1_970_000, [(0, 700, 1), (4, 500, 0)]),
    ],
    unexplained: [6],
    set_aside: [2],
  }
}

test "the earlier catalogue wins a tie, and exactly the least score is enough" {
  instrument = Instrument(Index([[10, 20], [10, 30]]), 0, 99, 0)
  first = named(0, 20_000, 1_940_000, [(0, 10, 0), (1, 20, 1)])
  second = named(1, 20_000, 980_000, [(2, 30, 1)])
  expect instrument.analyze([10, 20, 30], 980_000)
    == Analysis { substances: [first, second], unexplained: [], set_aside: [] }
  expect instrument.analyze([10, 20, 30], 980_001)
    == Analysis { substances: [first], unexplained: [2], set_aside: [] }
  expect instrument.analyze([10, 20, 30], highest).unexplained == [0, 1, 2]
}

test "the earlier catalogue wins a tie, even if the later one had more matches before" {
  (short, long): (List<Int>, List<Int>) = ([10, 20], [10, 20, 30])
  index = Index(each([short, long], [long, short]) + [[30, 40, 50, 60]])
  expect Instrument(index, 0, highest, 0).analyze([10, 20, 30, 40, 50, 60], 1) == Analysis {
    substances: [
      named(2, 0, 4_000_000, [(2, 30, 0), (3, 40, 1), (4, 50, 2), (5, 60, 3)]),
      named(0, 0, 2_000_000, [(0, 10, 0), (1, 20, 1)]),
    ],
    unexplained: [],
    set_aside: [],
  }
}

test "a peak that loses a line stays open for another substance" {
  instrument = Instrument(Index([[10, 20], [13]]), 0, 99, 2)
  expect instrument.chances == [100_000, 50_000]
  expect instrument.analyze([10, 11, 20], 1) == Analysis {
    substances: [
      named(0, 100_000, 1_700_000, [(0, 10, 0), (2, 20, 1)]),
      named(1, 50_000, 950_000, [(1, 13, 0)]),
    ],
    unexplained: [],
    set_aside: [],
  }
}

test "a line goes to the next nearest peak once another substance has taken the nearest" {
  instrument = Instrument(Index([[10, 30, 50], [11, 70]]), 0, 999, 2)
  expect instrument.chances == [15_000, 10_000]
  expect instrument.analyze([11, 13, 30, 50, 70], 1) == Analysis {
    substances: [
      named(0, 15_000, 2_925_000, [(0, 10, 0), (2, 30, 1), (3, 50, 2)]),
      named(1, 10_000, 1_980_000, [(1, 11, 0), (4, 70, 1)]),
    ],
    unexplained: [],
    set_aside: [],
  }
}

// The second catalogue scores -80,000 in the first round.
test "a score that starts below zero can win a later round" {
  instrument = Instrument(Index([[10, 30, 50], [70, 80, 90]]), 0, 99, 4)
  expect instrument.chances == [270_000, 270_000]
  expect instrument.analyze([10, 30, 50, 70], 1) == Analysis {
    substances: [
      named(0, 270_000, 1_920_000, [(0, 10, 0), (1, 30, 1), (2, 50, 2)]),
      named(1, 270_000, 730_000, [(3, 70, 0)]),
    ],
    unexplained: [],
    set_aside: [],
  }
}

test "a runner-up can fall to last, and the two that pass it can tie" {
  index = Index([[10, 11, 12, 13, 14], [10, 11, 12, 20], [30, 31], [10, 40, 41]])
  instrument = Instrument(index, 0, highest, 0)
  expect instrument.chances == [0, 0, 0, 0]
  expect instrument.analyze([10, 11, 12, 13, 14, 20, 30, 31, 40, 41], 1) == Analysis {
    substances: [
      named(0, 0, 5_000_000, [(0, 10, 0), (1, 11, 1), (2, 12, 2), (3, 13, 3), (4, 14, 4)]),
      named(2, 0, 2_000_000, [(6, 30, 0), (7, 31, 1)]),
      named(3, 0, 2_000_000, [(8, 40, 1), (9, 41, 2)]),
      named(1, 0, 1_000_000, [(5, 20, 3)]),
    ],
    unexplained: [],
    set_aside: [],
  }
}

test "a flame with too many peaks names nothing, until the tolerance is narrowed" {
  index = Index([[10, 30]])
  nine: List<Int> = [10, 30, 50, 55, 60, 65, 70, 75, 80]
  matches = [(0, 10, 0), (1, 30, 1)]
  expect Instrument(index, 0, 99, 5).analyze(nine, 1) == Analysis {
    substances: [named(0, 220_000, 20_000, matches)],
    unexplained: [2, 3, 4, 5, 6, 7, 8],
    set_aside: [],
  }

  expect Instrument(index, 0, 99, 5).analyze(nine + [85], 1)
    == Analysis { substances: [], unexplained: List.filled_by(10, peak => peak), set_aside: [] }
  expect Instrument(index, 0, 99, 1).analyze(nine + [85], 1) == Analysis {
    substances: [named(0, 60_000, 1_400_000, matches)],
    unexplained: [2, 3, 4, 5, 6, 7, 8, 9],
    set_aside: [],
  }
}

// ## Echoes

test "echoes aren't credited to another substance, and don't count in a score" {
  instrument = Instrument(Index([[100, 200], [103, 203]]), 0, 999, 2, resolution: 3)
  expect instrument.chances == [10_000, 10_000]
  expect instrument.analyze([100, 102, 200, 202], 1) == Analysis {
    substances: [named(0, 10_000, 1_980_000, [(0, 100, 0), (2, 200, 1)])],
    unexplained: [],
    set_aside: [1, 3],
  }
}

test "a peak is kept if it's exactly the resolution away, or there's no resolution" {
  index = Index([[100, 200], [103, 203]])
  instrument = each(
    Instrument(index, 0, 999, 2, resolution: 2),
    Instrument(index, 0, 999, 2, resolution: 0),
    Instrument(index, 0, 999, 2),
  )

  expect instrument.analyze([100, 102, 200, 202], 1) == Analysis {
    substances: [
      named(0, 10_000, 1_960_000, [(0, 100, 0), (2, 200, 1)]),
      named(1, 10_000, 1_980_000, [(1, 103, 0), (3, 203, 1)]),
    ],
    unexplained: [],
    set_aside: [],
  }
}

test "an echo has no echoes of its own" {
  instrument = Instrument(Index([[10, 14]]), 0, 99, 1, resolution: 3)
  expect instrument.analyze([10, 12, 14, 16, 50, 51], 1) == Analysis {
    substances: [named(0, 60_000, 1_820_000, [(0, 10, 0), (2, 14, 1)])],
    unexplained: [4],
    set_aside: [1, 3, 5],
  }
}

test "a peak outside the range has no echoes, and is in one list with them" {
  instrument = Instrument(Index([[11]]), 10, 109, 2, resolution: 5)
  expect instrument.analyze([8, 10, 11, 109, 110], 1) == Analysis {
    substances: [named(0, 40_000, 920_000, [(1, 11, 0)])],
    unexplained: [3],
    set_aside: [0, 2, 4],
  }
}

test "the first of equal peaks is kept" {
  expect Instrument(Index([[1]]), 0, 2, 0, resolution: 1).analyze([1, 1, 1], 1) == Analysis {
    substances: [named(0, 333_333, 666_667, [(0, 1, 0)])],
    unexplained: [],
    set_aside: [1, 2],
  }
}

test "identical catalogues are both named only if the repeats are kept" {
  index = Index([[10, 20], [10, 20]])
  (peaks, matches) = ([10, 20, 10, 20], [(0, 10, 0), (1, 20, 1)])
  instrument = Instrument(index, 0, 99, 0)
  expect instrument.chances == [20_000, 20_000]
  expect instrument.analyze(peaks, 1) == Analysis {
    substances: [
      named(0, 20_000, 1_920_000, matches),
      named(1, 20_000, 1_960_000, [(2, 10, 0), (3, 20, 1)]),
    ],
    unexplained: [],
    set_aside: [],
  }

  expect Instrument(index, 0, 99, 0, resolution: 1).analyze(peaks, 1) == Analysis {
    substances: [named(0, 20_000, 1_960_000, matches)],
    unexplained: [],
    set_aside: [2, 3],
  }
}

test "offsets from a reference line work in a whole flame" {
  instrument = Instrument(Index([[-30, -30, -10, 0]]), -50, 49, 1, resolution: 2)
  expect instrument.chances == [90_000]
  expect instrument.analyze([0, -9, -31, -10, -51, -50], 1) == Analysis {
    substances: [named(0, 90_000, 2_640_000, [(0, 0, 3), (2, -30, 0), (3, -10, 2)])],
    unexplained: [5],
    set_aside: [1, 4],
  }
}

test "echoes are exact over all of Int's range" {
  instrument = Instrument(Index([]), lowest, highest, 0, resolution: highest)
  expect instrument.analyze([lowest, -2, -1, highest - 1, highest], 1)
    == Analysis { substances: [], unexplained: [0, 2, 3], set_aside: [1, 4] }
  expect instrument.analyze([highest, lowest], 1).unexplained == [0, 1]
}

// If the first that's given were kept, reordering the peaks would change what's named.
test "the shortest of close peaks is kept, in any order" {
  instrument = Instrument(Index([[100]]), 0, 999, 0, resolution: 3)
  (peaks, kept, echo) = each(([100, 102], 0, 1), ([102, 100], 1, 0))
  expect instrument.analyze(peaks, 1) == Analysis {
    substances: [named(0, 1000, 999_000, [(kept, 100, 0)])],
    unexplained: [],
    set_aside: [echo],
  }
}

test "an echo isn't matched, even if it's the only reading that's near a line" {
  expect Instrument(Index([[100]]), 0, 999, 1, resolution: 3).analyze([98, 100], 1)
    == Analysis { substances: [], unexplained: [0], set_aside: [1] }
}

test "the shortest reading is kept, even if an exact one was given first" {
  (tolerance, substance) = each(
    (2, named(1, 10_000, 1_980_000, [(1, 96, 0), (3, 196, 1)])),
    (3, named(0, 14_000, 1_972_000, [(1, 100, 0), (3, 200, 1)])),
  )

  instrument = Instrument(Index([[100, 200], [96, 196]]), 0, 999, tolerance, resolution: 4)
  expect instrument.analyze([100, 97, 200, 197], 1)
    == Analysis { substances: [substance], unexplained: [], set_aside: [0, 2] }
}

test "README.md's flame is the same with an echo, apart from what's set aside" {
  index = Index([[330_237, 588_995, 589_592], [404_414, 766_490, 769_896]])
  flame: List<Int> = [589_000, 766_500, 330_240, 589_590, 500_000, 769_900, 404_410]
  clean = Instrument(index, 400_000, 800_000, 10).analyze(flame, 1_500_000)
  instrument = Instrument(index, 400_000, 800_000, 10, resolution: 9)
  expect instrument.analyze(flame + [589_006], 1_500_000) == Analysis { ..clean, set_aside: [2, 7] }
}

// ## Generated inputs, against the slow model

// With so few values, lines often overlap, and distances and scores often tie.
type Crowded = Int where -20 <= it <= 20
type Tolerance = Int where 0 <= it <= 4
type Resolution = Int where 1 <= it <= 8

// A line that's far from the rest makes an index take the wide layout.
fn in_each_layout(lists: [List<Crowded>]) -> List<List<Int>> {
  var catalogues = lists.map(list => list.map(wavelength => Int(wavelength)).sorted())
  if each(false, true) { catalogues.push([lowest, highest]) }
  catalogues
}

test "any catalogues have the model's chances" (
  lists: List<List<Crowded>>,
  ends: (Crowded, Crowded),
  tolerance: Tolerance,
) {
  catalogues = in_each_layout(lists)
  (shortest, longest) = (min(ends.0, ends.1), max(ends.0, ends.1))
  expect Instrument(Index(catalogues), shortest, longest, tolerance).chances
    == model.Setup { catalogues, shortest, longest, tolerance }.chances()
}

fn instrument_for(setup: model.Setup) -> Instrument {
  Instrument(
    Index(setup.catalogues),
    setup.shortest,
    setup.longest,
    setup.tolerance,
    setup.resolution,
  )
}

test "any flame gets the model's analysis" (
  lists: List<List<Crowded>>,
  flame: List<Crowded>,
  tolerance: Tolerance,
  resolution: Resolution,
) {
  setup = model.Setup {
    catalogues: in_each_layout(lists),
    shortest: -18,
    longest: 18,
    tolerance,
    resolution: each(0, resolution),
  }

  (peaks, least_score) = (flame.map(peak => Int(peak)), each(1, 1_000_000))
  expect instrument_for(setup).analyze(peaks, least_score) == setup.analyze(peaks, least_score)
}

fn scores(analysis: Analysis) -> List<(Size, Int)> {
  analysis.substances.map(substance => (substance.catalogue, substance.score))
}

// Generated flames are too short for a catalogue to fall behind and then take the lead.
test "a flame of many rounds gets the model's analysis, and the same scores in any order" {
  var rng = random.new(each(0..8))
  origin = each(0, lowest, highest - 999)
  catalogues = List.filled_by(70, _ => {
    List.filled_by(rng.below(1 << rng.below(8)), _ => origin + rng.below(1000)).sorted()
  })

  setup = model.Setup {
    catalogues,
    shortest: origin + 25,
    longest: origin + 974,
    tolerance: rng.below(4),
    resolution: each(0, 4),
  }

  instrument = instrument_for(setup)
  var peaks = List.filled_by(60, _ => origin + rng.below(1000))
  analysis = instrument.analyze(peaks, 1)
  expect analysis.substances.size >= 5
  expect analysis == setup.analyze(peaks, 1)

  rng.shuffle(edit peaks)
  expect scores(instrument.analyze(peaks, 1)) == scores(analysis)
}

// Catalogues of one size have the same chance here. They share most of their lines, so in most
// rounds several tie, and their last counts are out of date.
test "a flame of many ties gets the model's analysis" (seed: Int) {
  var rng = random.new(seed)
  wavelengths = List.filled_by(30, i => i)
  setup = model.Setup {
    catalogues: List.filled_by(25, _ => rng.sample(wavelengths, rng.between(4, 5)).sorted()),
    shortest: 0,
    longest: 199,
    tolerance: 0,
  }

  peaks = List.filled_by(35, _ => rng.below(30))
  least_score = rng.between(1, 2_000_000)
  expect instrument_for(setup).analyze(peaks, least_score) == setup.analyze(peaks, least_score)
}
