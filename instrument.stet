// Names the substances in a whole flame.

part of emission

// Why an instrument or a flame was refused.
pub type Refusal = reversed_range | negative_tolerance | least_score_too_low

Refusal is Shown {
  fn text(self) -> Text {
    match self {
      :reversed_range => "the range's shortest wavelength is longer than its longest"
      :negative_tolerance => "the tolerance is negative"
      :least_score_too_low => "the least score is under 1"
    }
  }
}

// A range and a tolerance for an index. It shares the index's memory, and may outlive it.
pub type Instrument {
  index: Index,
  optics: Optics,

  // For each catalogue, the share of the range that's within the tolerance of any of its lines, in
  // millionths, rounded down.
  pub readonly chances: List<Int>,
}

// Sets up an instrument that measures from `shortest` to `longest`, both included, in time
// proportional to the number of lines and catalogues.
pub fn Instrument.new(index: Index, shortest: Int, longest: Int, tolerance: Int) -> Instrument
    fails Refusal {
  if shortest > longest { fail :reversed_range }
  if tolerance < 0 { fail :negative_tolerance }

  optics = Optics { shortest, longest, tolerance }
  chances = match index.layout {
    :compact(compact) => optics.chances(compact.distinct_wavelengths())
    :wide(wide) => optics.chances(wide.catalogues)
  }

  Instrument { index, optics, chances }
}

// What a flame holds. Peaks are numbered from 0 as they were given, and listed in that order.
pub data Analysis {
  substances: List<Substance>,  // In the order that they were named.
  unexplained: List<Size>,      // The peaks in the range that no substance matched.
  set_aside: List<Size>,        // The peaks outside the range.
}

// A catalogue that was named. Its score is 1,000,000 for each match, less its chance times the
// number of peaks that were open in its round.
pub data Substance { catalogue: Size, chance: Int, score: Int, matches: List<Match> }

// A peak's number, and the line that it was matched to.
pub data Match { peak: Size, line: Line }

// Names the catalogue with the highest score, takes away the peaks that it matched, and starts
// again, until none reaches the least score. A least score of 5,000,000 means five matches beyond
// luck. The peaks may be in any order, and may repeat.
pub fn Instrument.analyze(self, peaks: [Int], least_score: Int) -> Analysis fails Refusal {
  if least_score < 1 { fail :least_score_too_low }

  // The sort is stable, so the earlier of two equal peaks stays first.
  numbers = List.filled_by(peaks.size, number => number).sorted_by(number => peaks[number])
  outcome = run_rounds(@index, @optics, @chances, numbers.map(number => peaks[number]), least_score)

  var fates = List.filled(peaks.size, Fate.open)
  for rank, number in numbers { fates[number] = outcome.fates[rank] }
  @report(outcome.winners, fates)
}

// Lists each peak under its fate.
fn Instrument.report(self, winners: [Winner], fates: [Fate]) -> Analysis {
  var substances = winners.map(winner => {
    Substance {
      catalogue: winner.catalogue,
      chance: @chances[winner.catalogue],
      score: winner.score,
      matches: [],
    }
  })

  var unexplained = List<Size>(), set_aside = List<Size>()
  for peak, fate in fates {
    match fate {
      :matched(credit) => substances[credit.round].matches.push(Match { peak, line: credit.line })
      :open => unexplained.push(peak)
      :set_aside => set_aside.push(peak)
    }
  }

  Analysis { substances, unexplained, set_aside }
}
