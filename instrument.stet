// The public calls that name the substances in a whole flame. flame.stet lists the steps that they
// take, and terms.stet defines the words in their claims.

part of emission

// Why an instrument or a flame was refused.
pub type Refusal = reversed_range | negative_tolerance | least_score_too_low | negative_resolution

Refusal is Shown {
  fn text(self) -> Text {
    match self {
      :reversed_range => "the range's shortest wavelength is longer than its longest"
      :negative_tolerance => "the tolerance is negative"
      :least_score_too_low => "the least score is under 1"
      :negative_resolution => "the resolution is negative"
    }
  }
}

// A range, a tolerance and a resolution for an index. It shares the index's memory, and may outlive
// it.
pub type Instrument {
  index: Index,
  optics: Optics,

  // For each catalogue, the share of the range that's within the tolerance of any of its lines, in
  // millionths, rounded down.
  pub readonly chances: List<Int>,
}
  claim @chances.size == @index.catalogues().size and every chance in @chances { chance >= 0 }

// Sets up an instrument that measures from `shortest` to `longest`, both included, in time
// proportional to the number of lines and catalogues. A peak that's less than the resolution past
// one that was kept is an echo, so a resolution of 0 keeps every peak in the range.
pub fn Instrument.new(
  index: Index,
  shortest: Int,
  longest: Int,
  tolerance: Int,
  resolution: Int = 0,
) -> Instrument fails Refusal {
  claim succeeds == (shortest <= longest and tolerance >= 0 and resolution >= 0)
  claim if fails refusal {
    refusal
      == if shortest > longest {
        Refusal.reversed_range
      } else if tolerance < 0 {
        :negative_tolerance
      } else {
        :negative_resolution
      }
  }

  claim if succeeds {
    result.index.catalogues() == index.catalogues()
      and result.optics == Optics { shortest, longest, tolerance, resolution }
  }

  claim if succeeds {
    every catalogue, lines in index.catalogues() {
      result.chances[catalogue] == result.optics.share_near(lines)
    }
  }

  claim terminates

  if shortest > longest { fail :reversed_range }
  if tolerance < 0 { fail :negative_tolerance }
  if resolution < 0 { fail :negative_resolution }

  optics = Optics { shortest, longest, tolerance, resolution }
  chances = match index.layout {
    :compact(compact) => {
      distinct = compact.distinct_wavelengths()
      prove every c in 0..distinct.size {
        optics.share_near(distinct[c]) == optics.share_near(index.catalogues()[c])
      } by {
        repeats_are_ignored(optics, distinct[c], index.catalogues()[c])
      }

      optics.chances(distinct)
    }
    :wide(wide) => optics.chances(wide.catalogues)
  }

  Instrument { index, optics, chances }
}

// What a flame holds. Peaks are numbered from 0 as they were given, and listed in that order.
pub data Analysis {
  substances: List<Substance>,  // In the order that they were named.
  unexplained: List<Size>,      // The peaks that were kept, and that no substance matched.
  set_aside: List<Size>,        // The peaks outside the range, and the echoes.
}

// A catalogue that was named. Its score is 1,000,000 for each match, less its chance times the
// number of peaks that were open in its round.
pub data Substance { catalogue: Size, chance: Int, score: Int, matches: List<Match> }

// A peak's number, and the line that it was matched to.
pub data Match { peak: Size, line: Line }

// Names the catalogue with the highest score, takes away the peaks that it matched, and starts
// again, until none reaches the least score. A least score of 5,000,000 means five matches more
// than luck gives on average, which noise alone can reach, so README.md says how to choose one. The
// peaks may be in any order, and may repeat. Echoes are set aside first, going from the shortest
// peak to the longest, and through equal peaks in the order given.
pub fn Instrument.analyze(self, peaks: [Int], least_score: Int) -> Analysis fails Refusal {
  claim succeeds == (least_score >= 1)
  claim if fails refusal { refusal == :least_score_too_low }

  // Every peak is reported exactly once, and it's set aside just if it's outside the range or an
  // echo.
  claim if succeeds {
    every peak in 0..peaks.size { result.times_reported(peak) == 1 }
  }

  claim if succeeds {
    every peak in result.set_aside { peak < peaks.size }
  }

  claim if succeeds {
    every peak in 0..peaks.size {
      result.set_aside.has(peak)
        == (not (@optics.shortest <= peaks[peak] <= @optics.longest)
          or result.is_echo(peaks, @optics.resolution, peak))
    }
  }

  claim if succeeds {
    every peak in result.unexplained {
      peak < peaks.size and @optics.shortest <= peaks[peak] <= @optics.longest
    }
  }

  claim if succeeds {
    every substance in result.substances {
      @chances.get(substance.catalogue) == substance.chance and substance.score >= least_score
    }
  }

  // A score counts only the peaks that are matched or unexplained, so never an echo.
  claim if succeeds {
    every round, substance in result.substances {
      substance.score
        == 1_000_000 * substance.matches.size - substance.chance * result.open_in(round)
    }
  }

  // A match is its substance's own nearest line to the peak, within the tolerance.
  claim if succeeds {
    every substance in result.substances {
      substance.catalogue < @chances.size and every each in substance.matches {
        each.peak < peaks.size
          and may_match(
            @index.catalogues()[substance.catalogue],
            @optics,
            peaks[each.peak],
            each.line,
          )
      }
    }
  }

  claim if succeeds { result.credits_nothing_twice() }

  // What's named depends only on the sorted peaks.
  claim if succeeds {
    result.names(name_substances(@index, @optics, @chances, peaks.sorted(), least_score).winners)
  }

  claim Index.nearest.calls.size <= peaks.size
  claim terminates

  if least_score < 1 { fail :least_score_too_low }

  numbers = ascending_order(peaks)
  sorted = numbers.map(number => peaks[number])
  outcome = name_substances(@index, @optics, @chances, sorted, least_score)

  ranks = invert(numbers)
  fates = ranks.map(rank => outcome.fates[rank])
  prove every peak in 0..peaks.size {
    fates[peak].suits(peaks[peak], @index.catalogues(), @optics, outcome.winners)
  }

  proof reordering_keeps_counts(numbers, ranks, outcome.fates, fates, outcome.winners.size)
  analysis = report(outcome.winners, @chances, fates)
  proof echoes_keep_their_numbers(@optics, peaks, numbers, ranks, outcome.fates, analysis)
  analysis
}
