// The terms that the claims of `Instrument.analyze` are written in. None of this is compiled.

part of emission

// Whether this is the catalogue's nearest line to a peak in the range, and is within the tolerance.
internal spec fn may_match(wavelengths: [Int], optics: Optics, peak: Int, line: Line) -> Bool {
  opaque

  optics.shortest <= peak <= optics.longest
    and is_answer(wavelengths, peak, line)
    and distance(line.wavelength, peak) <= optics.tolerance
}

// How many times a peak is listed, whether as a match, unexplained or set aside.
internal spec fn Analysis.times_reported(self, peak: Int) -> Int {
  @substances.sum(substance => substance.matches.count(each => each.peak == peak))
    + @unexplained.count(each => each == peak)
    + @set_aside.count(each => each == peak)
}

// Whether a peak is less than the resolution from one that was kept, and that's shorter, or else is
// equal and was given first.
spec fn Analysis.is_echo(self, peaks: [Int], resolution: Int, peak: Int) -> Bool {
  require 0 <= peak < peaks.size

  any kept in 0..peaks.size {
    not @set_aside.has(kept)
      and (peaks[kept], kept) < (peaks[peak], peak)
      and peaks[peak] - peaks[kept] < resolution
  }
}

// How many peaks were open at the start of a round.
internal spec fn Analysis.open_in(self, round: Int) -> Int {
  require 0 <= round <= @substances.size

  @unexplained.size + @substances[round..].sum(substance => substance.matches.size)
}

// Whether the substances are these winners, in this order and with these scores.
spec fn Analysis.names(self, winners: [Winner]) -> Bool {
  @substances.size == winners.size and every round, substance in @substances {
    substance.catalogue == winners[round].catalogue and substance.score == winners[round].score
  }
}

// Whether no substance is named twice, and none has a line that's matched twice.
spec fn Analysis.credits_nothing_twice(self) -> Bool {
  every round, substance in @substances {
    (every earlier in 0..round { @substances[earlier].catalogue != substance.catalogue })
      and every j in 0..substance.matches.size {
        every i in 0..j {
          substance.matches[i].line.wavelength != substance.matches[j].line.wavelength
        }
      }
  }
}
