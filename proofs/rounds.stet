// What a catalogue's requests mean, why those for one line are next to each other, and what's known
// partway through a round.

part of rounds

// Whether these come from the first `count` peaks, in order, and each could be a match.
spec fn are_requests(
  requests: [Request],
  wavelengths: [Int],
  optics: Optics,
  peaks: [Int],
  count: Int,
) -> Bool {
  every j in 0..requests.size {
    requests[j].rank < min(count, peaks.size)
      and may_match(wavelengths, optics, peaks[requests[j].rank], requests[j].line)
      and every i in 0..j { requests[i].rank < requests[j].rank }
  }
}

spec fn lines_ascend(requests: [Request]) -> Bool {
  every j in 0..requests.size {
    every i in 0..j { requests[i].line.wavelength <= requests[j].line.wavelength }
  }
}

// Whether they ascend with no repeats.
spec fn lines_differ(requests: [Request]) -> Bool {
  every j in 0..requests.size {
    every i in 0..j { requests[i].line.wavelength < requests[j].line.wavelength }
  }
}

// Whether granting this request in a round gives the peak of that rank this fate.
spec fn Request.gives(self, rank: Int, round: Int, fate: Fate) -> Bool {
  @rank == rank and fate is :matched(credit) and credit.round == round and credit.line == @line
}

// A longer peak never has a shorter nearest line.
proof fn requests_ascend(requests: [Request], wavelengths: [Int], optics: Optics, peaks: [Int]) {
  require is_ascending(peaks), are_requests(requests, wavelengths, optics, peaks, peaks.size)
  claim lines_ascend(requests)
}

// Whether the flags say which fates are open.
spec fn are_open(is_open: [Bool], fates: [Fate]) -> Bool {
  is_open.size == fates.size
    and every rank in 0..fates.size { is_open[rank] == (fates[rank] is :open) }
}

// The best score that catalogue `c` can hope for.
spec fn Round.hope_of(self, c: Int, most_matches: [Int]) -> Int {
  require 0 <= c < min(@chances.size, most_matches.size)

  million * min(most_matches[c], @open_count) - @chances[c] * @open_count
}

// Whether catalogue `c` wouldn't take the lead from this one with that score.
spec fn Winner.holds_off(self, c: Int, score: Int) -> Bool {
  score < @score or (score == @score and @catalogue <= c)
}

// Whether these are a heap of catalogues that had matches left, and less hope than the favorite.
spec fn are_rivals(rivals: [Candidate], favorite: Candidate, most_matches: [Int]) -> Bool {
  is_heap(rivals, beats) and every rival in rivals {
    rival.catalogue < most_matches.size
      and most_matches[rival.catalogue] > 0
      and rival.score < favorite.score
  }
}

// Whether catalogue `c` has no hope of winning, or is waiting to be counted.
spec fn Round.is_out_or_waiting(
  self,
  c: Int,
  most_matches: [Int],
  least_score: Int,
  leader: Candidate,
  rivals: [Candidate],
) -> Bool {
  require 0 <= c < min(@chances.size, most_matches.size)

  hope = @hope_of(c, most_matches)
  hope < least_score
    or leader.holds_off(c, hope)
    or any rival in rivals { rival.catalogue == c and rival.score == hope }
}
