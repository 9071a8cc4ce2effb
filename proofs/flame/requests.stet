// What a catalogue's requests mean, and why those for one line are next to each other.

part of flame

// Whether these come from the first `count` peaks, in order, and each could be a match.
spec fn are_requests(
  requests: [Request],
  wavelengths: [Int],
  optics: Optics,
  peaks: [Int],
  count: Int,
) -> Bool {
  ranks_ascend(requests) and every request in requests {
    request.rank < min(count, peaks.size)
      and may_match(wavelengths, optics, peaks[request.rank], request.line)
  }
}

spec fn ranks_ascend(requests: [Request]) -> Bool {
  every j in 0..requests.size {
    every i in 0..j { requests[i].rank < requests[j].rank }
  }
}

spec fn lines_ascend(requests: [Request]) -> Bool {
  every j in 0..requests.size {
    every i in 0..j { requests[i].line.wavelength <= requests[j].line.wavelength }
  }
}

// Whether they ascend with no repeats.
spec fn lines_differ(requests: [Request]) -> Bool {
  every j in 0..requests.size {
    every i in 0..j { requests[i].line.wavelength < requests[j].line.wavelength }
  }
}

// Whether granting this request in a round gives the peak of that rank this fate.
spec fn Request.gives(self, rank: Int, round: Int, fate: Fate) -> Bool {
  @rank == rank and fate is :matched(credit) and credit.round == round and credit.line == @line
}

// A longer peak never has a shorter nearest line.
proof fn requests_ascend(requests: [Request], wavelengths: [Int], optics: Optics, peaks: [Int]) {
  require is_ascending(peaks), are_requests(requests, wavelengths, optics, peaks, peaks.size)
  claim lines_ascend(requests)
}
