// Looks up the lines that the kept peaks ask for, and settles which peak each line matches.

part of flame

// A peak that asks for a line.
data Request { rank: Size, line: Line, distance: Int }

// Returns each catalogue's requests, in order of rank. A peak asks for the same lines in every
// round, so this is the only time that it's looked up.
fn gather_requests(
  index: Index,
  optics: Optics,
  catalogue_count: Size,
  peaks: [Int],
  fates: [Fate],
) -> List<List<Request>> {
  spec catalogues = index.catalogues()

  proved require is_ascending(peaks), catalogue_count == catalogues.size
  proved require are_sifted(optics, peaks, fates)
  claim result.size == catalogue_count
  claim every c in 0..catalogue_count {
    are_requests(result[c], catalogues[c], optics, peaks, peaks.size)
  }

  claim every c in 0..catalogue_count { lines_ascend(result[c]) } by {
    requests_ascend(result[c], catalogues[c], optics, peaks)
  }

  claim Index.nearest.calls.size <= peaks.size

  var requests = List.filled(catalogue_count, List<Request>())
  for rank, peak in peaks {
    invariant requests.size == catalogue_count and Index.nearest.calls.size <= rank
    invariant every c in 0..catalogue_count {
      are_requests(requests[c], catalogues[c], optics, peaks, rank)
    }

    if fates[rank] is not :open { continue }
    for catalogue, answer in index.nearest(peak) {
      invariant every c in 0..catalogue_count {
        are_requests(
          requests[c],
          catalogues[c],
          optics,
          peaks,
          if c < catalogue { rank + 1 } else { rank },
        )
      }

      if answer is some(line) and optics.distance_if_near(line.wavelength, peak) is some(gap) {
        requests[catalogue].push(Request { rank, line, distance: gap })
      }
    }
  }

  requests
}

// Returns the nearest of the open peaks that ask for each of a catalogue's lines. Those that ask
// for one line are next to each other, with the shorter and then the earlier first.
fn find_matches(requests: [Request], is_open: [Bool]) -> List<Request> {
  claim every each in result { requests.has(each) }
  claim every each in result { each.rank < is_open.size and is_open[each.rank] }
  claim if lines_ascend(requests) { lines_differ(result) }

  var matches = List<Request>()
  matches.reserve(requests.size)
  for at, request in requests {
    invariant every each in matches {
      any i in 0..at { requests[i] == each }
    }

    if not is_open[request.rank] { continue }
    if matches.last() is some(rival) and rival.line.wavelength == request.line.wavelength {
      if request.distance < rival.distance { matches[matches.size - 1] = request }
    } else {
      matches.push(request)
    }
  }

  matches
}
