// Names substances in rounds. This module only sees a flame's peaks in ascending order, so the
// order that they were given in can't matter. A peak's rank is its place in that order.

import ./emission { Index }
import ./line { Line }
import ./optics { Optics, million }

// What has become of a peak.
pub type Fate = set_aside | open | matched(Credit)
pub data Credit { round: Size, line: Line }

pub data Winner { catalogue: Size, score: Int }

// A winner for each round, and a fate for each peak.
pub data Outcome { winners: List<Winner>, fates: List<Fate> }

// A peak that asks for a line.
data Request { rank: Size, line: Line, distance: Int }

pub fn run_rounds(
  index: Index,
  optics: Optics,
  chances: [Int],
  peaks: [Int],
  least_score: Int,
) -> Outcome {
  requests = gather_requests(index, optics, chances.size, peaks)
  var fates: List<Fate> = peaks.map(peak => if optics.measures(peak) { :open } else { :set_aside })
  var winners = List<Winner>(), most_matches = requests.map(list => list.size)
  while find_winner(requests, chances, fates, least_score, edit most_matches) is some(winner) {
    for request in find_matches(requests[winner.catalogue], fates) {
      fates[request.rank] = :matched(Credit { round: winners.size, line: request.line })
    }

    // With no matches, it can't reach the least score again.
    most_matches[winner.catalogue] = 0
    winners.push(winner)
  }

  Outcome { winners, fates }
}

// Returns each catalogue's requests, in order of rank. A peak asks for the same lines in every
// round, so this is the only time that it's looked up.
fn gather_requests(
  index: Index,
  optics: Optics,
  catalogue_count: Size,
  peaks: [Int],
) -> List<List<Request>> {
  var requests = List.filled(catalogue_count, List<Request>())
  for rank, peak in peaks {
    if not optics.measures(peak) { continue }
    for catalogue, answer in index.nearest(peak) {
      if answer is some(line) and optics.distance_if_near(line.wavelength, peak) is some(distance) {
        requests[catalogue].push(Request { rank, line, distance })
      }
    }
  }

  requests
}

// Returns the first catalogue with the highest score, if that reaches the least score.
//
// Closing peaks never gives a catalogue more matches. So `most_matches` keeps each one's last
// count, and it's only counted again if that many would put it in the lead.
fn find_winner(
  requests: [List<Request>],
  chances: [Int],
  fates: [Fate],
  least_score: Int,
  edit most_matches: List<Int>,
) -> Winner? {
  open_count = fates.count(fate => fate is :open)
  var winner: Winner? = none, score_to_beat = least_score - 1
  for catalogue, chance in chances {
    luck = chance * open_count
    if million * min(most_matches[catalogue], open_count) - luck <= score_to_beat { continue }

    most_matches[catalogue] = find_matches(requests[catalogue], fates).size
    score = million * most_matches[catalogue] - luck
    if score > score_to_beat {
      winner = Winner { catalogue, score }
      score_to_beat = score
    }
  }

  winner
}

// Returns the nearest of the open peaks that ask for each of a catalogue's lines. Those that ask
// for one line are next to each other, with the shorter and then the earlier first.
fn find_matches(requests: [Request], fates: [Fate]) -> List<Request> {
  var matches = List<Request>()
  for request in requests {
    if fates[request.rank] is not :open { continue }
    if matches.last() is some(rival) and rival.line.wavelength == request.line.wavelength {
      if request.distance < rival.distance { matches[matches.size - 1] = request }
    } else {
      matches.push(request)
    }
  }

  matches
}
