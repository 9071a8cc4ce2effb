// Names substances in rounds. This module only sees a flame's peaks in ascending order, so the
// order that they were given in can't matter. A peak's rank is its place in that order.

part proofs/rounds

import ./emission { Index }
import ./line { Line, distance, is_answer }
import ./optics { Optics, million }
import ./proofs/keys { is_ascending }

// What has become of a peak.
pub type Fate = set_aside | open | matched(Credit)
pub data Credit { round: Size, line: Line }

// Every peak's fate, by rank, and which of them are open. The rounds read `is_open` in place of the
// fates, which take so much more room that the peaks that are set aside would crowd the others out
// of the cache.
type Fates { by_rank: List<Fate>, is_open: List<Bool>, open_count: Size }
  claim are_open(@is_open, @by_rank) and @open_count == @by_rank.count(fate => fate is :open)

fn Fates.new(take by_rank: List<Fate>) -> Fates {
  claim result.by_rank == by_rank

  is_open = by_rank.map(fate => fate is :open)
  open_count = by_rank.count(fate => fate is :open)
  Fates { by_rank, is_open, open_count }
}

pub data Winner { catalogue: Size, score: Int }

// A winner for each round, and a fate for each peak.
pub data Outcome { winners: List<Winner>, fates: List<Fate> }

// Whether this is the catalogue's nearest line to a peak in the range, and is within the tolerance.
pub spec fn may_match(wavelengths: [Int], optics: Optics, peak: Int, line: Line) -> Bool {
  opaque

  optics.shortest <= peak <= optics.longest
    and is_answer(wavelengths, peak, line)
    and distance(line.wavelength, peak) <= optics.tolerance
}

// Whether the rules allow this fate for a peak. Whether it's set aside depends on the other peaks
// too, so `are_sifted` says that.
pub spec fn Fate.suits(
  self,
  peak: Int,
  catalogues: [List<Int>],
  optics: Optics,
  winners: [Winner],
) -> Bool {
  match self {
    :set_aside => true
    :open => optics.shortest <= peak <= optics.longest
    :matched(credit) => credit.round < winners.size
      and winners[credit.round].catalogue < catalogues.size
      and may_match(catalogues[winners[credit.round].catalogue], optics, peak, credit.line)
  }
}

// Whether the peaks that are set aside are just those outside the range and the echoes.
pub spec fn are_sifted(optics: Optics, peaks: [Int], fates: [Fate]) -> Bool {
  fates.size == peaks.size and every rank in 0..peaks.size {
    (fates[rank] is :set_aside) == should_set_aside(optics, peaks, fates, rank)
  }
}

spec fn should_set_aside(optics: Optics, peaks: [Int], fates: [Fate], rank: Int) -> Bool {
  require 0 <= rank < min(peaks.size, fates.size)

  not (optics.shortest <= peaks[rank] <= optics.longest) or any kept in 0..rank {
    fates[kept] is not :set_aside and peaks[rank] - peaks[kept] < optics.resolution
  }
}

// Whether two peaks were matched to the same line of the same substance.
pub spec fn Fate.clashes_with(self, other: Fate) -> Bool {
  self is :matched(a)
    and other is :matched(b)
    and a.round == b.round
    and a.line.wavelength == b.line.wavelength
}

pub spec fn has_no_clash(fates: [Fate]) -> Bool {
  every i in 0..fates.size {
    every j in 0..fates.size { i == j or not fates[i].clashes_with(fates[j]) }
  }
}

pub spec fn are_different(winners: [Winner]) -> Bool {
  every j in 0..winners.size {
    every i in 0..j { winners[i].catalogue != winners[j].catalogue }
  }
}

pub spec fn count_matched(fates: [Fate], round: Int) -> Int {
  fates.count(fate => fate is :matched(credit) and credit.round == round)
}

// How many peaks were open at the start of a round.
pub spec fn count_open(fates: [Fate], round: Int) -> Int {
  fates.count(fate => fate is :open or (fate is :matched(credit) and credit.round >= round))
}

// Whether each winner's score comes from the peaks that were matched and open in its round.
pub spec fn are_scored(winners: [Winner], chances: [Int], fates: [Fate]) -> Bool {
  every round, winner in winners {
    winner.catalogue < chances.size
      and winner.score
        == million * count_matched(fates, round)
          - chances[winner.catalogue] * count_open(fates, round)
  }
}

// A peak that asks for a line.
data Request { rank: Size, line: Line, distance: Int }

pub fn run_rounds(
  index: Index,
  optics: Optics,
  chances: [Int],
  peaks: [Int],
  least_score: Int,
) -> Outcome {
  proved require is_ascending(peaks), least_score >= 1
  proved require chances.size == index.catalogues().size, every chance in chances { chance >= 0 }
  claim every winner in result.winners {
    winner.catalogue < chances.size and winner.score >= least_score
  }

  claim are_different(result.winners) and has_no_clash(result.fates)
  claim result.fates.size == peaks.size
  claim are_sifted(optics, peaks, result.fates)
  claim are_scored(result.winners, chances, result.fates)
  claim every rank in 0..peaks.size {
    result.fates[rank].suits(peaks[rank], index.catalogues(), optics, result.winners)
  }

  claim Index.nearest.calls.size <= peaks.size

  var fates = Fates(starting_fates(optics, peaks))
  spec at_start = fates.by_rank
  requests = gather_requests(index, optics, chances.size, peaks, fates.by_rank)
  var winners = List<Winner>(), most_matches = requests.map(list => list.size)
  for round in 0..chances.size {
    invariant winners.size == round
      and fates.by_rank.size == peaks.size
      and most_matches.size == chances.size
    invariant every earlier in winners {
      earlier.catalogue < chances.size
        and earlier.score >= least_score
        and most_matches[earlier.catalogue] == 0
    }

    // Each round keeps the rules that the result has to meet.
    invariant are_different(winners) and has_no_clash(fates.by_rank)
    invariant are_scored(winners, chances, fates.by_rank)
    invariant every rank in 0..peaks.size {
      fates.by_rank[rank].suits(peaks[rank], index.catalogues(), optics, winners)
    }

    invariant every rank in 0..peaks.size {
      (fates.by_rank[rank] is :set_aside) == (at_start[rank] is :set_aside)
    }

    winner = find_winner(
      requests,
      chances,
      fates.is_open,
      fates.open_count,
      least_score,
      edit most_matches,
    ) else break
    prove count_open(fates.by_rank, round) == fates.open_count
    fates.close(find_matches(requests[winner.catalogue], fates.is_open), round)

    // With no matches, it can't reach the least score again.
    most_matches[winner.catalogue] = 0
    winners.push(winner)
  }

  Outcome { winners, fates: fates.by_rank }
}

// Sets aside the peaks outside the range and the echoes, and opens the rest. The peaks ascend, so
// of those that have been kept, the last is the nearest.
fn starting_fates(optics: Optics, peaks: [Int]) -> List<Fate> {
  proved require is_ascending(peaks)
  claim are_sifted(optics, peaks, result)
  claim every fate in result { fate is not :matched(_) }

  var fates = List.filled(peaks.size, Fate.set_aside)
  var last_kept: Int? = none
  for rank, peak in peaks {
    // `last_kept` is the longest of the peaks that have been kept.
    invariant every each in 0..peaks.size {
      if fates[each] is not :set_aside {
        each < rank and last_kept is some(kept) and peaks[each] <= kept
      }
    }

    invariant if last_kept is some(kept) {
      any each in 0..rank { fates[each] is :open and peaks[each] == kept }
    }

    if not optics.measures(peak) { continue }
    if last_kept is some(kept) and not optics.resolves(kept, peak) { continue }
    fates[rank] = :open
    last_kept = peak
  }

  fates
}

// Returns each catalogue's requests, in order of rank. A peak asks for the same lines in every
// round, so this is the only time that it's looked up.
fn gather_requests(
  index: Index,
  optics: Optics,
  catalogue_count: Size,
  peaks: [Int],
  fates: [Fate],
) -> List<List<Request>> {
  spec catalogues = index.catalogues()

  proved require is_ascending(peaks), catalogue_count == catalogues.size
  proved require are_sifted(optics, peaks, fates)
  claim result.size == catalogue_count
  claim every c in 0..catalogue_count {
    are_requests(result[c], catalogues[c], optics, peaks, peaks.size)
  }

  claim every c in 0..catalogue_count { lines_ascend(result[c]) } by {
    requests_ascend(result[c], catalogues[c], optics, peaks)
  }

  claim Index.nearest.calls.size <= peaks.size

  var requests = List.filled(catalogue_count, List<Request>())
  for rank, peak in peaks {
    invariant requests.size == catalogue_count and Index.nearest.calls.size <= rank
    invariant every c in 0..catalogue_count {
      are_requests(requests[c], catalogues[c], optics, peaks, rank)
    }

    if fates[rank] is not :open { continue }
    for catalogue, answer in index.nearest(peak) {
      invariant every c in 0..catalogue_count {
        are_requests(
          requests[c],
          catalogues[c],
          optics,
          peaks,
          if c < catalogue { rank + 1 } else { rank },
        )
      }

      if answer is some(line) and optics.distance_if_near(line.wavelength, peak) is some(gap) {
        requests[catalogue].push(Request { rank, line, distance: gap })
      }
    }
  }

  requests
}

// Returns the first catalogue with the highest score, if that reaches the least score.
//
// Closing peaks never gives a catalogue more matches. So `most_matches` keeps each one's last
// count, which gives the best score that it can hope for. Catalogues are counted again from the
// highest hope down, until no hope beats the leader. So their order only matters in a tie.
fn find_winner(
  requests: [List<Request>],
  chances: [Int],
  is_open: [Bool],
  open_count: Size,
  least_score: Int,
  edit most_matches: List<Int>,
) -> Winner? {
  proved require least_score >= 1, every chance in chances { chance >= 0 }
  proved require most_matches.size == chances.size
  claim most_matches.size == chances.size
  claim every c in 0..chances.size {
    if (old most_matches)[c] == 0 { most_matches[c] == 0 }
  }

  claim if result is some(best) {
    best.catalogue < chances.size
      and best.score >= least_score
      and (old most_matches)[best.catalogue] > 0
  }

  claim if result is some(best) {
    best.catalogue < min(requests.size, chances.size)
      and best.score
        == million * find_matches(requests[best.catalogue], is_open).size
          - chances[best.catalogue] * open_count
  }

  // No catalogue is passed over while it can still hope to win.
  claim every c, most in most_matches {
    hope = million * min(most, open_count) - chances[c] * open_count
    hope < least_score or (result is some(best) and (-best.score, best.catalogue) <= (-hope, c))
  }

  spec at_start = most_matches
  round = Round { requests, chances, is_open, open_count }
  var favorite = Candidate { catalogue: 0, score: least_score - 1 }
  for catalogue, most in most_matches {
    invariant if favorite.score >= least_score {
      favorite.catalogue < catalogue
        and favorite.score == round.hope_of(favorite.catalogue, at_start)
    }

    invariant every c in 0..catalogue {
      round.hope_of(c, at_start) < least_score or favorite.holds_off(c, round.hope_of(c, at_start))
    }

    // This is quicker than working out the hope, and rules out most catalogues.
    if million * most <= favorite.score { continue }
    hope = round.hope(catalogue, most)
    if hope.score > favorite.score { favorite = hope }
  }

  if favorite.score < least_score { return none }

  // The favorite's last count often still holds, and then nothing has to be put in order.
  var leader = round.recount(favorite.catalogue, edit most_matches)
  if leader == favorite { return leader }

  var rivals = Heap<Candidate>()
  for catalogue in 0..chances.size {
    invariant leader.catalogue < min(requests.size, chances.size)
      and at_start[leader.catalogue] > 0
      and leader.score
        == million * find_matches(requests[leader.catalogue], is_open).size
          - chances[leader.catalogue] * open_count
    invariant are_rivals(rivals.items(), favorite, at_start)
    invariant every c in 0..chances.size {
      round.hope_of(c, most_matches) <= favorite.score
        or leader.holds_off(c, round.hope_of(c, most_matches))
    }

    invariant every c in 0..catalogue {
      round.is_out_or_waiting(c, most_matches, least_score, leader, rivals.items())
    }

    if million * most_matches[catalogue] < least_score { continue }
    hope = round.hope(catalogue, most_matches[catalogue])
    if hope.score < least_score or not beats(hope, leader) { continue }

    // Those that tied with the favorite come next, and are in order already.
    if hope.score == favorite.score {
      leader = better(leader, round.recount(catalogue, edit most_matches))
      if leader == hope { return leader }
    } else {
      rivals.push(hope, beats)
    }
  }

  while rivals.pop(beats) is some(hope) and beats(hope, leader) {
    decreases rivals.size
    invariant are_rivals(rivals.items(), favorite, at_start)
    invariant every c in 0..chances.size {
      round.is_out_or_waiting(c, most_matches, least_score, leader, rivals.items())
    }

    leader = better(leader, round.recount(hope.catalogue, edit most_matches))
  }

  if leader.score >= least_score { leader } else { none }
}

// A catalogue that might win a round, with its score or the best that it can hope for.
type Candidate = Winner

// The higher score wins, and the earlier catalogue wins a tie.
fn beats(one: Candidate, other: Candidate) -> Bool {
  one.score > other.score or (one.score == other.score and one.catalogue < other.catalogue)
}

fn better(one: Candidate, other: Candidate) -> Candidate {
  if beats(one, other) { one } else { other }
}

// What a round's scores are worked out from.
data Round { requests: [List<Request>], chances: [Int], is_open: [Bool], open_count: Size }

fn Round.score(self, catalogue: Size, match_count: Size) -> Int {
  million * match_count - @chances[catalogue] * @open_count
}

fn Round.hope(self, catalogue: Size, most_matches: Size) -> Candidate {
  Candidate { catalogue, score: @score(catalogue, min(most_matches, @open_count)) }
}

fn Round.recount(self, catalogue: Size, edit most_matches: List<Int>) -> Candidate {
  most_matches[catalogue] = find_matches(@requests[catalogue], @is_open).size
  Candidate { catalogue, score: @score(catalogue, most_matches[catalogue]) }
}

// Returns the nearest of the open peaks that ask for each of a catalogue's lines. Those that ask
// for one line are next to each other, with the shorter and then the earlier first.
fn find_matches(requests: [Request], is_open: [Bool]) -> List<Request> {
  claim every each in result { requests.has(each) }
  claim every each in result { each.rank < is_open.size and is_open[each.rank] }
  claim if lines_ascend(requests) { lines_differ(result) }

  var matches = List<Request>()
  matches.reserve(requests.size)
  for at, request in requests {
    invariant every each in matches {
      any i in 0..at { requests[i] == each }
    }

    if not is_open[request.rank] { continue }
    if matches.last() is some(rival) and rival.line.wavelength == request.line.wavelength {
      if request.distance < rival.distance { matches[matches.size - 1] = request }
    } else {
      matches.push(request)
    }
  }

  matches
}

// Gives a round's matches to their peaks, which are then no longer open.
fn Fates.close(edit self, matches: [Request], round: Size) {
  spec before = old @by_rank

  proved require lines_differ(matches), has_no_clash(@by_rank)
  proved require every fate in @by_rank {
    if fate is :matched(credit) { credit.round < round }
  }

  proved require every j, each in matches {
    each.rank < @by_rank.size
      and @by_rank[each.rank] is :open
      and every i in 0..j { matches[i].rank != each.rank }
  }

  claim @by_rank.size == before.size and has_no_clash(@by_rank)
  claim @open_count == old @open_count - matches.size
  claim every rank in 0..@by_rank.size {
    @by_rank[rank] == before[rank]
      or any i in 0..matches.size { matches[i].gives(rank, round, @by_rank[rank]) }
  }

  claim count_matched(@by_rank, round) == matches.size
  claim every earlier in 0..round {
    count_matched(@by_rank, earlier) == count_matched(before, earlier)
  }

  claim every earlier in 0..=round { count_open(@by_rank, earlier) == count_open(before, earlier) }

  for at, request in matches {
    invariant every i in at..matches.size { @by_rank[matches[i].rank] is :open }

    @by_rank[request.rank] = :matched(Credit { round, line: request.line })
    @is_open[request.rank] = false
  }

  @open_count -= matches.size
}
