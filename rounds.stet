// Names substances in rounds. This module only sees a flame's peaks in ascending order, so the
// order that they were given in can't matter. A peak's rank is its place in that order.

part proofs/rounds

import hint
import ./emission { Index }
import ./line { Line, distance, is_answer }
import ./optics { Optics, million }
import ./proofs/keys { is_ascending }

// What has become of a peak.
pub type Fate = set_aside | open | matched(Credit)
pub data Credit { round: Size, line: Line }

// Every peak's fate, by rank, and which of them are open. The rounds read `is_open` in place of the
// fates, which take so much more room that the peaks that are set aside would crowd the others out
// of the cache.
type Fates { by_rank: List<Fate>, is_open: List<Bool>, open_count: Size }
  claim are_open(@is_open, @by_rank) and @open_count == @by_rank.count(fate => fate is :open)

fn Fates.new(take by_rank: List<Fate>) -> Fates {
  claim result.by_rank == by_rank

  is_open = by_rank.map(fate => fate is :open)
  open_count = by_rank.count(fate => fate is :open)
  Fates { by_rank, is_open, open_count }
}

pub data Winner { catalogue: Size, score: Int }

// A winner for each round, and a fate for each peak.
pub data Outcome { winners: List<Winner>, fates: List<Fate> }

// Whether this is the catalogue's nearest line to a peak in the range, and is within the tolerance.
pub spec fn may_match(wavelengths: [Int], optics: Optics, peak: Int, line: Line) -> Bool {
  opaque

  optics.shortest <= peak <= optics.longest
    and is_answer(wavelengths, peak, line)
    and distance(line.wavelength, peak) <= optics.tolerance
}

// Whether the rules allow this fate for a peak. Whether it's set aside depends on the other peaks
// too, so `are_sifted` says that.
pub spec fn Fate.suits(
  self,
  peak: Int,
  catalogues: [List<Int>],
  optics: Optics,
  winners: [Winner],
) -> Bool {
  match self {
    :set_aside => true
    :open => optics.shortest <= peak <= optics.longest
    :matched(credit) => credit.round < winners.size
      and winners[credit.round].catalogue < catalogues.size
      and may_match(catalogues[winners[credit.round].catalogue], optics, peak, credit.line)
  }
}

// Whether the peaks that are set aside are just those outside the range and the echoes.
pub spec fn are_sifted(optics: Optics, peaks: [Int], fates: [Fate]) -> Bool {
  fates.size == peaks.size and every rank in 0..peaks.size {
    (fates[rank] is :set_aside) == should_set_aside(optics, peaks, fates, rank)
  }
}

spec fn should_set_aside(optics: Optics, peaks: [Int], fates: [Fate], rank: Int) -> Bool {
  require 0 <= rank < min(peaks.size, fates.size)

  not (optics.shortest <= peaks[rank] <= optics.longest) or any kept in 0..rank {
    fates[kept] is not :set_aside and peaks[rank] - peaks[kept] < optics.resolution
  }
}

// Whether two peaks were matched to the same line of the same substance.
pub spec fn Fate.clashes_with(self, other: Fate) -> Bool {
  self is :matched(a)
    and other is :matched(b)
    and a.round == b.round
    and a.line.wavelength == b.line.wavelength
}

pub spec fn has_no_clash(fates: [Fate]) -> Bool {
  every i in 0..fates.size {
    every j in 0..fates.size { i == j or not fates[i].clashes_with(fates[j]) }
  }
}

pub spec fn are_different(winners: [Winner]) -> Bool {
  every j in 0..winners.size {
    every i in 0..j { winners[i].catalogue != winners[j].catalogue }
  }
}

pub spec fn count_matched(fates: [Fate], round: Int) -> Int {
  fates.count(fate => fate is :matched(credit) and credit.round == round)
}

// How many peaks were open at the start of a round.
pub spec fn count_open(fates: [Fate], round: Int) -> Int {
  fates.count(fate => fate is :open or (fate is :matched(credit) and credit.round >= round))
}

// Whether each winner's score comes from the peaks that were matched and open in its round.
pub spec fn are_scored(winners: [Winner], chances: [Int], fates: [Fate]) -> Bool {
  every round, winner in winners {
    winner.catalogue < chances.size
      and winner.score
        == million * count_matched(fates, round)
          - chances[winner.catalogue] * count_open(fates, round)
  }
}

// A peak that asks for a line.
data Request { rank: Size, line: Line, distance: Int }

pub fn run_rounds(
  index: Index,
  optics: Optics,
  chances: [Int],
  peaks: [Int],
  least_score: Int,
) -> Outcome {
  proved require is_ascending(peaks), least_score >= 1
  proved require chances.size == index.catalogues().size, every chance in chances { chance >= 0 }
  claim every winner in result.winners {
    winner.catalogue < chances.size and winner.score >= least_score
  }

  claim are_different(result.winners) and has_no_clash(result.fates)
  claim result.fates.size == peaks.size
  claim are_sifted(optics, peaks, result.fates)
  claim are_scored(result.winners, chances, result.fates)
  claim every rank in 0..peaks.size {
    result.fates[rank].suits(peaks[rank], index.catalogues(), optics, result.winners)
  }

  claim Index.nearest.calls.size <= peaks.size

  var fates = Fates(starting_fates(optics, peaks))
  spec at_start = fates.by_rank
  requests = gather_requests(index, optics, chances.size, peaks, fates.by_rank)
  var winners = List<Winner>(), contenders = first_contenders(requests)
  for number in 0..chances.size {
    invariant winners.size == number and fates.by_rank.size == peaks.size
    invariant are_contenders(contenders, chances.size)
    invariant every earlier in winners {
      earlier.catalogue < chances.size
        and earlier.score >= least_score
        and every contender in contenders { contender.catalogue != earlier.catalogue }
    }

    // Each round keeps the rules that the result has to meet.
    invariant are_different(winners) and has_no_clash(fates.by_rank)
    invariant are_scored(winners, chances, fates.by_rank)
    invariant every rank in 0..peaks.size {
      fates.by_rank[rank].suits(peaks[rank], index.catalogues(), optics, winners)
    }

    invariant every rank in 0..peaks.size {
      (fates.by_rank[rank] is :set_aside) == (at_start[rank] is :set_aside)
    }

    round = Round {
      requests,
      chances,
      is_open: fates.is_open,
      open_count: fates.open_count,
      least_score,
    }

    best = round.find_winner(edit contenders) else break
    catalogue = contenders.remove(best.place).catalogue
    prove count_open(fates.by_rank, number) == fates.open_count
    fates.close(find_matches(requests[catalogue], fates.is_open), number)
    winners.push(Winner { catalogue, score: best.score })
  }

  Outcome { winners, fates: fates.by_rank }
}

// Sets aside the peaks outside the range and the echoes, and opens the rest. The peaks ascend, so
// of those that have been kept, the last is the nearest.
fn starting_fates(optics: Optics, peaks: [Int]) -> List<Fate> {
  proved require is_ascending(peaks)
  claim are_sifted(optics, peaks, result)
  claim every fate in result { fate is not :matched(_) }

  var fates = List.filled(peaks.size, Fate.set_aside)
  var last_kept: Int? = none
  for rank, peak in peaks {
    // `last_kept` is the longest of the peaks that have been kept.
    invariant every each in 0..peaks.size {
      if fates[each] is not :set_aside {
        each < rank and last_kept is some(kept) and peaks[each] <= kept
      }
    }

    invariant if last_kept is some(kept) {
      any each in 0..rank { fates[each] is :open and peaks[each] == kept }
    }

    if not optics.measures(peak) { continue }
    if last_kept is some(kept) and not optics.resolves(kept, peak) { continue }
    fates[rank] = :open
    last_kept = peak
  }

  fates
}

// Returns each catalogue's requests, in order of rank. A peak asks for the same lines in every
// round, so this is the only time that it's looked up.
fn gather_requests(
  index: Index,
  optics: Optics,
  catalogue_count: Size,
  peaks: [Int],
  fates: [Fate],
) -> List<List<Request>> {
  spec catalogues = index.catalogues()

  proved require is_ascending(peaks), catalogue_count == catalogues.size
  proved require are_sifted(optics, peaks, fates)
  claim result.size == catalogue_count
  claim every c in 0..catalogue_count {
    are_requests(result[c], catalogues[c], optics, peaks, peaks.size)
  }

  claim every c in 0..catalogue_count { lines_ascend(result[c]) } by {
    requests_ascend(result[c], catalogues[c], optics, peaks)
  }

  claim Index.nearest.calls.size <= peaks.size

  // A flame spends much of its time in this loop, which is quicker with the registers to itself.
  hint.no_inline()
  var requests = List.filled(catalogue_count, List<Request>())
  for rank, peak in peaks {
    invariant requests.size == catalogue_count and Index.nearest.calls.size <= rank
    invariant every c in 0..catalogue_count {
      are_requests(requests[c], catalogues[c], optics, peaks, rank)
    }

    if fates[rank] is not :open { continue }
    for catalogue, answer in index.nearest(peak) {
      invariant every c in 0..catalogue_count {
        are_requests(
          requests[c],
          catalogues[c],
          optics,
          peaks,
          if c < catalogue { rank + 1 } else { rank },
        )
      }

      if answer is some(line) and optics.distance_if_near(line.wavelength, peak) is some(gap) {
        requests[catalogue].push(Request { rank, line, distance: gap })
      }
    }
  }

  requests
}

// A catalogue that hasn't been named yet. Closing peaks never gives it more matches, so it has at
// most as many as when they were last counted.
data Contender { catalogue: Size, most_matches: Size }

// Returns the catalogues that any peak asks for, in order.
fn first_contenders(requests: [List<Request>]) -> List<Contender> {
  claim are_contenders(result, requests.size)
  claim every catalogue, list in requests {
    list.is_empty() or result.has(Contender { catalogue, most_matches: list.size })
  }

  var contenders = List<Contender>()
  contenders.reserve(requests.size)
  for catalogue, list in requests {
    invariant are_contenders(contenders, catalogue)
    invariant every c in 0..catalogue {
      requests[c].is_empty()
        or contenders.has(Contender { catalogue: c, most_matches: requests[c].size })
    }

    if not list.is_empty() {
      contenders.push(Contender { catalogue, most_matches: list.size })
    }
  }

  contenders
}

// What a round's scores are worked out from, and what the highest has to reach.
data Round {
  requests: [List<Request>],
  chances: [Int],
  is_open: [Bool],
  open_count: Size,
  least_score: Int,
}

// The contender at this place in their list can't do better than `best_score` in this round.
data Hope { place: Size, best_score: Int }

// The contender at this place has been counted in this round, and has exactly this score.
data Standing { place: Size, score: Int }

// Returns the first contender with the highest score, if that reaches the least score. Counting is
// the slow part, so contenders are counted from the highest hope down, until no hope beats the
// leader. Their order then only matters in a tie.
fn Round.find_winner(self, edit contenders: List<Contender>) -> Standing? {
  proved require @can_score(contenders)
  claim are_same_catalogues(contenders, old contenders)
  claim if result is some(best) { @is_exact(best, contenders) and best.score >= @least_score }

  // No contender is passed over while it can still hope to win.
  claim every contender in contenders {
    hope = million * min(contender.most_matches, @open_count)
      - @chances[contender.catalogue] * @open_count
    hope < @least_score
      or (result is some(best)
        and (-best.score, contenders[best.place].catalogue) <= (-hope, contender.catalogue))
  }

  favorite = try @highest_hope(contenders)
  var leader = @count_favorites(favorite, edit contenders)

  // A favorite's last count often still holds, and then nothing has to be put in order.
  if leader.score < favorite.best_score { leader = @count_rivals(leader, edit contenders) }
  if leader.score >= @least_score { leader } else { none }
}

// Returns the first of the highest hopes, if that reaches the least score.
fn Round.highest_hope(self, contenders: [Contender]) -> Hope? {
  proved require @can_score(contenders)
  claim if result is some(favorite) {
    @is_favorite(favorite, contenders)
  } else {
    every contender in contenders { @hope_of(contender) < @least_score }
  }

  var highest: Hope? = none, to_reach = @least_score
  for place, contender in contenders {
    invariant to_reach == if highest is some(hope) { hope.best_score + 1 } else { @least_score }
    invariant every earlier in 0..place { @hope_of(contenders[earlier]) < to_reach }
    invariant if highest is some(hope) {
      hope.place < place
        and every earlier in 0..hope.place { @hope_of(contenders[earlier]) < hope.best_score }
    }

    best_score = @hope_reaching(to_reach, contender) else continue
    highest = Hope { place, best_score }
    to_reach = best_score + 1
  }

  highest
}

// Counts the favorite, and then the later contenders with the same hope, until one lives up to it.
// Returns the best of those.
fn Round.count_favorites(self, favorite: Hope, edit contenders: List<Contender>) -> Standing {
  proved require @can_score(contenders), @is_favorite(favorite, contenders)
  claim are_same_catalogues(contenders, old contenders) and @is_exact(result, contenders)
  claim if result.score >= favorite.best_score { @is_safe(result, contenders) }

  var leader = @count(favorite.place, edit contenders)
  for place in favorite.place + 1..contenders.size {
    invariant are_same_catalogues(contenders, old contenders) and @is_exact(leader, contenders)
    invariant leader.place < place
    invariant every later in place..contenders.size { contenders[later] == (old contenders)[later] }
    invariant every earlier in 0..place {
      hope = @hope_of(contenders[earlier])
      hope < favorite.best_score or leader.holds_off(earlier, hope)
    }

    if leader.score >= favorite.best_score { break }
    if @hope_reaching(favorite.best_score, contenders[place]) is none { continue }
    leader = better(leader, @count(place, edit contenders))
  }

  leader
}

// Counts the contenders that could still take the lead, and returns the one that ends up with it.
fn Round.count_rivals(self, first_leader: Standing, edit contenders: List<Contender>) -> Standing {
  proved require @can_score(contenders)
  claim are_same_catalogues(contenders, old contenders) and @is_safe(result, contenders)
  claim result == first_leader or @is_exact(result, contenders)

  var rivals = @rivals_of(first_leader, contenders), leader = first_leader
  while rivals.pop(is_higher) is some(hope) and hope.at_best().beats(leader) {
    decreases rivals.size
    invariant are_same_catalogues(contenders, old contenders)
    invariant leader == first_leader or @is_exact(leader, contenders)
    invariant are_rivals(rivals.items(), contenders.size)
    invariant every place, contender in contenders {
      @is_out_or_waiting(place, contender, leader, rivals.items())
    }

    leader = better(leader, @count(hope.place, edit contenders))
  }

  leader
}

// Returns the hopes that beat the leader and reach the least score.
fn Round.rivals_of(self, leader: Standing, contenders: [Contender]) -> Heap<Hope> {
  proved require @can_score(contenders)
  claim are_rivals(result.items(), contenders.size)
  claim every place, contender in contenders {
    @is_out_or_waiting(place, contender, leader, result.items())
  }

  to_reach = max(leader.score, @least_score)
  var rivals = Heap<Hope>()
  for place, contender in contenders {
    invariant are_rivals(rivals.items(), contenders.size)
    invariant every earlier in 0..place {
      @is_out_or_waiting(earlier, contenders[earlier], leader, rivals.items())
    }

    best_score = @hope_reaching(to_reach, contender) else continue
    hope = Hope { place, best_score }
    if hope.at_best().beats(leader) { rivals.push(hope, is_higher) }
  }

  rivals
}

// Returns the best score that a contender can hope for, or none if that's under `score`.
fn Round.hope_reaching(self, score: Int, contender: Contender) -> Int? {
  // A chance only lowers a score, so this rules out most contenders before theirs is read.
  if million * contender.most_matches < score { return none }

  hope = @score(contender.catalogue, min(contender.most_matches, @open_count))
  if hope >= score { hope } else { none }
}

// Counts a contender's matches, and keeps that count as its limit.
fn Round.count(self, place: Size, edit contenders: List<Contender>) -> Standing {
  edit contender = contenders[place]
  contender.most_matches = find_matches(@requests[contender.catalogue], @is_open).size
  Standing { place, score: @score(contender.catalogue, contender.most_matches) }
}

fn Round.score(self, catalogue: Size, match_count: Size) -> Int {
  million * match_count - @chances[catalogue] * @open_count
}

// The higher score wins. Contenders are in the catalogues' order, so the earlier place wins a tie.
fn Standing.beats(self, other: Standing) -> Bool {
  @score > other.score or (@score == other.score and @place < other.place)
}

fn better(one: Standing, other: Standing) -> Standing {
  if one.beats(other) { one } else { other }
}

// What a count would give if none of the contender's matches had been lost.
fn Hope.at_best(self) -> Standing { Standing { place: @place, score: @best_score } }

fn is_higher(one: Hope, other: Hope) -> Bool { one.at_best().beats(other.at_best()) }

// Returns the nearest of the open peaks that ask for each of a catalogue's lines. Those that ask
// for one line are next to each other, with the shorter and then the earlier first.
fn find_matches(requests: [Request], is_open: [Bool]) -> List<Request> {
  claim every each in result { requests.has(each) }
  claim every each in result { each.rank < is_open.size and is_open[each.rank] }
  claim if lines_ascend(requests) { lines_differ(result) }

  var matches = List<Request>()
  matches.reserve(requests.size)
  for at, request in requests {
    invariant every each in matches {
      any i in 0..at { requests[i] == each }
    }

    if not is_open[request.rank] { continue }
    if matches.last() is some(rival) and rival.line.wavelength == request.line.wavelength {
      if request.distance < rival.distance { matches[matches.size - 1] = request }
    } else {
      matches.push(request)
    }
  }

  matches
}

// Gives a round's matches to their peaks, which are then no longer open.
fn Fates.close(edit self, matches: [Request], round: Size) {
  spec before = old @by_rank

  proved require lines_differ(matches), has_no_clash(@by_rank)
  proved require every fate in @by_rank {
    if fate is :matched(credit) { credit.round < round }
  }

  proved require every j, each in matches {
    each.rank < @by_rank.size
      and @by_rank[each.rank] is :open
      and every i in 0..j { matches[i].rank != each.rank }
  }

  claim @by_rank.size == before.size and has_no_clash(@by_rank)
  claim @open_count == old @open_count - matches.size
  claim every rank in 0..@by_rank.size {
    @by_rank[rank] == before[rank]
      or any i in 0..matches.size { matches[i].gives(rank, round, @by_rank[rank]) }
  }

  claim count_matched(@by_rank, round) == matches.size
  claim every earlier in 0..round {
    count_matched(@by_rank, earlier) == count_matched(before, earlier)
  }

  claim every earlier in 0..=round { count_open(@by_rank, earlier) == count_open(before, earlier) }

  for at, request in matches {
    invariant every i in at..matches.size { @by_rank[matches[i].rank] is :open }

    @by_rank[request.rank] = :matched(Credit { round, line: request.line })
    @is_open[request.rank] = false
  }

  @open_count -= matches.size
}
