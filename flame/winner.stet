// Finds the catalogue that wins one round, while counting the matches of as few as it can.

part of flame

// A catalogue that hasn't been named yet. Closing peaks never gives it more matches, so it has at
// most as many as when they were last counted.
data Contender { catalogue: Size, most_matches: Size }

// Returns the catalogues that any peak asks for, in order.
fn first_contenders(requests: [List<Request>]) -> List<Contender> {
  claim are_contenders(result, requests.size)
  claim every catalogue, list in requests {
    list.is_empty() or result.has(Contender { catalogue, most_matches: list.size })
  }

  var contenders = List<Contender>()
  contenders.reserve(requests.size)
  for catalogue, list in requests {
    if not list.is_empty() {
      contenders.push(Contender { catalogue, most_matches: list.size })
    }
  }

  contenders
}

// What a round's scores are worked out from, and what the highest has to reach.
data Round {
  requests: [List<Request>],
  chances: [Int],
  is_open: [Bool],
  open_count: Size,
  least_score: Int,
}

// The contender at this place in their list can't do better than `best_score` in this round.
data Hope { place: Size, best_score: Int }

// The contender at this place has been counted in this round, and has exactly this score.
data Standing { place: Size, score: Int }

// Returns the first contender with the highest score, if that reaches the least score. Counting is
// the slow part, so contenders are counted from the highest hope down, until no hope beats the
// leader. Their order then only matters in a tie.
fn Round.find_winner(self, edit contenders: List<Contender>) -> Standing? {
  proved require @can_score(contenders)
  claim are_same_catalogues(contenders, old contenders)
  claim if result is some(best) { @is_exact(best, contenders) and best.score >= @least_score }

  // No contender is passed over while it can still hope to win.
  claim every contender in contenders {
    hope = million * min(contender.most_matches, @open_count)
      - @chances[contender.catalogue] * @open_count
    hope < @least_score
      or (result is some(best)
        and (-best.score, contenders[best.place].catalogue) <= (-hope, contender.catalogue))
  }

  favorite = try @highest_hope(contenders)
  var leader = @count_favorites(favorite, edit contenders)

  // A favorite's last count often still holds, and then nothing has to be put in order.
  if leader.score < favorite.best_score { leader = @count_rivals(leader, edit contenders) }
  if leader.score >= @least_score { leader } else { none }
}

// Returns the first of the highest hopes, if that reaches the least score.
fn Round.highest_hope(self, contenders: [Contender]) -> Hope? {
  proved require @can_score(contenders)
  claim if result is some(favorite) {
    @is_favorite(favorite, contenders)
  } else {
    every contender in contenders { @hope_of(contender) < @least_score }
  }

  var highest: Hope? = none, to_reach = @least_score
  for place, contender in contenders {
    invariant to_reach == if highest is some(hope) { hope.best_score + 1 } else { @least_score }

    best_score = @hope_reaching(to_reach, contender) else continue
    highest = Hope { place, best_score }
    to_reach = best_score + 1
  }

  highest
}

// Counts the favorite, and then the later contenders with the same hope, until one lives up to it.
// Returns the best of those.
fn Round.count_favorites(self, favorite: Hope, edit contenders: List<Contender>) -> Standing {
  proved require @can_score(contenders), @is_favorite(favorite, contenders)
  claim are_same_catalogues(contenders, old contenders) and @is_exact(result, contenders)
  claim if result.score >= favorite.best_score { @is_safe(result, contenders) }

  var leader = @count(favorite.place, edit contenders)
  for place in favorite.place + 1..contenders.size {
    invariant every earlier in 0..place {
      hope = @hope_of(contenders[earlier])
      hope < favorite.best_score or leader.holds_off(earlier, hope)
    }

    if leader.score >= favorite.best_score { break }
    if @hope_reaching(favorite.best_score, contenders[place]) is none { continue }
    leader = better(leader, @count(place, edit contenders))
  }

  leader
}

// Counts the contenders that could still take the lead, and returns the one that ends up with it.
fn Round.count_rivals(self, first_leader: Standing, edit contenders: List<Contender>) -> Standing {
  proved require @can_score(contenders)
  claim are_same_catalogues(contenders, old contenders) and @is_safe(result, contenders)
  claim result == first_leader or @is_exact(result, contenders)

  var rivals = @rivals_of(first_leader, contenders), leader = first_leader
  while rivals.pop(is_higher) is some(hope) and hope.at_best().beats(leader) {
    decreases rivals.size
    invariant are_same_catalogues(contenders, old contenders)
    invariant leader == first_leader or @is_exact(leader, contenders)
    invariant are_rivals(rivals.items(), contenders.size)
    invariant every place, contender in contenders {
      @is_out_or_waiting(place, contender, leader, rivals.items())
    }

    leader = better(leader, @count(hope.place, edit contenders))
  }

  leader
}

// Returns the hopes that beat the leader and reach the least score.
fn Round.rivals_of(self, leader: Standing, contenders: [Contender]) -> Heap<Hope> {
  proved require @can_score(contenders)
  claim are_rivals(result.items(), contenders.size)
  claim every place, contender in contenders {
    @is_out_or_waiting(place, contender, leader, result.items())
  }

  to_reach = max(leader.score, @least_score)
  var rivals = Heap<Hope>()
  for place, contender in contenders {
    best_score = @hope_reaching(to_reach, contender) else continue
    hope = Hope { place, best_score }
    if hope.at_best().beats(leader) { rivals.push(hope, is_higher) }
  }

  rivals
}

// Returns the best score that a contender can hope for, or none if that's under `score`.
fn Round.hope_reaching(self, score: Int, contender: Contender) -> Int? {
  // A chance only lowers a score, so this rules out most contenders before theirs is read.
  if million * contender.most_matches < score { return none }

  hope = @score(contender.catalogue, min(contender.most_matches, @open_count))
  if hope >= score { hope } else { none }
}

// Counts a contender's matches, and keeps that count as its limit.
fn Round.count(self, place: Size, edit contenders: List<Contender>) -> Standing {
  edit contender = contenders[place]
  contender.most_matches = find_matches(@requests[contender.catalogue], @is_open).size
  Standing { place, score: @score(contender.catalogue, contender.most_matches) }
}

fn Round.score(self, catalogue: Size, match_count: Size) -> Int {
  million * match_count - @chances[catalogue] * @open_count
}

// The higher score wins. Contenders are in the catalogues' order, so the earlier place wins a tie.
fn Standing.beats(self, other: Standing) -> Bool {
  @score > other.score or (@score == other.score and @place < other.place)
}

fn better(one: Standing, other: Standing) -> Standing {
  if one.beats(other) { one } else { other }
}

// What a count would give if none of the contender's matches had been lost.
fn Hope.at_best(self) -> Standing { Standing { place: @place, score: @best_score } }

fn is_higher(one: Hope, other: Hope) -> Bool { one.at_best().beats(other.at_best()) }
