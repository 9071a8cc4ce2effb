// What's known partway through a round.

part of flame

// Whether these are among the first `count` catalogues, in order.
spec fn are_contenders(contenders: [Contender], count: Int) -> Bool {
  every j in 0..contenders.size {
    contenders[j].catalogue < count
      and every i in 0..j { contenders[i].catalogue < contenders[j].catalogue }
  }
}

spec fn are_same_catalogues(contenders: [Contender], before: [Contender]) -> Bool {
  contenders.size == before.size
    and every place in 0..before.size { contenders[place].catalogue == before[place].catalogue }
}

spec fn Round.can_score(self, contenders: [Contender]) -> Bool {
  @requests.size == @chances.size
    and are_contenders(contenders, @chances.size)
    and every chance in @chances { chance >= 0 }
}

// The best score that a contender can hope for.
spec fn Round.hope_of(self, contender: Contender) -> Int {
  require contender.catalogue < @chances.size

  million * min(contender.most_matches, @open_count) - @chances[contender.catalogue] * @open_count
}

// Whether this is the score that its contender's matches give.
spec fn Round.is_exact(self, standing: Standing, contenders: [Contender]) -> Bool {
  catalogue = contenders.get(standing.place)?.catalogue else return false
  catalogue < min(@requests.size, @chances.size)
    and standing.score
      == million * find_matches(@requests[catalogue], @is_open).size
        - @chances[catalogue] * @open_count
}

// Whether the contender at that place wouldn't take the lead from this one with that score.
spec fn Standing.holds_off(self, place: Int, score: Int) -> Bool {
  score < @score or (score == @score and @place <= place)
}

// Whether no contender hopes for more than this, and no earlier one for as much.
spec fn Round.is_favorite(self, favorite: Hope, contenders: [Contender]) -> Bool {
  require @can_score(contenders)

  favorite.place < contenders.size and every place, contender in contenders {
    favorite.at_best().holds_off(place, @hope_of(contender))
  }
}

// Whether no contender can hope to win in place of the leader.
spec fn Round.is_safe(self, leader: Standing, contenders: [Contender]) -> Bool {
  require @can_score(contenders)

  every place, contender in contenders { @is_out_or_waiting(place, contender, leader, []) }
}

// Whether these are a heap of the hopes of some of `count` contenders.
spec fn are_rivals(rivals: [Hope], count: Int) -> Bool {
  is_heap(rivals, is_higher) and every rival in rivals { rival.place < count }
}

// Whether a contender has no hope of winning, or is waiting to be counted.
spec fn Round.is_out_or_waiting(
  self,
  place: Int,
  contender: Contender,
  leader: Standing,
  rivals: [Hope],
) -> Bool {
  require contender.catalogue < @chances.size

  hope = @hope_of(contender)
  hope < @least_score
    or leader.holds_off(place, hope)
    or any rival in rivals { rival.place == place and rival.best_score == hope }
}
