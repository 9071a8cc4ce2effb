// What each round keeps true of the winners and the fates.

part of flame

pub spec fn are_different(winners: [Winner]) -> Bool {
  every j in 0..winners.size {
    every i in 0..j { winners[i].catalogue != winners[j].catalogue }
  }
}

// Whether each winner's score comes from the peaks that were matched and open in its round.
pub spec fn are_scored(winners: [Winner], chances: [Int], fates: [Fate]) -> Bool {
  every round, winner in winners {
    winner.catalogue < chances.size
      and winner.score
        == million * count_matched(fates, round)
          - chances[winner.catalogue] * count_open(fates, round)
  }
}

// Whether the only fates that have changed are those of open peaks, whose requests to a winner were
// granted.
spec fn are_granted(
  before: [Fate],
  fates: [Fate],
  requests: [List<Request>],
  winners: [Winner],
) -> Bool {
  fates.size == before.size and every rank, fate in fates {
    fate == before[rank]
      or (before[rank] is :open
        and fate is :matched(credit)
        and credit.round < winners.size
        and winners[credit.round].catalogue < requests.size
        and any request in requests[winners[credit.round].catalogue] {
          request.gives(rank, credit.round, fate)
        })
  }
}
