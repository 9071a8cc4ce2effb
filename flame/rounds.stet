// Names substances in rounds, each of which closes the peaks that its winner matched.

part of flame

pub data Winner { catalogue: Size, score: Int }

// A winner for each round, and a fate for each peak.
pub data Outcome { winners: List<Winner>, fates: List<Fate> }

fn run_rounds(
  requests: [List<Request>],
  chances: [Int],
  take sifted: List<Fate>,
  least_score: Int,
) -> Outcome {
  spec at_start = old sifted

  proved require requests.size == chances.size, every chance in chances { chance >= 0 }
  proved require every list in requests { lines_ascend(list) and ranks_ascend(list) }
  proved require every fate in sifted { fate is not :matched(_) }
  claim every winner in result.winners {
    winner.catalogue < chances.size and winner.score >= least_score
  }

  claim are_different(result.winners) and has_no_clash(result.fates)
  claim are_scored(result.winners, chances, result.fates)
  claim are_granted(at_start, result.fates, requests, result.winners)

  var fates = Fates(sifted), winners = List<Winner>(), contenders = first_contenders(requests)
  for number in 0..chances.size {
    invariant winners.size == number and are_contenders(contenders, chances.size)
    invariant every earlier in winners {
      earlier.catalogue < chances.size
        and earlier.score >= least_score
        and every contender in contenders { contender.catalogue != earlier.catalogue }
    }

    // Each round keeps the rules that the result has to meet.
    invariant are_different(winners) and has_no_clash(fates.by_rank)
    invariant are_scored(winners, chances, fates.by_rank)
    invariant are_granted(at_start, fates.by_rank, requests, winners)

    round = Round {
      requests,
      chances,
      is_open: fates.is_open,
      open_count: fates.open_count,
      least_score,
    }

    best = round.find_winner(edit contenders) else break
    catalogue = contenders.remove(best.place).catalogue
    prove count_open(fates.by_rank, number) == fates.open_count
    fates.close(find_matches(requests[catalogue], fates.is_open), number)
    winners.push(Winner { catalogue, score: best.score })
  }

  Outcome { winners, fates: fates.by_rank }
}
