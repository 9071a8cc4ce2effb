// Keeps track of what becomes of each peak.

part of flame

// What has become of a peak.
pub type Fate = set_aside | open | matched(Credit)
pub data Credit { round: Size, line: Line }

// Every peak's fate, by rank, and which of them are open. The rounds read `is_open` in place of the
// fates, which take so much more room that the peaks that are set aside would crowd the others out
// of the cache.
type Fates { by_rank: List<Fate>, is_open: List<Bool>, open_count: Size }
  claim are_open(@is_open, @by_rank) and @open_count == @by_rank.count(fate => fate is :open)

fn Fates.new(take by_rank: List<Fate>) -> Fates {
  claim result.by_rank == by_rank

  is_open = by_rank.map(fate => fate is :open)
  open_count = by_rank.count(fate => fate is :open)
  Fates { by_rank, is_open, open_count }
}

// Gives a round's matches to their peaks, which are then no longer open.
fn Fates.close(edit self, matches: [Request], round: Size) {
  spec before = old @by_rank

  proved require lines_differ(matches), has_no_clash(@by_rank)
  proved require every fate in @by_rank {
    if fate is :matched(credit) { credit.round < round }
  }

  proved require every j, each in matches {
    each.rank < @by_rank.size
      and @by_rank[each.rank] is :open
      and every i in 0..j { matches[i].rank != each.rank }
  }

  claim @by_rank.size == before.size and has_no_clash(@by_rank)
  claim @open_count == old @open_count - matches.size
  claim every rank in 0..@by_rank.size {
    @by_rank[rank] == before[rank]
      or any i in 0..matches.size { matches[i].gives(rank, round, @by_rank[rank]) }
  }

  claim count_matched(@by_rank, round) == matches.size
  claim every earlier in 0..round {
    count_matched(@by_rank, earlier) == count_matched(before, earlier)
  }

  claim every earlier in 0..=round { count_open(@by_rank, earlier) == count_open(before, earlier) }

  for at, request in matches {
    invariant every i in at..matches.size { @by_rank[matches[i].rank] is :open }

    @by_rank[request.rank] = :matched(Credit { round, line: request.line })
    @is_open[request.rank] = false
  }

  @open_count -= matches.size
}
