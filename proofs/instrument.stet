// Why what holds of the sorted peaks also holds of the flame as it was given.

part of emission

proof fn echoes_keep_their_numbers(
  optics: Optics,
  peaks: [Int],
  numbers: [Int],
  ranks: [Int],
  fates: [Fate],
  analysis: Analysis,
) {
  require numbers.size == peaks.size, ranks.size == peaks.size
  require every number in numbers { 0 <= number < peaks.size }
  require every peak in 0..peaks.size {
    0 <= ranks[peak] < peaks.size and numbers[ranks[peak]] == peak
  }

  require every j in 0..peaks.size {
    every i in 0..j {
      (peaks[numbers[i]], numbers[i]) < (peaks[numbers[j]], numbers[j])
    }
  }

  require are_sifted(optics, numbers.map(number => peaks[number]), fates)
  require every peak in 0..peaks.size {
    analysis.set_aside.has(peak) == (fates[ranks[peak]] is :set_aside)
  }

  claim every peak in 0..peaks.size {
    analysis.set_aside.has(peak)
      == (not (optics.shortest <= peaks[peak] <= optics.longest)
        or analysis.is_echo(peaks, optics.resolution, peak))
  }
}

proof fn reordering_keeps_counts(
  numbers: [Int],
  ranks: [Int],
  by_rank: [Fate],
  by_number: [Fate],
  round_count: Int,
) {
  require ranks.size == by_rank.size,
    numbers.size == by_rank.size,
    is_permutation(numbers, range_list(0, by_rank.size))
  require every peak in 0..by_rank.size {
    0 <= ranks[peak] < by_rank.size and numbers[ranks[peak]] == peak
  }

  require by_number == ranks.map(rank => by_rank[rank])
  claim every round in 0..round_count {
    count_matched(by_number, round) == count_matched(by_rank, round)
      and count_open(by_number, round) == count_open(by_rank, round)
  }

  prove is_permutation(by_number, by_rank) by { ranks_reorder(numbers, ranks, by_rank) }
}

proof fn ranks_reorder(numbers: [Int], ranks: [Int], fates: [Fate]) {
  require ranks.size == fates.size,
    numbers.size == fates.size,
    is_permutation(numbers, range_list(0, fates.size))
  require every peak in 0..fates.size {
    0 <= ranks[peak] < fates.size and numbers[ranks[peak]] == peak
  }

  claim is_permutation(ranks.map(rank => fates[rank]), fates)

  spec reordered = ranks.map(rank => fates[rank])

  // The numbers are a permutation of the range, so what they pick from one list is too.
  permutation_map(numbers, range_list(0, fates.size), peak => reordered.get(peak) else Fate.open)
  prove numbers.map(peak => reordered.get(peak) else Fate.open) == fates
  prove range_list(0, fates.size).map(peak => reordered.get(peak) else Fate.open) == reordered
}
