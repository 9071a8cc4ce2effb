// What's known of the substances partway through a report.

part of flame

// Whether these are the winners, and each one's matches are among the first `count` fates, in
// order.
spec fn are_reported(
  substances: [Substance],
  winners: [Winner],
  chances: [Int],
  fates: [Fate],
  count: Int,
) -> Bool {
  substances.size == winners.size and every round, substance in substances {
    substance.catalogue == winners[round].catalogue
      and substance.score == winners[round].score
      and chances.get(substance.catalogue) == substance.chance
      and every j, each in substance.matches {
        each.peak < min(count, fates.size)
          and (fates[each.peak] is :matched(credit)
            and credit.round == round
            and credit.line == each.line)
          and every i in 0..j { substance.matches[i].peak < each.peak }
      }
  }
}
