// What the fates of a flame's peaks have to meet, and how they're counted.

part of flame

// Whether the flags say which fates are open.
spec fn are_open(is_open: [Bool], fates: [Fate]) -> Bool {
  is_open.size == fates.size
    and every rank in 0..fates.size { is_open[rank] == (fates[rank] is :open) }
}

// Whether the rules allow this fate for a peak. Whether it's set aside depends on the other peaks
// too, so `are_sifted` says that.
pub spec fn Fate.suits(
  self,
  peak: Int,
  catalogues: [List<Int>],
  optics: Optics,
  winners: [Winner],
) -> Bool {
  match self {
    :set_aside => true
    :open => optics.shortest <= peak <= optics.longest
    :matched(credit) => credit.round < winners.size
      and winners[credit.round].catalogue < catalogues.size
      and may_match(catalogues[winners[credit.round].catalogue], optics, peak, credit.line)
  }
}

// Whether two peaks were matched to the same line of the same substance.
pub spec fn Fate.clashes_with(self, other: Fate) -> Bool {
  self is :matched(a)
    and other is :matched(b)
    and a.round == b.round
    and a.line.wavelength == b.line.wavelength
}

pub spec fn has_no_clash(fates: [Fate]) -> Bool {
  every i in 0..fates.size {
    every j in 0..fates.size { i == j or not fates[i].clashes_with(fates[j]) }
  }
}

pub spec fn count_matched(fates: [Fate], round: Int) -> Int {
  fates.count(fate => fate is :matched(credit) and credit.round == round)
}

// How many peaks were open at the start of a round.
pub spec fn count_open(fates: [Fate], round: Int) -> Int {
  fates.count(fate => fate is :open or (fate is :matched(credit) and credit.round >= round))
}
