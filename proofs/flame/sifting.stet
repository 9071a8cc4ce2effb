// Which peaks are set aside.

part of flame

// Whether the peaks that are set aside are just those outside the range and the echoes.
pub spec fn are_sifted(optics: Optics, peaks: [Int], fates: [Fate]) -> Bool {
  fates.size == peaks.size and every rank in 0..peaks.size {
    (fates[rank] is :set_aside) == should_set_aside(optics, peaks, fates, rank)
  }
}

spec fn should_set_aside(optics: Optics, peaks: [Int], fates: [Fate], rank: Int) -> Bool {
  require 0 <= rank < min(peaks.size, fates.size)

  not (optics.shortest <= peaks[rank] <= optics.longest) or any kept in 0..rank {
    fates[kept] is not :set_aside and peaks[rank] - peaks[kept] < optics.resolution
  }
}
