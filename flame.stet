// The steps of analyzing a flame, between sorting its peaks and reporting them. This module only
// sees the peaks in ascending order, so the order that they were given in can't matter. A peak's
// rank is its place in that order.

part flame/fates, flame/requests, flame/rounds, flame/sifting, flame/winner
part proofs/flame/fates
part proofs/flame/requests
part proofs/flame/rounds
part proofs/flame/sifting
part proofs/flame/winner

import hint
import ./emission { Index, may_match }
import ./line { Line }
import ./optics { Optics, million }
import ./proofs/keys { is_ascending }

pub fn name_substances(
  index: Index,
  optics: Optics,
  chances: [Int],
  peaks: [Int],
  least_score: Int,
) -> Outcome {
  proved require is_ascending(peaks), least_score >= 1
  proved require chances.size == index.catalogues().size, every chance in chances { chance >= 0 }
  claim every winner in result.winners {
    winner.catalogue < chances.size and winner.score >= least_score
  }

  claim are_different(result.winners) and has_no_clash(result.fates)
  claim result.fates.size == peaks.size
  claim are_sifted(optics, peaks, result.fates)
  claim are_scored(result.winners, chances, result.fates)
  claim every rank in 0..peaks.size {
    result.fates[rank].suits(peaks[rank], index.catalogues(), optics, result.winners)
  }

  claim Index.nearest.calls.size <= peaks.size

  fates = sift(optics, peaks)
  requests = gather_requests(index, optics, chances.size, peaks, fates)
  run_rounds(requests, chances, fates, least_score)
}
