// The steps that `Instrument.analyze` takes with a flame, each of which has a file in flame/:
//
// 1. sorting.stet puts the peaks in ascending order. A peak's rank is its place in that order.
// 2. sifting.stet sets aside the peaks outside the range, and the echoes.
// 3. requests.stet looks up each kept peak once, for the lines that it asks for.
// 4. rounds.stet names a substance in each round. winner.stet finds it, and fates.stet keeps track
//    of which peaks are still open.
// 5. report.stet lists each peak under its fate, by the number that it was given with.

part flame/sorting
part flame/sifting
part flame/requests
part flame/rounds
part flame/winner
part flame/fates
part flame/report
part proofs/flame/sifting
part proofs/flame/requests
part proofs/flame/rounds
part proofs/flame/winner
part proofs/flame/fates
part proofs/flame/report

import ./emission { Analysis, Index, Match, Substance, may_match }
import ./line { Line }
import ./optics { Optics, million }
import ./proofs/keys { is_ascending }

// Takes steps 2 to 4. They only see the sorted peaks, so the order that those were given in can't
// change what's named.
pub fn name_substances(
  index: Index,
  optics: Optics,
  chances: [Int],
  peaks: [Int],
  least_score: Int,
) -> Outcome {
  proved require is_ascending(peaks), least_score >= 1
  proved require chances.size == index.catalogues().size, every chance in chances { chance >= 0 }
  claim every winner in result.winners {
    winner.catalogue < chances.size and winner.score >= least_score
  }

  claim are_different(result.winners) and has_no_clash(result.fates)
  claim result.fates.size == peaks.size
  claim are_sifted(optics, peaks, result.fates)
  claim are_scored(result.winners, chances, result.fates)
  claim every rank in 0..peaks.size {
    result.fates[rank].suits(peaks[rank], index.catalogues(), optics, result.winners)
  }

  claim Index.nearest.calls.size <= peaks.size

  fates = sift(optics, peaks)
  requests = gather_requests(index, optics, chances.size, peaks, fates)
  run_rounds(requests, chances, fates, least_score)
}
