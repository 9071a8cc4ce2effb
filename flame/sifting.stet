// Sets aside the peaks that take no part in the rounds.

part of flame

// Sets aside the peaks outside the range and the echoes, and opens the rest. The peaks ascend, so
// of those that have been kept, the last is the nearest.
fn sift(optics: Optics, peaks: [Int]) -> List<Fate> {
  proved require is_ascending(peaks)
  claim are_sifted(optics, peaks, result)
  claim every fate in result { fate is not :matched(_) }

  var fates = List.filled(peaks.size, Fate.set_aside)
  var last_kept: Int? = none
  for rank, peak in peaks {
    // `last_kept` is the longest of the peaks that have been kept.
    invariant every each in 0..peaks.size {
      if fates[each] is not :set_aside {
        each < rank and last_kept is some(kept) and peaks[each] <= kept
      }
    }

    invariant if last_kept is some(kept) {
      any each in 0..rank { fates[each] is :open and peaks[each] == kept }
    }

    if not optics.measures(peak) { continue }
    if last_kept is some(kept) and not optics.resolves(kept, peak) { continue }
    fates[rank] = :open
    last_kept = peak
  }

  fates
}
