// What a catalogue's keys mean, and why a peak's rank among them is the position of its answer.

import ../level { Encoding, Word }
import ../line { is_nearest }

pub spec fn is_ascending<W: Exact + Ordered>(keys: [W]) -> Bool {
  every j in 0..keys.size {
    every i in 0..j { keys[i] <= keys[j] }
  }
}

// Whether this many of some ascending keys are below the peak.
pub spec fn is_rank<W: Word>(keys: [W], peak: W, rank: Int) -> Bool {
  0 <= rank <= keys.size
    and (rank == 0 or keys[rank - 1] < peak)
    and (rank == keys.size or peak <= keys[rank])
}

pub proof fn count_is_rank<W: Word>(keys: [W], peak: W) {
  require is_ascending(keys)
  claim is_rank(keys, peak, keys.count(key => key < peak))

  if keys.size > 0 { count_is_rank(keys[..keys.size - 1], peak) }
}

// Whether these can be merged into a level.
pub spec fn are_keys<W: Word>(keys: [W]) -> Bool {
  is_ascending(keys) and every i in 0..keys.size { keys[i] < W.padding() }
}

pub spec fn are_ascending(catalogues: [List<Int>]) -> Bool {
  every depth in 0..catalogues.size { is_ascending(catalogues[depth]) }
}

// Whether these are a catalogue's wavelengths in order, apart from its repeats.
pub spec fn has_same_lines(found: [Int], wavelengths: [Int]) -> Bool {
  opaque

  is_ascending(found)
    and (every line in found { wavelengths.has(line) })
    and every line in wavelengths { found.has(line) }
}

// Whether this is a catalogue that the encoding can make keys for.
pub spec fn can_encode<E: Encoding>(wavelengths: [Int], encoding: E) -> Bool {
  is_ascending(wavelengths) and every i in 0..wavelengths.size { encoding.covers(wavelengths[i]) }
}

// The wavelength after line i and its repeats, or its own if there's none.
pub spec fn next_longer(wavelengths: [Int], i: Int) -> Int {
  require 0 <= i < wavelengths.size
  decreases wavelengths.size - i

  if i + 1 == wavelengths.size { return wavelengths[i] }
  if wavelengths[i + 1] != wavelengths[i] {
    wavelengths[i + 1]
  } else {
    next_longer(wavelengths, i + 1)
  }
}

pub proof fn nothing_lies_between(wavelengths: [Int], i: Int) {
  require is_ascending(wavelengths), 0 <= i < wavelengths.size
  decreases wavelengths.size - i
  claim wavelengths[i] <= next_longer(wavelengths, i) <= wavelengths[wavelengths.size - 1]
  claim every j in i..wavelengths.size {
    if wavelengths[j] == wavelengths[i] {
      next_longer(wavelengths, i) == next_longer(wavelengths, j)
    } else {
      next_longer(wavelengths, i) <= wavelengths[j]
    }
  }

  if i + 1 < wavelengths.size { nothing_lies_between(wavelengths, i + 1) }
}

// Twice the midpoint between line i and the next longer one.
pub spec fn double_reach(wavelengths: [Int], i: Int) -> Int {
  require 0 <= i < wavelengths.size

  wavelengths[i] + next_longer(wavelengths, i)
}

// Whether there's a key for each line but the longest, which encodes that line's reach.
pub spec fn has_keys<E: Encoding>(wavelengths: [Int], encoding: E, keys: [E.Key]) -> Bool {
  longest = wavelengths.last() else return keys.size == 0
  keys.size < wavelengths.size and wavelengths[keys.size] == longest and every i in 0..keys.size {
    wavelengths[i] < longest
      and keys[i] < E.Key.padding()
      and keys[i].int() == encoding.key_of(double_reach(wavelengths, i))
  }
}

pub proof fn keys_can_be_merged<E: Encoding>(wavelengths: [Int], encoding: E, keys: [E.Key]) {
  require is_ascending(wavelengths), has_keys(wavelengths, encoding, keys)
  claim are_keys(keys)

  prove every j in 0..keys.size {
    every i in 0..j { keys[i] <= keys[j] }
  } by {
    // An earlier line's next longer one is no longer than line j's, so nor is its reach.
    nothing_lies_between(wavelengths, j)
  }
}

// The first line that reaches a peak is the nearest to it.
pub proof fn first_to_reach_is_nearest(wavelengths: [Int], peak: Int, position: Int) {
  require is_ascending(wavelengths), 0 <= position < wavelengths.size
  require position == 0 or wavelengths[position - 1] < wavelengths[wavelengths.size - 1]
  require position == 0 or double_reach(wavelengths, position - 1) < 2 * peak
  require wavelengths[position] == wavelengths[wavelengths.size - 1]
    or 2 * peak <= double_reach(wavelengths, position)
  claim is_nearest(wavelengths, peak, position)

  nothing_lies_between(wavelengths, position)
}
