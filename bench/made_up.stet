// Makes up the catalogues, the peaks and the flames of an analyst's day, for the other programs.

import random

// Wavelengths are in femtometres.
pub const picometre = 1000
pub const shortest = 200_000_000
pub const longest = 900_000_000
const line_count = 1_000_000
const peak_count = 50_000
const flame_count = 1000

// A few are empty, most have some hundreds of lines, and a few share the rest of the million.
pub fn made_up_catalogues(edit rng: random.Rng) -> List<List<Int>> {
  var sizes = List.filled(5, 0)
  for _ in 0..475 { sizes.push(rng.between(100, 900)) }
  for left in reverse 1..20 {
    share = (line_count - sizes.sum()) / (left + 1)
    sizes.push(rng.between(share / 2, share * 3 / 2))
  }

  sizes.push(line_count - sizes.sum())
  rng.shuffle(edit sizes)
  sizes.map(size => made_up_catalogue(size, edit rng))
}

// Lines come in close clusters, which crowd toward the short end. About one in 100 is a repeat.
fn made_up_catalogue(size: Int, edit rng: random.Rng) -> List<Int> {
  cluster_width = 50_000
  span = longest - cluster_width - shortest
  var wavelengths = List<Int>()
  wavelengths.reserve_exact(size)
  while wavelengths.size < size {
    fraction = rng.below(span)
    start = shortest + fraction * fraction / span
    var wavelength = start
    for _ in 0..min(rng.between(1, 8), size - wavelengths.size) {
      if not rng.chance(0.013) { wavelength = start + rng.below(cluster_width) }
      wavelengths.push(wavelength)
    }
  }

  wavelengths.sort()
  wavelengths
}

// Flames have about 200 peaks each, and every other one is in rising order.
pub fn made_up_peaks(catalogues: [List<Int>], edit rng: random.Rng) -> List<Int> {
  var peaks = List<Int>(), is_rising = true
  while peaks.size < peak_count {
    size = min(rng.between(150, 250), peak_count - peaks.size)
    var flame = List.filled_by(size, _ => made_up_peak(catalogues, edit rng))
    if is_rising { flame.sort() }
    is_rising = not is_rising
    peaks.append(flame)
  }

  peaks
}

// Most peaks are near some catalogue's line, a few are beyond an end, and the rest are anywhere.
fn made_up_peak(catalogues: [List<Int>], edit rng: random.Rng) -> Int {
  kind = rng.below(100)
  if kind < 80 and rng.choice(catalogues[rng.below(catalogues.size)]) is some(wavelength) {
    return wavelength + rng.between(-5000, 5000)
  }

  match kind {
    98 => shortest - rng.between(1, 50_000_000)
    99 => longest + rng.between(1, 50_000_000)
    else => rng.between(shortest, longest)
  }
}

// The catalogues that were put in a flame, and the peaks that they gave.
pub data Flame { substances: List<Int>, peaks: List<Int> }

pub fn made_up_flames(catalogues: [List<Int>], edit rng: random.Rng) -> List<Flame> {
  List.filled_by(flame_count, _ => made_up_flame(catalogues, edit rng))
}

// Five substances give 12 peaks each, which are off by up to 2 pm.
fn made_up_flame(catalogues: [List<Int>], edit rng: random.Rng) -> Flame {
  var substances = List<Int>(), peaks = List<Int>()
  while substances.size < 5 {
    catalogue = rng.below(catalogues.size)
    lines = catalogues[catalogue]
    if lines.is_empty() or substances.has(catalogue) { continue }
    substances.push(catalogue)
    for _ in 0..12 {
      peaks.push(lines[rng.below(lines.size)] + rng.between(-2 * picometre, 2 * picometre))
    }
  }

  rng.shuffle(edit peaks)
  Flame { substances, peaks }
}
