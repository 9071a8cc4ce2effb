// A slow, plain version of an instrument, written from README.md's rules. It shares no code with
// the real one.

import emission { Analysis, Line, Match, Substance }

pub data Setup {
  catalogues: List<List<Int>>,
  shortest: Int,
  longest: Int,
  tolerance: Int,
  resolution: Int = 0,
}

fn distance(a: Int, b: Int) -> i128 { max(i128(a) - b, i128(b) - a) }

pub fn Setup.chances(self) -> List<Int> {
  range = List.filled_by(@longest - @shortest + 1, i => @shortest + i)
  @catalogues.map(lines => {
    near = range.count(wavelength => lines.any(line => distance(line, wavelength) <= @tolerance))
    near * 1_000_000 / range.size
  })
}

fn Setup.matches(self, lines: [Int], peaks: [Int], open: [Size]) -> List<Match> {
  var asking = List<Match>()
  for peak in open {
    position = lines.find_min_by(line => distance(line, peaks[peak])) else continue
    line = Line { wavelength: lines[position], position }
    if distance(line.wavelength, peaks[peak]) <= @tolerance { asking.push(Match { peak, line }) }
  }

  asking.filter(one => {
    rivals = asking.filter(rival => rival.line == one.line)
    one == rivals.min_by(rival => {
      (distance(rival.line.wavelength, peaks[rival.peak]), peaks[rival.peak], rival.peak)
    })
  })
}

pub fn Setup.analyze(self, peaks: [Int], least_score: Int) -> Analysis {
  var open = List<Size>(), set_aside = List<Size>(), substances = List<Substance>()
  for (peak, number) in List.filled_by(peaks.size, i => (peaks[i], i)).sorted() {
    is_kept = @shortest <= peak <= @longest
      and not open.any(kept => distance(peaks[kept], peak) < @resolution)
    if is_kept { open.push(number) } else { set_aside.push(number) }
  }

  open.sort()
  set_aside.sort()

  chances = @chances()
  loop {
    var candidates = List<Substance>()
    for catalogue, chance in chances {
      if substances.any(named => named.catalogue == catalogue) { continue }
      matches = @matches(@catalogues[catalogue], peaks, open)
      score = 1_000_000 * matches.size - chance * open.size
      if score >= least_score {
        candidates.push(Substance { catalogue, chance, score, matches })
      }
    }

    best = candidates.min_by(candidate => (-candidate.score, candidate.catalogue)) else break
    open.retain(peak => best.matches.all(one => one.peak != peak))
    substances.push(best)
  }

  Analysis { substances, unexplained: open, set_aside }
}
