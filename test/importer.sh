#!/bin/sh
# Checks that a program which adds this package can be proved. Its prover owes our `proved require`
# lines again, and can refuse one that passes here.
set -e

package=$PWD
project=$(mktemp -d)
trap 'rm -rf "$project"' EXIT

stet new "$project" tool empty
cd "$project"
stet add "$package" lab/emission
sed 's|^import emission|import lab/emission|' "$package/demo/main.stet" > src/main.stet
stet prove --thorough

# Its own claims about an answer need no steps, and no thorough search.
cat > src/main.stet <<'END'
import lab/emission { Analysis, Index, Instrument, Line }

pub fn nearest_in_one(wavelengths: List<Int>, peak: Int) -> Line? {
  claim if succeeds { (result is none) == wavelengths.is_empty() }
  claim if succeeds and result is some(line) { line.position < wavelengths.size }

  Index.new([wavelengths]).nearest(peak)[0]
}

pub fn nearest_in_each(catalogues: [List<Int>], peak: Int) -> List<Line?> {
  claim if succeeds {
    every catalogue, answer in result {
      wavelengths = catalogues[catalogue]
      if answer is some(line) { line.position < wavelengths.size } else { wavelengths.is_empty() }
    }
  }

  Index.new(catalogues).nearest(peak)
}

pub fn nearest_in(index: Index, catalogue: Size, peak: Int) -> Line? {
  proved require catalogue < index.catalogues().size
  claim (result is none) == index.catalogues()[catalogue].is_empty()
  claim if result is some(line) { line.position < index.catalogues()[catalogue].size }
  claim never panics

  index.nearest(peak)[catalogue]
}

pub fn analyze(catalogues: [List<Int>], peaks: [Int]) -> Analysis {
  claim if succeeds {
    every substance in result.substances {
      substance.catalogue < catalogues.size
        and every each in substance.matches { each.peak < peaks.size }
    }
  }

  Instrument.new(Index.new(catalogues), 0, 99, 2).analyze(peaks, 1)
}

fn main() {
  Console.print("{analyze([[1]], [2]).unexplained}")
  Console.print("{nearest_in_one([1], 2) == nearest_in(Index.new([[1]]), 0, 2)}")
}
END
stet prove
