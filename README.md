# emission

A Stet package that finds the emission line nearest a measured peak in each of hundreds of
catalogues. It uses fractional cascading, so a query is one binary search and then a few comparisons
for each catalogue. From the same index, it names the substances in a whole flame.

## Using it

Add it to your project with `stet add path/to/emission lab/emission`. It needs no permissions.

```stet
import lab/emission { Index }

fn main() {
  sodium: List<Int> = [330_237, 588_995, 589_592]
  lithium: List<Int> = [610_360, 670_780]
  index = Index.new([sodium, [], lithium])

  for answer in index.nearest(589_000) {
    if answer is some(line) {
      Console.print("line {line.position}, at {line.wavelength} pm")
    } else {
      Console.print("no line")
    }
  }
}
```
```text
line 1, at 588995 pm
no line
line 0, at 610360 pm
```

| Call | What it does |
|-|-|
| `Index.new(catalogues)` | Builds a fixed index from lists of wavelengths, each sorted from shortest to longest. It fails with `Unsorted { catalogue, position }` at the first line that's out of order. |
| `index.nearest(peak)` | Returns a `Line { wavelength, position }` for each catalogue, in order, or `none` for an empty one. |

A wavelength is any `Int`, in a unit of your choice, so ties are exact. They go to the shorter
wavelength. `position` is the line's index in the list that you gave, so you can use it to look up
an intensity or a label. For a repeated wavelength, it's the index of the first.

## Naming the substances in a flame

Counting near peaks misleads, because a dense catalogue is near everything. An instrument only gives
a catalogue credit for its matches beyond luck.

```stet
import lab/emission { Index, Instrument }

fn main() {
  sodium: List<Int> = [330_237, 588_995, 589_592]
  potassium: List<Int> = [404_414, 766_490, 769_896]
  index = Index.new([sodium, potassium])
  instrument = Instrument.new(index, shortest: 400_000, longest: 800_000, tolerance: 10)

  flame = [589_000, 766_500, 330_240, 589_590, 500_000, 769_900, 404_410]
  analysis = instrument.analyze(flame, least_score: 1_500_000)
  for substance in analysis.substances {
    peaks = substance.matches.map(each => each.peak)
    Console.print("catalogue {substance.catalogue}: score {substance.score}, from peaks {peaks}")
  }

  Console.print("unexplained: {analysis.unexplained}, set aside: {analysis.set_aside}")
}
```
```text
catalogue 1: score 2999058, from peaks [1, 5, 6]
catalogue 0: score 1999688, from peaks [0, 3]
unexplained: [4], set aside: [2]
```

| Call | What it does |
|-|-|
| `Instrument.new(index, shortest, longest, tolerance, resolution)` | Sets up an instrument for a range that includes both ends. The resolution is 0 if you leave it out. It fails with `Refusal.reversed_range`, or else `Refusal.negative_tolerance`, or else `Refusal.negative_resolution`. Any number of instruments share one index's memory. |
| `instrument.chances` | Each catalogue's *chance*: the share of the range's whole-number wavelengths that are within the tolerance of any of its lines, in millionths, rounded down. Exactly the tolerance away is within, and lines outside the range count too. |
| `instrument.analyze(peaks, least_score)` | Returns an `Analysis { substances, unexplained, set_aside }`. It fails with `Refusal.least_score_too_low` if that's under 1. |

Peaks may be in any order and may repeat, and are numbered from 0 as you gave them. Those outside the
range are set aside, and have no echoes. The rest are taken from shortest to longest, and equal ones
in the order given. A peak is an *echo* if it's less than the resolution from one that has been kept,
and otherwise it's kept. So exactly the resolution away isn't an echo, and an echo has no echoes of
its own. Echoes go in `set_aside` too.

The kept peaks start *open*, and substances are then named in rounds:
1. In each catalogue not yet named, each open peak asks for its nearest line, if that's within the
   tolerance.
2. A line *matches* one of the peaks that ask for it: the nearest, then the shorter, then the
   earlier. A repeated wavelength is one line. A peak that loses tries no other line there.
3. A catalogue's *score* is 1,000,000 for each match, less its chance times the number of open peaks.
4. The highest score is named, the earlier catalogue in a tie, and its matched peaks are no longer
   open. When no score reaches the least score, the peaks still open are unexplained.

`substances` is in the order named. Each is a `Substance { catalogue, chance, score, matches }` from
its own round, and a `Match { peak, line }` has a peak's number and a `Line`. Matches and the other
two lists are in order of peak number.

**Choosing the least score.** 5,000,000 means five matches more than luck gives on average. But luck
swings, and its swings grow with the number of peaks and with a catalogue's chance. So the least
score has to grow with them, even if peaks fall evenly. Here is how many of 1,000 flames of evenly
random peaks named something, at each least score. They're against the day's 500 catalogues
([below](#speed-and-memory)), from 200 to 900 nm with a tolerance of 5 pm, and then against the same
without the 20 densest. `stet build bench/noise.stet -o tmp/noise && tmp/noise` measures them.

| Chances up to | Peaks | 5,000,000 | 10,000,000 | 20,000,000 | Highest score |
|-:|-:|-:|-:|-:|-:|
| 363,101 | 60 | 732 | 62 | 0 | 13,918,440 |
| 363,101 | 200 | 963 | 621 | 21 | 24,071,600 |
| 363,101 | 1,000 | 1,000 | 973 | 683 | 55,974,000 |
| 8,536 | 60 | 0 | 0 | 0 | 4,767,080 |
| 8,536 | 200 | 142 | 0 | 0 | 7,422,400 |
| 8,536 | 1,000 | 999 | 95 | 0 | 16,848,000 |

To choose yours, have your instrument analyze many random flames as long as your own, with a least
score of 1. Note the score of the first substance that each names, and go above the highest. A
substance can't score more than 1,000,000 for each line that it shows, so one that shows too few
can't be told from noise.

A chance supposes that peaks fall evenly over the range. If lines and peaks crowd into one part of it,
a dense catalogue is luckier still, so keep the range to what you really measure, and doubt a
substance whose chance is high.

**Choosing the tolerance.** A flame with too many peaks for its tolerance names nothing, even if every
peak is exact, and there's no refusal to warn you. The limit is roughly the range's width over twice
the tolerance, in kept peaks. Past that, luck is expected to match as many peaks as a catalogue has
lines. A narrower tolerance is the cure. From 200 to 900 nm at 500 pm, the limit is about 700 peaks.
With catalogues of 200 random lines and a least score of 5,000,000, all the lines of three name those
three, four are on the edge, and five name nothing. At 50 pm all five are named.

**Choosing the resolution.** A peak finder often reports one broad peak as two or three close
readings. Make the resolution a little more than the furthest that those spread, from the shortest to
the longest, in the unit of your wavelengths. If they span up to 8 pm, add `resolution: 9` to the
`Instrument.new` above. A reading at 589,006 is then set aside as an echo of 589,000. Keep it no more
than the gap between the closest real peaks that you need to tell apart, or the longer one is lost.
The reading that's kept is the shortest, which may not be the nearest to the line, so the tolerance
has to reach that far. A resolution of 1 only drops exact repeats, and 0 drops nothing.

`stet run demo/main.stet` runs a small program to start from.

## How it works

Each catalogue is merged with every seventh entry of the merged list after it (level.stet). A line's
key is the midpoint between it and the next line. Every entry has two bridges, which are packed into
a count and a bit. One leads to a block of seven entries in the next level. The other leads to the
entry's place in its own catalogue, which is the position of the answer.

The one binary search is in a top list, whose entries have bridges to as many as 64 evenly spaced
levels of that chain (top.stet). A query walks the stretches from those side by side, so it seldom
waits for memory.

`Index.new` picks one of two layouts, which give the same answers:
- **Compact** (compact.stet) has 32-bit keys, and searches 16 levels at once with vectors. It's used
  when all the wavelengths are less than 2^31 apart, which is over 2,000 nm in femtometres. It takes
  up to about 6 million lines in a catalogue and 134 million in all, and no shortest wavelength
  within 2^32 of `Int`'s maximum.
- **Wide** (wide.stet) takes everything else.

An instrument works out its chances in one pass over the lines (optics.stet), which the compact layout
reads back from its blocks. A flame's peaks are sorted, one pass sets the echoes aside, and the kept
peaks are looked up once. The rounds only see the lines that were within the tolerance (flame.stet).
A catalogue's matches never grow, so its last count limits its score. Each round counts catalogues
again from the highest limit down, and stops when none of the rest could win.

## Speed and memory

`stet build bench/day.stet -o tmp/day && tmp/day` runs an analyst's day of flames. It builds an index
of a million lines in 500 uneven catalogues and asks for 50,000 peaks, 20 times over. On one core of
a server with AVX-512, that takes about 1.8 s, or 5 ms a build and 1.7 µs a peak, including reading
the answers. With AVX2 alone it takes about 2.4 s.

`stet build bench/full_size.stet -o tmp/full_size && tmp/full_size` times a million lines in 500 catalogues of
other shapes. That gave roughly:

| Catalogues | Building | 20,000 peaks | The same by separate searches |
|-|-:|-:|-:|
| Each covers the whole spectrum | 8 ms | 35 ms | 670 ms |
| Each has a band of its own | 5 ms | 30 ms | 270 ms |
| Many repeated wavelengths | 11 ms | 35 ms | 680 ms |
| All empty but one | 5 ms | 35 ms | 27 ms |
| The whole spectrum, in the wide layout | 11 ms | 85 ms | 670 ms |

However small the index, a peak takes at least 40 to 50 ns.

The compact layout takes about 6 bytes for each line and 40 for each catalogue, and the wide one
about 19 and 100. The top list grows when there are few catalogues, up to 3 more bytes a line in the
compact layout and 5 in the wide one.

`sh test/tolerances.sh` times a thousand flames of 60 peaks against the day's catalogues. Setting up
takes about 15 ms, and the flames about 0.5 s at a tolerance of 5 pm, or 1.1 s at 5,000 pm. Setting up
from the compact layout briefly takes up to 16 bytes a line. A flame takes 32 to 64 bytes each time
that a catalogue has a line within the tolerance of a peak. One flame of 100,000 peaks takes about
0.4 s at 5 pm. One that names hundreds of substances at a wide tolerance takes some seconds, and
`sh test/orders.sh` times a few. The order of the catalogues makes little difference.

A flame with a resolution takes about as long as its kept peaks would alone, plus sorting the rest.
That can be longer than with no resolution, if setting the echoes aside gets more substances named.

## What's proved, and what's tested

These are proved of `Index.new` and `Index.nearest`, for all catalogues and peaks, in both layouts.
The claims are in emission.stet, and laws.stet says the first three again in other words.
- There's one answer for each catalogue, and it's `none` exactly when that catalogue is empty.
- An answer is always one of that catalogue's own lines, with the position of its first repeat.
- It's the nearest line, and the shorter in a tie.
- Catalogues are accepted exactly when all of them are sorted. Otherwise `Unsorted` names the first
  line that's out of order.
- Both calls end, and neither panics, unless `Index.new` is given over 2^47 lines and catalogues.
  Running out of memory isn't covered.
- A query makes one binary search, of at most 49 comparisons. It then searches at most one block of
  seven entries for each catalogue, and 64 blocks more.
- The index keeps at most 3.2 numbers for each line, 12 for each catalogue, and 900 more. A number
  takes four or eight bytes.
- The compact layout is picked whenever the wavelengths are less than 2^31 apart and at least 2^32
  below `Int`'s maximum, no catalogue has over 6 million lines, and there are at most 134 million
  lines and catalogues together.

Where those proofs stop:
- The limit on a query's work counts only the binary search and the blocks. It wouldn't notice other
  work, even a separate search of each catalogue.
- The limit on size counts the items of the lists that `numbers_kept` names, which are all of the
  index's lists today. It leaves out a list's spare room, and what's only used while building.
- Nothing is proved about how long building takes.

Tests cover those three gaps, on five shapes of large catalogues in both layouts. They count all
of a query's work, all of a build's, and all the memory that a build takes. They allow 12 bytes for
each line in the compact layout, 28 in the wide one, and 128 for each catalogue. test/scaling.sh
also checks that a query's time for each catalogue hardly grows with a thousand times the lines, or
32 times the catalogues. The times above are only measured, and the bytes there are worked out from
the layouts.

These are proved of `Instrument.new` and `Instrument.analyze`, in instrument.stet and laws.stet. They
hold unless a call panics, and it's only tested that neither does.
- A reversed range, a negative tolerance, a negative resolution and a least score under 1 each get
  their own refusal, and nothing else is refused.
- Each chance is exactly the share that's described above, in both layouts.
- Every peak is reported exactly once, and it's set aside exactly when it's outside the range or an
  echo. So an echo is never matched or unexplained.
- Kept peaks are at least the resolution apart, and every echo is less than that from a kept peak.
- With a resolution of 0, or none given, only the peaks outside the range are set aside.
- A match is that substance's own nearest line to the peak, within the tolerance, and no line or
  substance is credited twice.
- Reordering the peaks never changes the substances named, their order or their scores.
- A substance is reported with its own chance, and a score that reaches the least score.
- A score is 1,000,000 for each match, less the chance times the number of peaks open in its round.
  An echo never counts as open.
- Both calls end, and a flame makes no more lookups than it has peaks.

It isn't proved that the right substances are named: an analysis that named nothing would meet all of
those claims. These rules are only tested, by examples and against the slow model in tests/, with a
resolution and without:
- Every line that an open peak asks for gets a match: the nearest peak, then the shorter, then the
  earlier.
- The highest score wins a round, and the earlier catalogue wins a tie.
- The rounds go on until no score reaches the least score.
- Matches, `unexplained` and `set_aside` are in order of peak number.

The work of setting up, and of a flame apart from its count of lookups, is only tested too, on the
same five shapes and on 100,000 peaks. So is that neither the order of the catalogues nor the peaks
that are set aside add much to the work of the rounds, which tests/instrument_costs.tests tries on generated
catalogues.

Your own proofs get two facts from `Index.nearest` with no steps: a line's position is in range, and
only an empty catalogue gives `none`. They can name an index's catalogues as `index.catalogues()`.

The lemmas are in proofs/, and none of them is compiled. Read keys.stet first, for why a peak's rank
among the midpoints is its answer, and then merged.stet, for why the bridges give that rank.

The tests compare answers with a separate binary search and with a plain scan, on generated
catalogues, uneven ones in both layouts, and the ends of `Int`'s range. They also compare the compact
layout with the wide one. The other scripts in test/ are:

| Script | What it checks |
|-|-|
| full_size.sh | All 50 million of bench/full_size.stet's answers. |
| lines_per_catalogue.sh | Both sides of the compact layout's limit on a catalogue's length. |
| lines_in_all.sh | Both sides of its limit on the total number of lines. This needs 4 GB of memory. |
| importer.sh | That a program which adds this package can be proved, with claims of its own about the answers. |
| tally.sh | The tally of what a thousand flames name. |
| tolerances.sh | That those flames take under 10 s. |
| resolution.sh | That a long flame with a resolution takes at most three times as long as its kept peaks, plus sorting. |
| orders.sh | That long flames take at most twice as long with the catalogues going from fewest lines to most, or the reverse, and the answers of three of them. This needs 2 GB of memory. |
