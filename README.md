# emission

This Stet package helps an analyst work out what's burning in a flame. You give it a catalogue of
emission lines for each of hundreds of substances. For a measured peak, it finds the nearest line in
every catalogue with a single binary search. For a whole flame, it names the substances that explain
the peaks better than luck would.

## Using it

Add the package to your project with `stet add path/to/emission lab/emission`. It needs no
permissions. Then put this in src/main.stet, and run it with `stet run src/main.stet`.

```stet
import lab/emission { Index, Instrument }

fn main() {
  // These wavelengths are in picometres.
  sodium: List<Int> = [330_237, 588_995, 589_592]
  potassium: List<Int> = [404_414, 766_490, 769_896]
  index = Index.new([sodium, potassium])

  for catalogue, answer in index.nearest(589_000) {
    if answer is some(line) {
      Console.print("catalogue {catalogue}: line {line.position}, at {line.wavelength} pm")
    }
  }

  instrument = Instrument.new(index, shortest: 400_000, longest: 800_000, tolerance: 10)
  flame = [589_000, 766_500, 330_240, 589_590, 500_000, 769_900, 404_410]
  analysis = instrument.analyze(flame, least_score: 1_500_000)
  for substance in analysis.substances {
    peaks = substance.matches.map(each => each.peak)
    Console.print("named {substance.catalogue}: score {substance.score}, from peaks {peaks}")
  }

  Console.print("unexplained: {analysis.unexplained}, set aside: {analysis.set_aside}")
}
```
```text
catalogue 0: line 1, at 588995 pm
catalogue 1: line 1, at 766490 pm
named 1: score 2999058, from peaks [1, 5, 6]
named 0: score 1999688, from peaks [0, 3]
unexplained: [4], set aside: [2]
```

In this folder, `stet run demo/main.stet` runs a similar program.

## The rules

**An index.** `Index.new(catalogues)` builds a fixed index from lists of wavelengths, each sorted from
shortest to longest. It fails with `Unsorted { catalogue, position }` at the first line that's out of
order. A wavelength is any `Int`, even a negative one, in a unit of your choice.

`index.nearest(peak)` returns a `Line { wavelength, position }` for each catalogue, in order, or
`none` for an empty one. A tie goes to the shorter wavelength. The position is the line's index in
the list that you gave, and for a repeated wavelength it's the index of the first.

**An instrument.** `Instrument.new(index, shortest, longest, tolerance, resolution)` sets one up for a
range that includes both ends. The resolution is 0 if you leave it out. The call fails with
`Refusal.reversed_range`, or else `Refusal.negative_tolerance`, or else `Refusal.negative_resolution`.
Any number of instruments share one index's memory.

A dense catalogue is near every peak, so `instrument.chances` holds each catalogue's *chance* of a
lucky match. That's the share of the range's whole-number wavelengths that are within the tolerance
of any of its lines, in millionths, rounded down. Exactly the tolerance away is within, and lines
outside the range count too.

**A flame.** `instrument.analyze(peaks, least_score)` fails with `Refusal.least_score_too_low` if the
least score is under 1. Peaks may be in any order and may repeat, and are numbered from 0 as you gave
them. Those outside the range are set aside, and have no echoes. The rest are taken from shortest to
longest, and equal ones in the order given. A peak that's less than the resolution from one that has
been kept is an *echo*, and is set aside too. Every other peak is kept, and starts *open*.

Substances are then named in rounds:
1. In each catalogue not yet named, each open peak asks for its nearest line, if that's within the
   tolerance.
2. A line *matches* one of the peaks that ask for it: the nearest, then the shorter, then the
   earlier. A repeated wavelength is one line. A peak that loses tries no other line there.
3. A catalogue's *score* is 1,000,000 for each match, less its chance times the number of open peaks.
4. The highest score is named, the earlier catalogue in a tie, and its matched peaks are no longer
   open. When no score reaches the least score, the peaks still open are unexplained.

The result is an `Analysis { substances, unexplained, set_aside }`. The substances are in the order
named, and each is a `Substance { catalogue, chance, score, matches }` from its own round. A
`Match { peak, line }` has a peak's number and a `Line`. Matches and the other two lists are in order
of peak number.

## Choosing the settings

**The least score** has to grow with the number of peaks and with the catalogues' chances. A score of
5,000,000 is five matches more than luck gives on average, but luck swings. To choose yours, have
your instrument analyze many random flames as long as your own, with a least score of 1. Note the
score of the first substance that each names, and go above the highest. A substance scores at most
1,000,000 for each line that it shows, so one that shows too few can't be told from noise.

This table shows how many of 1,000 flames of evenly random peaks named something, at three least
scores. bench/noise.stet measures it on 500 made-up catalogues with a million lines in all, from 200
to 900 nm at a tolerance of 5 pm. The last three rows leave out the 20 densest catalogues.

| Chances up to | Peaks | 5,000,000 | 10,000,000 | 20,000,000 | Highest score |
|-:|-:|-:|-:|-:|-:|
| 363,101 | 60 | 732 | 62 | 0 | 13,918,440 |
| 363,101 | 200 | 963 | 621 | 21 | 24,071,600 |
| 363,101 | 1,000 | 1,000 | 973 | 683 | 55,974,000 |
| 8,536 | 60 | 0 | 0 | 0 | 4,767,080 |
| 8,536 | 200 | 142 | 0 | 0 | 7,422,400 |
| 8,536 | 1,000 | 999 | 95 | 0 | 16,848,000 |

If lines and peaks crowd into one part of the range, a dense catalogue is luckier than its chance
says. So keep the range to what you really measure, and doubt a substance whose chance is high.

**The tolerance** limits a flame's kept peaks to roughly the range's width over twice the tolerance.
Past that, luck is expected to match as many peaks as a catalogue has lines, so even exact peaks name
nothing, and no refusal warns you. The cure is a narrower tolerance. From 200 to 900 nm at 500 pm,
the limit is about 700 peaks. With a least score of 5,000,000, all the lines of three catalogues of
200 random lines name those three, four are on the edge, and five name nothing. At 50 pm all five
are named.

**The resolution** is for a peak finder that reports one broad peak as several close readings. Make
it a little more than the furthest that those spread, such as `resolution: 9` if they span 8 pm. Keep
it no more than the gap between the closest real peaks that you need to tell apart, or the longer one
is lost. The reading that's kept is the shortest, which may not be the nearest to the line, so the
tolerance has to reach that far. A resolution of 1 only drops exact repeats, and 0 drops nothing.

## Limits, memory and speed

`Index.new` picks one of two layouts, which give the same answers. The *compact* one is used when all
the wavelengths are less than 2^31 apart, which is over 2,000 nm in femtometres. It takes up to about
6 million lines in a catalogue and 134 million in all, and no shortest wavelength within 2^32 of
`Int`'s maximum. The *wide* one takes everything else, and its queries are a few times slower.

The compact layout needs about 6 bytes for each line and 40 for each catalogue, and the wide one
about 19 and 100. With few catalogues, they need up to 3 and 5 more bytes a line. Setting up an
instrument briefly needs up to 16 bytes a line. A flame needs 32 to 64 bytes each time that a
catalogue has a line within the tolerance of a peak.

Times vary by machine, so measure your own. `stet build bench/day.stet -o tmp/day && tmp/day` runs an
analyst's day, which builds an index of those 500 made-up catalogues and asks for 50,000 peaks, 20
times over. That takes about 3 s on one machine, and has taken from 1.8 to 4.6 s on others.

Against the same catalogues, a thousand flames of 60 peaks take about 0.5 s at a tolerance of 5 pm,
and 1 s at 5,000 pm. One flame of 100,000 peaks takes about 0.4 s at 5 pm, but one that names
hundreds of substances at a wide tolerance takes some seconds. The order of the catalogues makes
little difference. A flame with a resolution takes about as long as its kept peaks would alone, plus
sorting the rest. That can be longer than with no resolution, if more substances get named.

## What's proved, and what's only tested

**These are proved,** for all inputs and in both layouts, by the claims in emission.stet,
instrument.stet and laws.stet.
- Each call refuses just what the rules above say, and for the reason that they give.
- `nearest` gives each catalogue's own nearest line, the shorter in a tie, with the position of its
  first repeat. It gives `none` exactly when the catalogue is empty.
- A query makes one binary search of at most 49 comparisons. It then searches at most one block of
  seven entries for each catalogue, and 64 blocks more.
- An index's lists hold at most 3.2 numbers for each line, 12 for each catalogue, and 900 more.
- The compact layout is picked whenever the wavelengths are less than 2^31 apart and at least 2^32
  below `Int`'s maximum, no catalogue has over 6 million lines, and there are at most 134 million
  lines and catalogues together.
- Each chance is exactly the share that's described above.
- Every peak is reported exactly once, and it's set aside exactly when it's outside the range or an
  echo.
- A match is that substance's own nearest line to the peak, within the tolerance, and no line or
  substance is credited twice.
- A named substance has its own chance, and a score that follows the rule above and reaches the
  least score. An echo never counts in a score.
- Reordering the peaks never changes the substances named, their order or their scores.
- A flame makes no more lookups than it has peaks.
- Every call ends. Short of running out of memory, `nearest` never panics, and `Index.new` only does
  with over 2^47 lines and catalogues.

**These are only tested,** by examples, by a slow model of an instrument, and by counts and timings
of large inputs.
- The right substances are named. That is, each line that's asked for matches the right peak, the
  highest score wins a round, the earlier catalogue wins a tie, and the rounds go on until no score
  reaches the least score. An analysis that named nothing would meet all the proved claims.
- Matches, `unexplained` and `set_aside` are in order of peak number.
- `Instrument.new` and `analyze` don't panic. What's proved of them holds unless they do.
- A query's other work doesn't grow with the number of lines, and nor does a flame's.
- Building an index and setting up an instrument take work in proportion to the lines and catalogues.
- All the memory that a build takes stays under 12 bytes a line in the compact layout, or 28 in the
  wide one, plus 128 for each catalogue.
- Neither the order of the catalogues nor the peaks that are set aside add much work to the rounds.

Your own proofs can name an index's catalogues as `index.catalogues()`. With no steps, they know that
a line's position is in range, and that only an empty catalogue gives `none`.

## Finding your way in the code

The index uses fractional cascading. Each catalogue is merged with every seventh entry of the merged
list after it, and every entry has bridges to its own line and to the next list (level.stet). The one
binary search is in a top list (top.stet), which enters that chain (cascade.stet) at up to 64 places.
compact.stet and wide.stet are the two layouts. flame.stet lists a flame's steps in order.

proofs/ holds the lemmas, and the definitions that only the proofs need. Start with keys.stet and
then merged.stet. The terms of the public claims stay outside it, as in line.stet and terms.stet.

`stet prove --thorough` checks the claims, and `stet test --thorough --scripts` runs every test. The
programs in bench/ take measurements, and those in checks/ only check the answers to large inputs.
Each says at its top what it does, and a script of the same name in test/ runs those that can fail.
test/lines_in_all.sh needs 4 GB of memory, and test/orders.sh needs 2 GB.
