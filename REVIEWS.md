# Reviews

## 2027-01-06, at 54f0dbf

**No bug found.** Everything was tried from a separate program that adds the package.
- 9,000 random setups against a model written afresh with unbounded integers. All 9 million nearest
  lines, every chance and every analysis agreed. They had 0 to 200 catalogues, many ties and repeats,
  unordered peaks, both layouts and the edges between them, and each argument at `Int`'s ends.
- 200 flames made from known substances, then given repeats and longer echoes, and shuffled. Each
  named the same substances with the same scores as its clean flame.
- Flames of 100,000 peaks against a million lines: random, descending and all equal, on uneven, even,
  crowded and identical catalogues, changing the tolerance and the resolution. None took over 3 s.
- README.md's two programs print what it says.

### For the owner to decide

These all follow README.md's rules. "The day's catalogues" are bench/flames.stet's, with seed 1, its
range and a tolerance of 5 pm. The least score is 5,000,000 unless another is given.

1. **The shortest reading is kept, even if the best was given first.** This is NOTES.md's open
   question, and it can name the wrong substance. Take catalogues [100, 200] and [96, 196], range 0 to
   999, tolerance 2, resolution 4 and least score 1. The flame [100, 97, 200, 197] names only
   catalogue 1, and sets both exact readings aside. Taking the peaks as given would name only
   catalogue 0, but would break the rule that reordering changes nothing.
   On the day's catalogues, I gave 200 flames of five substances an echo up to 8 pm to either side of
   each peak, with a resolution of 9 pm. They named 540 present substances and 163 absent ones.
   Keeping the true readings instead named 680 and 124. With echoes within 4 pm, it hardly mattered.
2. **Pure noise usually names something at the advised least score.** On the day's catalogues, 732 of
   1,000 flames of 60 evenly random peaks named a substance, and 963 of 1,000 with 200 peaks. One of
   those had a chance of only 6,150. README.md only warns of crowded peaks and high chances. Should
   it also say that luck's swings grow with the flame, so the least score has to grow too?
3. **A resolution can make a flame three times slower,** where NOTES.md says "about as long, or
   less". Take 500 catalogues of 2,000 random lines from 200 to 300 nm, range 200 to 900 nm and
   tolerance 5 pm. A flame of 50,000 of those lines, each with an echo 0.1 pm longer, took 0.6 s with
   no resolution and 1.9 s with 0.201 pm. I don't count it as a bug: the first names nothing and the
   second 60 substances, and the same flame weeded by hand took 1.8 s.
4. **Nothing limits a flame's memory or time.** 100,000 peaks on the day's catalogues took 53 MB in
   all at 5 pm, and 1.5 GB at 5,000 pm, as README.md's figures predict. Against 100,000 one-line
   catalogues, far beyond the spec's hundreds, they took two minutes.

## 2027-01-07, at 9c2a2e8

**One bug, of speed. No wrong answer found.** This looked where the last review didn't, again from
separate programs that add the package.
- The same catalogues in different orders, in flames that take hundreds of rounds. That found the bug.
- Other builds: plain, development, `--min`, `--no-avx512`, JavaScript and Wasm. All six agreed with
  a fresh model on 400 indexes of up to 1,025 catalogues, some inside others, and on 800 flames.
  Node's WASI crashed until it was given `--no-turbo-fast-api-calls`. An importer's release passes.
- Those inputs with resolution 0, against the package from before the ticket (8aa2539). The output
  was the same, byte for byte.
- Each of the day's 495 catalogues that have lines, given whole as a flame, at 5 pm and resolution 1.
  Each named only itself.
- 400 indexes built and dropped in turn, in both layouts, each outlived by an instrument. They took
  no more memory than four.

### Bug: a long flame is up to 20 times slower if the catalogues go from fewest lines to most

Both inputs are in femtometres, with least score 5,000,000. Each has 500 catalogues, where catalogue
k has k + 1 evenly random lines. The times are from a plain `stet build`, and repeated within 5%.

1. **With a resolution.** The lines are from 200 to 204 nm, the range is 200 to 900 nm, and the
   tolerance is 50 pm. The flame is 50,000 of the lines, each given twice.

   | Catalogues | Resolution 0 | Resolution 1 |
   |-|-:|-:|
   | Fewest lines first | 1.6 s | **11 s** |
   | Reversed | 1.6 s | 2.1 s |

   It should take about 2 s, since TICKET.md and NOTES.md say that 100,000 peaks take about as long
   with a resolution as without one. The last review excused its point 3 because the resolution got
   more substances named. That doesn't excuse this: at resolution 1, both orders name 132.
2. **Without one.** The lines are from 200 to 900 nm, and the range is 0 to `Int`'s maximum, as a user
   who wants no limit might give. The flame is 100,000 of the lines.

   | Catalogues | Tolerance 5 pm | 500 pm | 5,000 pm |
   |-|-:|-:|-:|
   | Fewest lines first | 0.6 s | **17 s** | **58 s** |
   | Reversed | 0.3 s | 1.0 s | 2.8 s |

   It should take a few seconds, as it does reversed. Both orders name about 300 substances at the
   two wide tolerances, and nothing tells a user that the order matters.

I only saw this with lines that crowd into a small part of the range, which README.md advises against
for its answers, but not for its time. The day's catalogues, sorted by size, took under 5 s.

### For the owner to decide

1. **A flame with too many peaks for its tolerance names nothing, even if every peak is exact.** Take
   500 catalogues of 200 evenly random lines from 200 to 900 nm, that range, tolerance 500 pm and
   least score 5,000,000. A flame of all the lines of three catalogues names those three. With five,
   it names none, and all 1,000 peaks are unexplained. That follows the rule for a score. It starts at
   roughly the range's width over twice the tolerance, which is 700 peaks here. Should README.md say so?
2. **One kind of older program no longer compiles,** though the ticket says that programs "work as
   they're written". A `match` on the three earlier cases of `Refusal`, with no `else`, ran at 8aa2539
   and now gets `match-gap`. NOTES.md names this, and it comes with giving a negative resolution its
   own refusal. The cure is one more arm.
