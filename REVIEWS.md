# Reviews

## 2027-01-06, at 54f0dbf

**No bug found.** Everything was tried from a separate program that adds the package.
- 9,000 random setups against a model written afresh with unbounded integers. All 9 million nearest
  lines, every chance and every analysis agreed. They had 0 to 200 catalogues, many ties and repeats,
  unordered peaks, both layouts and the edges between them, and each argument at `Int`'s ends.
- 200 flames made from known substances, then given repeats and longer echoes, and shuffled. Each
  named the same substances with the same scores as its clean flame.
- Flames of 100,000 peaks against a million lines: random, descending and all equal, on uneven, even,
  crowded and identical catalogues, changing the tolerance and the resolution. None took over 3 s.
- README.md's two programs print what it says.

### For the owner to decide

These all follow README.md's rules. "The day's catalogues" are bench/flames.stet's, with seed 1, its
range and a tolerance of 5 pm. The least score is 5,000,000 unless another is given.

1. **The shortest reading is kept, even if the best was given first.** This is NOTES.md's open
   question, and it can name the wrong substance. Take catalogues [100, 200] and [96, 196], range 0 to
   999, tolerance 2, resolution 4 and least score 1. The flame [100, 97, 200, 197] names only
   catalogue 1, and sets both exact readings aside. Taking the peaks as given would name only
   catalogue 0, but would break the rule that reordering changes nothing.
   On the day's catalogues, I gave 200 flames of five substances an echo up to 8 pm to either side of
   each peak, with a resolution of 9 pm. They named 540 present substances and 163 absent ones.
   Keeping the true readings instead named 680 and 124. With echoes within 4 pm, it hardly mattered.
2. **Pure noise usually names something at the advised least score.** On the day's catalogues, 732 of
   1,000 flames of 60 evenly random peaks named a substance, and 963 of 1,000 with 200 peaks. One of
   those had a chance of only 6,150. README.md only warns of crowded peaks and high chances. Should
   it also say that luck's swings grow with the flame, so the least score has to grow too?
3. **A resolution can make a flame three times slower,** where NOTES.md says "about as long, or
   less". Take 500 catalogues of 2,000 random lines from 200 to 300 nm, range 200 to 900 nm and
   tolerance 5 pm. A flame of 50,000 of those lines, each with an echo 0.1 pm longer, took 0.6 s with
   no resolution and 1.9 s with 0.201 pm. I don't count it as a bug: the first names nothing and the
   second 60 substances, and the same flame weeded by hand took 1.8 s.
4. **Nothing limits a flame's memory or time.** 100,000 peaks on the day's catalogues took 53 MB in
   all at 5 pm, and 1.5 GB at 5,000 pm, as README.md's figures predict. Against 100,000 one-line
   catalogues, far beyond the spec's hundreds, they took two minutes.
