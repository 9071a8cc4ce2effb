# Notes

## Open questions
- When the nearest wavelength is listed several times in a catalogue, the spec doesn't say which
  of the repeats is the answer. We give the position of the first, from whichever side the peak
  comes.
- The spec speaks only of sorted lists. We refuse an unsorted one and don't sort it, since
  positions in the answers would then no longer be positions in the caller's list.
- The spec has one binary search at the top, and doesn't say that the levels are then visited in
  order. We keep one chain in the caller's order, but give the top list bridges to as many as 64 of
  its levels, and walk on from those side by side.

## Rules that must always hold
1. I get the line that a separate binary search of each catalogue would give me, even with
   repeated values or a peak beyond either end.
2. When two lines are equally near my peak, I get the shorter wavelength.
3. A substance is never credited with a line from another catalogue.
4. An empty catalogue reports no line, and every other catalogue reports one.
5. A query costs one binary search, and then a small, constant amount of work per catalogue.
6. The index's memory is proportional to the number of lines, plus a little for each catalogue.
7. An unsorted catalogue is refused, and never answered wrongly.

## Other rules
- Zero and negative wavelengths are accepted, so offsets from a reference line work too.
- An index of no catalogues is allowed, and answers every peak with an empty list.
