# Notes

## Open questions
None.

## Rules that must always hold
1. I get the line that a separate binary search of each catalogue would give me, even with
   repeated values or a peak beyond either end. A repeated wavelength gives its first position.
2. When two lines are equally near my peak, I get the shorter wavelength.
3. A substance is never credited with a line from another catalogue.
4. An empty catalogue reports no line, and every other catalogue reports one.
5. A query costs one binary search, which may enter the chain at several levels, and then a small,
   constant amount of work per catalogue.
6. The index's memory is proportional to the number of lines, plus a little for each catalogue.
7. An unsorted catalogue is refused, and never answered wrongly.
8. Every peak of a flame is reported exactly once: matched to one substance, unexplained, or set
   aside.
9. A match is that substance's own nearest line to the peak, within the tolerance, and no line or
   substance is credited twice.
10. Reordering my peaks never changes the substances named, their order or their scores.
11. A flame looks each peak up once at most, and its other work doesn't grow with the number of
    lines. Setting up an instrument takes time in proportion to the lines and catalogues.
12. An echo is never matched or listed as unexplained, and never counts in a score.
13. With a resolution of 0, or none given, no peak is an echo, not even a repeated one, so every
    answer is as it was before there were resolutions.
14. A tie between scores goes to the earlier catalogue.
15. The order of my catalogues makes little difference to how long a flame takes.
16. A flame with a resolution takes about as long as its kept peaks would alone, plus sorting the
    rest.

## Other rules
- Zero and negative wavelengths are accepted, so offsets from a reference line work too.
- An index of no catalogues is allowed, and answers every peak with an empty list. Its instruments
  name nothing.
- A reversed range is refused for its range, even if the tolerance is negative too.
- A negative resolution is only refused as such if the range and the tolerance are accepted.
- `Refusal` has a case for it, so a program that matches every case with no `else` needs an arm for it.
- A flame's memory and time have no cap.
- A flame of no peaks gives three empty lists, but a least score under 1 is still refused.
