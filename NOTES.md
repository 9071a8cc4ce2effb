# Notes

## Open questions
None.

## Rules that must always hold
1. For each catalogue, I get the line that a separate binary search of it would give me, even with
   repeated values or a peak beyond either end. So it's never another catalogue's line, and only an
   empty catalogue reports none. Of two equally near lines I get the shorter, and of a repeated
   wavelength its first position.
2. An unsorted catalogue is refused, and never answered wrongly.
3. A query costs one binary search, which may enter the chain at several levels, and then a small,
   constant amount of work per catalogue.
4. The index's memory, and the time to set up an instrument, are proportional to the number of
   lines, plus a little for each catalogue.
5. Every peak of a flame is reported exactly once: matched to one substance, unexplained, or set
   aside. An echo is always set aside, and never counts in a score. With a resolution of 0, or none
   given, no peak is an echo, not even a repeated one.
6. A match is that substance's own nearest line to the peak, within the tolerance, and no line or
   substance is credited twice.
7. A tie between scores goes to the earlier catalogue.
8. Reordering my peaks never changes the substances named, their order or their scores.
9. A flame looks each peak up once at most, and its other work doesn't grow with the number of
   lines. The order of my catalogues makes little difference to its time. With a resolution, it
   takes about as long as its kept peaks would alone, plus sorting the rest.

## Other rules
- An index of no catalogues is allowed, and answers every peak with an empty list. Its instruments
  name nothing.
- A flame of no peaks gives three empty lists, but a least score under 1 is still refused.
- A flame's memory and time have no cap.
