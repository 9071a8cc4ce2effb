# emission

A Stet package that finds the emission line nearest a measured peak in each of hundreds of
catalogues. It uses fractional cascading, so a query is one binary search and then a few comparisons
for each catalogue.

## Using it

Add it to your project with `stet add path/to/emission lab/emission`. It needs no permissions.

```stet
import lab/emission { Index }

fn main() {
  sodium: List<Int> = [330_237, 588_995, 589_592]
  lithium: List<Int> = [610_360, 670_780]
  index = Index.new([sodium, [], lithium])

  for answer in index.nearest(589_000) {
    if answer is some(line) {
      Console.print("line {line.position}, at {line.wavelength} pm")
    } else {
      Console.print("no line")
    }
  }
}
```
```text
line 1, at 588995 pm
no line
line 0, at 610360 pm
```

| Call | What it does |
|-|-|
| `Index.new(catalogues)` | Builds a fixed index from lists of wavelengths, each sorted from shortest to longest. It fails with `Unsorted { catalogue, position }` at the first line that's out of order. |
| `index.nearest(peak)` | Returns a `Line { wavelength, position }` for each catalogue, in order, or `none` for an empty one. |

A wavelength is any `Int`, in a unit of your choice, so ties are exact. They go to the shorter
wavelength. `position` is the line's index in the list that you gave, so you can use it to look up
an intensity or a label. For a repeated wavelength, it's the index of the first.

`stet run demo/main.stet` runs a small program to start from.

## How it works

Each catalogue is merged with every fourth entry of the merged list after it (level.stet). Every
entry has two bridges, which are packed into a count and a bit. One leads to a block of four entries
in the next level. The other leads to the entry's place in its own catalogue, where the nearer of
two neighbours is the answer (catalogue.stet). A query also prefetches eight levels ahead.

## Speed and memory

`stet build bench/main.stet -o tmp/bench && tmp/bench` times a million lines in 500 catalogues. On
one core of a server, that gave roughly:

| Catalogues | Building | 20,000 peaks | The same by separate searches |
|-|-:|-:|-:|
| Each covers the whole spectrum | 45 ms | 250 ms | 1,150 ms |
| Each has a band of its own | 40 ms | 170 ms | 380 ms |
| Many repeated wavelengths | 20 ms | 190 ms | 1,170 ms |
| All empty but one | 15 ms | 120 ms | 40 ms |

The index takes about 32 bytes for each line, and 150 for each catalogue.

## What's proved, and what's tested

These are proved, for every call that returns:
- Catalogues are accepted exactly when all of them are sorted.
- There's one answer for each catalogue, and it's `none` exactly when that catalogue is empty.
- An answer is always one of that catalogue's own lines, with the position of its first repeat.
- Given the peak's place in a catalogue, the line that's picked is the nearest, and the shorter in a
  tie.
- The index has at most one block for every three lines, and one more for each catalogue.

That the cascade finds the peak's place in each catalogue is only tested, and so is that no call
panics: the few indexes and ranges that aren't proved are checked at run time. The tests compare
answers with a separate binary search and with a plain scan, on generated catalogues, deep and uneven
ones, and the ends of `Int`'s range. test/full_size.sh compares all 40 million of the benchmark's
answers. Which line `Unsorted` names is only tested, and the times and bytes above are measured.

The constant work for each catalogue isn't proved. It follows from the layout, since a query
searches one block of each level and then compares two lines, and the benchmark times it.
