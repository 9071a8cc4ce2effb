test "the sample is every fourth entry, whether own or borrowed" {
  (_, sample) = merge(Catalogue([1, 3, 5, 7, 8, 9]), [2, 4, 6])
  expect sample == [4, 8]
}

test "a level with no entries still has a block to search" (peak: Int) {
  (level, sample) = merge(Catalogue([]), [])
  expect sample.is_empty()
  expect level.bridges(peak, 0) == Bridges { rank: 0, next_block: 0 }
}

// With so few values, own and borrowed entries are often equal.
type Crowded = Int where 0 <= it < 16

test "the bridges count the own and borrowed entries below a peak" (
  own: List<Crowded>,
  borrowed: List<Crowded>,
) {
  (level, sample) =
    merge(Catalogue(own.map(w => Int(w)).sorted()), borrowed.map(w => Int(w)).sorted())
  for peak in -1..=16 {
    expect level.bridges(peak, sample.count(w => w < peak)) == Bridges {
      rank: Set.of(own).count(w => w < peak),
      next_block: borrowed.count(w => w < peak),
    }
  }
}
