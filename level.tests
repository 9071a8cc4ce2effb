test "the sample is every fourth entry, whether own or borrowed" {
  (_, sample) = merge(Catalogue([1, 3, 5, 7, 8, 9]), [2, 4, 6])
  expect sample == [4, 8]
}

test "a level with no entries still has a block to search" (peak: Int) {
  (level, sample) = merge(Catalogue([]), [])
  expect sample.is_empty()
  expect level.bridges(peak, 0) == Bridges { rank: 0, next_block: 0 }
}

// With so few values, own and borrowed entries are often equal.
type Crowded = Int where 0 <= it < 16

test "the bridges count the own and borrowed entries below a peak" (
  own: List<Crowded>,
  borrowed: List<Crowded>,
) {
  (level, sample) =
    merge(Catalogue(own.map(w => Int(w)).sorted()), borrowed.map(w => Int(w)).sorted())
  for peak in -1..=16 {
    expect level.bridges(peak, sample.count(w => w < peak)) == Bridges {
      rank: Set.of(own).count(w => w < peak),
      next_block: borrowed.count(w => w < peak),
    }
  }
}

test "among identical catalogues, a forecast is within a block of where a peak goes" {
  var levels = List<Level>(), sample = List<Int>()
  for _ in 0..=lookahead {
    (level, own_sample) = merge(Catalogue(List.filled_by(200, i => i)), sample)
    levels.insert(0, level)
    sample = own_sample
  }

  add_forecasts(edit levels)
  for peak in 0..=200 {
    var block = sample.count(w => w < peak)
    forecast = levels[0].forecast(block)
    for level in levels[..lookahead] { block = level.bridges(peak, block).next_block }
    expect (forecast.block - block).abs() <= 1
    expect (forecast.rank - peak).abs() <= 2
  }
}
