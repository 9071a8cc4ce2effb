import ./wide { Unpacked }

fn blocks_and_sample(own: [Int], next_sample: [Int]) -> (List<Block<Int>>, List<Int>) {
  var blocks = List<Block<Int>>()
  sample = merge([], own, next_sample, Unpacked {}, edit blocks)
  (blocks, sample)
}

test "repeats share a key, and the longest line has none" {
  expect keys_of([2, 2, 4, 8, 8, 8, 10, 10], Unpacked {}) == [3, 3, 6, 9, 9, 9]
  expect keys_of([5, 5], Unpacked {}).is_empty()
}

test "the sample is every seventh entry, whether own or borrowed" {
  (_, sample) = blocks_and_sample([1, 3, 5, 7, 8, 9, 10, 11, 12, 13, 15], [2, 4, 6, 14])
  expect sample == [7, 14]
}

test "a level with no entries still has a block to search" (peak: Int) {
  (blocks, sample) = blocks_and_sample([], [])
  expect sample.is_empty()
  expect blocks[0].bridges(0, peak) == Bridges { position: 0, next_block: 0 }
}

// With so few values, own and borrowed entries are often equal.
type Crowded = Int where 0 <= it < 16

test "the bridges count the own and borrowed entries below a peak" (
  own: List<Crowded>,
  borrowed: List<Crowded>,
) {
  (blocks, sample) =
    blocks_and_sample(own.map(w => Int(w)).sorted(), borrowed.map(w => Int(w)).sorted())
  for peak in -1..=16 {
    number = sample.count(key => key < peak)
    expect blocks[number].bridges(number, peak) == Bridges {
      position: own.count(key => key < peak),
      next_block: borrowed.count(key => key < peak),
    }
  }
}
