fn bridges(top: Top<Int, Int>, peak: Int) -> List<Int> {
  var numbers = List<Int>()
  top.each_bridge(peak, (_, earlier, in_page) => numbers.push(earlier + in_page))
  numbers
}

type Crowded = Int where 0 <= it < 16

test "the bridges count each sample's entries below a peak" (lists: List<List<Crowded>>) {
  samples = lists.first_items(max_stretches).map(list => list.map(key => Int(key)).sorted())
  top = Top<Int, Int>.new(samples)
  for peak in -1..=16 {
    expect bridges(top, peak)[..samples.size]
      == samples.map(sample => sample.count(key => key < peak))
  }
}

test "the bridges are right on both sides of a page's end" {
  size = each(0, page_size - 1, page_size, page_size + 1, 3 * page_size)
  top = Top<Int, Int>.new([List.filled_by(size, i => i)])
  for peak in 0..=size { expect bridges(top, peak)[0] == peak }
}
