// Goes from the numbers that peaks were given in to their ranks in ascending order, and back.

part of flame

// Returns the peaks' numbers, from the shortest peak to the longest. The sort is stable, so the
// earlier of two equal peaks stays first.
pub fn ascending_order(peaks: [Int]) -> List<Int> {
  claim is_permutation(result, range_list(0, peaks.size))
  claim every number in result { 0 <= number < peaks.size }
  claim result.map(number => peaks[number]) == peaks.sorted() by {
    permutation_map(result, range_list(0, peaks.size), number => peaks.get(number) else 0)
    prove range_list(0, peaks.size).map(number => peaks.get(number) else 0) == peaks
    prove result.map(number => peaks.get(number) else 0) == result.map(number => peaks[number])
    prove is_permutation(result.map(number => peaks[number]), peaks)
  }

  claim every j in 0..result.size {
    every i in 0..j {
      (peaks[result[i]], result[i]) < (peaks[result[j]], result[j])
    }
  }

  numbers = List.filled_by(peaks.size, number => number)
  prove numbers == range_list(0, peaks.size)
  numbers.sorted_by(number => peaks[number])
}

// Returns where each number is in the list.
pub fn invert(numbers: [Int]) -> List<Int> {
  proved require is_permutation(numbers, range_list(0, numbers.size))
  claim result.size == numbers.size
  claim every n in 0..numbers.size { 0 <= result[n] < numbers.size and numbers[result[n]] == n }

  var ranks = List.filled(numbers.size, 0)
  for rank, number in numbers { ranks[number] = rank }

  ranks
}
