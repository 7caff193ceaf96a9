// Finds the cycle in what's been typed. An animator often types one round, and then selects it and
// the frames to fill.
import ./frames { FrameCount }
import ./track { Drawing, Exposure }

// The first `length` numbers, over and over, give them all. The last round may be cut short.
pub spec fn is_round(numbers: [Drawing], length: Int) -> Bool {
  1 <= length <= numbers.size
    and every i in length..numbers.size { numbers[i] == numbers[i - length] }
}

pub fn shortest_round(numbers: [Drawing]) -> [Drawing] {
  claim numbers.is_empty() or is_round(numbers, result.size)
  claim result.size <= numbers.size and result == numbers[..result.size]
  claim every length in 1..result.size { not is_round(numbers, length) }

  for length in 1..numbers.size {
    if numbers[length..] == numbers[..numbers.size - length] { return numbers[..length] }
  }

  numbers
}

pub spec fn is_spaced_by(cells: [Exposure], spacing: Int) -> Bool {
  cells.size >= 2 and every i in 1..cells.size { cells[i].frame - cells[i - 1].frame == spacing }
}

pub fn even_spacing(cells: [Exposure]) -> FrameCount? {
  claim every spacing: FrameCount { (result == spacing) == is_spaced_by(cells, spacing) }

  [first, second, ..] = cells else return none
  spacing = second.frame - first.frame
  for i in 2..cells.size {
    if cells[i].frame - cells[i - 1].frame != spacing { return none }
  }

  FrameCount.of(spacing)
}

expect shortest_round([1, 2, 1, 3]) == [1, 2, 1, 3]
expect shortest_round([1, 2, 1, 3, 1, 2, 1]) == [1, 2, 1, 3]
expect shortest_round([1, 1, 2, 1, 1]) == [1, 1, 2]
expect shortest_round([1, 2, 1]) == [1, 2]
expect shortest_round([5, 5, 5]) == [5]
expect shortest_round([]).is_empty()
