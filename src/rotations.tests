type Symbol = u32 where it < 4

fn rotated(symbols: [u32], by: Int) -> List<u32> {
  List.filled_by(symbols.size, i => symbols[(i + by) % symbols.size])
}

fn check_sort(symbols: [u32], alphabet: Size) {
  starts = List.filled_by(symbols.size, start => u32(start))
  repeats = starts.any(start => start > 0 and rotated(symbols, start) == symbols)
  if symbols.is_empty() or repeats { return }
  expect sort(symbols, alphabet) == starts.sorted_by(start => rotated(symbols, start))
}

test "the rotations of banana" { expect sort([1, 0, 2, 0, 2, 0], 3) == [5, 3, 1, 0, 4, 2] }

test "matches a plain sort" (symbols: List<Symbol>) {
  check_sort(symbols.map(symbol => u32(symbol)), 4)
}

test "matches a plain sort on every circle of up to 7 of 3 symbols" {
  for size in 1..=7 {
    for digits in 0..3.pow(size) {
      check_sort(List.filled_by(size, i => u32(digits / 3.pow(i) % 3)), 3)
    }
  }
}

test "a Fibonacci word, which needs many levels of valleys" {
  var shorter: List<u32> = [0], word: List<u32> = [0, 1]
  while word.size < 300 { (shorter, word) = (word, word + shorter) }
  check_sort(word, 2)
}
