import ./circle { Circle }
import ./plain
import ./transform { Sorted }

// The proof that a block is spelled back starts from this.
fn check_sorts(block: [u8], sorted: Sorted, rows: [Int], starts: [Int]) {
  tested claim sorted.column.sorts(block, rows, starts) and rows[0] == sorted.origin
}

type TinyBlock = List<u8> where 1 <= it.size <= 3

test "sorting gives the column that spelling is proved for" (block: TinyBlock, copies: u8) {
  whole = block.repeat(1 + Int(copies % 3))
  digits = plain.circle_of(whole)
  starts = List.filled_by(digits.size, at => at).sorted_by(at => plain.rotated(digits, at))
  rows = List.filled_by(digits.size, at => at).sorted_by(row => starts[row])
  check_sorts(whole, transform.sort(Circle.of(whole)), rows, starts)
}
