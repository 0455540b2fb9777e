expect Board.read("140x19mm") == Board { width: 140, thickness: 19, unit: :millimeters }
expect Board.read("5.5x0.75in") == Board { width: 5.5, thickness: 0.75, unit: :inches }

test "a size that makes no sense is refused" {
  expect Board.read(each("", "mm", "140x19", "140mm", "0x19mm", "140x-1mm", "1x2x3in")) is none
}

test "a size reads back as it's printed" (board: Board) { expect Board.read("{board}") == board }

test "a size that's pasted from a calculator is rounded" {
  expect Board.read("5.511811023622047x0.7480314961in")
    == Board { width: 5.511811024, thickness: 0.748031496, unit: :inches }
}

type Whole = Int where 1 <= it <= 10_000
type Digit = Int where 0 <= it <= 9

// These are typed a digit at a time, so they aren't limited to what a Board can hold.
test "a size may have any number of decimals" (whole: Whole, decimals: List<Digit>, unit: Unit) {
  var typed = "{whole}."
  for digit in decimals { typed.add_int(digit) }
  size = typed.to_float() else panic("it's a number")

  board = Board.read("{typed}x{typed}{unit.suffix}") else panic("the size was refused")
  for extent in [board.width, board.thickness] { expect (F64(extent) - size).abs() < 5.1e-10 }
}
