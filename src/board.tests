expect read("140x19mm") == Board { width: 140, thickness: 19, unit: :millimeters }
expect read("5.5x0.75in") == Board { width: 5.5, thickness: 0.75, unit: :inches }

test "a size that makes no sense is refused" {
  expect read(each("", "mm", "140x19", "140mm", "0x19mm", "140x-1mm", "1x2x3in")) fails :unreadable
}

test "a size reads back as it's printed" (board: Board) { expect read("{board}") == board }

test "a size that's pasted from a calculator is rounded" {
  expect read("5.511811023622047x0.7480314961in")
    == Board { width: 5.511811024, thickness: 0.748031496, unit: :inches }
}

type Whole = Int where 1 <= it <= 10_000
type Digit = Int where 0 <= it <= 9

// These are typed a digit at a time, so they aren't limited to what a Board can hold.
test "a size may have any number of decimals" (whole: Whole, decimals: List<Digit>, unit: Unit) {
  var typed = "{whole}."
  for digit in decimals { typed.add_int(digit) }
  size = typed.to_float() else panic("it's a number")

  board = read("{typed}x{typed}{unit.suffix}")
  for extent in [board.width, board.thickness] { expect (F64(extent) - size).abs() < 5.1e-10 }
}

expect read("5-1/4x9/16in") == Board { width: 5.25, thickness: 0.5625, unit: :inches }
expect read("5/4x0.75in") == Board { width: 1.25, thickness: 0.75, unit: :inches }
expect read("18/16x0.75in") fails :lost_hyphen

expect read("1/3x2/3in") == Board { width: 0.333333333, thickness: 0.666666667, unit: :inches }

test "millimeters can't be a fraction" {
  expect read(each("1/2x19mm", "100x18-1/2mm")) fails :unreadable
}

test "a lost hyphen is the reason given, whatever else is wrong with a size in inches" {
  expect read(
    each("51/4x1in", "1x51/4in", "0x51/4in", "51/4x0in", "51/4in", "1x2x51/4in")
  ) fails :lost_hyphen
}
