expect Board.read("140x19mm") == Board { width: 140, thickness: 19, unit: :millimeters }
expect Board.read("5.5x0.75in") == Board { width: 5.5, thickness: 0.75, unit: :inches }

test "a size that makes no sense is refused" {
  expect Board.read(each("", "mm", "140x19", "140mm", "0x19mm", "140x-1mm", "1x2x3in")) is none
}

test "a size reads back as it's printed" (board: Board) { expect Board.read("{board}") == board }

test "a size that's pasted from a calculator is rounded" {
  expect Board.read("5.511811023622047x0.7480314961in")
    == Board { width: 5.511811024, thickness: 0.748031496, unit: :inches }
}

type Whole = Int where 1 <= it <= 10_000
type Digit = Int where 0 <= it <= 9

// These are typed a digit at a time, so they aren't limited to what a Board can hold.
test "a size may have any number of decimals" (whole: Whole, decimals: List<Digit>, unit: Unit) {
  var typed = "{whole}."
  for digit in decimals { typed.add_int(digit) }
  size = typed.to_float() else panic("it's a number")

  board = Board.read("{typed}x{typed}{unit.suffix}") else panic("the size was refused")
  for extent in [board.width, board.thickness] { expect (F64(extent) - size).abs() < 5.1e-10 }
}

expect Board.read("5-1/4x9/16in") == Board { width: 5.25, thickness: 0.5625, unit: :inches }
expect Board.read("5/4x0.75in") == Board { width: 1.25, thickness: 0.75, unit: :inches }
expect Board.read("18/16x0.75in") is none

expect Board.read("1/3x2/3in")
  == Board { width: 0.333333333, thickness: 0.666666667, unit: :inches }

// This dash isn't a fraction's.
expect read_extent("75e-2", :inches) == 0.75

fn expect_value_or_refusal(whole: Whole, numerator: Whole, denominator: Whole) {
  bare = read_extent("{numerator}/{denominator}", :inches)
  mixed = read_extent("{whole}-{numerator}/{denominator}", :inches)
  if numerator < 10 or numerator < denominator {
    value = bare else panic("it was refused")
    expect (F64(value) - F64(numerator) / F64(denominator)).abs() < 5.1e-10
    expect mixed?.units == value.units + whole * 1_000_000_000
  } else {
    expect bare is none and mixed is none
  }
}

test "a fraction is read as its value, unless it's improper with a top of 10 or more" (
  whole: Whole,
  numerator: Whole,
  denominator: Whole,
) {
  expect_value_or_refusal(whole, numerator, denominator)
}

test "that goes for every small fraction" {
  for numerator in 1..=33 {
    for denominator in 1..=33 { expect_value_or_refusal(1, numerator, denominator) }
  }
}

test "a fraction that makes no sense is refused" {
  text = each(
    "1/0",
    "5-1/0",
    "0/0",
    "0/4",
    "/",
    "1/",
    "/2",
    "5-/2",
    "-1/2",
    "5--1/2",
    "1/-2",
    "1/2-5",
    "1/2/3",
    "1-2-3/4",
    "1.5-1/2",
    "1.5/2",
    "1/2.5",
    "5 1/2",
    "9223372036-9/10",
    "99999999999/2",
  )
  expect read_extent(text, :inches) is none
}

test "millimeters can't be a fraction" {
  expect Board.read(each("1/2x19mm", "100x18-1/2mm")) is none
}

type Bottom = Int where 2 <= it <= 64

// The exception is a slip that leaves a proper fraction, as 1-1/16 does.
test "no length on a tape is read as another for want of its hyphen" (
  whole: Whole,
  bottom: Bottom,
) {
  for top in 1..bottom {
    expect read_extent("{whole}-{top}/{bottom}", :inches) is not none

    joined = "{whole}{top}".to_int() else panic("it's a number")
    expect (read_extent("{joined}/{bottom}", :inches) is not none) == (joined < bottom)
    expect (Board.read("{joined}/{bottom}x1in") is not none) == (joined < bottom)
    expect (Board.read("1x{joined}/{bottom}in") is not none) == (joined < bottom)
  }
}
