import ./board

// Reads a number of inches, with no unit after it.
fn inches(text: Str) -> Extent { read("{text}in").0[0] }

// This dash isn't a fraction's.
expect inches("75e-2") == 0.75

type Whole = Int where 1 <= it <= 10_000

fn expect_value_or_refusal(whole: Whole, numerator: Whole, denominator: Whole) {
  bare = "{numerator}/{denominator}"
  mixed = "{whole}-{bare}"
  if numerator < 10 or numerator < denominator {
    expect (F64(inches(bare)) - F64(numerator) / F64(denominator)).abs() < 5.1e-10
    expect inches(mixed).units == inches(bare).units + whole * 1_000_000_000
  } else {
    expect inches(bare) fails :lost_hyphen
    expect inches(mixed) fails :lost_hyphen
  }
}

test "a fraction is read as its value, unless it's improper with a top of 10 or more" (
  whole: Whole,
  numerator: Whole,
  denominator: Whole,
) {
  expect_value_or_refusal(whole, numerator, denominator)
}

test "that goes for every small fraction" {
  for numerator in 1..=33 {
    for denominator in 1..=33 { expect_value_or_refusal(1, numerator, denominator) }
  }
}

test "a fraction that makes no sense is refused" {
  text = each(
    "1/0",
    "5-1/0",
    "0/0",
    "0/4",
    "/",
    "1/",
    "/2",
    "5-/2",
    "-1/2",
    "5--1/2",
    "1/-2",
    "1/2-5",
    "1/2/3",
    "1-2-3/4",
    "1.5-1/2",
    "1.5/2",
    "1/2.5",
    "5 1/2",
    "9223372036-9/10",
  )
  expect inches(text) fails :unreadable
}

expect inches("99999999999/2") fails :lost_hyphen

type Bottom = Int where 2 <= it <= 64

// The exception is a slip that leaves a proper fraction, as 1-1/16 does.
test "no length on a tape is read as another for want of its hyphen" (
  whole: Whole,
  bottom: Bottom,
) {
  for top in 1..bottom {
    expect inches("{whole}-{top}/{bottom}") succeeds

    joined = "{whole}{top}".to_int() else panic("it's a number")
    expect (inches("{joined}/{bottom}") succeeds) == (joined < bottom)
    expect (board.read("{joined}/{bottom}x1in") succeeds) == (joined < bottom)
    expect (board.read("1x{joined}/{bottom}in") succeeds) == (joined < bottom)
  }
}

test nearest {
  1400.499999999, :millimeters => 1400
  1400.5, :millimeters         => 1401
  0.4, :millimeters            => 0
  59.97, :inches               => 960
  0.031249999, :inches         => 0
  0.03125, :inches             => 1
  0.09375, :inches             => 2
}

test round_up {
  319_000_000_000, :millimeters => 319
  319_000_000_999, :millimeters => 319
  319_000_001_000, :millimeters => 320
  1000, :millimeters            => 1
  937_500_999, :inches          => 15
  937_501_000, :inches          => 16
}

test text {
  0, :millimeters     => "0 mm"
  15794, :millimeters => "15794 mm"
  0, :inches          => "0 in"
  15, :inches         => "15/16 in"
  16, :inches         => "1 in"
  204, :inches        => "12-3/4 in"
  232, :inches        => "14-1/2 in"
}

test "inches read back as they're printed, and are in lowest terms" {
  for sixteenths in 1..=200 {
    number = text(sixteenths, :inches).trim_suffix(" in")
    expect inches(number).units == sixteenths * 62_500_000
    if number.find('/') is some(slash) { expect "13579".has(number[slash - 1]) }
  }
}
