test nearest {
  1400.499999999, :millimeters => 1400
  1400.5, :millimeters         => 1401
  0.4, :millimeters            => 0
  59.97, :inches               => 960
  0.031249999, :inches         => 0
  0.03125, :inches             => 1
  0.09375, :inches             => 2
}

test round_up {
  319_000_000_000, :millimeters => 319
  319_000_000_999, :millimeters => 319
  319_000_001_000, :millimeters => 320
  1000, :millimeters            => 1
  937_500_999, :inches          => 15
  937_501_000, :inches          => 16
}

test text {
  0, :millimeters     => "0 mm"
  15794, :millimeters => "15794 mm"
  0, :inches          => "0 in"
  15, :inches         => "15/16 in"
  16, :inches         => "1 in"
  204, :inches        => "12-3/4 in"
  232, :inches        => "14-1/2 in"
}

test "inches read back as they're printed, and are in lowest terms" {
  for sixteenths in 1..=200 {
    number = text(sixteenths, :inches).trim_suffix(" in")
    expect board.read_extent(number, :inches)?.units == sixteenths * 62_500_000
    if number.find('/') is some(slash) { expect "13579".has(number[slash - 1]) }
  }
}
