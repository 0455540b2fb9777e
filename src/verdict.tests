expect of(Sensitivity { miter: 0.3, bevel: 0.1 }) == :miter
expect of(Sensitivity { miter: 0.1, bevel: 0.3 }) == :bevel
expect of(Sensitivity { miter: 0.102, bevel: 0.1 }) == :about_equal

test "a dial matters most only if its gap is over 5% wider" {
  narrow = each(0.002, 0.3, 100.0)
  for ratio in [1.0, 1.0499, 1.05] {
    wider = narrow * ratio
    expect of(Sensitivity { miter: wider, bevel: narrow }) == :about_equal
    expect of(Sensitivity { miter: narrow, bevel: wider }) == :about_equal
  }

  expect of(Sensitivity { miter: narrow * 1.0501, bevel: narrow }) == :miter
  expect of(Sensitivity { miter: narrow, bevel: narrow * 1.0501 }) == :bevel
}
