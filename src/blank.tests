import ./samples { plank }

data Sample {
  length: Extent,
  unit: Unit,
  left: Ending,
  right: Ending,
  spring: Spring,
  stock: Board,
}

const cheek = Sample {
  length: 350,
  unit: :millimeters,
  left: :inside(90.0),
  right: :outside(90.0),
  spring: 38.0,
  stock: plank,
}

fn Sample.blank(self) -> Steps? {
  left = overhang(@left, @spring, @stock, @unit)
  shortest(@length, left, overhang(@right, @spring, @stock, @unit), @unit)
}

expect cheek.blank() == 427
expect Sample { ..cheek, right: :inside(90.0) }.blank() == 350

expect Sample { ..cheek, length: 1400.5, left: :outside(90.0), right: :outside(91.2) }.blank()
  == 1553

test "the board may be in the other unit" {
  upright = Sample { ..cheek, spring: 0.0, length: 10 }
  inch_board = Board { width: 4, thickness: 5, unit: :inches }
  expect Sample { ..upright, stock: inch_board }.blank() == 137
  metric_board = Board { ..plank, thickness: 12.7 }
  expect Sample { ..upright, unit: :inches, stock: metric_board }.blank() == 168
}

// Each of these stands out exactly 19 mm from the wall.
test "a rounding error neither lengthens a blank nor hides two cuts that meet" {
  (spring, stock) = each((0.0, plank), (90.0, Board { ..plank, width: 19, thickness: 100 }))
  column = Sample { ..cheek, spring, stock, left: :outside(90.0) }
  expect Sample { ..column, length: 300 }.blank() == 338
  expect Sample { ..column, length: 300.000000999 }.blank() == 338
  expect Sample { ..column, length: 300.000001 }.blank() == 339

  alcove = Sample { ..column, left: :inside(90.0), right: :inside(90.0) }
  expect Sample { ..alcove, length: 37 }.blank() is none
  expect Sample { ..alcove, length: 38 }.blank() is none
  expect Sample { ..alcove, length: 38.000001 }.blank() == 39
}

test "an outside corner makes up for an inside one, unless that's sharper" {
  expect Sample { ..cheek, length: 1 }.blank() == 78
  expect Sample { ..cheek, length: 108, left: :inside(45.0) }.blank() is none
  expect Sample { ..cheek, length: 109, left: :inside(45.0) }.blank() == 186
}

test "a blank is never 0" {
  expect Sample { ..cheek, length: 0.0000009, left: :butt, right: :butt }.blank() is none
}

// Returns where the blade crosses each of the board's four long edges, measured outward from the
// wall's end. This goes by the saw's two angles, and knows nothing of how the molding leans.
fn Sample.crossings(self, ending: Ending) -> List<F64> {
  cut = ending.exact_cut(@spring)
  scale = if @stock.unit == @unit { 1.0 } else if @unit == :inches { 1.0 / 25.4 } else { 25.4 }
  var crossings = List<F64>()
  for y in [0.0, F64(@stock.width) * scale] {
    for z in [0.0, F64(@stock.thickness) * scale] {
      crossings.push(z * cut.bevel.tan() / cut.miter.cos() - y * cut.miter.tan())
    }
  }

  crossings
}

// Returns how much longer than the wall its printed Length is, or 0 if it's no longer.
fn Sample.gain_from_rounding(self) -> F64 {
  step = if @unit == :inches { 62_500_000 } else { 1_000_000_000 }
  past_mark = @length.units % step
  if 2 * past_mark >= step { F64(step - past_mark) / 1e9 } else { 0.0 }
}

fn expect_shortest_blank(sample: Sample) {
  starts = sample.crossings(sample.left).map(past => -past)
  stops = sample.crossings(sample.right).map(past => F64(sample.length) + past)
  var first = starts[0], last = stops[0], shortest_edge = F64.infinity()
  for at, start in starts {
    first = min(first, start)
    last = max(last, stops[at])
    shortest_edge = min(shortest_edge, stops[at] - start)
  }

  // Overhangs are rounded to nine places, and floats lose a little more on a huge wall or board.
  size = F64(sample.length) + 25.4 * (F64(sample.stock.width) + F64(sample.stock.thickness))
  error = 1.1e-9 + size * 1e-12
  if sample.blank() is some(steps) {
    step = if sample.unit == :inches { 0.0625 } else { 1.0 }
    excess = last - first + sample.gain_from_rounding() - F64(steps) * step
    expect excess < 1e-6 + error and excess + step >= 1e-6 - error
    expect shortest_edge >= 1e-6 - error
  } else {
    expect shortest_edge < 1e-6 + error
  }
}

test "a blank just holds the piece that the true cuts leave" (sample: Sample) {
  expect_shortest_blank(sample)
}

// Generated sizes are seldom a real room's.
test "it does for everyday walls and moldings too" {
  stock = each(plank, Board { width: 5.25, thickness: 0.5625, unit: :inches })
  (length, unit) = each(
    (Extent.units(150_400_000_000), Unit.millimeters),
    (150.5, :millimeters),
    (12.75, :inches),
    (12.73, :inches),
  )
  var endings: List<Ending> = [:butt]
  for degrees in [10.0, 45.0, 88.5, 90.0, 135.0, 180.0] {
    endings.extend([:inside(degrees), :outside(degrees)])
  }

  for spring in [0.0, 38.0, 52.0, 90.0] {
    for left in endings {
      for right in endings {
        expect_shortest_blank(Sample { length, unit, left, right, spring, stock })
      }
    }
  }
}
