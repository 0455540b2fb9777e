import ./ending { Ending }
import ./joint { Joint, Spring }

const slat = Board { width: 100, thickness: 20, unit: :millimeters }
const post = Board { width: 0.75, thickness: 3.5, unit: :inches }

// Finds where the blade crosses each of the board's four long edges, and measures those points from
// the plane that the cut should have been on.
fn measured_gap(stock: Board, wanted: Cut, made: Cut) -> F64 {
  var distances = List<F64>()
  for y in [0.0, F64(stock.width)] {
    for z in [0.0, F64(stock.thickness)] {
      x = z * made.bevel.tan() / made.miter.cos() - y * made.miter.tan()
      level = x * wanted.miter.cos() + y * wanted.miter.sin()
      distances.push(level * wanted.bevel.cos() - z * wanted.bevel.sin())
    }
  }

  distances.sort_by(distance => distance)
  2.0 * (distances[3] - distances[0])
}

fn is_near(actual: F64, expected: F64, fraction: F64) -> Bool {
  (actual - expected).abs() <= fraction * expected
}

test "at a square cut, the miter opens the width and the bevel opens the thickness" {
  rates = sensitivity(slat, Cut { miter: 0.0, bevel: 0.0 })
  expect is_near(rates.miter, 0.349066, 1e-5)
  expect is_near(rates.bevel, 0.069813, 1e-5)
}

fn expect_rates(stock: Board, cut: Cut, degrees_off: F64, fraction: F64) {
  rates = sensitivity(stock, cut)
  error = degrees_off.to_radians()
  tenths = degrees_off.abs() * 10.0
  miter_gap = measured_gap(stock, cut, Cut { ..cut, miter: cut.miter + error })
  bevel_gap = measured_gap(stock, cut, Cut { ..cut, bevel: cut.bevel + error })
  expect is_near(rates.miter * tenths, miter_gap, fraction)
  expect is_near(rates.bevel * tenths, bevel_gap, fraction)
}

test "the gap starts to open at the rate that was quoted" (corner: Joint) {
  expect_rates(each(slat, post), corner.exact_cut(), each(1e-5, -1e-5), 1e-6)
}

// The rate is a derivative, and the gap curves a little over a whole tenth of a degree: by 0.3% for
// a dial at 60, and by 0.7% for the post's miter when its bevel is at 60.
test "a dial that's a tenth off opens the gap that was quoted" (corner: Joint) {
  expect_rates(slat, corner.exact_cut(), each(0.1, -0.1), 0.004)
  expect_rates(post, corner.exact_cut(), each(0.1, -0.1), 0.008)
}

// A room's corner can put a dial at 85, where the gap curves by 2% over a tenth of a degree.
test "the quote holds at any corner of a room" (ending: Ending, spring: Spring) {
  expect_rates(slat, ending.exact_cut(spring), each(1e-6, -1e-6), 1e-5)
  expect_rates(slat, ending.exact_cut(spring), each(0.1, -0.1), 0.021)
}

test "it holds at the sharpest corner" {
  degrees_off = each(0.1, -0.1)
  for spring in 0..=90 {
    expect_rates(slat, Ending.inside(10.0).exact_cut(F64(spring)), degrees_off, 0.021)
  }
}
