// Which dial to set most carefully.
import ./gap { Sensitivity }

pub type Verdict = miter | bevel | about_equal

// A dial is only singled out if its gap is over 5% wider than the other's.
const lead = 1.05

pub fn of(rates: Sensitivity) -> Verdict {
  if is_ahead(rates.miter, rates.bevel) { return :miter }
  if is_ahead(rates.bevel, rates.miter) { return :bevel }
  :about_equal
}

// The ratio is rounded to nine places, so that a true 1.05 isn't over when it was computed as
// 1.0500000000000003.
fn is_ahead(rate: F64, other: F64) -> Bool { billionths(rate / other) > billionths(lead) }

fn billionths(ratio: F64) -> F64 { (ratio * 1e9).round() }
