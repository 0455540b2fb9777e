// Lengths as they're read off a tape, in whole millimeters or sixteenths of an inch.
import ./board { Extent, Unit }

// Billionths of a unit, as in a Length. A blank can be longer than a Length holds.
pub type Billionths = i128

pub type Steps = i128 where it >= 0

pub const one_unit = 1_000_000_000

// A difference under this, which is a millionth of the unit, doesn't count.
pub const tolerance = 1000

// How many billionths a step is. This doesn't go by Unit's table.
pub spec fn step_size(unit: Unit) -> Int {
  if unit == :inches { 62_500_000 } else { 1_000_000_000 }
}

pub fn nearest(length: Extent, unit: Unit) -> Steps {
  // It's off by half a step at most, and a tie goes up.
  claim -step_size(unit) < 2 * (result * step_size(unit) - length.units) <= step_size(unit)

  (i128(length.units) * unit.steps + one_unit / 2) / one_unit
}

pub fn billionths(steps: Steps, unit: Unit) -> Billionths { steps * one_unit / unit.steps }

pub fn round_up(length: Billionths, unit: Unit) -> Steps {
  require length >= tolerance

  (length - tolerance) * unit.steps / one_unit + 1
}

// Prints a length such as "427 mm", "15/16 in" or "12-3/4 in".
pub fn text(steps: Steps, unit: Unit) -> Text {
  whole = steps / unit.steps
  rest = Int(steps % unit.steps)
  if rest == 0 { return "{whole} {unit.suffix}" }

  common = rest.gcd(unit.steps)
  fraction = "{rest / common}/{unit.steps / common} {unit.suffix}"
  if whole == 0 { fraction } else { "{whole}-{fraction}" }
}
