// Reads, rounds and prints lengths, in millimeters or in inches and their fractions.

// A cut list is measured in steps, which are whole millimeters or sixteenths of an inch.
pub table Unit | suffix: Str | gap_places: Int | steps: Int | in_millimeters: F64 {
  millimeters  | "mm"        | 3               | 1          | 1.0
  inches       | "in"        | 4               | 16         | 25.4
}

pub type NinePlaces = Decimal(9)

// A wall's length, or a board's width or thickness, as it was typed.
pub type Extent = NinePlaces where it > 0

// Billionths of a unit, as in an Extent. A blank can be longer than an Extent holds.
pub type Billionths = i128

pub type Steps = i128 where it >= 0

pub const one_unit = 1_000_000_000

// A difference under this, which is a millionth of the unit, doesn't count.
pub const tolerance = 1000

// How many billionths a step is. This doesn't go by Unit's table.
pub spec fn step_size(unit: Unit) -> Int {
  if unit == :inches { 62_500_000 } else { 1_000_000_000 }
}

pub type Misread = unreadable | lost_hyphen

// The example is fixed, since 111/16 could be meant as 1-11/16 or as 11-1/16.
pub fn lost_hyphen_message(example: Literal) -> LogLine {
  "a fraction may have lost its hyphen, so write it as in {example}"
}

// Reads one size or several, and their unit, as in 3600mm or 5-1/4x9/16in. If any size may have
// lost its hyphen, that's the reason given, whatever is wrong with the others.
pub fn read(text: Str) -> (List<Extent>, Unit) {
  unit = Unit.all.first_where(unit => text.ends_with(unit.suffix)) else fail Misread.unreadable
  var extents = List<Extent>(), is_readable = true
  for size in text.trim_suffix(unit.suffix).split('x') {
    if read_extent(size, unit) is some(extent) { extents.push(extent) } else { is_readable = false }
  }

  if not is_readable { fail Misread.unreadable }
  (extents, unit)
}

// A size is read exactly if nine places can hold it, and is otherwise rounded.
fn read_extent(text: Str, unit: Unit) -> Extent? {
  if unit == :inches and text.has('/') {
    fraction = try read_fraction(text)
    if fraction.has_lost_hyphen() { fail Misread.lost_hyphen }
    return Extent.of(try fraction.value())
  }

  value = NinePlaces.read(text) else NinePlaces.from_float(try text.to_float(), :half_up)
  Extent.of(try value)
}

data Fraction { whole: Int, numerator: Int, denominator: Int }

// Reads a number such as 15/16 or 143-5/8.
fn read_fraction(text: Str) -> Fraction? {
  (before, after) = text.cut('-')
  whole = if after is none { "0" } else { before }
  (numerator, denominator) = (after else before).cut('/')
  Fraction {
    whole: try whole.parse_digits(10),
    numerator: try numerator.parse_digits(10),
    denominator: try denominator?.parse_digits(10),
  }
}

// A lost hyphen leaves at least two digits on top, as in 1435/8, so lumber's 5/4 is safe to read.
fn Fraction.has_lost_hyphen(self) -> Bool { @numerator >= 10 and @numerator >= @denominator }

fn Fraction.value(self) -> NinePlaces? {
  part = try NinePlaces.from_ratio(@numerator, @denominator, :half_up)
  part.checked_add(try NinePlaces.from_ratio(@whole, 1, :half_up))
}

pub fn extent_text(extent: Extent) -> Text { extent.text().without_trailing_zeros() }

pub fn nearest(length: Extent, unit: Unit) -> Steps {
  // It's off by half a step at most, and a tie goes up.
  claim -step_size(unit) < 2 * (result * step_size(unit) - length.units) <= step_size(unit)

  (i128(length.units) * unit.steps + one_unit / 2) / one_unit
}

pub fn billionths(steps: Steps, unit: Unit) -> Billionths { steps * one_unit / unit.steps }

pub fn round_up(length: Billionths, unit: Unit) -> Steps {
  require length >= tolerance

  (length - tolerance) * unit.steps / one_unit + 1
}

// Prints a length such as "427 mm", "15/16 in" or "12-3/4 in".
pub fn text(steps: Steps, unit: Unit) -> Text {
  whole = steps / unit.steps
  rest = Int(steps % unit.steps)
  if rest == 0 { return "{whole} {unit.suffix}" }

  common = rest.gcd(unit.steps)
  fraction = "{rest / common}/{unit.steps / common} {unit.suffix}"
  if whole == 0 { fraction } else { "{whole}-{fraction}" }
}
