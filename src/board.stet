// The size of a board's cross-section, as in 140x19mm, 5.5x0.75in or 5-1/4x9/16in.

pub type Length = Decimal(9)
pub type Extent = Length where it > 0

// A cut list is measured in steps, which are whole millimeters or sixteenths of an inch.
pub table Unit | suffix: Str | gap_places: Int | steps: Int | in_millimeters: F64 {
  millimeters  | "mm"        | 3               | 1          | 1.0
  inches       | "in"        | 4               | 16         | 25.4
}

pub data Board { width: Extent, thickness: Extent, unit: Unit }

pub Board is Shown {
  fn text(self) -> Text {
    "{extent_text(@width)}x{extent_text(@thickness)}{@unit.suffix}"
  }
}

pub Board is FromText {
  misfit = "has to be a width and a thickness above 0, such as 140x19mm or 5.5x0.75in"

  fn read(text: Str) -> Board? {
    (sizes, unit) = try split_unit(text)
    (width, thickness) = sizes.cut('x')
    Board {
      width: try read_extent(width, unit),
      thickness: try read_extent(try thickness, unit),
      unit,
    }
  }
}

// Returns the unit that `text` ends in, and what comes before it.
pub fn split_unit(text: Str) -> (Str, Unit)? {
  unit = try Unit.all.first_where(unit => text.ends_with(unit.suffix))
  (text.trim_suffix(unit.suffix), unit)
}

// A size is read exactly if a Length can hold it, and is otherwise rounded.
pub fn read_extent(text: Str, unit: Unit) -> Extent? {
  if unit == :inches and text.has('/') { return Extent.of(try read_fraction(text)?.length()) }

  length = Length.read(text) else Length.from_float(try text.to_float(), :half_up)
  Extent.of(try length)
}

// Whether a length or a board's size, with its unit, has a fraction such as 1435/8.
pub fn has_lost_hyphen(text: Str) -> Bool {
  (sizes, :inches) = split_unit(text) else return false
  sizes.split('x').any(size => read_fraction(size) is some(fraction) and fraction.has_lost_hyphen())
}

data Fraction { whole: Int, numerator: Int, denominator: Int }

// Reads a number such as 15/16 or 143-5/8.
fn read_fraction(text: Str) -> Fraction? {
  (before, after) = text.cut('-')
  whole = if after is none { "0" } else { before }
  (numerator, denominator) = (after else before).cut('/')
  Fraction {
    whole: try whole.parse_digits(10),
    numerator: try numerator.parse_digits(10),
    denominator: try denominator?.parse_digits(10),
  }
}

// A lost hyphen leaves at least two digits on top, so lumber's 5/4 is safe to read.
fn Fraction.has_lost_hyphen(self) -> Bool { @numerator >= 10 and @numerator >= @denominator }

fn Fraction.length(self) -> Length? {
  if @has_lost_hyphen() { return none }

  part = try Length.from_ratio(@numerator, @denominator, :half_up)
  part.checked_add(try Length.from_ratio(@whole, 1, :half_up))
}

fn extent_text(extent: Length) -> Text { extent.text().without_trailing_zeros() }
