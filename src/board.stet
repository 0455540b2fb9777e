// The size of a board's cross-section, as in 140x19mm or 5.5x0.75in.

pub type Length = Decimal(9)
pub type Extent = Length where it > 0

pub table Unit | suffix: Str | gap_places: Int {
  millimeters  | "mm"        | 3
  inches       | "in"        | 4
}

pub data Board { width: Extent, thickness: Extent, unit: Unit }

pub Board is Shown {
  fn text(self) -> Text {
    "{extent_text(@width)}x{extent_text(@thickness)}{@unit.suffix}"
  }
}

pub Board is FromText {
  misfit = "has to be a width and a thickness above 0, such as 140x19mm or 5.5x0.75in"

  fn read(text: Str) -> Board? {
    unit = try Unit.all.first_where(unit => text.ends_with(unit.suffix))
    (width, thickness) = text.trim_suffix(unit.suffix).cut('x')
    Board { width: try read_extent(width), thickness: try read_extent(try thickness), unit }
  }
}

// A size is read exactly if a Length can hold it, and is otherwise rounded.
fn read_extent(text: Str) -> Extent? {
  length = Length.read(text) else Length.from_float(try text.to_float(), :half_up)
  Extent.of(try length)
}

fn extent_text(extent: Length) -> Text { extent.text().without_trailing_zeros() }
