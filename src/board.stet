// The size of a board's cross-section, as in 140x19mm, 5.5x0.75in or 5-1/4x9/16in.
import ./tape { Extent, Misread, Unit }

pub data Board { width: Extent, thickness: Extent, unit: Unit }

pub Board is Shown {
  fn text(self) -> Text {
    "{tape.extent_text(@width)}x{tape.extent_text(@thickness)}{@unit.suffix}"
  }
}

pub fn read(text: Str) -> Board {
  (sizes, unit) = tape.read(text)
  [width, thickness] = sizes else fail Misread.unreadable
  Board { width, thickness, unit }
}

// Whether it may have been given thickness first, as timber often is.
pub fn Board.may_be_swapped(self) -> Bool { @thickness > @width }
