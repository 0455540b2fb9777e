// Words the answer.
import unicode
import ./angle { dial_text, size_text }
import ./joint { End, Joint }

pub fn text(corner: Joint) -> Text {
  var rows: List<List<Text>> = [["End", "Miter", "Bevel"]]
  for end in End.all {
    setting = corner.setting(end)
    rows.push([end.name, dial_text(setting.miter), dial_text(setting.bevel)])
  }

  joint_line(corner) + "\n" + unicode.format_table(rows, [])
}

fn joint_line(corner: Joint) -> Text {
  (name, degrees, measure) = match corner.shape {
    :hopper(slope) => ("Hopper, outside face showing", slope, "slope from level")
    :inside_crown(spring) => ("Crown, inside corners", spring, "spring angle")
    :outside_crown(spring) => ("Crown, outside corners", spring, "spring angle")
  }

  "{name}: {corner.sides} sides, {size_text(angle.rounded(degrees))} {measure}\n"
}
