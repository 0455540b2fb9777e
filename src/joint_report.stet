// The answer for one joint: how to cut both ends of a board.
import unicode
import ./angle { dial_text, size_text }
import ./board { Board }
import ./gap
import ./joint { End, Joint, Setting }
import ./model { is_same_cut }
import ./saw { Placement, Recipe, Saw, reaches }
import ./wording { end_word, gap_lines, recipe_cells, recipe_headings, setting_text }

pub type Report { corner: Joint, saw: Saw, stock: Board, left: Recipe, right: Recipe }
  // Whatever is printed as a setting is one that the saw reaches.
  claim reaches(@saw, @left.dialed) and reaches(@saw, @right.dialed)
  // Each end has the recipe for its own cut.
  claim if @corner.setting(:left) returns cut { @left == @saw.recipe(cut, :left) }
  claim if @corner.setting(:right) returns cut { @right == @saw.recipe(cut, :right) }

pub fn new(corner: Joint, tool: Saw, stock: Board) -> Report {
  claim identical(result.corner, corner) and result.saw == tool and result.stock == stock

  left = tool.recipe(corner.setting(:left), :left)
  right = tool.recipe(corner.setting(:right), :right)
  Report { corner, saw: tool, stock, left, right }
}

fn Report.recipe(self, end: End) -> Recipe {
  claim if @corner.setting(end) returns cut { result == @saw.recipe(cut, end) }

  match end {
    :left => @left
    :right => @right
  }
}

pub fn Report.is_exact(self) -> Bool {
  // What holds for the whole board holds for each end, so neither is wrongly called out of reach.
  claim every end: End {
    if @corner.setting(end) returns cut {
      result == any way: Placement {
        any setting: Setting { reaches(@saw, setting) and is_same_cut(way, setting, cut) }
      }
    }
  }

  @left.is_exact() and @right.is_exact()
}

pub fn Report.text(self) -> Text {
  var sections: List<Text> = [wording.heading(title(@corner), @saw, @stock)]
  if @is_exact() {
    sections.push(@settings_table())
  } else {
    sections.push(out_of_reach + @settings_table())
    sections.push(@needed_line(:left) + @needed_line(:right))
  }

  sections.push(gap_lines(@stock, gap.sensitivity(@stock, @corner.exact_cut())))
  sections.join("\n")
}

const out_of_reach = "No setting within the saw's limits makes this cut. The closest are:\n"

fn title(corner: Joint) -> Text {
  (name, degrees, measure) = match corner.shape {
    :hopper(slope) => ("Hopper, outside face showing", slope, "slope from level")
    :inside_crown(spring) => ("Crown, inside corners", spring, "spring angle")
    :outside_crown(spring) => ("Crown, outside corners", spring, "spring angle")
  }

  "{name}: {corner.sides} sides, {size_text(angle.rounded(degrees))} {measure}"
}

fn Report.settings_table(self) -> Text {
  unicode.format_table([["End"] + recipe_headings, @settings_row(:left), @settings_row(:right)], [])
}

fn Report.settings_row(self, end: End) -> List<Text> {
  claim result.size == 6 and result[0] == end_word(end)
  claim result[1..] == recipe_cells(@recipe(end), end)

  [end.name] + recipe_cells(@recipe(end), end)
}

fn Report.needed_line(self, end: End) -> Text {
  spec needed = @recipe(end).needed
  spec angles = "miter " + dial_text(needed.miter) + " and bevel " + dial_text(needed.bevel)
  claim result == "Laid that way, the " + end_word(end) + " end needs " + angles + ".\n"

  "Laid that way, the {end.name} end needs {setting_text(@recipe(end).needed)}.\n"
}
