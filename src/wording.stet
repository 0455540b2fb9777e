// The parts of an answer that are worded alike for a joint and for a room.
import ./angle { Degrees, dial_text, size_text }
import ./board { Board }
import ./gap { Sensitivity }
import ./joint { End, Setting }
import ./model { sawn_surface }
import ./saw { Recipe, Saw, Travel }
import ./tape { Unit }
import ./verdict { Verdict }

// Returns the lines that open an answer. `suspect_turn` is for a room that's far from closing.
pub fn heading(title: Str, tool: Saw, stock: Board, suspect_turn: Degrees? = none) -> Text {
  var lines = "{title}\n" + saw_line(tool)
  if stock.may_be_swapped() {
    lines.add("Check the board: it's thicker than it's wide, and --board takes the width first.\n")
  }

  if suspect_turn is some(turn) {
    lines.add("Check the plan: its corners turn through {size_text(turn)}, not 360°. ")
    lines.add("A wall or a butt may be missing.\n")
  }

  lines
}

fn saw_line(tool: Saw) -> Text {
  support = if tool.support is some(side) { "; support on the {side.name}" } else { "" }
  "Saw: miter {travel_text(tool.miter)}; bevel {travel_text(tool.bevel)}{support}\n"
}

fn travel_text(travel: Travel) -> Text {
  "{size_text(travel.left)} left, {size_text(travel.right)} right"
}

pub const recipe_headings: List<Text> = ["Miter", "Bevel", "Lay the board", "At the fence", "Keep"]

pub fn recipe_cells(recipe: Recipe, end: End) -> List<Text> {
  claim result.size == 5
  claim result[0] == dial_text(recipe.dialed.miter)
  claim result[1] == dial_text(recipe.dialed.bevel)
  claim result[2] == if recipe.placement.is_flipped { "face down" } else { "face up" }
  claim result[3] == if recipe.placement.has_top_at_fence { "top edge" } else { "bottom edge" }

  // The row says to keep the piece that has the cut on this end.
  claim result[4] == if is_kept_on_left(recipe, end) { "left of blade" } else { "right of blade" }

  [
    dial_text(recipe.dialed.miter),
    dial_text(recipe.dialed.bevel),
    if recipe.placement.is_flipped { "face down" } else { "face up" },
    if recipe.placement.has_top_at_fence { "top edge" } else { "bottom edge" },
    "{recipe.placement.kept_side(end).name} of blade",
  ]
}

pub fn setting_text(setting: Setting) -> Text {
  "miter {dial_text(setting.miter)} and bevel {dial_text(setting.bevel)}"
}

pub fn gap_lines(stock: Board, rates: Sensitivity) -> Text {
  """
    For each 0.1° that a dial is off, the gap between two {stock} boards widens by:
      miter  {gap_text(rates.miter, stock.unit)}
      bevel  {gap_text(rates.bevel, stock.unit)}
    {verdict_text(verdict.of(rates))}

    """
}

fn gap_text(width: F64, unit: Unit) -> Text { "{width.to_fixed(unit.gap_places)} {unit.suffix}" }

table verdict_text(leader: Verdict) -> Str {
  :miter       => "The miter matters most."
  :bevel       => "The bevel matters most."
  :about_equal => "Both dials matter about equally."
}

pub spec fn end_word(end: End) -> [u8] {
  if end == :left { "left" } else { "right" }
}

spec fn is_kept_on_left(recipe: Recipe, end: End) -> Bool {
  (sawn_surface(recipe.placement, :left, recipe.dialed).x > 0) == (end == :right)
}
