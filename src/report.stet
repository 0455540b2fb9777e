// Plans both ends of a board, and words the answer.
import unicode
import ./angle { dial_text, size_text }
import ./board { Board }
import ./gap { Sensitivity }
import ./joint { End, Joint, Setting }
import ./model { is_same_cut, sawn_surface }
import ./saw { Placement, Plan, Saw, Travel, reaches }
import ./tape { Unit }
import ./verdict { Verdict }

pub type Report { corner: Joint, saw: Saw, stock: Board, left: Plan, right: Plan }
  // Whatever is printed as a setting is one that the saw reaches.
  claim reaches(@saw, @left.dialed) and reaches(@saw, @right.dialed)
  // Each end has the plan for its own cut.
  claim if @corner.setting(:left) returns cut { @left == @saw.plan(cut, :left) }
  claim if @corner.setting(:right) returns cut { @right == @saw.plan(cut, :right) }

pub fn new(corner: Joint, tool: Saw, stock: Board) -> Report {
  claim identical(result.corner, corner) and result.saw == tool and result.stock == stock

  left = tool.plan(corner.setting(:left), :left)
  right = tool.plan(corner.setting(:right), :right)
  Report { corner, saw: tool, stock, left, right }
}

fn Report.plan(self, end: End) -> Plan {
  claim if @corner.setting(end) returns cut { result == @saw.plan(cut, end) }

  match end {
    :left => @left
    :right => @right
  }
}

pub fn Report.is_exact(self) -> Bool {
  // What holds for the whole board holds for each end, so neither is wrongly called out of reach.
  claim every end: End {
    if @corner.setting(end) returns cut {
      result == any way: Placement {
        any setting: Setting { reaches(@saw, setting) and is_same_cut(way, setting, cut) }
      }
    }
  }

  @left.is_exact() and @right.is_exact()
}

pub fn Report.text(self) -> Text {
  var sections: List<Text> = [joint_line(@corner) + saw_line(@saw) + board_check(@stock)]
  if @is_exact() {
    sections.push(@settings_table())
  } else {
    sections.push(out_of_reach + @settings_table())
    sections.push(@needed_line(:left) + @needed_line(:right))
  }

  sections.push(gap_lines(@stock, gap.sensitivity(@stock, @corner.exact_cut())))
  sections.join("\n")
}

const out_of_reach = "No setting within the saw's limits makes this cut. The closest are:\n"

fn joint_line(corner: Joint) -> Text {
  (name, degrees, measure) = match corner.shape {
    :hopper(slope) => ("Hopper, outside face showing", slope, "slope from level")
    :inside_crown(spring) => ("Crown, inside corners", spring, "spring angle")
    :outside_crown(spring) => ("Crown, outside corners", spring, "spring angle")
  }

  "{name}: {corner.sides} sides, {size_text(angle.rounded(degrees))} {measure}\n"
}

pub fn saw_line(tool: Saw) -> Text {
  support = if tool.support is some(side) { "; support on the {side.name}" } else { "" }
  "Saw: miter {travel_text(tool.miter)}; bevel {travel_text(tool.bevel)}{support}\n"
}

fn travel_text(travel: Travel) -> Text {
  "{size_text(travel.left)} left, {size_text(travel.right)} right"
}

// Returns a warning if the board's sizes may have been swapped, and otherwise nothing.
pub fn board_check(stock: Board) -> Str {
  if not stock.may_be_swapped() { return "" }
  "Check the board: it's thicker than it's wide, and --board takes the width first.\n"
}

fn Report.settings_table(self) -> Text {
  unicode.format_table([["End"] + plan_headings, @settings_row(:left), @settings_row(:right)], [])
}

fn Report.settings_row(self, end: End) -> List<Text> {
  claim result.size == 6 and result[0] == end_word(end)
  claim result[1..] == plan_cells(@plan(end), end)

  [end.name] + plan_cells(@plan(end), end)
}

pub const plan_headings: List<Text> = ["Miter", "Bevel", "Lay the board", "At the fence", "Keep"]

pub fn plan_cells(plan: Plan, end: End) -> List<Text> {
  claim result.size == 5
  claim result[0] == dial_text(plan.dialed.miter)
  claim result[1] == dial_text(plan.dialed.bevel)
  claim result[2] == if plan.placement.is_flipped { "face down" } else { "face up" }
  claim result[3] == if plan.placement.has_top_at_fence { "top edge" } else { "bottom edge" }

  // The row says to keep the piece that has the cut on this end.
  claim result[4] == if is_kept_on_left(plan, end) { "left of blade" } else { "right of blade" }

  [
    dial_text(plan.dialed.miter),
    dial_text(plan.dialed.bevel),
    if plan.placement.is_flipped { "face down" } else { "face up" },
    if plan.placement.has_top_at_fence { "top edge" } else { "bottom edge" },
    "{plan.placement.kept_side(end).name} of blade",
  ]
}

fn Report.needed_line(self, end: End) -> Text {
  spec needed = @plan(end).needed
  spec angles = "miter " + dial_text(needed.miter) + " and bevel " + dial_text(needed.bevel)
  claim result == "Laid that way, the " + end_word(end) + " end needs " + angles + ".\n"

  "Laid that way, the {end.name} end needs {setting_text(@plan(end).needed)}.\n"
}

pub fn setting_text(setting: Setting) -> Text {
  "miter {dial_text(setting.miter)} and bevel {dial_text(setting.bevel)}"
}

pub fn gap_lines(stock: Board, rates: Sensitivity) -> Text {
  """
    For each 0.1° that a dial is off, the gap between two {stock} boards widens by:
      miter  {gap_text(rates.miter, stock.unit)}
      bevel  {gap_text(rates.bevel, stock.unit)}
    {verdict_text(verdict.of(rates))}

    """
}

fn gap_text(width: F64, unit: Unit) -> Text { "{width.to_fixed(unit.gap_places)} {unit.suffix}" }

table verdict_text(leader: Verdict) -> Str {
  :miter       => "The miter matters most."
  :bevel       => "The bevel matters most."
  :about_equal => "Both dials matter about equally."
}

pub spec fn end_word(end: End) -> [u8] {
  if end == :left { "left" } else { "right" }
}

spec fn is_kept_on_left(plan: Plan, end: End) -> Bool {
  (sawn_surface(plan.placement, :left, plan.dialed).x > 0) == (end == :right)
}
