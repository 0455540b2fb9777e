// Types a plan, and judges the printed answer by the models and by what `crown` prints.
import ./board { Board }
import ./ending { CornerAngle }
import ./joint { Joint, Shape, Spring }
import ./joint_report
import ./room { Refusal }
import ./samples { plan_with, plank, single_bevel, with_even_bevel }
import ./saw { Saw, Side, Travel }
import ./tape { Extent, Unit }
import ./workshop {
  expect_honest_end, expect_same_surface, halving_surface, read_cells, read_needed, split_row,
}

type Endings = List<Ending> where 3 <= it.size <= 8

fn answer(plan: Str, spring: Spring, tool: Saw = single_bevel, stock: Board = plank) -> Text {
  text(cut_list.new(room.read(plan), spring, tool, stock))
}

// Returns the rows of the table whose heading has this column, each split into its cells.
fn rows_under(printed: Str, column: Str) -> List<List<Str>> {
  lines = printed.lines()
  heading = lines.find_where(line => split_row(line).has(column)) else panic("there's no table")
  rest = lines[heading + 1..]
  stop = rest.find_where(line => split_row(line).size < 2) else panic("a table is never last")
  rest[..stop].map(line => split_row(line))
}

fn lengths_and_gaps(printed: Str) -> Str {
  printed.cut_text("Blank\n").1 else panic("there's no table")
}

fn expect_honest_row(
  printed: Str,
  row: [Str],
  end: End,
  ending: Ending,
  spring: Spring,
  tool: Saw,
) {
  (word, shape, degrees): (Str, Shape, F64) = match ending {
    :inside(between) => ("inside", :inside_crown(spring), between)
    :outside(between) => ("outside", :outside_crown(spring), between)
    :butt => ("butt", :inside_crown(spring), 180.0)
  }

  (kind, printed_angle) = row[2].trim_suffix("°").cut(' ')
  expect row[1] == end.name and kind == word
  expect ((printed_angle?.to_float() else 180.0) - degrees).abs() < 0.050001

  told = read_cells(row[3..])
  lead = "Out of reach, so the closest is shown: {row[0]}, {end.name} end,"
  wanted = halving_surface(shape, 90.0 - degrees / 2.0, end)
  expect_honest_end(told, read_needed(printed, lead, told), wanted, tool)
}

fn expect_pieces_to_meet(endings: [Ending], spring: Spring, tool: Saw) {
  list = cut_list.new(room.read(plan_with(endings)), spring, tool, plank)
  printed = text(list)
  expect not printed.contains("-")
  expect list.is_exact() == not printed.contains("Out of reach")

  rows = rows_under(printed, "Corner")
  expect rows.size == 2 * endings.size
  for at, ending in endings {
    next = (at + 1) % endings.size
    expect rows[2 * at + 1][0] == "w{at}" and rows[2 * next][0] == "w{next}"
    expect_honest_row(printed, rows[2 * at + 1], :right, ending, spring, tool)
    expect_honest_row(printed, rows[2 * next], :left, ending, spring, tool)
  }
}

test "pieces that are cut as told meet at every corner" (
  endings: Endings,
  spring: Spring,
  tool: Saw,
) {
  expect_pieces_to_meet(endings, spring, tool)
}

// Saws that only turn one way force each of the four ways to lay a board.
test "they meet at sharp corners, however the board has to be laid" {
  one_way = [Travel { left: 85, right: 0 }, Travel { left: 0, right: 85 }]
  tool = Saw { miter: one_way[each(0, 1)], bevel: one_way[each(0, 1)] }
  endings: List<Ending> = [:inside(10.0), :outside(10.0), :butt, :inside(33.3), :outside(157.5)]
  for spring in [0.0, 1.0, 38.0, 89.0, 90.0] {
    expect not answer(plan_with(endings), spring, tool).contains("Out of reach")
    expect_pieces_to_meet(endings, spring, tool)
    expect_pieces_to_meet(endings, spring, single_bevel)
  }
}

test "a run of one or two walls is joined up in the same way" (corner: Ending, tool: Saw) {
  expect_pieces_to_meet([:butt], 38.0, tool)
  expect_pieces_to_meet([corner, :butt], 38.0, tool)
  expect_pieces_to_meet([:butt, corner], 38.0, tool)
}

test "the support changes no end's shape, no length, blank or gap, nor what's in reach" (
  endings: Endings,
  spring: Spring,
  drawn: Saw,
  side: Side,
) {
  layout = room.read(plan_with(endings))
  for tool in [drawn, with_even_bevel(drawn)] {
    before = cut_list.new(layout, spring, Saw { ..tool, support: none }, plank)
    after = cut_list.new(layout, spring, Saw { ..tool, support: side }, plank)
    expect after.is_exact() == before.is_exact()
    expect lengths_and_gaps(text(after)) == lengths_and_gaps(text(before))

    before_text = text(before)
    before_rows = rows_under(before_text, "Corner")
    for at, row in rows_under(text(after), "Corner") {
      expect_same_surface(read_cells(before_rows[at][3..]), read_cells(row[3..]))
    }

    expect_pieces_to_meet(endings, spring, Saw { ..tool, support: side })
  }
}

type FewSides = Int where 3 <= it <= 20

test "a regular room gets crown's answer" (
  sides: FewSides,
  is_outside: Bool,
  spring: Spring,
  tool: Saw,
) {
  degrees: CornerAngle = 180.0 - 360.0 / F64(sides)
  (ending, shape): (Ending, Shape) = if is_outside {
    (:outside(degrees), :outside_crown(spring))
  } else {
    (:inside(degrees), :inside_crown(spring))
  }

  printed = answer(plan_with(List.filled(sides, ending)), spring, tool)
  crown = joint_report.new(Joint { sides, shape }, tool, plank).text()
  crown_rows = rows_under(crown, "End")
  for at, row in rows_under(printed, "Corner") { expect row[3..] == crown_rows[at % 2][1..] }
  expect printed.contains("Out of reach") == crown.contains("No setting")
  expect printed.lines().last_items(4) == crown.lines().last_items(4)
}

test "each dial's gap is its largest, even if those are at different corners" {
  stock = Board { width: 100, thickness: 100, unit: :millimeters }
  printed = answer(plan_with([:inside(180.0), :butt, :outside(90.0)]), 0.0, single_bevel, stock)
  expect printed.lines().last_items(3)
    == ["  miter  0.349 mm", "  bevel  0.494 mm", "The bevel matters most."]
}

test "a butt doesn't count toward the gap, but a straight corner does" {
  expect answer(plan_with([:outside(90.0), :butt]), 0.0).contains("  miter  0.247 mm\n")
  expect answer(plan_with([:outside(180.0), :butt]), 0.0).contains("  miter  0.349 mm\n")
  expect not answer(plan_with([:butt, :butt]), 0.0).contains("gap")
}

test "a blank goes by the true cut, in the walls' unit, and the printed blanks are added up" {
  stock = Board { width: 3.5, thickness: 0.5, unit: :inches }
  printed = answer("a 100.4mm outside 20\nb 100.4mm butt\nc 0.4mm butt", 0.0, single_bevel, stock)
  expect rows_under(printed, "Blank")
    == [["a", "100 mm", "173 mm"], ["b", "100 mm", "173 mm"], ["c", "0 mm", "1 mm"]]
  expect printed.contains("Molding needed: 347 mm,")
}

// Returns the Length and the Blank that are printed for a wall between these two corners.
fn length_and_blank(
  length: Extent,
  unit: Unit,
  ends: (Ending, Ending),
  spring: Spring,
) -> [Extent; 2] {
  plan = plan_with([ends.0, ends.1, :butt]).replace("3000mm", "{length}{unit.suffix}")
  printed = answer(plan, spring)
  row = rows_under(printed, "Blank")[1]
  [read_length(row[1]), read_length(row[2])]
}

fn read_length(cell: Str) -> Extent { tape.read(cell.replace(" ", "")).0[0] }

type Thousandths = Int where 0 <= it < 1000

test "a blank is enough for a wall that's as long as the Length beside it" (
  over: Thousandths,
  unit: Unit,
  ends: (Ending, Ending),
  spring: Spring,
) {
  typed = Extent.units(3_000_000_000_000 + over * 1_000_000)
  [length, given] = length_and_blank(typed, unit, ends, spring)
  [_, needed] = length_and_blank(length, unit, ends, spring)
  expect given >= needed
  if length >= typed { expect given == needed }
}

test "the first wall is too short if it meets the last one's corner" {
  expect answer(
    "\na 150mm inside 90\nb 900mm butt\nc 900mm inside 90",
    38.0,
  ) fails Refusal.bad_line(2, :too_short)
  expect answer("\na 150mm inside 90\nb 900mm inside 90\nc 900mm butt", 38.0) succeeds
}

test "a name can't send commands to the terminal" {
  printed = answer("a\u{1b}[2J 3000mm inside 10\nb 3000mm butt", 38.0)
  expect printed.contains("shown: a\u{fffd}[2J, right end") and not printed.contains("\u{1b}")
}

// Returns the turn that the plan's warning gives, if it has one.
fn warned_turn(endings: [Ending]) -> Text? {
  printed = answer(plan_with(endings), 38.0)
  (_, rest) = printed.cut_text("\nCheck the plan: its corners turn through ")
  (try rest).cut_text("°, not 360°.").0
}

test "a plan is warned of once its rounded turn is under 340.0 or over 380.0" {
  (last, turn): (F64, Text?) = each(
    (110.050000001, some("339.9")),
    (110.05, none),
    (90.0, none),
    (69.950000001, none),
    (69.95, some("380.1")),
  )
  expect warned_turn(List.filled(3, Ending.inside(90.0)) + [:inside(last)]) == turn
  expect warned_turn(List.filled(3, Ending.outside(90.0)) + [:outside(last)]) == turn
}

expect warned_turn([:inside(90.0), :outside(90.0), :outside(180.0)]) == "0.0"

type Hundredths = Int where 1000 <= it <= 18_000
data DrawnCorner { hundredths: Hundredths, is_outside: Bool }
type DrawnCorners = List<DrawnCorner> where 3 <= it.size <= 8

test "the warning adds up the turns, unless there's a butt" (corners: DrawnCorners) {
  var endings = List<Ending>(), total = 0
  for corner in corners {
    degrees = F64(corner.hundredths) / 100.0
    endings.push(if corner.is_outside { :outside(degrees) } else { :inside(degrees) })
    total += (18_000 - corner.hundredths) * if corner.is_outside { -1 } else { 1 }
  }

  tenths = (total.abs() + 5) / 10
  expect warned_turn(endings)
    == if 3400 <= tenths <= 3800 { none } else { some("{tenths / 10}.{tenths % 10}") }

  for at in 0..=endings.size {
    expect warned_turn(endings[..at] + [:butt] + endings[at..]) is none
  }
}

test "a real room gets no warning, until any one wall is left out" {
  square = Ending.inside(90.0)
  endings: List<Ending> = each(
    [:inside(88.5), square, :inside(91.0), square],
    [square, square, :outside(90.0), :outside(91.2), square, square, square, square],
    [
      square,
      :outside(135.0),
      :inside(135.0),
      :inside(135.0),
      :outside(135.0),
      square,
      square,
      square,
    ],
    List.filled(4, Ending.outside(90.0)),
    List.filled(17, Ending.inside(158.8)),
  )
  expect warned_turn(endings) is none
  for at in 0..endings.size {
    expect warned_turn(endings[..at] + endings[at + 1..]) is not none
  }
}
