// Follows the printed instructions on a model of a saw, and holds the board up to its corner. The
// model uses nothing of the program's but its text.
import vectors { Vec3, vec3 }

const plank = Board { width: 100, thickness: 19, unit: :millimeters }

data Instructions {
  miter: F64,
  bevel: F64,
  is_face_up: Bool,
  has_top_at_fence: Bool,
  is_left_of_blade: Bool,
}

// Reads a cell such as "31.6° left".
fn read_dial(cell: Str) -> F64 {
  (number, direction) = cell.cut_text("°")
  degrees = number.to_float() else panic("a dial starts with a number")
  if direction == " left" { -degrees } else { degrees }
}

fn read_instructions(text: Str, end: End) -> Instructions {
  row = text.lines().first_where(line => line.starts_with(end.name)) else panic("an end has a row")
  cells = row.split_text("  ").map(cell => cell.trim()).filter(cell => not cell.is_empty())
  Instructions {
    miter: read_dial(cells[1]),
    bevel: read_dial(cells[2]),
    is_face_up: cells[3] == "face up",
    has_top_at_fence: cells[4] == "top edge",
    is_left_of_blade: cells[5] == "left of blade",
  }
}

// Returns the end's row with the angles that it's said to need, if the text has such a line.
fn read_needed(text: Str, end: End) -> Instructions? {
  (_, rest) = text.cut_text("Laid that way, the {end.name} end needs miter ")
  (angles, _) = (try rest).cut_text(".\n")
  (miter, bevel) = angles.cut_text(" and bevel ")
  Instructions {
    ..read_instructions(text, end),
    miter: read_dial(miter),
    bevel: read_dial(try bevel),
  }
}

// Returns where the board's right end, its top edge and its face point as it lies on the saw. There
// x is to the right, y is toward the fence and z is up.
fn board_axes(is_face_up: Bool, has_top_at_fence: Bool) -> [Vec3<F64>; 3] {
  face = vec3(0.0, 0.0, if is_face_up { 1.0 } else { -1.0 })
  top = vec3(0.0, if has_top_at_fence { 1.0 } else { -1.0 }, 0.0)
  [top.cross(face), top, face]
}

// Returns the way that the sawn surface faces: along the board, toward its top, and out of its
// face.
fn saw_board(told: Instructions) -> Vec3<F64> {
  miter = told.miter.to_radians()
  bevel = told.bevel.to_radians()
  toward_handle = vec3(miter.sin(), -miter.cos(), 0.0)
  toward_blade_top = vec3(miter.cos() * bevel.sin(), miter.sin() * bevel.sin(), bevel.cos())
  right_of_blade = toward_blade_top.cross(toward_handle)
  sawn = right_of_blade * if told.is_left_of_blade { 1.0 } else { -1.0 }

  [along, top, face] = board_axes(told.is_face_up, told.has_top_at_fence)
  vec3(sawn.dot(along), sawn.dot(top), sawn.dot(face))
}

// Returns the way that it would face if it lay in the plane that halves the corner.
fn true_surface(corner: Joint, end: End) -> Vec3<F64> {
  // For someone who looks at the installed board's face, x is to the right, y is away and z is up.
  (slope, toward_center) = match corner.shape {
    :hopper(degrees) => (degrees, 1.0)
    :outside_crown(spring) => (90.0 - spring, 1.0)
    :inside_crown(spring) => (90.0 - spring, -1.0)
  }

  top = vec3(0.0, -slope.to_radians().cos(), slope.to_radians().sin())
  along = vec3(1.0, 0.0, 0.0)

  half_turn = (180.0 / F64(corner.sides)).to_radians()
  outward = if end == :right { 1.0 } else { -1.0 }
  wanted = vec3(outward * half_turn.cos(), toward_center * half_turn.sin(), 0.0)
  vec3(wanted.dot(along), wanted.dot(top), wanted.dot(along.cross(top)))
}

// Returns the angle in degrees between those two.
fn misfit(corner: Joint, end: End, sawn: Vec3<F64>) -> F64 {
  (sawn - true_surface(corner, end)).length().to_degrees()
}

// Rounds to a tenth of a degree. What's a tie to nine places goes away from zero.
fn on_dial(degrees: F64) -> F64 {
  size = ((degrees.abs() + 5e-10) * 10.0).round() / 10.0
  if degrees < 0.0 { -size } else { size }
}

// Returns how a saw with no limits would cut this end, for each way to lay the board. They're in
// the order that NOTES.md prefers them.
fn true_ways_to_cut(corner: Joint, end: End) -> List<Instructions> {
  wanted = true_surface(corner, end)
  var ways = List<Instructions>()
  for is_face_up in [true, false] {
    for has_top_at_fence in [true, false] {
      [along, top, face] = board_axes(is_face_up, has_top_at_fence)
      sawn = along * wanted.x + top * wanted.y + face * wanted.z
      is_left_of_blade = sawn.x > 0.0
      right_of_blade = sawn * if is_left_of_blade { 1.0 } else { -1.0 }
      miter = (right_of_blade.y / right_of_blade.x).atan().to_degrees()
      bevel = -right_of_blade.z.asin().to_degrees()
      ways.push(Instructions { miter, bevel, is_face_up, has_top_at_fence, is_left_of_blade })
    }
  }

  ways
}

fn ways_to_cut(corner: Joint, end: End) -> List<Instructions> {
  true_ways_to_cut(corner, end)
    .map(way => Instructions { ..way, miter: on_dial(way.miter), bevel: on_dial(way.bevel) })
}

// Returns how far an angle is past the end of a dial's travel, or 0 if it's within it.
fn overshoot(degrees: F64, travel: Travel) -> F64 {
  max(0.0, max(degrees - F64(travel.right), -F64(travel.left) - degrees))
}

fn can_dial(tool: Saw, way: Instructions) -> Bool {
  overshoot(way.miter, tool.miter) == 0.0 and overshoot(way.bevel, tool.bevel) == 0.0
}

fn expect_best_way(text: Str, corner: Joint, tool: Saw, end: End) {
  ways = ways_to_cut(corner, end)
  is_out_of_reach = not ways.any(way => can_dial(tool, way))
  expect text.contains("No setting") == is_out_of_reach

  told = read_instructions(text, end)
  chosen = ways.find_where(
    way => told == Instructions { ..way, miter: told.miter, bevel: told.bevel }
  ) else panic("the wrong side of the blade is kept")
  needed = ways[chosen]
  expect misfit(corner, end, saw_board(needed)) < 0.071
  expect read_needed(text, end) == if is_out_of_reach { some(needed) } else { none }

  // No way is closer on either dial, and those that are preferred are further off.
  miter_off = (told.miter - needed.miter).abs()
  bevel_off = (told.bevel - needed.bevel).abs()
  for at, way in ways {
    miter_past = overshoot(way.miter, tool.miter)
    bevel_past = overshoot(way.bevel, tool.bevel)
    expect miter_off <= miter_past and bevel_off <= bevel_past
    if at < chosen { expect miter_off < miter_past or bevel_off < bevel_past }
  }
}

fn expect_honest_report(corner: Joint, tool: Saw) {
  text = new(corner, tool, plank).text()
  expect not text.contains("-")

  for end in End.all {
    told = read_instructions(text, end)
    expect -F64(tool.miter.left) <= told.miter <= F64(tool.miter.right)
    expect -F64(tool.bevel.left) <= told.bevel <= F64(tool.bevel.right)

    // Rounding moves each dial by up to 0.05 degrees, and so the plane by up to 0.0708. A dial that
    // stops short is at least 0.05 off, which is at least 0.025 of the plane's.
    degrees_off = misfit(corner, end, saw_board(told))
    if text.contains("No setting") {
      expect degrees_off > 0.024
    } else {
      expect degrees_off < 0.071
    }

    expect_best_way(text, corner, tool, end)
  }
}

test "boards that are cut as told fit their corner" (corner: Joint, tool: Saw) {
  expect_honest_report(corner, tool)
}

// Saws that only turn one way force each of the four ways to lay a board.
test "they fit however the board has to be laid" {
  one_way = [Travel { left: 60, right: 0 }, Travel { left: 0, right: 60 }]
  tool = Saw { miter: one_way[each(0, 1)], bevel: one_way[each(0, 1)] }
  for sides in [3, 4, 5, 8, 16, 100] {
    for step in 0..=12 {
      degrees = F64(step) * 7.5
      shapes: List<joint.Shape> = [
        :hopper(2.0 * degrees),
        :inside_crown(degrees),
        :outside_crown(degrees),
      ]
      for shape in shapes {
        corner = Joint { sides, shape }
        expect new(corner, tool, plank).is_exact()
        expect_honest_report(corner, tool)
      }
    }
  }
}

// Returns every travel that, on each side, is nothing, a tenth short of `needed`, or just enough.
fn travels_near(needed: F64) -> List<Travel> {
  var travels = List<Travel>()
  limits = [0.0, max(needed.abs() - 0.1, 0.0), needed.abs()]
  for left in limits {
    for right in limits {
      travels.push(Travel.read("{left.to_fixed(1)},{right.to_fixed(1)}") else panic("it's a limit"))
    }
  }

  travels
}

// A generated saw seldom has a limit that's right at the angle that's needed.
test "a saw that only just reaches, or just falls short, gets the best that it can do" {
  corner = each(
    Joint { sides: 4, shape: :inside_crown(38.0) },
    Joint { sides: 5, shape: :outside_crown(52.0) },
    Joint { sides: 3, shape: :hopper(60.0) },
    Joint { sides: 6, shape: :hopper(110.0) },
    Joint { sides: 4, shape: :hopper(0.0) },
    Joint { sides: 16, shape: :hopper(90.0) },  // Its bevel is a tie, at 11.25.
  )
  needed = ways_to_cut(corner, :right)[0]
  for miter in travels_near(needed.miter) {
    for bevel in travels_near(needed.bevel) { expect_honest_report(corner, Saw { miter, bevel }) }
  }
}

type DialName = miter | bevel

// Reads a line such as "  miter  0.363 mm".
fn read_gap(text: Str, dial: DialName) -> F64 {
  line = text.lines().first_where(line => line.starts_with("  {dial.name}")) else panic("no gap")
  line.words().list()[1].to_float() else panic("a gap is a number")
}

// Returns the way that this end faces if it's cut with one dial off, and the other one true.
fn miscut(corner: Joint, end: End, way: Size, dial: DialName, degrees_off: F64) -> Vec3<F64> {
  exact = true_ways_to_cut(corner, end)[way]
  saw_board(match dial {
    :miter => Instructions { ..exact, miter: exact.miter + degrees_off }
    :bevel => Instructions { ..exact, bevel: exact.bevel + degrees_off }
  })
}

// Holds one board's right end to the next one's left end, and returns the widest opening once they
// touch. It measures where each of their four long edges meet.
fn opening(corner: Joint, stock: Board, left: Vec3<F64>, right: Vec3<F64>) -> F64 {
  var overlaps = List<F64>()
  for y in [0.0, F64(stock.width)] {
    for z in [0.0, F64(stock.thickness)] {
      var overlap = 0.0
      for (end, sawn) in [(End.left, left), (End.right, right)] {
        tip = vec3(-(sawn.y * y + sawn.z * z) / sawn.x, y, z)
        overlap += tip.dot(true_surface(corner, end))
      }

      overlaps.push(overlap)
    }
  }

  overlaps.sort_by(overlap => overlap)
  overlaps[3] - overlaps[0]
}

fn expect_quoted_gap(corner: Joint, tool: Saw, stock: Board, dial: DialName) {
  quoted = read_gap(new(corner, tool, stock).text(), dial)

  // The quote is rounded. It's also a rate, from which the gap curves away by up to 7 times the
  // square of the error in radians, for each unit of the board's size.
  rounding = if stock.unit == :inches { 0.00005 } else { 0.0005 }
  tolerance = rounding + 2.2e-5 * (F64(stock.width) + F64(stock.thickness))

  for left_way in 0..4 {
    for right_way in 0..4 {
      for degrees_off in [0.1, -0.1] {
        left = miscut(corner, :left, left_way, dial, degrees_off)
        one = opening(corner, stock, left, miscut(corner, :right, right_way, dial, 0.1))
        other = opening(corner, stock, left, miscut(corner, :right, right_way, dial, -0.1))

        // The two boards' errors either add up or cancel.
        expect (max(one, other) - quoted).abs() <= tolerance
        expect min(one, other) <= tolerance
      }
    }
  }
}

test "the printed gap is what two boards get" (corner: Joint, tool: Saw, stock: Board) {
  for dial in DialName.all {
    expect_quoted_gap(corner, tool, stock, dial)
    expect_quoted_gap(corner, tool, plank, dial)
  }
}

expect verdict(Sensitivity { miter: 0.3, bevel: 0.1 }) == "The miter matters most."
expect verdict(Sensitivity { miter: 0.1, bevel: 0.3 }) == "The bevel matters most."
expect verdict(Sensitivity { miter: 0.102, bevel: 0.1 }) == "Both dials matter about equally."

test "a dial matters most only if its gap is over 5% wider" {
  gap = each(0.002, 0.3, 100.0)
  for ratio in [1.0, 1.0499, 1.05] {
    lead = gap * ratio
    expect verdict(Sensitivity { miter: lead, bevel: gap }) == "Both dials matter about equally."
    expect verdict(Sensitivity { miter: gap, bevel: lead }) == "Both dials matter about equally."
  }

  expect verdict(Sensitivity { miter: gap * 1.0501, bevel: gap }) == "The miter matters most."
  expect verdict(Sensitivity { miter: gap, bevel: gap * 1.0501 }) == "The bevel matters most."
}
