// Follows the printed instructions on a model of a saw, and holds the board up to its corner. The
// model uses nothing of the program's but its text.
import vectors { Vec3, vec3 }

const plank = Board { width: 100, thickness: 19, unit: :millimeters }

data Instructions {
  miter: F64,
  bevel: F64,
  is_face_up: Bool,
  has_top_at_fence: Bool,
  is_left_of_blade: Bool,
}

// Reads a cell such as "31.6° left".
fn read_dial(cell: Str) -> F64 {
  (number, direction) = cell.cut_text("°")
  degrees = number.to_float() else panic("a dial starts with a number")
  if direction == " left" { -degrees } else { degrees }
}

fn read_instructions(text: Str, end: End) -> Instructions {
  row = text.lines().first_where(line => line.starts_with(end.name)) else panic("an end has a row")
  cells = row.split_text("  ").map(cell => cell.trim()).filter(cell => not cell.is_empty())
  Instructions {
    miter: read_dial(cells[1]),
    bevel: read_dial(cells[2]),
    is_face_up: cells[3] == "face up",
    has_top_at_fence: cells[4] == "top edge",
    is_left_of_blade: cells[5] == "left of blade",
  }
}

// Returns the way that the sawn surface faces: along the board, toward its top, and out of its
// face.
fn saw_board(told: Instructions) -> Vec3<F64> {
  // At the saw, x is to the right, y is toward the fence and z is up.
  miter = told.miter.to_radians()
  bevel = told.bevel.to_radians()
  toward_handle = vec3(miter.sin(), -miter.cos(), 0.0)
  toward_blade_top = vec3(miter.cos() * bevel.sin(), miter.sin() * bevel.sin(), bevel.cos())
  right_of_blade = toward_blade_top.cross(toward_handle)
  sawn = right_of_blade * if told.is_left_of_blade { 1.0 } else { -1.0 }

  face = vec3(0.0, 0.0, if told.is_face_up { 1.0 } else { -1.0 })
  top = vec3(0.0, if told.has_top_at_fence { 1.0 } else { -1.0 }, 0.0)
  vec3(sawn.dot(top.cross(face)), sawn.dot(top), sawn.dot(face))
}

// Returns the angle in degrees between the sawn surface and the plane that halves the corner.
fn misfit(corner: Joint, end: End, sawn: Vec3<F64>) -> F64 {
  // For someone who looks at the installed board's face, x is to the right, y is away and z is up.
  (slope, toward_center) = match corner.shape {
    :hopper(degrees) => (degrees, 1.0)
    :outside_crown(spring) => (90.0 - spring, 1.0)
    :inside_crown(spring) => (90.0 - spring, -1.0)
  }

  top = vec3(0.0, -slope.to_radians().cos(), slope.to_radians().sin())
  along = vec3(1.0, 0.0, 0.0)
  installed = along * sawn.x + top * sawn.y + along.cross(top) * sawn.z

  half_turn = (180.0 / F64(corner.sides)).to_radians()
  outward = if end == :right { 1.0 } else { -1.0 }
  wanted = vec3(outward * half_turn.cos(), toward_center * half_turn.sin(), 0.0)
  (installed - wanted).length().to_degrees()
}

fn expect_honest_report(corner: Joint, tool: Saw) {
  text = new(corner, tool, plank).text()
  expect not text.contains("-")

  for end in End.all {
    told = read_instructions(text, end)
    expect -F64(tool.miter.left) <= told.miter <= F64(tool.miter.right)
    expect -F64(tool.bevel.left) <= told.bevel <= F64(tool.bevel.right)

    // Rounding moves each dial by up to 0.05 degrees, and so the plane by up to 0.0708. A dial that
    // stops short is at least 0.05 off, which is at least 0.025 of the plane's.
    degrees_off = misfit(corner, end, saw_board(told))
    if text.contains("No setting") {
      expect degrees_off > 0.024
    } else {
      expect degrees_off < 0.071
    }
  }
}

test "boards that are cut as told fit their corner" (corner: Joint, tool: Saw) {
  expect_honest_report(corner, tool)
}

// Saws that only turn one way force each of the four ways to lay a board.
test "they fit however the board has to be laid" {
  one_way = [Travel { left: 60, right: 0 }, Travel { left: 0, right: 60 }]
  tool = Saw { miter: one_way[each(0, 1)], bevel: one_way[each(0, 1)] }
  for sides in [3, 4, 5, 8, 16, 100] {
    for step in 0..=12 {
      degrees = F64(step) * 7.5
      shapes: List<joint.Shape> = [
        :hopper(2.0 * degrees),
        :inside_crown(degrees),
        :outside_crown(degrees),
      ]
      for shape in shapes {
        corner = Joint { sides, shape }
        expect new(corner, tool, plank).is_exact()
        expect_honest_report(corner, tool)
      }
    }
  }
}

expect verdict(Sensitivity { miter: 0.3, bevel: 0.1 }) == "The miter matters most."
expect verdict(Sensitivity { miter: 0.1, bevel: 0.3 }) == "The bevel matters most."
expect verdict(Sensitivity { miter: 0.102, bevel: 0.1 }) == "Both dials matter about equally."

test "a dial matters most only if its gap is over 5% wider" {
  gap = each(0.002, 0.3, 100.0)
  for ratio in [1.0, 1.0499, 1.05] {
    lead = gap * ratio
    expect verdict(Sensitivity { miter: lead, bevel: gap }) == "Both dials matter about equally."
    expect verdict(Sensitivity { miter: gap, bevel: lead }) == "Both dials matter about equally."
  }

  expect verdict(Sensitivity { miter: gap * 1.0501, bevel: gap }) == "The miter matters most."
  expect verdict(Sensitivity { miter: gap, bevel: gap * 1.0501 }) == "The bevel matters most."
}
