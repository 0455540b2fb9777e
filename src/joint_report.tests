// Follows the printed instructions on a model of a saw, and holds the board up to its corner. The
// model uses nothing of the program's but its text.
import vectors { Vec3, vec3 }
import ./samples { plank, with_even_bevel }
import ./saw { Side, Travel }
import ./workshop {
  Instructions, expect_honest_end, expect_same_surface, halving_surface, misfit, read_cells,
  read_needed, saw_board, split_row, true_ways_to_cut, ways_to_cut,
}

fn read_instructions(text: Str, end: End) -> Instructions {
  row = text.lines().first_where(line => line.starts_with(end.name)) else panic("an end has a row")
  read_cells(split_row(row)[1..])
}

fn true_surface(corner: Joint, end: End) -> Vec3<F64> {
  halving_surface(corner.shape, 180.0 / F64(corner.sides), end)
}

fn expect_honest_report(corner: Joint, tool: Saw) {
  text = new(corner, tool, plank).text()
  expect not text.contains("-")

  for end in End.all {
    told = read_instructions(text, end)
    needed = read_needed(text, "Laid that way, the {end.name} end", told)
    wanted = true_surface(corner, end)
    expect text.contains("No setting") == (needed is not none)
    expect_honest_end(told, needed, wanted, tool)

    // A dial that stops short is at least 0.05 degrees off. At a joint, whose bevel is 60 at most,
    // that moves the plane by at least 0.025.
    if needed is not none { expect misfit(wanted, saw_board(told)) > 0.024 }
  }
}

test "boards that are cut as told fit their corner" (corner: Joint, tool: Saw) {
  expect_honest_report(corner, tool)
}

// Saws that only turn one way force each of the four ways to lay a board.
test "they fit however the board has to be laid" {
  one_way = [Travel { left: 60, right: 0 }, Travel { left: 0, right: 60 }]
  tool = Saw { miter: one_way[each(0, 1)], bevel: one_way[each(0, 1)] }
  for sides in [3, 4, 5, 8, 16, 100] {
    for step in 0..=12 {
      degrees = F64(step) * 7.5
      shapes: List<joint.Shape> = [
        :hopper(2.0 * degrees),
        :inside_crown(degrees),
        :outside_crown(degrees),
      ]
      for shape in shapes {
        corner = Joint { sides, shape }
        expect new(corner, tool, plank).is_exact()
        expect_honest_report(corner, tool)
      }
    }
  }
}

// Returns every travel that, on each side, is nothing, a tenth short of `needed`, or just enough.
fn travels_near(needed: F64) -> List<Travel> {
  var travels = List<Travel>()
  limits = [0.0, max(needed.abs() - 0.1, 0.0), needed.abs()]
  for left in limits {
    for right in limits {
      travels.push(Travel.read("{left.to_fixed(1)},{right.to_fixed(1)}") else panic("it's a limit"))
    }
  }

  travels
}

// A generated saw seldom has a limit that's right at the angle that's needed.
test "a saw that only just reaches, or just falls short, gets the best that it can do" {
  corner = each(
    Joint { sides: 4, shape: :inside_crown(38.0) },
    Joint { sides: 5, shape: :outside_crown(52.0) },
    Joint { sides: 3, shape: :hopper(60.0) },
    Joint { sides: 6, shape: :hopper(110.0) },
    Joint { sides: 4, shape: :hopper(0.0) },
    Joint { sides: 16, shape: :hopper(90.0) },  // Its bevel is a tie, at 11.25.
  )
  support: Side? = each(none, some(Side.left), some(Side.right))
  needed = ways_to_cut(true_surface(corner, :right))[0]
  for miter in travels_near(needed.miter) {
    for bevel in travels_near(needed.bevel) {
      expect_honest_report(corner, Saw { miter, bevel, support })
    }
  }
}

test "the support changes no end's shape, nor the gap, nor what's in reach" (
  corner: Joint,
  drawn: Saw,
  side: Side,
) {
  for tool in [drawn, with_even_bevel(drawn)] {
    before = new(corner, Saw { ..tool, support: none }, plank)
    after = new(corner, Saw { ..tool, support: side }, plank)
    expect after.is_exact() == before.is_exact()
    expect after.text().lines().last_items(4) == before.text().lines().last_items(4)
    for end in End.all {
      expect_same_surface(
        read_instructions(before.text(), end),
        read_instructions(after.text(), end),
      )
    }

    expect_honest_report(corner, Saw { ..tool, support: side })
  }
}

type DialName = miter | bevel

// Reads a line such as "  miter  0.363 mm".
fn read_gap(text: Str, dial: DialName) -> F64 {
  line = text.lines().first_where(line => line.starts_with("  {dial.name}")) else panic("no gap")
  line.words().list()[1].to_float() else panic("a gap is a number")
}

// Returns the way that this end faces if it's cut with one dial off, and the other one true.
fn miscut(corner: Joint, end: End, way: Size, dial: DialName, degrees_off: F64) -> Vec3<F64> {
  exact = true_ways_to_cut(true_surface(corner, end))[way]
  saw_board(match dial {
    :miter => Instructions { ..exact, miter: exact.miter + degrees_off }
    :bevel => Instructions { ..exact, bevel: exact.bevel + degrees_off }
  })
}

// Holds one board's right end to the next one's left end, and returns the widest opening once they
// touch. It measures where each of their four long edges meet.
fn opening(corner: Joint, stock: Board, left: Vec3<F64>, right: Vec3<F64>) -> F64 {
  var overlaps = List<F64>()
  for y in [0.0, F64(stock.width)] {
    for z in [0.0, F64(stock.thickness)] {
      var overlap = 0.0
      for (end, sawn) in [(End.left, left), (End.right, right)] {
        tip = vec3(-(sawn.y * y + sawn.z * z) / sawn.x, y, z)
        overlap += tip.dot(true_surface(corner, end))
      }

      overlaps.push(overlap)
    }
  }

  overlaps.sort_by(overlap => overlap)
  overlaps[3] - overlaps[0]
}

fn expect_quoted_gap(corner: Joint, tool: Saw, stock: Board, dial: DialName) {
  quoted = read_gap(new(corner, tool, stock).text(), dial)

  // The quote is rounded. It's also a rate, from which the gap curves away by up to 7 times the
  // square of the error in radians, for each unit of the board's size.
  rounding = if stock.unit == :inches { 0.00005 } else { 0.0005 }
  tolerance = rounding + 2.2e-5 * (F64(stock.width) + F64(stock.thickness))

  for left_way in 0..4 {
    for right_way in 0..4 {
      for degrees_off in [0.1, -0.1] {
        left = miscut(corner, :left, left_way, dial, degrees_off)
        one = opening(corner, stock, left, miscut(corner, :right, right_way, dial, 0.1))
        other = opening(corner, stock, left, miscut(corner, :right, right_way, dial, -0.1))

        // The two boards' errors either add up or cancel.
        expect (max(one, other) - quoted).abs() <= tolerance
        expect min(one, other) <= tolerance
      }
    }
  }
}

test "the printed gap is what two boards get" (corner: Joint, tool: Saw, stock: Board) {
  for dial in DialName.all {
    expect_quoted_gap(corner, tool, stock, dial)
    expect_quoted_gap(corner, tool, plank, dial)
  }
}

test "of a board and its swapped sizes, only the thicker one is warned of" (
  corner: Joint,
  tool: Saw,
  drawn: Board,
) {
  for stock in [drawn, Board { ..drawn, width: drawn.thickness, thickness: drawn.width }] {
    text = new(corner, tool, stock).text()
    expect text.contains("\nCheck the board: ") == (stock.thickness > stock.width)
  }
}
