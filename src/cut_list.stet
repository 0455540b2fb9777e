// A piece of crown molding for each wall of a room, and the proof that the pieces meet.
import ./angle { Degrees }
import ./blank
import ./board { Board }
import ./ending { Ending, is_near_full_turn, total_turn }
import ./gap { Sensitivity }
import ./joint { End, Spring }
import ./model { is_mirror_image, sawn_surface }
import ./room { Refusal, Room, Wall }
import ./saw { Plan, Saw, reaches }
import ./tape { Steps, Unit }

pub data PieceEnd { ending: Ending, plan: Plan }
pub data Piece { name: Text, length: Steps, blank: Steps, left: PieceEnd, right: PieceEnd }

pub type CutList {
  pub readonly pieces: List<Piece>,
  pub readonly unit: Unit,
  pub readonly spring: Spring,
  pub readonly saw: Saw,
  pub readonly stock: Board,
}
  // Whatever is printed as a setting is one that the saw reaches.
  claim every piece in @pieces {
    reaches(@saw, piece.left.plan.dialed) and reaches(@saw, piece.right.plan.dialed)
  }
  // Each end has the plan for its own cut, as in a report on a single joint.
  claim every piece in @pieces {
    is_planned(piece.left, :left, @spring, @saw) and is_planned(piece.right, :right, @spring, @saw)
  }
  // Each piece meets the next, and the last meets the first.
  claim every at, piece in @pieces { meets(piece.right, @pieces[(at + 1) % @pieces.size].left) }

pub fn new(layout: Room, spring: Spring, tool: Saw, stock: Board) -> CutList {
  claim if succeeds {
    identical(result.spring, spring)
      and result.saw == tool
      and result.stock == stock
      and result.unit == layout.unit
      and result.pieces.size == layout.walls.size
  }

  // Each wall has its own piece, which is measured between that piece's two ends.
  claim if succeeds {
    every at, piece in result.pieces {
      is_piece_for(piece, layout.walls[at], layout.unit, spring, stock)
    }
  }

  var pieces = List<Piece>()
  for at in 0..layout.walls.size { pieces.push(plan_piece(layout, at, spring, tool, stock)) }

  prove every at, piece in pieces { meets(piece.right, pieces[(at + 1) % pieces.size].left) } by {
    ends_meet(piece.right, pieces[(at + 1) % pieces.size].left, spring, tool)
  }

  CutList { pieces, unit: layout.unit, spring, saw: tool, stock }
}

fn plan_piece(layout: Room, at: Size, spring: Spring, tool: Saw, stock: Board) -> Piece {
  require at < layout.walls.size
  claim if succeeds { identical(result.left.ending, layout.ending(at, :left)) }
  claim if succeeds { identical(result.right.ending, layout.ending(at, :right)) }

  wall = layout.walls[at]
  left = layout.ending(at, :left)
  right = layout.ending(at, :right)
  shortest = blank.shortest(
    wall.length,
    blank.overhang(left, spring, stock, layout.unit),
    blank.overhang(right, spring, stock, layout.unit),
    layout.unit,
  ) else fail Refusal.bad_line(wall.line_number, :too_short)

  Piece {
    name: wall.name,
    length: tape.nearest(wall.length, layout.unit),
    blank: shortest,
    left: plan_end(left, :left, spring, tool),
    right: plan_end(right, :right, spring, tool),
  }
}

fn plan_end(ending: Ending, end: End, spring: Spring, tool: Saw) -> PieceEnd {
  PieceEnd { ending, plan: tool.plan(ending.exact_cut(spring).setting(end), end) }
}

pub fn Piece.end(self, end: End) -> PieceEnd {
  match end {
    :left => @left
    :right => @right
  }
}

pub fn CutList.is_exact(self) -> Bool {
  claim result == every piece in @pieces {
    piece.left.plan.dialed == piece.left.plan.needed
      and piece.right.plan.dialed == piece.right.plan.needed
  }

  @pieces.all(piece => piece.left.plan.is_exact() and piece.right.plan.is_exact())
}

// Returns how far the corners turn in all, if there's no butt and the room is far from closing.
pub fn CutList.suspect_turn(self) -> Degrees? {
  turn = try total_turn(@pieces.map(piece => piece.right.ending))
  if is_near_full_turn(turn) { none } else { turn }
}

pub fn CutList.total_blank(self) -> Steps { @pieces.sum(piece => piece.blank) }

// Returns each dial's largest rate, or none if there's no corner. Every corner is some piece's
// right end.
pub fn CutList.largest_rates(self) -> Sensitivity? {
  rates = @pieces
    .map(piece => piece.right.ending)
    .filter(ending => ending is not :butt)
    .map(ending => gap.sensitivity(@stock, ending.exact_cut(@spring)))
  Sensitivity {
    miter: (try rates.max_by(rate => rate.miter)).miter,
    bevel: (try rates.max_by(rate => rate.bevel)).bevel,
  }
}

spec fn is_planned(cut_end: PieceEnd, end: End, spring: Spring, tool: Saw) -> Bool {
  cut_end.ending.exact_cut(spring).setting(end) returns _
    and cut_end.plan == tool.plan(cut_end.ending.exact_cut(spring).setting(end), end)
}

// Whether two ends are at the same corner, and leave mirror images when each is laid and kept as
// it's told, and sawn at the angles that it needs.
spec fn meets(right: PieceEnd, left: PieceEnd) -> Bool {
  identical(right.ending, left.ending)
    and is_mirror_image(surface(right.plan, :right), surface(left.plan, :left))
}

proof fn ends_meet(right: PieceEnd, left: PieceEnd, spring: Spring, tool: Saw) {
  require is_planned(right, :right, spring, tool), is_planned(left, :left, spring, tool)
  require identical(right.ending, left.ending)
  claim meets(right, left)
}

spec fn surface(plan: Plan, end: End) -> model.Direction {
  sawn_surface(plan.placement, plan.placement.kept_side(end), plan.needed)
}

spec fn is_piece_for(piece: Piece, wall: Wall, unit: Unit, spring: Spring, stock: Board) -> Bool {
  piece.name == wall.name
    and identical(piece.right.ending, wall.right_end)
    and piece.length == tape.nearest(wall.length, unit)
    and if blank.overhang(piece.left.ending, spring, stock, unit) returns left {
      if blank.overhang(piece.right.ending, spring, stock, unit) returns right {
        if blank.shortest(wall.length, left, right, unit) returns steps { steps == piece.blank }
      }
    }
}
