// A piece of crown molding for each wall of a room, and the proof that the pieces meet.
import ./angle { Degrees }
import ./blank
import ./board { Board }
import ./ending { Ending, is_near_full_turn, total_turn }
import ./gap { Sensitivity }
import ./joint { End, Spring }
import ./model { is_mirror_image, sawn_surface }
import ./room { Refusal, Room, Wall }
import ./saw { Recipe, Saw, reaches }
import ./tape { Steps, Unit }

pub data PieceEnd { ending: Ending, recipe: Recipe }
pub data Piece { name: Text, length: Steps, blank: Steps, left: PieceEnd, right: PieceEnd }

pub type CutList {
  pub readonly pieces: List<Piece>,
  pub readonly unit: Unit,
  pub readonly spring: Spring,
  pub readonly saw: Saw,
  pub readonly stock: Board,
}
  // Whatever is printed as a setting is one that the saw reaches.
  claim every piece in @pieces {
    reaches(@saw, piece.left.recipe.dialed) and reaches(@saw, piece.right.recipe.dialed)
  }
  // Each end has the recipe for its own cut, as in a report on a single joint.
  claim every piece in @pieces {
    has_own_recipe(piece.left, :left, @spring, @saw)
      and has_own_recipe(piece.right, :right, @spring, @saw)
  }
  // Each piece meets the next, and the last meets the first.
  claim every at, piece in @pieces { meets(piece.right, @pieces[(at + 1) % @pieces.size].left) }

pub fn new(layout: Room, spring: Spring, tool: Saw, stock: Board) -> CutList {
  claim if succeeds {
    identical(result.spring, spring)
      and result.saw == tool
      and result.stock == stock
      and result.unit == layout.unit
      and result.pieces.size == layout.walls.size
  }

  // Each wall has its own piece, which is measured between that piece's two ends.
  claim if succeeds {
    every at, piece in result.pieces {
      is_piece_for(piece, layout.walls[at], layout.unit, spring, stock)
    }
  }

  var pieces = List<Piece>()
  for at in 0..layout.walls.size { pieces.push(piece_for(layout, at, spring, tool, stock)) }

  prove every at, piece in pieces { meets(piece.right, pieces[(at + 1) % pieces.size].left) } by {
    ends_meet(piece.right, pieces[(at + 1) % pieces.size].left, spring, tool)
  }

  CutList { pieces, unit: layout.unit, spring, saw: tool, stock }
}

fn piece_for(layout: Room, at: Size, spring: Spring, tool: Saw, stock: Board) -> Piece {
  require at < layout.walls.size
  claim if succeeds { identical(result.left.ending, layout.ending(at, :left)) }
  claim if succeeds { identical(result.right.ending, layout.ending(at, :right)) }

  wall = layout.walls[at]
  left = layout.ending(at, :left)
  right = layout.ending(at, :right)
  shortest = blank.shortest(
    wall.length,
    blank.overhang(left, spring, stock, layout.unit),
    blank.overhang(right, spring, stock, layout.unit),
    layout.unit,
  ) else fail Refusal.bad_line(wall.line_number, :too_short)

  Piece {
    name: wall.name,
    length: tape.nearest(wall.length, layout.unit),
    blank: shortest,
    left: piece_end(left, :left, spring, tool),
    right: piece_end(right, :right, spring, tool),
  }
}

fn piece_end(ending: Ending, end: End, spring: Spring, tool: Saw) -> PieceEnd {
  PieceEnd { ending, recipe: tool.recipe(ending.exact_cut(spring).setting(end), end) }
}

pub fn Piece.end(self, end: End) -> PieceEnd {
  match end {
    :left => @left
    :right => @right
  }
}

pub fn CutList.is_exact(self) -> Bool {
  claim result == every piece in @pieces {
    piece.left.recipe.dialed == piece.left.recipe.needed
      and piece.right.recipe.dialed == piece.right.recipe.needed
  }

  @pieces.all(piece => piece.left.recipe.is_exact() and piece.right.recipe.is_exact())
}

// Returns how far the corners turn in all, if there's no butt and the room is far from closing.
pub fn CutList.suspect_turn(self) -> Degrees? {
  turn = try total_turn(@pieces.map(piece => piece.right.ending))
  if is_near_full_turn(turn) { none } else { turn }
}

pub fn CutList.total_blank(self) -> Steps { @pieces.sum(piece => piece.blank) }

// Returns each dial's largest rate, or none if there's no corner. Every corner is some piece's
// right end.
pub fn CutList.largest_rates(self) -> Sensitivity? {
  rates = @pieces
    .map(piece => piece.right.ending)
    .filter(ending => ending is not :butt)
    .map(ending => gap.sensitivity(@stock, ending.exact_cut(@spring)))
  Sensitivity {
    miter: (try rates.max_by(rate => rate.miter)).miter,
    bevel: (try rates.max_by(rate => rate.bevel)).bevel,
  }
}

spec fn has_own_recipe(cut_end: PieceEnd, end: End, spring: Spring, tool: Saw) -> Bool {
  cut_end.ending.exact_cut(spring).setting(end) returns _
    and cut_end.recipe == tool.recipe(cut_end.ending.exact_cut(spring).setting(end), end)
}

// Whether two ends are at the same corner, and leave mirror images when each is laid and kept as
// it's told, and sawn at the angles that it needs.
spec fn meets(right: PieceEnd, left: PieceEnd) -> Bool {
  identical(right.ending, left.ending)
    and is_mirror_image(needed_surface(right.recipe, :right), needed_surface(left.recipe, :left))
}

proof fn ends_meet(right: PieceEnd, left: PieceEnd, spring: Spring, tool: Saw) {
  require has_own_recipe(right, :right, spring, tool), has_own_recipe(left, :left, spring, tool)
  require identical(right.ending, left.ending)
  claim meets(right, left)
}

spec fn needed_surface(recipe: Recipe, end: End) -> model.Direction {
  sawn_surface(recipe.placement, recipe.placement.kept_side(end), recipe.needed)
}

spec fn is_piece_for(piece: Piece, wall: Wall, unit: Unit, spring: Spring, stock: Board) -> Bool {
  piece.name == wall.name
    and identical(piece.right.ending, wall.right_end)
    and piece.length == tape.nearest(wall.length, unit)
    and if blank.overhang(piece.left.ending, spring, stock, unit) returns left {
      if blank.overhang(piece.right.ending, spring, stock, unit) returns right {
        if blank.shortest(wall.length, left, right, unit) returns steps { steps == piece.blank }
      }
    }
}
