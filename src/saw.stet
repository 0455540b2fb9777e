// A saw's limits, and the choice of how to lay a board on it.
import ./angle { Degrees }
import ./joint { Dial, End, Setting }
import ./model { is_same_cut, sawn_surface }

pub type Limit = Degrees where 0 <= it <= 90

// How far a dial turns each way from square.
pub data Travel { left: Limit, right: Limit }

// `support` is the side of the blade that has the long table, if only one side does.
pub data Saw { miter: Travel, bevel: Travel, support: Side? = none }

pub Travel is Shown {
  fn text(self) -> Text { "{@left},{@right}" }
}

pub Travel is FromText {
  misfit = "has to be LEFT,RIGHT or one angle for both, each from 0 to 90"

  fn read(text: Str) -> Travel? {
    (left, right) = text.cut(',')
    Travel { left: try read_limit(left), right: try read_limit(right else left) }
  }
}

// Settings are whole tenths, so rounding a limit down neither loses one nor lets one past it.
fn read_limit(text: Str) -> Limit? {
  degrees = try text.to_float()
  if not (0.0 <= degrees <= 90.0) { return none }
  Limit.of(try Degrees.from_float(degrees, :down))
}

// The ways to lay a board flat, from the most to the least wanted. Each but the first is a half
// turn of the board, which reverses one or both of the dials, and may swap the board's ends.
pub table Placement | is_flipped: Bool | has_top_at_fence: Bool {
  face_up           | false            | true
  face_up_turned    | false            | false
  face_down         | true             | true
  face_down_turned  | true             | false
}

// Returns the setting that makes the same cut as `face_up`, once the board is laid this way.
pub fn Placement.equivalent(self, face_up: Setting) -> Setting {
  // This setting makes that cut, and no other does.
  claim every setting: Setting { is_same_cut(self, setting, face_up) == (setting == result) }

  Setting {
    miter: if @is_flipped { -face_up.miter } else { face_up.miter },
    bevel: if @has_top_at_fence { face_up.bevel } else { -face_up.bevel },
  }
}

// Returns which side of the blade the board lies on while this end is cut.
pub fn Placement.kept_side(self, end: End) -> Side {
  // The piece that's kept has the cut on the end that was meant, so it isn't the offcut.
  claim every setting: Setting {
    (sawn_surface(self, result, setting).x > 0) == (end == :right)
  }

  are_ends_swapped = @is_flipped == @has_top_at_fence
  if (end == :right) != are_ends_swapped { :left } else { :right }
}

// The model takes `face_up` to be the way that `Joint.setting` is worked out for.
claim not Placement.face_up.is_flipped and Placement.face_up.has_top_at_fence

// No way to lay a board flat is missing.
claim every is_flipped: Bool {
  every has_top_at_fence: Bool {
    any way: Placement {
      way.is_flipped == is_flipped and way.has_top_at_fence == has_top_at_fence
    }
  }
}

pub type Side = left | right

// How to cut one end. `dialed` is as close as the saw gets to `needed`.
pub data Recipe { placement: Placement, needed: Setting, dialed: Setting }

pub fn Recipe.is_exact(self) -> Bool {
  claim result == (@dialed.miter == @needed.miter and @dialed.bevel == @needed.bevel)

  @dialed == @needed
}

fn Recipe.shortfall(self) -> Degrees {
  (@needed.miter - @dialed.miter).abs() + (@needed.bevel - @dialed.bevel).abs()
}

fn Travel.nearest(self, wanted: Dial) -> Dial { wanted.clamp(-@left, @right) }

fn Saw.recipe_for(self, placement: Placement, face_up: Setting) -> Recipe {
  needed = placement.equivalent(face_up)
  dialed = Setting { miter: @miter.nearest(needed.miter), bevel: @bevel.nearest(needed.bevel) }
  Recipe { placement, needed, dialed }
}

// The recipe with the lowest rank is the best. The support is never a reason to miss the cut by
// more, or to turn the board face down.
fn Saw.rank(self, recipe: Recipe, end: End) -> (Degrees, Bool, Bool) {
  hangs_off = @support is some(side) and side != recipe.placement.kept_side(end)
  (recipe.shortfall(), recipe.placement.is_flipped, hangs_off)
}

// Chooses how to make the cut that `face_up` makes on this end. Of recipes with the same rank, it
// takes the first.
pub fn Saw.recipe(self, face_up: Setting, end: End) -> Recipe {
  // The saw reaches the setting that's given, and `needed` is the same cut as was asked for.
  claim reaches(self, result.dialed)
  claim result.needed == result.placement.equivalent(face_up)

  // A dial may stop short, but it never goes too far or the wrong way.
  claim is_toward(result.dialed.miter, result.needed.miter)
  claim is_toward(result.dialed.bevel, result.needed.bevel)

  // It gives up only if no way of laying the board would do.
  claim result.is_exact() == any way: Placement { reaches(self, way.equivalent(face_up)) }

  // The board goes face down only if no face-up way would do.
  claim every way: Placement {
    if not way.is_flipped and reaches(self, way.equivalent(face_up)) {
      not result.placement.is_flipped
    }
  }

  // Nothing that the saw can do is closer on either dial, however the board is laid.
  claim every way: Placement {
    every other: Setting {
      if reaches(self, other) { is_as_close(result, way.equivalent(face_up), other) }
    }
  }

  // Every way of laying the board that's preferred would leave a dial further off.
  claim every way: Placement {
    every other: Setting {
      if is_preferred(self, end, way, result.placement) and reaches(self, other) {
        is_closer(result, way.equivalent(face_up), other)
      }
    }
  }

  var best = @recipe_for(:face_up, face_up)
  for placement in Placement.all {
    recipe = @recipe_for(placement, face_up)
    if @rank(recipe, end) < @rank(best, end) { best = recipe }
  }

  best
}

// Naming a support does no harm, even to a cut that's out of reach.
pub proof fn support_only_turns_the_board(saw: Saw, face_up: Setting, end: End) {
  spec before = Saw { ..saw, support: none }.recipe(face_up, end)
  spec after = saw.recipe(face_up, end)
  claim dialed_surface(after, end) == dialed_surface(before, end)
  claim after.is_exact() == before.is_exact()
  claim after.placement.is_flipped == before.placement.is_flipped

  // A recipe only changes if that moves the piece onto the support.
  claim if after != before {
    is_supported(saw, end, after.placement) and not is_supported(saw, end, before.placement)
  }

  prove is_as_close(before, after.needed, after.dialed)
  prove is_as_close(after, before.needed, before.dialed)
}

// Returns the surface that's left on the piece when it's laid, sawn and kept as it's told.
spec fn dialed_surface(recipe: Recipe, end: End) -> model.Direction {
  sawn_surface(recipe.placement, recipe.placement.kept_side(end), recipe.dialed)
}

pub spec fn reaches(saw: Saw, setting: Setting) -> Bool {
  -saw.miter.left <= setting.miter <= saw.miter.right
    and -saw.bevel.left <= setting.bevel <= saw.bevel.right
}

// Whether the saw has a support, and the piece on that side is the one that's cut on this end.
spec fn is_supported(saw: Saw, end: End, way: Placement) -> Bool {
  saw.support is some(side)
    and (sawn_surface(way, side, Setting { miter: 0, bevel: 0 }).x > 0) == (end == :right)
}

// Face up comes first, then the piece on the support, and then the top edge at the fence. This
// doesn't go by the table's order.
spec fn is_preferred(saw: Saw, end: End, way: Placement, other: Placement) -> Bool {
  if way.is_flipped != other.is_flipped { return other.is_flipped }
  if is_supported(saw, end, way) != is_supported(saw, end, other) {
    return is_supported(saw, end, way)
  }

  way.has_top_at_fence and not other.has_top_at_fence
}

spec fn is_toward(dialed: Dial, needed: Dial) -> Bool {
  0 <= dialed <= needed or needed <= dialed <= 0
}

spec fn distance(a: Degrees, b: Degrees) -> Int { max(a.units - b.units, b.units - a.units) }

spec fn is_as_close(recipe: Recipe, needed: Setting, dialed: Setting) -> Bool {
  distance(recipe.needed.miter, recipe.dialed.miter) <= distance(needed.miter, dialed.miter)
    and distance(recipe.needed.bevel, recipe.dialed.bevel) <= distance(needed.bevel, dialed.bevel)
}

spec fn is_closer(recipe: Recipe, needed: Setting, dialed: Setting) -> Bool {
  distance(recipe.needed.miter, recipe.dialed.miter) < distance(needed.miter, dialed.miter)
    or distance(recipe.needed.bevel, recipe.dialed.bevel) < distance(needed.bevel, dialed.bevel)
}
