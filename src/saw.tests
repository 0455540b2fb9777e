import ./joint { Joint }
import ./samples { single_bevel }

expect Travel.read("50") == Travel { left: 50, right: 50 }
expect Travel.read("22.5,0") == Travel { left: 22.5, right: 0 }
expect Travel.read("33.89,33.9") == Travel { left: 33.8, right: 33.9 }

test "every limit in hundredths is rounded down to its tenth" {
  for hundredths in 0..=9000 {
    typed = "{hundredths / 100}.{(hundredths % 100).zero_pad(2)}"
    limit = Degrees.units(hundredths / 10)
    expect Travel.read(typed) == Travel { left: limit, right: limit }
  }
}

test "a limit that makes no sense is refused" {
  expect Travel.read(each("", "45,", ",45", "1,2,3", "-0.01", "90.01", "nan", "inf", "x")) is none
}

// This is the chart in the manual of a saw that only bevels to the left.
test "crown molding is laid as a saw's manual says" {
  (shape, end, placement, miter, side) = each(
    (joint.Shape.inside_crown(38.0), End.right, Placement.face_up, Degrees.units(316), Side.left),
    (:inside_crown(38.0), :left, :face_up_turned, -31.6, :left),
    (:outside_crown(38.0), :right, :face_up_turned, -31.6, :right),
    (:outside_crown(38.0), :left, :face_up, 31.6, :right),
  )
  setting = Setting { miter, bevel: -33.9 }
  recipe = single_bevel.recipe(Joint { sides: 4, shape }.setting(end), end)
  expect recipe == Recipe { placement, needed: setting, dialed: setting }
  expect placement.kept_side(end) == side
}

test "a setting right at the limit is reached, and a tenth more isn't" {
  expect single_bevel.recipe(Setting { miter: 50, bevel: -45 }, :right).is_exact()
  expect not single_bevel.recipe(Setting { miter: 50.1, bevel: -45 }, :right).is_exact()
  expect not single_bevel.recipe(Setting { miter: 50, bevel: -45.1 }, :right).is_exact()
}

// These slopes need bevels of 45.04 and 45.06.
test "it's the rounded setting that has to be within the limits" {
  cut = Joint { sides: 3, shape: :hopper(54.79) }.setting(:right)
  expect single_bevel.recipe(cut, :right).is_exact()
  steeper = Joint { sides: 3, shape: :hopper(54.82) }.setting(:right)
  expect not single_bevel.recipe(steeper, :right).is_exact()
}

test "the board is flipped to use the miter's longer side" {
  saw = Saw { ..single_bevel, miter: Travel { left: 50, right: 60 } }
  setting = Setting { miter: 60, bevel: -10 }
  expect saw.recipe(Setting { miter: -60, bevel: -10 }, :right)
    == Recipe { placement: :face_down, needed: setting, dialed: setting }
}

test "when both edges would do, the top edge goes at the fence" {
  saw = Saw { miter: Travel { left: 50, right: 60 }, bevel: Travel { left: 45, right: 45 } }
  expect saw.recipe(Setting { miter: 60, bevel: -10 }, :right).placement == :face_up
  expect saw.recipe(Setting { miter: -60, bevel: -10 }, :right).placement == :face_down
}

test "a cut that's out of reach gets the closest setting" {
  expect single_bevel.recipe(Setting { miter: 5, bevel: 59 }, :right) == Recipe {
    placement: :face_up_turned,
    needed: Setting { miter: 5, bevel: -59 },
    dialed: Setting { miter: 5, bevel: -45 },
  }
}

test "the board is turned around to put the piece on the support" {
  (end, side, placement) = each(
    (End.right, Side.left, Placement.face_up),
    (:right, :right, :face_up_turned),
    (:left, :left, :face_up_turned),
    (:left, :right, :face_up),
  )
  saw = Saw { ..single_bevel, bevel: Travel { left: 45, right: 45 }, support: side }
  expect saw.recipe(Setting { miter: 30, bevel: -20 }, end).placement == placement

  // On a saw that bevels one way, there's only a choice if the blade is upright.
  upright = Setting { miter: 30, bevel: 0 }
  expect Saw { ..single_bevel, support: side }.recipe(upright, end).placement == placement
}

// Face down would put the piece on the right, with the same bevel.
test "the support is no reason to turn the board face down, in reach or not" {
  cut = Setting { miter: 30, bevel: each(Degrees.units(-200), -60) }
  expect Saw { ..single_bevel, support: :right }.recipe(cut, :right).placement == :face_up
}

test "a board that has to be face down is still put on the support" {
  saw = Saw { miter: Travel { left: 50, right: 60 }, bevel: Travel { left: 45, right: 45 } }
  cut = Setting { miter: -60, bevel: -10 }
  expect Saw { ..saw, support: :right }.recipe(cut, :right).placement == :face_down
  expect Saw { ..saw, support: :left }.recipe(cut, :right).placement == :face_down_turned
}

test "the support is no reason to miss the cut by a tenth more" {
  saw = Saw { ..single_bevel, bevel: Travel { left: 45, right: 44.9 }, support: :right }
  recipe = saw.recipe(Setting { miter: 5, bevel: each(Degrees.units(-450), -60) }, :right)
  expect recipe.placement == :face_up and recipe.dialed == Setting { miter: 5, bevel: -45 }
}
