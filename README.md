# Compound miter calculator
This command works out the miter and bevel to set on your saw for a hopper, a planter or crown
molding. It says how to lay the board so that your saw can reach each cut, and which dial to set
most carefully. Given the walls of a real room, it makes a whole cut list.

## Cutting a joint
Build the program, and then ask for a joint. This one is crown molding in a square room:

```
stet build -o tmp/miter
tmp/miter crown --sides 4 --spring 38
```

It prints a row for each end of the board:

```
Crown, inside corners: 4 sides, 38.0° spring angle
Saw: miter 50.0° left, 50.0° right; bevel 45.0° left, 0.0° right

End    Miter        Bevel       Lay the board  At the fence  Keep
left   31.6° left   33.9° left  face up        bottom edge   left of blade
right  31.6° right  33.9° left  face up        top edge      left of blade

For each 0.1° that a dial is off, the gap between two 100x19mm boards widens by:
  miter  0.363 mm
  bevel  0.080 mm
The miter matters most.
```

### Reading the answer
- The board always lies flat on the table. Its **face** is the side that shows, which is the outside
  of a hopper, and its **top edge** is the one that's higher once it's installed.
- On a flat frame neither edge is higher. There the top edge is the outer one for a slope of 0 and
  for outside crown, and the inner one for a slope of 180 and for inside crown.
- The **left and right ends** are as you see them when you look at the board's face, with its top
  edge up.
- Both dials read 0 for a square cut. As you stand at the saw, **miter left** swings the handle to
  your left, and **bevel left** tilts the top of the blade to your left.
- **Keep** is the side of the blade that your piece is on.
- The **gap** is for a joint whose two boards were both cut with that dial off, so that their errors
  add up. If they're off in opposite senses, they cancel.

If your saw can't make a cut, the answer says so. It then gives the closest setting, and the angles
that the cut needs.

### Options
This is a six-sided planter, on a saw that miters further to the right and bevels both ways:

```
tmp/miter hopper --sides 6 --slope 70 --miter 50,60 --bevel 45 --board 5.5x0.75in
```

| Option | Meaning |
|-|-|
| `--sides N` | How many walls there are, 3 or more |
| `--slope DEGREES` | A hopper's walls, from level: 0 is a flat frame, 90 an upright box, and up to 180 leans inward |
| `--spring DEGREES` | The angle between the wall and the back of the crown molding, from 0 to 90 |
| `--outside` | Crown for outside corners, as around a cabinet |
| `--miter LEFT,RIGHT` | The saw's miter limits, `50,50` by default. One number means both ways |
| `--bevel LEFT,RIGHT` | Its bevel limits, `45,0` by default. One number means both ways |
| `--support SIDE` | `left` or `right`: the side of the blade that has the long table, as you stand at the saw |
| `--board SIZE` | Width by thickness in `mm` or `in`, `100x19mm` by default. Inches may be fractions, as in `5-1/4x9/16in`. It affects the gap, and a room's blanks |

There are four ways to lay a board flat. Of those that work, or that come equally close, face up is
chosen first, then your piece on the side that `--support` names, and then the top edge at the
fence. So a saw that bevels only one way seldom has a choice, and the Keep column may still name the
side that has no support, without a warning.

The program exits with 0 if the saw can make every cut, and with 1 if it can't. It exits with 2 if
it refuses the command line or the plan, and with 3 if the output couldn't be written.

## A cut list for a room
`room` reads a **plan** from standard input. Each line has a wall's one-word name, its length, and
what's at its right end as you face it. The command needs `--spring`, and also takes `--miter`,
`--bevel`, `--support` and `--board`.

```
tmp/miter room --spring 38 <<END
north 3600mm inside 88.5
breast 1400mm outside 90
alcove 900mm butt
END
```

It prints a row for each end of each wall's piece, and then how much molding you need:

```
Crown for a room: 38.0° spring angle, 100x19mm molding
Saw: miter 50.0° left, 50.0° right; bevel 45.0° left, 0.0° right

Wall    End    Corner         Miter        Bevel       Lay the board  At the fence  Keep
north   left   butt           0.0°         0.0°        face up        top edge      right of blade
north   right  inside 88.5°   32.3° right  34.4° left  face up        top edge      left of blade
breast  left   inside 88.5°   32.3° left   34.4° left  face up        bottom edge   left of blade
breast  right  outside 90.0°  31.6° left   33.9° left  face up        bottom edge   right of blade
alcove  left   outside 90.0°  31.6° right  33.9° left  face up        top edge      right of blade
alcove  right  butt           0.0°         0.0°        face up        top edge      left of blade

Wall    Length   Blank
north   3600 mm  3600 mm
breast  1400 mm  1477 mm
alcove  900 mm   977 mm
Molding needed: 6054 mm, before kerfs and waste.

For each 0.1° that a dial is off, the gap between two 100x19mm boards widens by:
  miter  0.365 mm
  bevel  0.080 mm
The miter matters most.
```

- A corner's angle is the one between its walls, from 10 to 180. A `butt` is a plain crosscut, where
  a run stops. A wall's left end is the previous wall's right end, and the first wall's is the
  last's.
- Lengths are all in `mm` or all in `in`, and inches may be fractions, as in `143-5/8in`. Blank
  lines and lines that start with `#` are skipped.
- **Length** is the wall's, to the nearest millimeter or sixteenth of an inch. Measure it along the
  bottom edge of the molding's back.
- **Blank** is the shortest board that the piece can be cut from, whether you cut to the wall as
  typed or to the printed Length. An outside corner adds to it.
- The gap is each dial's largest among the corners.

A plan is refused, with the line's number, for a malformed line, a repeated name, a change of unit,
or a wall so short that its two cuts meet. It's also refused if it's empty, or has fewer than three
walls and no `butt`.

## Slips that it looks for
- **A board may be given thickness first.** If it's thicker than it's wide, every command says
  `Check the board`. The sizes are still used as given.
- **A plan may be missing a wall or a `butt`.** A closed room's corners turn through 360°. An inside
  corner adds 180 less its angle, an outside corner subtracts that, and the total's sign is dropped.
  If that's under 340.0° or over 380.0°, `room` says `Check the plan`. A plan with a `butt` isn't
  checked. Nor are the walls' lengths, and a missing corner that turns by 20° or less can go
  unnoticed.
- **A fraction may have lost its hyphen,** as in `1435/8in` for `143-5/8in`. In a plan or in
  `--board`, a fraction is refused if its top number is 10 or more and no smaller than its bottom
  one, even after a whole part. `5/4in` and `15/16in` are read. So is `11/16in`, which can't be told
  from a mistyped `1-1/16in`.

A `Check` line goes directly under the `Saw:` line, and the board's comes before the plan's.

## What's proved, and what's only tested
Working out a corner's miter and bevel is only tested, and so is whether the boards fit. The proofs
take those two angles as given, and cover how they become instructions for your saw. They rely on
src/model.stet to say which way each dial turns the blade, and they don't rule out a crash.

A cut's angles are rounded to the nearest tenth, and the saw's limits are rounded down to a tenth,
so a saw that bevels to 11.25 is told that it can't cut 11.25. In those terms, this is **proved**
for each end of a joint, or of a piece in a room:
- The setting is within the saw's limits. With the board laid as you're told, it makes the cut if
  that's in reach, and the side to keep is your piece.
- A cut is judged out of reach only if no setting makes it, however the board is laid flat. Then no
  setting is closer on either dial, though another may leave a smaller gap.
- The way to lay the board is chosen in the order given above. `--support` doesn't change the shape
  of the end, which face is up, or whether the cut is in reach.
- The two ends at a corner need cuts that are mirror images.
- The end's row has its own setting, with each angle to a tenth and never as negative zero.

For a room that gets a cut list, it's also **proved** that each wall has its own piece, which is cut
for the same corner as the next. Its Length is the nearest millimeter or sixteenth. Its blank is the
shortest that holds the piece, to within a millionth of the unit, given how far the molding
overhangs each end. Working out those overhangs is only tested.

Everything else is **only tested.** That includes reading the command line and the plan, what's
refused, the gap and which dial matters most, the `Check` lines, putting the answer together, and
the exit code. The tests compare the angles with the textbook formulas, and follow the printed
answer on a separate model of the saw and the corner, where the boards have to fit.

`stet prove` checks the proofs, and `stet test --scripts` runs the tests.
