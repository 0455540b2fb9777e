# Compound miter calculator
Works out a saw's miter and bevel settings for hoppers, planters and crown molding. It says how to
lay the board so that your saw can reach each cut, and which dial to set most carefully. For a real
room, it makes a whole cut list.

Build it with `stet build -o tmp/miter`, and then run it:

```
$ tmp/miter crown --sides 4 --spring 38
Crown, inside corners: 4 sides, 38.0° spring angle
Saw: miter 50.0° left, 50.0° right; bevel 45.0° left, 0.0° right

End    Miter        Bevel       Lay the board  At the fence  Keep
left   31.6° left   33.9° left  face up        bottom edge   left of blade
right  31.6° right  33.9° left  face up        top edge      left of blade

For each 0.1° that a dial is off, the gap between two 100x19mm boards widens by:
  miter  0.363 mm
  bevel  0.080 mm
The miter matters most.
```

For a six-sided planter, on a saw that miters further to the right and bevels both ways:

```
tmp/miter hopper --sides 6 --slope 70 --miter 50,60 --bevel 45 --board 5.5x0.75in
```

| Option | Meaning |
|-|-|
| `--sides N` | How many walls there are, 3 or more |
| `--slope DEGREES` | A hopper's walls, from level: 0 is a flat frame, 90 an upright box, and up to 180 leans inward |
| `--spring DEGREES` | The angle between the wall and the back of the crown molding, from 0 to 90 |
| `--outside` | Crown for outside corners, as around a cabinet |
| `--miter LEFT,RIGHT` | The saw's miter limits, `50,50` by default. One number means both ways |
| `--bevel LEFT,RIGHT` | Its bevel limits, `45,0` by default. One number means both ways |
| `--support SIDE` | `left` or `right`: the side of the blade that has the long table, as you stand at the saw |
| `--board SIZE` | Width by thickness in `mm` or `in`, `100x19mm` by default. Inches may be fractions, as in `5-1/4x9/16in`. It affects the gap, and a room's blanks |

With `--support`, each end is laid with your piece on that side wherever there's a choice, even if
the bottom edge then goes at the fence. It's never a reason to turn the board face down, or to miss
a cut by more. So a saw that bevels only one way seldom has a choice, and the Keep column may still
name the other side.

It exits with 0 if the saw can make every cut, 1 if it can't and the closest settings were printed,
2 for a refused command line or plan, and 3 if the output couldn't be written.

## A cut list for a room
`room` takes `--spring`, `--miter`, `--bevel`, `--support` and `--board`, and reads a plan from
standard input. Each line has a wall's one-word name, its length, and what's at its right end as you
face it.

```
$ cat plan
north 3600mm inside 88.5
breast 1400mm outside 90
alcove 900mm butt
$ tmp/miter room --spring 38 < plan
Crown for a room: 38.0° spring angle, 100x19mm molding
Saw: miter 50.0° left, 50.0° right; bevel 45.0° left, 0.0° right

Wall    End    Corner         Miter        Bevel       Lay the board  At the fence  Keep
north   left   butt           0.0°         0.0°        face up        top edge      right of blade
north   right  inside 88.5°   32.3° right  34.4° left  face up        top edge      left of blade
breast  left   inside 88.5°   32.3° left   34.4° left  face up        bottom edge   left of blade
breast  right  outside 90.0°  31.6° left   33.9° left  face up        bottom edge   right of blade
alcove  left   outside 90.0°  31.6° right  33.9° left  face up        top edge      right of blade
alcove  right  butt           0.0°         0.0°        face up        top edge      left of blade

Wall    Length   Blank
north   3600 mm  3600 mm
breast  1400 mm  1477 mm
alcove  900 mm   977 mm
Molding needed: 6054 mm, before kerfs and waste.

For each 0.1° that a dial is off, the gap between two 100x19mm boards widens by:
  miter  0.365 mm
  bevel  0.080 mm
The miter matters most.
```

- A corner's angle is the one between its walls, from 10 to 180. `butt` is a plain crosscut, where a
  run stops. A wall's left end is the previous wall's right end, and the first wall's is the last's.
- Lengths are all in `mm` or all in `in`, and inches may be fractions, as in `143-5/8in`. Blank
  lines and lines that start with `#` are skipped.
- **Length** is the wall's. Measure it along the bottom edge of the molding's back.
- **Blank** is the shortest board that the piece can be cut from, whether you cut to the wall as
  typed or to the printed Length. An outside corner adds to it.
- The gap is each dial's largest among the corners.
- A plan is refused, with the line's number, for a malformed line, a repeated name, a change of
  unit, or a wall so short that its two cuts meet. It's also refused if it's empty, or has fewer
  than three walls and no `butt`.

## Slips that it looks for
- **A board that's given thickness first.** If it's thicker than it's wide, every command says
  `Check the board`. The sizes are still used as given.
- **A missing wall or `butt`.** A closed room's corners turn through 360°. An inside corner adds 180
  less its angle, an outside corner subtracts that, and the total's sign is dropped. If that's under
  340.0° or over 380.0°, `room` says `Check the plan`. A plan with a `butt` isn't checked. Nor are
  the walls' lengths, and a missing corner that turns by 20° or less can go unnoticed.
- **A fraction that has lost its hyphen,** such as `1435/8in` for `143-5/8in`. In a plan or in
  `--board`, a fraction is refused if its top number is 10 or more and no smaller than its bottom
  one. `5/4in` and `15/16in` are read. So is `11/16in`, which can't be told from a mistyped
  `1-1/16in`.

A `Check` line goes directly under the `Saw:` line, the board's before the plan's. It changes
nothing else in the answer, nor the exit code.

## Reading the answer
- The board always lies flat on the table. Its **face** is the side that shows, which is the outside
  of a hopper, and its **top edge** is the one that's higher once it's installed.
- On a flat frame neither edge is higher. There the top edge is the outer one for a slope of 0 and
  for outside crown, and the inner one for a slope of 180 and for inside crown.
- The **left and right ends** are as you see them when you look at the board's face, with its top
  edge up.
- Both dials read 0 for a square cut. As you stand at the saw, **miter left** swings the handle to
  your left, and **bevel left** tilts the top of the blade to your left.
- **Keep** is the side of the blade that your piece is on.
- The **gap** is for a joint whose two boards were both cut with that dial off, so that their errors
  add up. If they're off in opposite senses, they cancel.

## What's proved, and what's tested
Working out a corner's miter and bevel is only tested, and so is whether the boards fit. The proofs
take those two angles as given, and cover how they're turned into instructions for your saw. They
don't rule out a crash.

Below, "the cut" has its angles rounded to the nearest tenth, and the saw's limits are rounded down
to a tenth. So a saw that bevels to 11.25 is told that it can't cut 11.25, since that's 11.3 against
11.2. The proofs rely on src/model.stet to say which way each dial turns the blade.

Proved for any saw and any joint, including each end in a room:
- The two ends that meet at a corner need cuts that are mirror images.
- The settings are within the saw's limits.
- With the board laid as you're told, the settings make the cut, unless it's out of reach. If it is,
  the angles that the end needs would make it.
- The side to keep is your piece, and not the offcut.
- A cut is judged out of reach exactly when no setting within the limits makes it, in any of the
  four ways to lay a board flat. Then no setting that the saw has is closer on either dial.
  Another setting may still leave a smaller gap.
- Of the ways that work, or that come equally close, face up is chosen first, then the piece on the
  support if there is one, and then the top edge at the fence.
- With or without `--support`, an end comes off the saw the same shape, even if it's out of reach.
  The support doesn't change which face is up, or whether the end is in reach. An end's row only
  changes if that moves the piece onto the support.
- An end's row has that end's settings, way to lay the board and side to keep. For `hopper` and
  `crown`, the line on what an end needs has that end's angles.
- A setting is printed to one decimal place, with its direction and no minus sign. Zero reads
  `0.0°`, with no direction.

Proved for any room that gets a cut list, starting from its walls as they were read:
- Each wall has its own piece, in order. That piece's right end and the next one's left end are cut
  for the same corner, including where the last wall meets the first.
- A wall's length is rounded to the nearest millimeter or sixteenth, with ties going up.
- A blank holds the longer of the wall and its rounded Length, and the molding's overhang at each
  end, to within a millionth of the unit. One millimeter or sixteenth less wouldn't. No blank is
  given if the two cuts meet on the wall as typed, to within that millionth.
- There are at least three walls, or a butt.

Working out the overhangs is only tested, and so is printing the Length and Blank columns and their
total.

Only tested:
- A corner's miter and bevel, and their rounding. They're compared with the textbook formulas.
- The whole answer. It's read back and followed on a separate model of the saw and the corner, where
  the board has to fit. If the cut is said to be out of reach, no way of laying it may work, and the
  printed setting has to be the closest.
- The gap, against one that's measured between two model boards, and which dial matters most. The
  quote is a rate, so over a whole 0.1° the true gap differs a little: by under 0.003 mm for a
  100x19mm board, before the quote is rounded. A room's corner that's sharper than 60° can differ by
  more, up to about 2% of the quote at 10°.
- A room's blanks, against where the true cuts cross a model board's edges.
- That a regular room gets the same settings as `crown` gives.
- That `--support` changes no printed length, blank or gap, and no exit code.
- When a `Check` line is printed, the turn that it gives, and that it changes nothing else.
- Reading a fraction, and refusing one that may have lost its hyphen.
- Reading a plan, that a good one isn't refused, and the line that a refusal names. Also a room's
  Corner column, its lines on what an end needs, and choosing its largest gaps.
- Reading the command line and rounding its limits, the two lines of the heading, assembling the
  rows and lines into the answer with or without the out-of-reach notice, and the exit code.

Checked on every run: fewer than three sides, and angles or limits outside their ranges, are refused
as the command line or the plan is read.
