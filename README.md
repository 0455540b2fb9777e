# Compound miter calculator
Works out a saw's miter and bevel settings for hoppers, planters and crown molding. It says how to
lay the board so that your saw can reach each cut, and which dial to set most carefully.

Build it with `stet build -o tmp/miter`, and then run it:

```
$ tmp/miter crown --sides 4 --spring 38
Crown, inside corners: 4 sides, 38.0° spring angle
Saw: miter 50.0° left, 50.0° right; bevel 45.0° left, 0.0° right

End    Miter        Bevel       Lay the board  At the fence  Keep
left   31.6° left   33.9° left  face up        bottom edge   left of blade
right  31.6° right  33.9° left  face up        top edge      left of blade

For each 0.1° that a dial is off, the gap between two 100x19mm boards widens by:
  miter  0.363 mm
  bevel  0.080 mm
The miter matters most.
```

For a six-sided planter, on a saw that miters further to the right and bevels both ways:

```
tmp/miter hopper --sides 6 --slope 70 --miter 50,60 --bevel 45 --board 5.5x0.75in
```

| Option | Meaning |
|-|-|
| `--sides N` | How many walls there are, 3 or more |
| `--slope DEGREES` | A hopper's walls, from level: 0 is a flat frame, 90 an upright box, and up to 180 leans inward |
| `--spring DEGREES` | The angle between the wall and the back of the crown molding, from 0 to 90 |
| `--outside` | Crown for outside corners, as around a cabinet |
| `--miter LEFT,RIGHT` | The saw's miter limits, `50,50` by default. One number means both ways |
| `--bevel LEFT,RIGHT` | Its bevel limits, `45,0` by default. One number means both ways |
| `--board SIZE` | Width by thickness in `mm` or `in`, `100x19mm` by default. It only affects the gap |

It exits with 0 if the saw can make the cut, 1 if it can't and the closest settings were printed, 2
for a refused command line, and 3 if the output couldn't be written.

## Reading the answer
- The board always lies flat on the table. Its **face** is the side that shows, which is the outside
  of a hopper, and its **top edge** is the one that's higher once it's installed.
- The **left and right ends** are as you see them when you look at the installed board's face.
- Both dials read 0 for a square cut. As you stand at the saw, **miter left** swings the handle to
  your left, and **bevel left** tilts the top of the blade to your left.
- **Keep** is the side of the blade that your piece is on.
- The **gap** is for a joint whose two boards were both cut with that dial off, so that their errors
  add up. If they're off in opposite senses, they cancel.

## What's proved, and what's tested
Proved, for any saw's limits, and given the rounded angles of a cut and of its equivalents in the
four ways to lay a board flat:
- The chosen settings are within the saw's limits.
- A cut is judged out of reach exactly when none of the four ways fits the limits. Then no setting
  that the saw has is closer on either dial.
- If the cut can be made face up, the board isn't laid face down.

It's also proved that the function that prints an angle gives no minus sign, and that a dial at zero
reads `0.0°`, with no direction.

Only tested:
- The angles themselves, their rounding and their equivalents. They're compared with the textbook
  formulas, and the printed instructions are followed on a model of the saw and the corner.
- The gap, against one that's measured at the corners of a model board.
- Reading the command line, and putting the results into the printed text.

Fewer than three sides are refused by a check as the command line is read.
