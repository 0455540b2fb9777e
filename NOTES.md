# Notes

## Open questions
- **Should a limit between two tenths count in full?** It doesn't, so rule 3 only holds for the
  rounded angles: `hopper --sides 16 --slope 90 --bevel 11.25` is called out of reach, though it
  needs just 11.25. To count it, either print 11.3, which is past the limit and breaks rule 2, or
  call 11.2 a fit, which lets a dial be off by nearly 0.1 and not 0.05.
- **Is "the closest" the nearest on each dial, or the smallest gap?** The nearest on each dial, so
  one dial never makes up for the other. `hopper --sides 3 --slope 30 --miter 45` gives a bevel of
  25.7, which leaves a 53.5 mm gap, where 31.5 would leave 50.0 mm.
- **Should a cut that's out of reach say what gap the closest setting leaves?** It doesn't, and the
  rates are still the true cut's. `hopper --sides 3 --slope 90` quotes 0.133 mm for each 0.1 of
  bevel, which suggests 20 mm for the 15 degrees that it's short, but the gap is 13.9 mm.
- **Is a wall's slope measured from level or from plumb?** From level, so an upright box is 90.
- **May the board stand on edge against the fence?** No. Only the four ways to lay it flat are
  tried, since the saw's limits don't say how tall a board it can take. So
  `hopper --sides 3 --slope 90 --miter 60` is called out of reach, though a 60 miter cuts it on edge.
- **The gap depends on the board's size, which the spec doesn't ask for.** It's an option, and
  100 by 19 mm is assumed without it.
- **Which way is each board's cut off, when the gap is quoted?** The way that makes their errors add
  up, so the quote is the worst case. They can also cancel, as when a miter scale that's off to one
  side is used for a left miter on one board and a right miter on the other.

## Rules that must always hold
1. Boards that I cut as I'm told fit together, to within the tenth of a degree that I can dial.
2. I'm never given a setting that my saw can't reach.
3. I'm told that my saw can't make a cut only if it can't, and then I get the closest setting.
4. I'm only told to turn the board face down if no face-up setting will do.
5. The gap that I'm quoted for each dial is the gap that I'd get.
6. A joint with fewer than three sides is refused.
7. Every angle is rounded to a tenth of a degree, and none reads as negative zero.

## Other rules
- It's the rounded setting that has to be within the limits, so a saw that bevels to 45 can cut
  45.04. A limit is rounded down to a tenth, and a setting's tie, such as 11.25, away from zero.
- A typed angle or limit is read to about 16 digits, so a limit of 31.59999999999999999 is 31.6.
- An angle that's a tie to nine places counts as one, so 37.9499999996 is printed as 38.0.
- A board's size is rounded to nine places. It's refused if that leaves 0, or over about 9 billion.
- Of the ways to lay a board that work, or that come equally close, face up comes first, and then
  the top edge at the fence.
- The closest setting is the one that leaves each dial nearest to the angle that it needs.
- The gap is the widest opening when both boards are cut with errors that add up, held at their
  proper angles and pushed together. It's worked out at the true cut, even if that's out of reach.
- A dial is said to matter most only if its gap is over 5% wider than the other's, before rounding.
