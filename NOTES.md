# Notes

## Open questions
None.

## Rules that must always hold
1. Boards that I cut as I'm told fit together, to within the tenth of a degree that I can dial.
2. I'm never given a setting that my saw can't reach.
3. I'm told that my saw can't make a cut only if it can't, and then I get the closest setting.
4. I'm only told to turn the board face down if no face-up setting will do.
5. The gap that I'm quoted for each dial is the gap that I'd get.
6. A joint with fewer than three sides is refused, and so is a closed room with fewer than three
   walls.
7. Every angle is rounded to a tenth of a degree, and none reads as negative zero.
8. A room's pieces, cut as listed, meet at every corner, including the one between the last wall
   and the first. Every rule about a single joint holds for each.
9. A blank holds its piece, whether I cut to the wall or to the printed Length. One step shorter
   wouldn't hold the longer.
10. A regular room gets the same settings as `crown` gives.
11. With or without `--support`, each end of my piece comes off the saw the same shape.
12. `--support` never changes a length, a blank, a gap or the exit code.
13. A `Check` line changes nothing else in the answer, nor the exit code.

## Other rules
### Any joint
- A wall's slope is measured from level, so an upright box is 90.
- It's the rounded setting that has to be within the limits, so a saw that bevels to 45 can cut
  45.04. A limit is rounded down to a tenth, and a setting's tie, such as 11.25, away from zero.
- So a limit between two tenths doesn't count in full, and rule 3 is about the rounded angles:
  `hopper --sides 16 --slope 90 --bevel 11.25` is out of reach.
- A typed angle or limit is read to about 16 digits, so a limit of 31.59999999999999999 is 31.6.
- An angle that's a tie to nine places counts as one, so 37.9499999996 is printed as 38.0.
- The board never stands on edge against the fence. Only the four ways to lay it flat are tried, so
  `hopper --sides 3 --slope 90 --miter 60` is out of reach.
- Of the ways to lay a board that work, or that come equally close, face up comes first, then my
  piece on the side that `--support` names, and then the top edge at the fence.
- So a cut that's out of reach never gets a setting that's further off for the sake of the support.
  Nor does `--support` ever turn a board face down, in reach or not. An end that can't be on the
  supported side gets no warning, beyond its Keep column.
- The closest setting is the one that leaves each dial nearest to the angle that it needs. One dial
  never makes up for the other, even if that would leave a smaller gap.
- The gap is the widest opening when both boards are cut with errors that add up, held at their
  proper angles and pushed together. That's the worst case, since the errors can also cancel.
- The gap is quoted as a rate at the true cut, even if that's out of reach. The gap that the closest
  setting leaves isn't given.
- So rule 5 is about that rate. At a room's sharpest corner, the gap over a whole tenth is up to
  about 2% more or less than the quote.
- The gap is for a 100 by 19 mm board, unless `--board` says otherwise.
- A dial is said to matter most only if its gap is over 5% wider than the other's. That goes by the
  ratio of the unrounded gaps, to nine places, so 1.0500000004 isn't over and 1.0500000006 is.

### Sizes
- A board that's thicker than it's wide is used as given, and gets a `Check` line. A square one
  doesn't, and the sizes are compared after they're rounded.
- A board's size or a wall's length is rounded to nine places, so `1/3in` is 0.333333333. It's
  refused if that leaves 0, or over about 9 billion.
- Only inches can be a fraction. Its parts are plain digits, each up to about 9 billion billion. It
  needn't be in lowest terms.
- A fraction is refused if its top number is 10 or more and no smaller than its bottom one, even
  after a whole part. So `18/16in` and `3-10/10in` are refused, and `9/2in` is read. The message
  shows the hyphen in a fixed example, and doesn't guess what was meant.

### A room
- A wall's left end is the previous wall's right end, and the first wall's is the last's. The
  angles, each from 10 to 180, needn't add up.
- A plan with no `butt` gets a `Check` line if its turns come to under 340.0° or over 380.0°.
  They're added up exactly, from the angles as typed. Only the total is rounded, like any angle, so
  339.95 passes and 380.05 doesn't.
- Each end is planned alone, by `crown`'s rules. A butt is a square cut.
- A Length is the wall's, to the nearest millimeter or sixteenth of an inch, with ties going up. So
  a wall under half of one is printed as 0.
- A Blank goes by the true cuts, even if they're out of reach. It's rounded up to a millimeter or a
  sixteenth, but an excess under a millionth of the unit doesn't count.
- A wall is too short if its two cuts cross within the molding, or come closer than a millionth of
  the unit. That goes by the wall as typed, and not by its printed Length.
- The gap lines have each dial's largest figure among the corners, in the board's unit. A corner of
  180 counts, and a butt doesn't.
- Words are separated by spaces or tabs. Lines may end in CR LF, and a byte-order mark is skipped.
- A line that starts with `#` is always a comment, so no wall can be named `#2`. A comment may be
  indented, but can't follow a wall on its line.
- A name has to be UTF-8, and is compared just as it's typed, so `North` isn't `north`. A control
  character in one is printed as U+FFFD.
- Only a plan's first fault is reported. Each line is checked in turn, then the number of walls, and
  then whether any is too short.
