# Notes

## Rules that must always hold
1. Boards that I cut as I'm told fit together, to within the tenth of a degree that I can dial. In a
   room, that goes for every corner, including the one between the last wall and the first, and so
   does every other rule about a single joint.
2. I'm never given a setting that my saw can't reach. I'm told that it can't make a cut only if it
   can't dial the rounded angles, and then I get the closest setting.
3. I'm only told to turn the board face down if no face-up setting will do.
4. The gap that I'm quoted for each dial is the gap that I'd get, taken as a rate at the true cut.
5. A joint with fewer than three sides is refused, and so is a closed room with fewer than three
   walls.
6. Every angle is rounded to a tenth of a degree, and none reads as negative zero.
7. A blank holds its piece, whether I cut to the wall or to the printed Length. One step shorter
   wouldn't hold the longer.
8. A regular room gets the same settings as `crown` gives.
9. `--support` never changes the shape of an end, a length, a blank, a gap or the exit code.
10. A `Check` line changes nothing else in the answer, nor the exit code.

## Other rules
### Any joint
- An angle's tie, such as 11.25, is rounded away from zero. What's a tie to nine places counts as
  one, so 37.9499999996 is printed as 38.0.
- A typed angle or limit is read to about 16 digits, so a limit of 31.59999999999999999 is 31.6.
- The closest setting is the one that leaves each dial nearest to the angle that it needs. One dial
  never makes up for the other.
- The gap is the widest opening when the two boards are held at their proper angles and pushed
  together. It's quoted at the true cut, even if that's out of reach, so the gap that the closest
  setting leaves isn't given.
- The quote is a rate, so over a whole 0.1° the true gap differs a little. For a 100x19mm board
  that's by under 0.003 mm, before the quote is rounded. A room's corner that's sharper than 60° can
  differ by more, up to about 2% of the quote at 10°.
- A dial is said to matter most only if its gap is over 5% wider than the other's. That goes by the
  ratio of the unrounded gaps, to nine places, so 1.0500000004 isn't over and 1.0500000006 is.

### Sizes
- A board's size or a wall's length is rounded to nine places before it's used or compared, so
  `1/3in` is 0.333333333. It's refused if that leaves 0, or over about 9 billion.
- A fraction's parts are plain digits, each up to about 9 billion billion. It needn't be in lowest
  terms.
- The message about a lost hyphen shows a fixed example, and doesn't guess what was meant.

### A room
- A plan's turns are added up exactly, from the angles as typed. Only the total is rounded, like any
  angle, so 339.95 passes and 380.05 doesn't.
- Each end's setting and way to lay the board are chosen alone, by `crown`'s rules.
- A Length's tie goes up, and a wall under half a millimeter or half a sixteenth is printed as 0.
- A Blank goes by the true cuts, even if they're out of reach. It's rounded up to a millimeter or a
  sixteenth, but an excess under a millionth of the unit doesn't count.
- A wall is too short if its two cuts cross within the molding, or come closer than a millionth of
  the unit. That goes by the wall as typed, and not by its printed Length.
- The gap lines are in the board's unit. A corner of 180 counts toward them, and a butt doesn't.
- Words are separated by spaces or tabs. Lines may end in CR LF, and a byte-order mark is skipped.
- A comment may be indented, but can't follow a wall on its line. No wall can be named `#2`.
- A name has to be UTF-8, and is compared just as it's typed, so `North` isn't `north`. A control
  character in one is printed as U+FFFD.
- Only a plan's first fault is reported. Each line is checked in turn, then the number of walls, and
  then whether any is too short.
