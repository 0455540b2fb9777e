# Reviews

## 2027-01-07, at bd69d0c
No bug was found.

### What was tried
- 40,000 random hoppers, crowns and rooms, with uneven limits, both units, and each `--support` or
  none, against a separate model of the saw and the corner. Every row, needed angle, length, blank,
  total, gap, refusal and exit code agreed.
- The edge of each option: `-0`, `nan`, the most sides, the largest board, odd fractions, wrong
  values for `--support`, and options that are repeated or come before the command.
- Plans with CR LF, byte-order marks, wide and control characters, repeated names, a last line cut
  short and cuts that just meet. Also the program's own output as a plan, a closed input and a full
  disk. A room of 200,000 walls takes 1.4 s.
- README.md's bounds on the gap's quote, at each whole degree of corner and spring. The worst were
  0.0021 mm from 60° up, and 2.04% below that.

### For the owner to decide
Each of these is as NOTES.md says, but could spoil a board.
1. **On the default saw, `--support` can't move a beveled cut, and doesn't say so.**
   `crown --sides 4 --spring 38 --support right` keeps both ends left of the blade, so the piece
   hangs off the bench, and only the Keep column shows it. Face down would put both on the support.
   May it turn the board over (NOTES.md's open question), and if not, should it warn?
2. **A fraction that has lost its hyphen is read as another length.** The plan `a 1435/8in butt`,
   meant as `143-5/8in`, gives 179-3/8 in and exits with 0. `--board 51/4x9/16in` is 12.75 in wide,
   not 5.25. The answer shows the size that was read. Should improper fractions be refused?

These gaps were tried too, but the owner has already settled them as built:
- An out-of-reach cut doesn't give the gap that's left. `crown --sides 3 --spring 52` is 3.8° short
  on the miter, which opens the joint by 19.0 mm. A bevel of 34.4°, not the printed 32.2°, would
  leave 17.3 mm.
- `hopper --sides 16 --slope 90 --bevel 11.25` is called out of reach because of rounding, and
  `hopper --sides 3 --slope 90 --miter 60` because the board never stands on edge.

## 2027-01-07, at 760de93
No bug was found. This review looked where the one above didn't.

### What was tried
- Rounding, by sweeps that land on the ties. Every twentieth of a degree of corner at every half
  degree of spring, 615,581 in all, has the miter and bevel that 40-digit arithmetic gives. The
  lengths and blanks of 32,000 walls agree with exact fractions, also where the board is in the
  other unit. Each of the 901 limits is read as it's typed.
- 1,104 regular rooms, of 3 to 3,600 walls, against `crown`. The rows, gaps and exit codes agreed.
- A plan typed at a terminal, sent slowly, sent through a non-blocking pipe, or that's a folder. A
  slow reader, a closed output, a limit on the file's size, and a signal while reading or writing.
  No answer that was cut short exited with 0.
- What a woodworker might type: feet, `cm`, `12 3/4in`, `1,200mm`, `52/38`, `outside 270` and
  `--outside=false`. Also UTF-16, no-break spaces, CR alone as the line ending, and a plan's file
  given as an argument. Each is refused with 2.

### For the owner to decide
Each of these is as a ticket or README.md says, but could spoil a board. The two above are still
open.
1. **A plan that has lost a wall or its `butt` is cut as a closed room, with no warning.** Three
   walls that each end in `inside 90` exit with 0, though no room closes that way. If the last was
   meant as `butt`, both ends of the run get a miter in place of a square cut. A wall that's named
   `#2` is skipped as a comment, so the next wall's left end is cut for the wrong corner. The angles
   needn't add up, but should a closed room warn when they're out by as much as a whole corner?
2. **A board that's given thickness first, as timber often is, gets the wrong blanks.** With
   `--spring 52 --board 19x100mm`, an 800 mm wall between two `outside 90` corners gets a blank of
   954 mm. The 100x19mm molding that was meant needs 981 mm. The verdict also changes, from the
   miter to the bevel. Should a board that's thicker than it's wide get a warning?
3. **A blank can be up to half a step too short for the Length that's printed beside it.** The blank
   goes by the wall as typed, but the piece is marked by the rounded Length. In the owner's own
   case, `breast 1400.5mm` between `outside 90` and `outside 91.2` at `--spring 38`, those are
   1401 mm and 1552 mm. A piece that's cut to 1401 mm needs 1552.5 mm. Any allowance for waste
   covers this. Should the blank hold the rounded Length too?
