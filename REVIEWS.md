# Reviews

## 2027-01-07, at bd69d0c
No bug was found.

### What was tried
- 40,000 random hoppers, crowns and rooms, with uneven limits, both units, and each `--support` or
  none, against a separate model of the saw and the corner. Every row, needed angle, length, blank,
  total, gap, refusal and exit code agreed.
- The edge of each option: `-0`, `nan`, the most sides, the largest board, odd fractions, wrong
  values for `--support`, and options that are repeated or come before the command.
- Plans with CR LF, byte-order marks, wide and control characters, repeated names, a last line cut
  short and cuts that just meet. Also the program's own output as a plan, a closed input and a full
  disk. A room of 200,000 walls takes 1.4 s.
- README.md's bounds on the gap's quote, at each whole degree of corner and spring. The worst were
  0.0021 mm from 60° up, and 2.04% below that.

### For the owner to decide
Each of these is as NOTES.md says, but could spoil a board.
1. **On the default saw, `--support` can't move a beveled cut, and doesn't say so.**
   `crown --sides 4 --spring 38 --support right` keeps both ends left of the blade, so the piece
   hangs off the bench, and only the Keep column shows it. Face down would put both on the support.
   May it turn the board over (NOTES.md's open question), and if not, should it warn?
2. **A fraction that has lost its hyphen is read as another length.** The plan `a 1435/8in butt`,
   meant as `143-5/8in`, gives 179-3/8 in and exits with 0. `--board 51/4x9/16in` is 12.75 in wide,
   not 5.25. The answer shows the size that was read. Should improper fractions be refused?

These gaps were tried too, but the owner has already settled them as built:
- An out-of-reach cut doesn't give the gap that's left. `crown --sides 3 --spring 52` is 3.8° short
  on the miter, which opens the joint by 19.0 mm. A bevel of 34.4°, not the printed 32.2°, would
  leave 17.3 mm.
- `hopper --sides 16 --slope 90 --bevel 11.25` is called out of reach because of rounding, and
  `hopper --sides 3 --slope 90 --miter 60` because the board never stands on edge.
