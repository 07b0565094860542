# Reviews

## 2027-01-07, at 6701cfe
Columns and rows count from 0, and the window is 80 by 24 unless it says otherwise. "Alone" means a
settled batch that's been popped down to one bubble.

### Bugs
1. **A giant that's sliced into strips never rounds off.**
   - Input: alone, with the straw where it starts, press `H` five times. Then press `L` and `c`, nine
     times over, which cuts at columns 8, 16 and so on to 72. Wait.
   - Right answer: the strips pull in to rounded bubbles. SPEC.md says that a disturbed foam "visibly
     relaxes into rounded shapes", as does rule 4 of NOTES.md. The ticket for `c` wants to slice a
     giant "and watch the halves round off".
   - What it did: five minutes later, the built program still showed ten straight bars, each 8 cells
     wide and 46 tall. Five seeds out of five do the same, and so do cuts 10 columns apart. Cuts 5 or
     6 apart are still strips at ten seconds, and most take over a minute to round off.
   - This isn't the shortest that the walls can be, since `s` turns the same ten into two rows of
     plump bubbles, which stay so. The average `outline_ratio` is 1.5 before that and 1.1 after, and
     the tests ask for under 1.16 of a foam at rest.

### For the owner to decide
The first two follow NOTES.md, and bear on its open question. They aren't counted as bugs.
- **A cut can land far from the straw, and leave no wall at it.** Alone, click at (0, 15), press `n`,
  wait two seconds, click at (4, 22) and press `c`. The new wall is in rows 0 to 10, above the small
  bubble, and nothing happens at the straw. Should the piece at the straw be the one that's cut off?
  Of 1,199 random cuts of a popped giant, 16 had strays, and 3 left no wall at the straw.
- **A cut can be refused though both sides have enough air.** Alone, click at (0, 11), press `n`, wait
  three seconds, click at (1, 21) and press `c`. It says `One side would be too small.` The left side
  has about 33 cells' worth, in two pieces, and the ticket refuses only under 24. README.md said
  "you still get two".
- **Shrinking the window for a moment evens out the bubbles for good.** After five gusts, one had
  2,400 of air, and the smallest 19 had 35 to 67. After a second at 20 by 5, and back at 80 by 24,
  it had 1,873, and those 19 all had 76. Should they get their old sizes back?
- **In a low window, a small bubble may not follow the straw.** At 80 by 5, two of three that were
  grabbed at column 5 hadn't passed column 12 after 20 seconds, with the straw at 75. They had 45 and
  79 cells. Nothing tells the user why.

### Tried, with no bug found
- The built program on a real terminal, at sizes from 0 by 0 to 1000 by 300. Held keys and a fast
  wheel, at up to 400 by 110, left it at most a second behind.
- Random keys, mouse reports and resizes, with color and without. Split, oversized and old-style
  mouse reports, pasted text, stray escapes, a storm of resizes, Ctrl-Z and `fg`, and a hang-up.
- 800 random games on the rules alone, in ten shapes of window. None left a gap, a bubble that went
  on looking like two, or one that `d` couldn't end. A few in low windows or with a bubble held were
  still off their share after ten seconds. At 200 by 6, four gusts took up to a minute to even out.
- Holding `c`, cutting twice in one place, and slivers 1, 2 and 4 columns wide, which do round off.
