# Reviews
The bugs in the two reviews of 2027-01-07 have been fixed, and the owner's decisions are in NOTES.md.

## 2027-01-07, at 6701cfe
Columns and rows count from 0, and the window is 80 by 24 unless it says otherwise. "Alone" means a
settled batch that's been popped down to one bubble.

### Bugs
1. **A giant that's sliced into strips never rounds off.**
   - Input: alone, with the straw where it starts, press `H` five times. Then press `L` and `c`, nine
     times over, which cuts at columns 8, 16 and so on to 72. Wait.
   - Right answer: the strips pull in to rounded bubbles. SPEC.md says that a disturbed foam "visibly
     relaxes into rounded shapes", as does rule 4 of NOTES.md. The ticket for `c` wants to slice a
     giant "and watch the halves round off".
   - What it did: five minutes later, the built program still showed ten straight bars, each 8 cells
     wide and 46 tall. Five seeds out of five do the same, and so do cuts 10 columns apart. Cuts 5 or
     6 apart are still strips at ten seconds, and most take over a minute to round off.
   - This isn't the shortest that the walls can be, since `s` turns the same ten into two rows of
     plump bubbles, which stay so. The average `outline_ratio` is 1.5 before that and 1.1 after, and
     the tests ask for under 1.16 of a foam at rest.

### For the owner to decide
The first two follow NOTES.md, and bear on its open question. They aren't counted as bugs.
- **A cut can land far from the straw, and leave no wall at it.** Alone, click at (0, 15), press `n`,
  wait two seconds, click at (4, 22) and press `c`. The new wall is in rows 0 to 10, above the small
  bubble, and nothing happens at the straw. Should the piece at the straw be the one that's cut off?
  Of 1,199 random cuts of a popped giant, 16 had strays, and 3 left no wall at the straw.
- **A cut can be refused though both sides have enough air.** Alone, click at (0, 11), press `n`, wait
  three seconds, click at (1, 21) and press `c`. It says `One side would be too small.` The left side
  has about 33 cells' worth, in two pieces, and the ticket refuses only under 24. README.md said
  "you still get two".
- **Shrinking the window for a moment evens out the bubbles for good.** After five gusts, one had
  2,400 of air, and the smallest 19 had 35 to 67. After a second at 20 by 5, and back at 80 by 24,
  it had 1,873, and those 19 all had 76. Should they get their old sizes back?
- **In a low window, a small bubble may not follow the straw.** At 80 by 5, two of three that were
  grabbed at column 5 hadn't passed column 12 after 20 seconds, with the straw at 75. They had 45 and
  79 cells. Nothing tells the user why.

### Tried, with no bug found
- The built program on a real terminal, at sizes from 0 by 0 to 1000 by 300. Held keys and a fast
  wheel, at up to 400 by 110, left it at most a second behind.
- Random keys, mouse reports and resizes, with color and without. Split, oversized and old-style
  mouse reports, pasted text, stray escapes, a storm of resizes, Ctrl-Z and `fg`, and a hang-up.
- 800 random games on the rules alone, in ten shapes of window. None left a gap, a bubble that went
  on looking like two, or one that `d` couldn't end. A few in low windows or with a bubble held were
  still off their share after ten seconds. At 200 by 6, four gusts took up to a minute to even out.
- Holding `c`, cutting twice in one place, and slivers 1, 2 and 4 columns wide, which do round off.

## 2027-01-07, second review, at 59a8b19
This one looked at slow terminals, other environments, and foams and windows that the first left out.
The built program ran on a pty with `COLORTERM=truecolor`, and bubbles were counted from what it
drew. Each run starts from a settled fresh batch, and a held key is sent 30 times a second. "At
1 Mbit/s" means that its output was read at 125 KB a second, as over a poor ssh link. The keys were
never delayed.

### Bugs
1. **If the terminal is slow or stalls, holding `d` ends one bubble after another.**
   - Input: at 80 by 24, hold `d` for nine seconds. Four seconds in, stop reading the output for 0.8
     seconds. Or at 160 by 48 and 1 Mbit/s, hold `d` for 20 seconds.
   - Right answer: one bubble ends at most, by rule 10 of NOTES.md. No two presses were half a second
     apart, so they're one run. README.md says "Holding `d` stays with one bubble".
   - What it did: with the stall, 24 bubbles became 22, in three runs of three. At 160 by 48, the 48
     became 39, 40 and 39. With 20 seconds of `d`, two to four ended at 120 by 36 and 1 Mbit/s, and
     five to seven at 80 by 24 and half that rate. On a fast terminal, or with a stall of 0.3 seconds,
     just one ends.
2. **On a slow terminal, holding `n` makes more than five specks.**
   - Input: at 80 by 24 and 1 Mbit/s, press `L` six times and `J` six times, which puts the straw in
     the corner. Hold `n` for 15 seconds.
   - Right answer: at most five specks at any moment, "however `n` is pressed", by rule 8.
   - What it did: there were six or seven at once, in five runs of five. At 120 by 36 and 2 Mbit/s,
     there were six at the top edge and seven at the left. They fill out once the key is let go. On a
     fast terminal, the same keys make one.
3. **Enlarging a low window leaves strips, with no cut.** This is another way into the first review's
   bug, which is still there to fix.
   - Input: start at 80 by 5, wait six seconds, and enlarge the window to 80 by 24.
   - Right answer: the stretched bubbles round off, by SPEC.md and rule 4.
   - What it did: half a minute later there were ten bars, each 46 cells tall, in three runs of three.
     In a `Session`, three seeds had an average `outline_ratio` of about 1.5 after ten seconds, 1.33 to
     1.40 after a minute and 1.17 to 1.33 after five. A shake then gave 1.09 to 1.14.

### For the owner to decide
- **A keyboard that waits over half a second before it repeats splits one hold of `d` into two runs.**
  Press `g` twelve times, wait, click at (0, 0) and hold `d`. With a wait of 660 ms, which is the X
  server's default, the first press ends that bubble and the repeats end another, in four runs of
  four. With 400 ms only one ends. NOTES.md allows this. Should the first pause of a run be longer?
- **A foam at rest writes a great deal.** In true color it's 1 MB a second at 80 by 24, and 4.7 MB at
  200 by 55. In 256 colors it's about 60% of that, and with `NO_COLOR=1` under a tenth. If the terminal
  takes less, the foam itself slows down: at 80 by 24 and 1 Mbit/s it gets 3 frames a second, and not
  30. Is play over ssh meant to work? README.md doesn't say what it needs.
- **A held giant can keep the foam moving for over half a minute.** Hold `n` until the tray is full,
  press `g` four times, and drag that bubble to (60, 11) and hold it still. After 35 seconds, some
  bubbles still moved 13 cells in five seconds. It was calm by 100 seconds. README.md gives ten seconds
  for a settled batch, and rule 4 gives no time.

### Tried, with no bug found
- Seven other values of `TERM`, counting none and `dumb`, and `LANG=C`, an empty `NO_COLOR` and a false
  `COLUMNS`. Each starts, quits and puts the terminal back, and so do SIGINT, SIGQUIT and SIGHUP. Input
  or output that isn't a terminal, and a stray argument, get a message and a failing exit code.
- On a slow terminal, `q` still quits within a second. Memory stayed at about 4 MB over 30,000 refused
  presses.
- In a `Session`: the middle and extra buttons and the sideways wheel do nothing. Holding `n` at the
  middle, an edge or a corner of 18 shapes of window, from 3 by 50 to 200 by 2 and 160 by 48, made two
  specks at most. Dragging the largest bubble in circles for 40 seconds, in 72 ways, made none.
- Also in a `Session`: 42 holds of a bubble or a giant at a corner, an edge or in the open, half a
  minute of `s` on sparse, full and lopsided foams, and ten kinds of resize. None left a bubble looking
  like two.
