# Notes

## Open questions
- Should `c` still be refused when one side of the line has under 24 cells' worth of air, though its
  half would get enough from a piece that hangs on it? That takes a line down the thin spine of a
  bubble that's bent like a C. It's refused, since no ticket has changed the rule about a side.

## Rules that must always hold
1. A bubble never splits into scattered pieces. One that's pinched so thin that it looks split
   gathers itself within seconds.
2. A bubble never vanishes while it still holds air. Drawing never ends one that covers more than
   32 cells.
3. Touching bubbles are always easy to tell apart, even while `n` is held. On the screen, in true
   color or in 256 colors, their tints are at least 0.08 apart in Oklab, a wall is that much darker
   than its bubble, and its two sides are at least 0.04 apart. The straw and a pop's spray may
   cover a few cells. The owner has settled on the ten tints and these distances, which are for
   normal color vision. The dark wall and `NO_COLOR` serve those without it.
4. Walls move only by weighing their length against each bubble's air and the pull on a held
   bubble. So a disturbed foam rounds off and calms down, even while a bubble is held still, and
   each bubble ends up with about its share of the screen.
5. A pop makes two touching bubbles into one that holds the air of both.
6. No key, mouse or size of window crashes the toy or loses the straw. Any window of at least one row
   and one column has a row of foam, and shows the straw's tip.
7. A press that starts no bubble moves no air.
8. From a settled fresh batch, at most five bubbles are specks at any moment, however `n` is pressed
   and however slow the terminal is. A speck has no block of 3 by 3 cells. The owner has settled
   that this limit doesn't apply where the foam has just one row of characters, or in a window of
   one or two columns.
9. While there's room and the terminal keeps up, holding `n` starts at least two bubbles a second,
   and a press that comes half a second after the last new bubble starts one at once. Presses don't
   pile up.
10. One run of `d` takes air from one bubble only, and so ends one at most, however slow the terminal
    is. Time that the toy spends waiting for the terminal isn't a pause of the user's.
11. Grabbing, dragging and letting go move no air, and never start, end or split a bubble, however
    wildly the straw moves.
12. At most one bubble is held, and it's always one that exists. The hold never passes to another
    without a new grab.
13. In a settled fresh batch at 80 by 24, dragging never makes more than five specks at once.
14. A cut leaves exactly one more bubble, and the two hold exactly the air that the one did.
15. A cut changes no other bubble's air or cells.
16. A refused cut changes nothing in the foam.
17. A cut that works puts a wall where its line crosses the bubble nearest the straw.

## Other rules that a user would notice
- Each character is two square cells, one above the other, and a wall shifts by one of those. The
  owner has settled that this is how to allow for tall characters.
- The screen holds a fixed amount of air. What one bubble gains, the others give up in proportion to
  what they can spare, and what it loses they share.
- No bubble holds less than 24 cells' worth of air, so blowing stops when all the others are that small.
- `d` ends a bubble only when it holds the least air and covers at most 32 cells. A press that comes
  while its walls are still closing in moves no air, says nothing, and isn't kept for later.
- A press of `d` that draws on a bubble, or waits for it, begins a run. That goes on while each
  press comes within three quarters of a second of the one before, counting those that do nothing.
  A longer pause or any other key of the toy ends it, even one that's refused, and so does grabbing
  or letting go. A resize doesn't, and nor does a key that the toy doesn't use, or the mouse moving
  the straw. The owner has settled that a drag doesn't end it.
- For the pauses of `d` and `n`, a frame counts for a thirtieth of a second at most, whether it's the
  terminal that's slow, or the toy itself in a huge window. So a pause is measured to within a frame.
- The whole run draws from the bubble that it began on, wherever that goes. Once it's gone, the rest
  of the run changes nothing, and says to let go.
- The held bubble's middle is pulled toward the straw, which never waits for it. In a settled fresh
  batch at 80 by 24, a bubble of up to 300 cells reaches a straw 40 columns away within two seconds.
  At 200 by 55, an average one goes 100 columns within five. It travels as a plump blob, within a
  quarter of its size, and ends up with no neighbor trapped inside it.
- A held bubble can get wedged short of the straw, if it's very large or spans a low or narrow window.
  It then leans on the bubbles ahead, which stay a little under their share until it's let go.
  A held giant can also take long to calm down. The owner has settled that both stay as they are.
- Twenty seconds after cuts or a resize at 80 by 24, at most two bubbles are over three times as long
  as they're wide. Ten seconds after that the foam only trembles, even if it had no room to round off.
- For that, the foam shakes itself if it has more than two bars, from four to sixteen seconds after
  the last breath, draw, cut, pop or resize. It goes on until none is left or that time is up. Hauling
  a bubble or starting one meanwhile begins the wait again, and `f` calls it off. A bar doesn't count
  if it's under a third as long as the tray's shorter side, or is too large to be any plumper there.
- A shake, a resize, a pop and a refused key keep the hold. `f` lets go, and so do a cut, an `n` that
  starts a bubble and a `d` that ends the held one.
- `c` parts the cells to the left of the straw's column from the rest, and the new wall shows in the
  next frame. The halves share the air in proportion to their cells. The one with more cells keeps
  the tint, or the right one on a tie. It has no waiting time, and doesn't affect that of `n`.
- `c` is refused for the first of these that applies: there's no bubble, there's no room for another,
  or a side would have no cells or less than 24 cells' worth of air.
- The nearest crossing is counted in cells from the straw's own cell, and is the upper one on a tie.
  The pieces on its two sides go to different halves, and each other piece stays with a half that it
  hangs on, or the right one if it hangs on both. The air and the tint go by those halves. The owner
  has settled that a cut isn't refused just because a side is in pieces.
- A left press on a gap lets go of what was held, and says that there's no bubble there.
- A drag begins with a left press on the foam. On the help or outside the window it keeps the hold,
  with the straw on the nearest character of the foam. If the hold ends, the rest of the drag only
  moves the straw. Its release lets go of whatever is held, even a bubble that `b` has grabbed since.
- A press or the wheel on the help does nothing, and nor do the drag and the release after that press.
- The mouse does the same with Shift, Alt or Ctrl held, if the terminal passes it on.
- The last bubble can't be deflated, since something has to fill the screen.
- There's room for one bubble in every 48 cells, which is 76 on a terminal of 80 by 24.
- The help takes at most a third of the rows, rounded down, and the foam gets all the rest. Under
  three rows there's no help. If the whole help doesn't fit, it shows as many of its first entries
  as do, and then `q quit`. It never skips one to fit in a shorter one, and an entry that's wider
  than the window is cut off at the edge. Every key still works.
- A key that can't work says why in place of the help, until a second and a half after its last
  press. The message uses only the help's rows, and is cut short if it needs more.
- A press of `n` that comes too soon says nothing, and isn't kept for later.
- A larger terminal gets more bubbles and larger ones, and a breath grows with them.
- The edges of the screen aren't walls that can pop, and bubbles rest flat against them.
- A new bubble starts on the nearest cell to the straw that wouldn't cut another in two. It may float
  inside its host until it meets a wall.
- A bubble keeps its tint until it touches another of the same, even at a corner. Then one of them
  changes, usually the smaller. If a cut's new half touches every tint, a neighbor changes for it.
- A resize stretches the foam. If the window is too small for its bubbles, the foam runs off the
  right and the bottom until the window grows again. Bubbles that a shrinking window would take
  under 24 cells' worth get air from the others, and keep that share when it grows. The owner
  has settled that this stays.
- Ctrl-C exits with 130. With no terminal, the program says so and exits with 1.
