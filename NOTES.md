# Notes

## Rules that must always hold
1. A bubble never splits into scattered pieces. One that's pinched so thin that it looks split
   gathers itself within seconds.
2. A bubble never vanishes while it still holds air. Drawing never ends one that covers more than
   32 cells, and a pop makes two touching bubbles into one that holds the air of both.
3. Touching bubbles are always easy to tell apart, even while `n` is held. On the screen, in true
   color or in 256 colors, their tints are at least 0.08 apart in Oklab, a wall is that much darker
   than its bubble, and its two sides are at least 0.04 apart. Those distances are for normal color
   vision. The straw and a pop's spray may cover a few cells.
4. Walls move only by weighing their length against each bubble's air and the pull on a held
   bubble. So a disturbed foam rounds off and calms down, even while a bubble is held still, and
   each bubble ends up with about its share of the screen.
5. No key, mouse or size of window crashes the toy or loses the straw. Any window of at least one row
   and one column has a row of foam, and shows the straw's tip.
6. From a settled fresh batch, at most five bubbles are specks at any moment, however `n` is pressed
   and however slow the terminal is, or however a bubble is dragged at 80 by 24. A speck has no
   block of 3 by 3 cells. The limit doesn't apply where the foam has just one row of characters, or
   in a window of one or two columns.
7. While there's room and the terminal keeps up, holding `n` starts at least two bubbles a second,
   and a press that comes half a second after the last new bubble starts one at once. A press that
   starts no bubble moves no air, and isn't kept for later.
8. One run of `d` takes air from one bubble only, and so ends one at most, however slow the terminal
   is. Time that the toy spends waiting for the terminal isn't a pause of the user's.
9. At most one bubble is held. It always exists, and the hold never passes to another without a new
   grab. Grabbing, dragging and letting go move no air, and never start, end or split a bubble,
   however wildly the straw moves.
10. A cut leaves exactly one more bubble, with a wall where its line crosses the old one nearest the
    straw. The two hold exactly the air that the one did, and no other's air or cells change. A
    refused cut changes nothing in the foam.

## Other rules that a user would notice
### Air and bubbles
- What one bubble gains, the others give up in proportion to what they can spare, and what it loses
  they share.
- A larger terminal gets more bubbles and larger ones, and a breath grows with them.
- The edges of the screen aren't walls that can pop, and bubbles rest flat against them.
- A new bubble starts on the nearest cell to the straw that wouldn't split another. It may float
  inside its host until it meets a wall.
- A bubble keeps its tint until it touches another of the same. Then one of them changes, usually
  the smaller. If a cut's new half touches every tint, a neighbor changes for it.
- The foam is watched for bars from four to sixteen seconds after the last breath, draw, cut, pop or
  resize. Hauling a bubble or starting one meanwhile begins the wait again, and `f` calls it off. A
  bar doesn't count if it's under a third as long as the tray's shorter side, or is too large to be
  any plumper there.

### Drawing
- A press of `d` that draws on a bubble, or waits for its walls to close in, begins a run. Presses
  that do nothing keep it going, and one that waits isn't kept for later. Once the bubble is gone,
  the rest of the run says to let go. A key that the toy doesn't use doesn't end the run.
- For the pauses of `d` and `n`, a frame counts for a thirtieth of a second at most, so a pause is
  measured to within a frame.

### Cutting
- `c` has no waiting time, and doesn't affect that of `n`.
- `c` is refused for the first of these that applies: there's no bubble, there's no room for another,
  or a side or a half would be too small. A side of the line needs its own 24 cells' worth of air,
  even where its half would get enough from a piece that hangs on it.
- A cut isn't refused just because a side is in pieces. The nearest crossing is counted in cells from
  the straw's own cell, and the pieces on its two sides go to different halves. A piece that hangs
  on both halves goes to the right one. The air and the tint go by those halves.

### The mouse
- The held bubble's middle is pulled toward the straw, which never waits for it.
- A left press on a gap lets go of what was held, and says that there's no bubble there.
- A drag begins with a left press on the foam. On the help or outside the window it keeps the hold,
  with the straw on the nearest character of the foam. If the hold ends, the rest of the drag only
  moves the straw. Its release lets go of whatever is held, even a bubble that `b` has grabbed since.
- The mouse does the same with Shift, Alt or Ctrl held, if the terminal passes it on.

### The help and the messages
- The help takes at most a third of the rows, rounded down, and the foam gets all the rest. If the
  whole help doesn't fit, it shows as many of its first entries as do, and then `q quit`. It never
  skips one to fit in a shorter one, and an entry that's wider than the window stops at the edge.
- A key that can't work says why in place of the help, until a second and a half after its last
  press, or until the next action. Moving the straw leaves the message up. It uses only the help's
  rows, and stops short if it needs more.
- A press of `n` that comes too soon says nothing, and nor does a press of `d` that has to wait.
- Ctrl-C exits with 130. With no terminal, the program says so and exits with 1. It takes no
  operands, and exits with 2 if it's given one.
