# Notes

## Open questions
- SPEC.md says that walls shift one character cell at a time, and leaves tall cells to the builder.
  Here each character is two square cells, one above the other, and a wall shifts by one of those.
  So a move changes one character on the screen, but only half of it.

## Rules that must always hold
1. A bubble never splits into scattered pieces.
2. A bubble never vanishes while it still holds air.
3. Touching bubbles are always easy to tell apart.
4. Walls move only by weighing their length against each bubble's air, so a disturbed foam rounds
   off and calms down, and each bubble ends up with about its share of the screen.
5. A pop makes two touching bubbles into one that holds the air of both.
6. No key and no size of window crashes the toy or loses the straw.
