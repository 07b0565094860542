// n starts a new bubble at the straw.
part of app

// The least time between new bubbles. A key that repeats at least twice a second then starts at
// least two a second, which a longer pause wouldn't allow at every rate of repeats.
const start_pause = 250ms

// This doesn't start the watch for bars. A new bubble is round, and shaking a tray that's crowded
// with those would make specks.
fn App.start(edit self, now: Duration) {
  if not air.has_room(@soap) { fail Refusal.no_room }
  if @last_start is some(last) and now - last < start_pause { fail Refusal.too_soon }

  air.start(edit @soap, @unused_id(), @straw, batch.usual_air(@soap.cells) / 2)
  @tints = tints.refresh(@soap, @tints)
  @held = none
  @last_start = now
  @swelling = Countdown(swell_ticks)
}
