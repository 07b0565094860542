// n starts a new bubble at the straw.
part of app

// The least time between new bubbles. A key that repeats at least twice a second then starts at
// least two a second, which a longer pause wouldn't allow at every rate of repeats.
const start_pause = 250ms

// If there's room, a bubble starts unless the last one did less than a quarter of a second ago.
// That lets go of the held one.
spec fn keeps_start_promise(before: App, after: App, worked: Bool, now: Duration) -> Bool {
  is_too_soon = before.last_start is some(last) and now - last < 250ms
  if is_too_soon or not air.has_room(before.soap) {
    return not worked and after.last_start == before.last_start
  }

  worked and after.last_start == now and after.held is none and any id: Id {
    after.soap.bubbles.has(id) and not before.soap.bubbles.has(id)
  }
}

// This doesn't start the watch for bars. A new bubble is round, and shaking a tray that's crowded
// with those would make specks.
fn App.start(edit self, now: Duration) {
  claim keeps_start_promise(old self, self, succeeds, now)

  if not air.has_room(@soap) { fail Refusal.no_room }
  if @last_start is some(last) and now - last < start_pause { fail Refusal.too_soon }

  air.start(edit @soap, @unused_id(), @straw, batch.usual_air(@soap.cells) / 2)
  @tints = tints.refresh(@soap, @tints)
  @held = none
  @last_start = now
  @swelling = Countdown(swell_ticks)
}
