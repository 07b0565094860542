// d, or the wheel turned down, draws air out of a bubble until it's gone.
part of app

// A terminal doesn't say when a key is let go, so a run of draws ends at a pause longer than this.
// A keyboard can wait 660 ms before it starts to repeat.
const run_pause = 750ms

// Draws that follow one another closely. They all come out of the bubble that the first was on,
// which may have slipped from under the straw since, or be gone.
data DrawRun { bubble: Id, last_press: Duration }

fn App.draw(edit self, now: Duration) {
  id = @draw_target(now)
  @draw_run = DrawRun { bubble: id, last_press: now }
  if not @soap.bubbles.has(id) { fail Refusal.gone }
  if air.is_closing_in(@soap, id) { fail Refusal.closing_in }

  air.draw(edit @soap, id, small_breath(@soap.cells))
  if not @soap.bubbles.has(id) { @held = none }
  @tints = tints.refresh(@soap, @tints)
  @bar_watch = Watch.after_upset()
}

fn App.draw_target(self, now: Duration) -> Id {
  if @draw_run is some(run) and now - run.last_press <= run_pause { return run.bubble }
  if @soap.bubbles.size == 1 { fail Refusal.last_bubble }
  @target()
}

// Within three quarters of a second of a run's last press, a draw is on that run's bubble.
// Otherwise it's on the chosen one, unless that's the last.
spec fn drawn_bubble(toy: App, now: Duration) -> Id? {
  if toy.draw_run is some(run) and now - run.last_press <= 750ms {
    run.bubble
  } else if toy.soap.bubbles.size > 1 {
    chosen_bubble(toy)
  } else {
    none
  }
}
