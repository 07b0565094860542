// d, or the wheel turned down, draws air out of a bubble until it's gone.
part of app

// A terminal doesn't say when a key is let go, so a run of draws ends at a pause longer than this.
// A keyboard can wait 660 ms before it starts to repeat.
const run_pause = 750ms

// Draws that follow one another closely. They all come out of the bubble that the first was on,
// which may have slipped from under the straw since, or be gone.
data DrawRun { bubble: Id, last_press: Duration }

// Within three quarters of a second of a run's last press, a draw is on that run's bubble.
// Otherwise it's on the chosen one, unless that's the last.
spec fn drawn_bubble(toy: App, now: Duration) -> Id? {
  if toy.draw_run is some(run) and now - run.last_press <= 750ms {
    run.bubble
  } else if toy.soap.bubbles.size > 1 {
    chosen_bubble(toy)
  } else {
    none
  }
}

// A draw that has a bubble begins a run or keeps it going, even if it's refused. It's refused while
// that bubble's walls close in on its last air, and once it's gone.
spec fn keeps_draw_promise(before: App, after: App, worked: Bool, now: Duration) -> Bool {
  id = drawn_bubble(before, now) else return not worked and after.draw_run == before.draw_run
  after.draw_run == DrawRun { bubble: id, last_press: now }
    and worked == (before.soap.bubbles.has(id) and not air.is_slack(before.soap, id))
    and (not worked or is_fair_draw(before, after, id))
}

// Air comes out of one bubble, and no other loses any or ends.
spec fn is_fair_draw(before: App, after: App, id: Id) -> Bool {
  is_from_it_alone = air.is_drawn(before.soap.bubbles, after.soap.bubbles, id) and every other: Id {
    if other != id {
      after.soap.bubbles.has(other) == before.soap.bubbles.has(other)
    }
  }

  if after.soap.bubbles.has(id) {
    // It keeps the hold, and leaves the walls to the physics.
    is_from_it_alone
      and after.held == before.held
      and identical(after.soap.cells, before.soap.cells)
  } else {
    // A bubble ends only when its last air is drawn out, and it has shrunk to at most 32 cells.
    is_from_it_alone
      and after.held is none
      and after.soap.bubbles.size < before.soap.bubbles.size
      and before.soap.bubbles.get(id) is some(bead)
      and bead.air <= tray.least_air
      and before.soap.cells.area(id) <= 32
  }
}

fn App.draw(edit self, now: Duration) {
  claim keeps_draw_promise(old self, self, succeeds, now)

  id = @draw_target(now)
  @draw_run = DrawRun { bubble: id, last_press: now }
  if not @soap.bubbles.has(id) { fail Refusal.gone }
  if air.is_closing_in(@soap, id) { fail Refusal.closing_in }

  air.draw(edit @soap, id, small_breath(@soap.cells))
  if not @soap.bubbles.has(id) { @held = none }
  @tints = tints.refresh(@soap, @tints)
  @bar_watch = Watch.after_upset()
}

fn App.draw_target(self, now: Duration) -> Id {
  if @draw_run is some(run) and now - run.last_press <= run_pause { return run.bubble }
  if @soap.bubbles.size == 1 { fail Refusal.last_bubble }
  @target()
}
