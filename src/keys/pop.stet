// p, or the right button, pops the chosen bubble's nearest wall, so that two bubbles become one.
part of app

// A pop works whenever the chosen bubble has a wall. That bubble then takes over the one beyond its
// nearest wall, and the hold is kept.
spec fn keeps_pop_promise(before: App, after: App, worked: Bool) -> Bool {
  kept = chosen_bubble(before) else return not worked
  if not has_a_wall(before.soap.cells, kept) { return not worked }

  worked and after.held == before.held and any spot: Spot, side: Direction {
    is_nearest_wall(before.soap.cells, kept, before.straw, spot, side)
      and before.soap.cells.owner(spot.step(side)) is some(popped)
      and foam.is_merged(before.soap, after.soap, kept, popped)
  }
}

fn App.pop(edit self) {
  proved require @draw_run is none
  claim keeps_pop_promise(old self, self, succeeds)

  (spot, side) = nearest_wall(@soap.cells, @target(), @straw) else fail Refusal.no_wall
  @spray.burst(@soap.cells, spot, side, edit @rng)
  @soap.pop(spot, side)
  @tints = tints.refresh(@soap, @tints)
  @bar_watch = Watch.after_upset()
}
