// p, or the right button, pops the chosen bubble's nearest wall, so that two bubbles become one.
part of app

fn App.pop(edit self) {
  (spot, side) = nearest_wall(@soap.cells, @target(), @straw) else fail Refusal.no_wall
  @spray.burst(@soap.cells, spot, side, edit @rng)
  @soap.pop(spot, side)
  @tints = tints.refresh(@soap, @tints)
  @bar_watch = Watch.after_upset()
}
