// c cuts the chosen bubble in two, along an upright line at the straw.
part of app

fn App.cut(edit self) {
  id = @target()
  if not air.has_room(@soap) { fail Refusal.no_room }
  if not air.cut(edit @soap, id, @unused_id(), @straw) { fail Refusal.too_small }

  @tints = tints.refresh(@soap, @tints, keeper: id)
  @held = none
  @bar_watch = Watch.after_upset()
}
