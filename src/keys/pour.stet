// f pours a fresh batch in place of the foam.
part of app

fn App.pour(edit self) {
  @soap = fresh_batch(@window, edit @rng)
  @tints = tints.refresh(@soap, Tints())
  @held = none
  @shaking = Countdown.off()
  @swelling = Countdown.off()
  @bar_watch = Watch.off()
}

fn fresh_batch(window: Window, edit rng: Rng) -> Foam {
  claim tray.is_full(result) and fits(result, window)

  (width, height) = tray_size(window, 1)
  batch.pour(width, height, edit rng)
}
