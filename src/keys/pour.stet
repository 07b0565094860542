// f pours a fresh batch in place of the foam.
part of app

// Pouring always works, and lets go.
spec fn keeps_pour_promise(after: App, worked: Bool) -> Bool { worked and after.held is none }

fn App.pour(edit self) {
  proved require @draw_run is none
  claim keeps_pour_promise(self, succeeds)

  @soap = fresh_batch(@window, edit @rng)
  @tints = tints.refresh(@soap, Tints())
  @held = none
  @shaking = Countdown.off()
  @swelling = Countdown.off()
  @bar_watch = Watch.off()
}

fn fresh_batch(window: Window, edit rng: Rng) -> Foam {
  claim tray.is_full(result) and fits(result, window)

  (width, height) = tray_size(window, 1)
  batch.pour(width, height, edit rng)
}
