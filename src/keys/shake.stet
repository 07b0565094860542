// s shakes the foam. The shake itself is extra jitter, in ticks.stet.
part of app

// A shake always works. It keeps the hold, and leaves the foam to the physics.
spec fn keeps_shake_promise(before: App, after: App, worked: Bool) -> Bool {
  worked and after.held == before.held and identical(after.soap, before.soap)
}

fn App.shake(edit self) {
  claim keeps_shake_promise(old self, self, succeeds)

  @shaking = Countdown(shake_ticks)
}
