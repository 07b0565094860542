// s shakes the foam. The shake itself is extra jitter, in ticks.stet.
part of app

fn App.shake(edit self) { @shaking = Countdown(shake_ticks) }
