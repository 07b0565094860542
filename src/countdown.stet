// Something that goes on for a number of ticks.

pub type Countdown { pub readonly ticks_left: Size }

pub fn Countdown.new(ticks: Size) -> Countdown { Countdown { ticks_left: ticks } }

pub fn Countdown.off() -> Countdown { Countdown(0) }

pub fn Countdown.is_running(self) -> Bool { @ticks_left > 0 }

// Uses up a tick. Returns false if none was left.
pub fn Countdown.tick(edit self) -> Bool {
  claim is_one_tick_on(old self, self) and result == (old @ticks_left > 0)

  if not @is_running() { return false }
  @ticks_left -= 1
  true
}

// Whether `after` has one tick fewer than `before`, or both have run out.
pub spec fn is_one_tick_on(before: Countdown, after: Countdown) -> Bool {
  after.ticks_left == max(before.ticks_left - 1, 0)
}
