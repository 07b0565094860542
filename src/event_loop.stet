// Runs a view on the terminal, and tells it the time.
//
// While a frame waits for the terminal, no keys are read, and for half a second there are no ticks.
// By the real time, that would look as if the user had paused and the foam had moved on. So the
// view's time runs only while the toy listens for keys, and for at most one tick in between.
import screen_io { ScreenIo }
import extra/term_ui as ui
import ./app { tick_time }
import ./reports { Filtered }

type Stopwatch { total: Duration = 0s, last_lap: MonotonicTime }

// Adds the time since the last lap, up to the limit if there is one.
fn Stopwatch.lap(edit self, now: MonotonicTime, limit: Duration?) {
  time = now - @last_lap
  @total += min(time, limit else time)
  @last_lap = now
}

fn Stopwatch.elapsed(self) -> Duration { @total }

shared port Listening = Stopwatch { lap, elapsed }

// The screen of the `with` around this one, with its reads timed.
data Timed {}

Timed is ScreenIo {
  forward size, palette, is_full_screen, hold, release, draw, write, wait_for_resize, suspend

  fn read(self, max_bytes: Size) -> ScreenIo.read {
    Listening.lap(Clock.monotonic(), tick_time)
    answer = ScreenIo.read(max_bytes)
    Listening.lap(Clock.monotonic(), none)
    answer
  }
}

pub fn run<S: Copy + Owned>(
  edit state: S,
  view: concurrent fn(edit S, edit ui.ViewProvider, Duration),
) -> ui.Ending {
  with Listening = Stopwatch { last_lap: Clock.monotonic() },
      ScreenIo = Timed {},
      ScreenIo = Filtered {} {
    ui.run(
      edit state,
      ui.Options { uses_mouse: true },
      (edit draft, edit provider) => view(edit draft, edit provider, Listening.elapsed()),
    )
  }
}
