// These tests run the real loop and view on a terminal that's slow to take output. Keys are never
// delayed, and time is simulated.
import colors
import sim
import sockets { FakeSignals }
import system { FakeEnv, FakeLog, FakeStdin, FakeStdout }
import tasks
import terminal
import unix { FakeTerminal }
import ./app
import ./foam { Foam }
import ./helpers { count_specks, losers }
import ./mouse_reports { Mouse }
import ./view { State }

with Env = FakeEnv.new(),
  Log = FakeLog.new(),
  Signals = FakeSignals.new(),
  Stdin = FakeStdin { input: [], stays_open: true },
  Stdout, Console = FakeStdout.new(),
  Terminal = FakeTerminal.new()

// Times count from when the batch has had this long to settle, on a terminal that keeps up.
const settling_time = 6s

// How the terminal takes output. It takes none for `stall`, from `stall_at` on.
data Link { bytes_per_ms: Int? = none, stall_at: Duration = 0s, stall: Duration = 0s }

const one_megabit = Link { bytes_per_ms: 125 }

data SlowScreen { link: Link, started: MonotonicTime }

SlowScreen is ScreenIo {
  forward size, is_full_screen, hold, release, write, read, wait_for_resize, suspend

  fn palette(self) -> colors.ColorSupport { :true_color }

  fn draw(self, text: Str) -> ScreenIo.draw {
    now = Clock.monotonic() - @started - settling_time
    if now < 0s { return :done }

    stalled_for = now - @link.stall_at
    if 0s <= stalled_for < @link.stall { _ = tasks.sleep(@link.stall - stalled_for) }
    if @link.bytes_per_ms is some(rate) { _ = tasks.sleep(Duration.from_ms(text.size / rate)) }
    :done
  }
}

// What became of a settled batch.
type Game { state: State, first: Foam, most_specks: Int = 0 }

fn Game.bubbles_gained(self) -> Int { @state.toy.soap.bubbles.size - @first.bubbles.size }

fn Game.count_losers(self) -> Int { losers(@first, @state.toy.soap).size }

fn press(keys: Str, at: Duration) { Stdin.after(settling_time + at, keys) }

// Presses a key 30 times a second.
fn hold(key: Str, from: Duration, until: Duration) {
  for count in 0..30 * (until - from).ms() / 1000 { press(key, from + 1s * count / 30) }
}

// Plays the keys that have been scheduled, and quits at `end`.
fn play(columns: Int, rows: Int, link: Link, end: Duration, seed: u64 = 1) -> Game {
  run_as_written()  // If the q were lost, the program would rightly keep running.

  // Between slow frames the loop reads for just 1 ms. Real keys that are waiting come at once.
  sim.set_max_delay(0ms)
  (Terminal.columns, Terminal.rows) = (columns, rows)
  press("q", end)
  state = State.new((columns, rows), :true_color, seed)
  var game = Game { first: state.toy.soap, state }
  _ = terminal.full_screen(1s, screen => with ScreenIo = screen.io() {
    with ScreenIo = SlowScreen { link, started: Clock.monotonic() } {
      run(edit game, (edit draft, edit provider, now) => with ui.View = edit provider {
        view.show(edit draft.state, now)
        if ui.every("look", app.tick_time) and ui.elapsed() >= settling_time {
          draft.most_specks = max(draft.most_specks, count_specks(draft.state.toy.soap))
        }
      })
    }
  })

  game
}

test "holding d ends one bubble though the terminal stalls" {
  set_time_limit(120s)
  hold("d", 0s, 9s)
  link = Link { stall_at: 4s, stall: each(800ms, 3s) }
  expect play(80, 24, link, 9s).bubbles_gained() == -1
}

test "holding d ends one bubble at most in a large window at 1 Mbit/s" {
  set_time_limit(120s)
  hold("d", 0s, 20s)
  expect play(160, 48, one_megabit, 20s).bubbles_gained() >= -1
}

test "at 1 Mbit/s, holding n in a corner keeps starting bubbles, and leaves at most five specks" {
  set_time_limit(120s)
  press("LLLLLLJJJJJJ", 0s)
  hold("n", 0s, 15s)
  game = play(80, 24, one_megabit, 15s)
  expect game.most_specks <= 5
  expect game.bubbles_gained() >= 5
}

type BytesPerMs = Int where 10 <= it <= 500
type StallMs = Int where 0 <= it <= 4000
type DelayMs = Int where 33 <= it <= 700
data Trouble { rate: BytesPerMs?, stall_at_ms: StallMs, stall_ms: StallMs }

fn Trouble.link(self) -> Link {
  Link {
    bytes_per_ms: @rate,
    stall_at: Duration.from_ms(@stall_at_ms),
    stall: Duration.from_ms(@stall_ms),
  }
}

// The wheel, over the top left corner and over the bottom right one of a window of 40 by 13.
const wheel_here = Mouse.wheel_down.at(0, 0)
const wheel_there = Mouse.wheel_down.at(39, 9)

test "however slow the terminal is, one run of d or the wheel takes air from one bubble" (
  trouble: Trouble,
  first_delay_ms: DelayMs,
  is_wheel: Bool,
  seed: u32,
) {
  set_time_limit(120s)

  // If the run ended, the wheel would draw from another bubble, and so would d once its own is
  // gone.
  press(if is_wheel { wheel_here } else { "d" }, 0s)
  hold(if is_wheel { wheel_there } else { "d" }, Duration.from_ms(first_delay_ms), 8s)
  expect play(40, 13, trouble.link(), 8s, seed).count_losers() == 1
}

test "however slow the terminal is, holding n leaves at most five specks" (
  trouble: Trouble,
  is_in_corner: Bool,
  seed: u32,
) {
  set_time_limit(120s)
  press(if is_in_corner { "LLLLLLJJJJJJ" } else { "KKKKKK" }, 0s)
  hold("n", 0s, 8s)
  game = play(50, 16, trouble.link(), 8s, seed)
  expect game.most_specks <= 5 and game.bubbles_gained() >= 1
}

// A frame takes this terminal a good part of a tick.
const just_keeping_up = Link { bytes_per_ms: 600 }

test "a real pause still ends a run, though on a slow terminal it has to be longer" {
  (link, pause, count) = each(
    (Link {}, 740ms, 1),
    (Link {}, 760ms, 2),
    (just_keeping_up, 700ms, 1),
    (just_keeping_up, 800ms, 2),
    (one_megabit, 3s, 2),
  )
  press(wheel_here, 1s)
  press(wheel_there, 1s + pause)
  expect play(40, 13, link, 2s + pause).count_losers() == count
}

test "on a terminal that keeps up, holding n starts at least two bubbles a second" {
  set_time_limit(120s)
  press("LLLLLLJJJJJJ", 0s)
  hold("n", 0s, 5s)
  game = play(80, 24, each(Link {}, Link { bytes_per_ms: 1500 }), 5s)
  expect game.bubbles_gained() >= 10 and game.most_specks <= 5
}
