// The toy's state, and what the user can do to it. This module knows nothing about the terminal.
import random { Rng }
import ./batch
import ./foam { Foam }
import ./physics
import ./tints { Tints }

// The time between calls of `tick`.
pub const tick_time = 33ms

const sweeps_per_tick = 2

// The part of the tray that's on the screen, in cells.
pub data Window { width: Size, height: Size }

pub type App {
  pub readonly soap: Foam,
  pub readonly tints: Tints,
  pub readonly window: Window,
  rng: Rng,
}

pub fn App.new(window: Window, seed: u64) -> App {
  var rng = random.new(seed)
  (width, height) = tray_size(window, 1)
  soap = batch.pour(width, height, edit rng)
  App { tints: tints.refresh(soap, Tints()), soap, window, rng }
}

// The tray fills the window. If that's too small for the bubbles, it runs off the screen.
fn tray_size(window: Window, bubbles: Int) -> (Size, Size) {
  var width = window.width, height = window.height
  while batch.max_bubbles(width, height) < bubbles {
    if width < height { width += 1 } else { height += 1 }
  }

  (width, height)
}

pub fn App.tick(edit self) {
  for _ in 0..sweeps_per_tick { physics.sweep(edit @soap, physics.calm_jitter, edit @rng) }
  @retint()
}

fn App.retint(edit self) { @tints = tints.refresh(@soap, @tints) }
