// The toy's state, and what the user can do to it. This module knows nothing about the terminal.
import random { Rng }
import ./air
import ./batch
import ./foam { Foam }
import ./grid { Direction, Id, Spot }
import ./physics
import ./tints { Tints }

// The time between calls of `tick`.
pub const tick_time = 33ms

// The part of the tray that's on the screen, in cells.
pub data Window { width: Size, height: Size }

// The straw moves by a row or by two columns, which look about equally far.
const straw_step = 2

// Returns the nearest spot that's in the window. If the window has no room, that's its corner.
fn Window.nearest(self, spot: Spot) -> Spot {
  Spot { x: max(min(spot.x, @width - 1), 0), y: max(min(spot.y, @height - 1), 0) }
}

pub type Action = blow | gust | draw

pub type App {
  pub readonly soap: Foam,
  pub readonly tints: Tints,
  pub readonly window: Window,
  pub readonly straw: Spot,
  rng: Rng,
}
  // The straw is never off the screen.
  claim 0 <= @straw.x < max(@window.width, 1) and 0 <= @straw.y < max(@window.height, 1)

pub fn App.new(window: Window, seed: u64) -> App {
  var rng = random.new(seed)
  (width, height) = tray_size(window, 1)
  soap = batch.pour(width, height, edit rng)
  straw = Spot { x: window.width / 2, y: window.height / 2 }
  App { tints: tints.refresh(soap, Tints()), soap, window, straw, rng }
}

// The tray fills the window. If that's too small for the bubbles, it runs off the screen.
fn tray_size(window: Window, bubbles: Int) -> (Size, Size) {
  var width = window.width, height = window.height
  while batch.max_bubbles(width, height) < bubbles {
    if width < height { width += 1 } else { height += 1 }
  }

  (width, height)
}

pub fn App.tick(edit self) {
  physics.sweep(edit @soap, physics.calm_jitter, edit @rng)
  @retint()
}

pub fn App.move_straw(edit self, direction: Direction, steps: Int) {
  distance = steps * straw_step
  @straw = @window.nearest(@straw.moved(direction.dx * distance, direction.dy * distance))
}

pub fn App.act(edit self, action: Action) {
  usual = batch.usual_air(@soap.cells)
  match action {
    :blow => if @target() is some(id) { air.blow(edit @soap, id, usual / 4) }
    :gust => if @target() is some(id) { air.blow(edit @soap, id, usual * 3) }
    :draw => if @target() is some(id) { air.draw(edit @soap, id, usual / 4) }
  }

  @retint()
}

// The bubble that's under the straw.
fn App.target(self) -> Id? { @soap.cells.owner(@straw) }

fn App.retint(edit self) { @tints = tints.refresh(@soap, @tints) }
