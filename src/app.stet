// The toy's state, and what the user can do to it. This module knows nothing about the terminal.
part ticks
part keys/grab, keys/blow, keys/draw, keys/start, keys/cut, keys/pop, keys/shake, keys/pour

import random { Rng }
import ./air
import ./bars { Watch }
import ./batch
import ./countdown { Countdown, is_one_tick_on }
import ./foam { Foam }
import ./grid { Direction, Grid, Id, Spot }
import ./lobes
import ./physics
import ./pull { Pull }
import ./spray { Spray }
import ./stretch
import ./tints { Tints }
import ./tray
import ./walls { has_a_wall, is_nearest_wall, nearest_wall }

// The part of the tray that's on the screen, in cells.
pub data Window { width: Size, height: Size }

// The straw moves by a row or by two columns, which look about equally far.
const straw_step = 2

// Returns the nearest spot that's in the window. If the window has no room, that's its corner.
fn Window.nearest(self, spot: Spot) -> Spot {
  Spot { x: max(min(spot.x, @width - 1), 0), y: max(min(spot.y, @height - 1), 0) }
}

pub type Action = grab | drop | blow | gust | draw | start | cut | pop | shake | pour

// Why an action did nothing.
pub type Refusal =
  | no_bubble
  | last_bubble
  | closing_in
  | gone
  | no_air
  | no_room
  | too_soon
  | too_small
  | no_wall

pub type App {
  pub readonly soap: Foam,
  pub readonly tints: Tints,
  pub readonly window: Window,
  pub readonly straw: Spot,
  pub readonly held: Id? = none,
  pub readonly spray: Spray = Spray.new(),
  shaking: Countdown = Countdown.off(),
  swelling: Countdown = Countdown.off(),
  hauling: Countdown = Countdown.off(),
  bar_watch: Watch = Watch.off(),
  last_start: Duration? = none,
  draw_run: DrawRun? = none,
  rng: Rng,
}
  // The straw is never off the screen.
  claim 0 <= @straw.x < max(@window.width, 1) and 0 <= @straw.y < max(@window.height, 1)
  // The air exactly fills the tray, and no bubble has less than 24 cells' worth.
  claim tray.is_full(@soap)
  claim fits(@soap, @window)
  // Bubbles that touch never have the same tint.
  claim tints.tell_apart(@soap.cells, @tints)
  // A run is never on the last bubble.
  claim if @draw_run is some(run) and @soap.bubbles.has(run.bubble) { @soap.bubbles.size > 1 }
  // The held bubble exists, and no run is on another.
  claim if @held is some(id) { @soap.bubbles.has(id) }
  claim if @held is some(id) and @draw_run is some(run) { run.bubble == id }

// Whether the tray covers the window, and has a bubble, but no more than one for every 48 cells.
spec fn fits(soap: Foam, window: Window) -> Bool {
  window.width <= soap.cells.width
    and window.height <= soap.cells.height
    and 1 <= soap.bubbles.size
    and 48 * soap.bubbles.size <= soap.cells.width * soap.cells.height
}

pub fn App.new(window: Window, seed: u64) -> App {
  var rng = random.new(seed)
  soap = fresh_batch(window, edit rng)
  straw = Spot { x: window.width / 2, y: window.height / 2 }
  App { tints: tints.refresh(soap, Tints()), soap, window, straw, rng }
}

// The tray fills the window. If that's too small for the bubbles, it runs off the screen.
fn tray_size(window: Window, bubbles: Int) -> (Size, Size) {
  claim result.0 >= window.width and result.1 >= window.height

  var width = window.width, height = window.height
  while tray.max_bubbles(width, height) < bubbles {
    if width < height { width += 1 } else { height += 1 }
  }

  (width, height)
}

pub fn App.resize(edit self, window: Window) {
  claim @window == window and air.same_bubbles(old @soap.bubbles, @soap.bubbles)
  claim @last_start == old @last_start and @draw_run == old @draw_run and @held == old @held

  (width, height) = tray_size(window, @soap.bubbles.size)
  soap = stretch.stretch(@soap, width, height)
  @straw = window.nearest(stretch.scaled_spot(@straw, @soap.cells, soap.cells))
  @window = window
  @hauling = window.haul_time()
  @bar_watch = Watch.after_upset()
  @spray = Spray.new()
  @soap = soap
  @tints = tints.refresh(@soap, @tints)
}

pub fn App.move_straw(edit self, direction: Direction, steps: Int) {
  claim identical(@soap, old @soap)
  claim @last_start == old @last_start and @draw_run is none and @held == old @held

  @draw_run = none
  distance = steps * straw_step
  @point_at(@straw.moved(direction.dx * distance, direction.dy * distance))
}

// Puts the straw on the nearest spot in the window. A hand on a mouse wobbles, so this doesn't end
// a run of draws.
pub fn App.point_at(edit self, spot: Spot) {
  claim identical(self, App { ..old self, straw: @straw, hauling: @hauling })
  claim if 0 <= spot.x < @window.width and 0 <= spot.y < @window.height { @straw == spot }

  @straw = @window.nearest(spot)
  @hauling = @window.haul_time()
}

// Fails with a Refusal, and then changes nothing but the run. `now` is how long the toy has been
// listening for keys. Ticks can't tell that, since they go on while a stalled terminal holds up
// keys.
pub fn App.act(edit self, action: Action, now: Duration) {
  claim if fails { identical(self, App { ..old self, draw_run: @draw_run }) }

  claim @straw == old @straw

  // Each action's own promise is beside its method, in src/keys.
  claim match action {
    :grab => keeps_grab_promise(old self, self, succeeds)
    :drop => keeps_drop_promise(old self, self, succeeds)
    :blow | :gust => keeps_blow_promise(old self, self, succeeds)
    :draw => keeps_draw_promise(old self, self, succeeds, now)
    :start => keeps_start_promise(old self, self, succeeds, now)
    :cut => keeps_cut_promise(old self, self, succeeds)
    :pop => keeps_pop_promise(old self, self, succeeds)
    :shake => keeps_shake_promise(old self, self, succeeds)
    :pour => keeps_pour_promise(self, succeeds)
  }

  // Only these actions end a bubble, and only these start one.
  claim if action is not :draw | :pop | :pour { has_all_bubbles_of(@soap, old @soap) }
  claim if action is not :start | :cut | :pour { has_all_bubbles_of(old @soap, @soap) }

  // Every action but a draw ends a run of draws, even if it's refused.
  claim if action != :draw { @draw_run is none }

  // Only a new bubble makes the next one wait.
  claim if action != :start { @last_start == old @last_start }

  if action != :draw { @draw_run = none }
  match action {
    :grab => @grab()
    :drop => @drop()
    :blow => @blow(small_breath(@soap.cells))
    :gust => @blow(gust(@soap.cells))
    :draw => @draw(now)
    :start => @start(now)
    :cut => @cut()
    :pop => @pop()
    :shake => @shake()
    :pour => @pour()
  }
}

fn App.unused_id(self) -> Id {
  1 + (@soap.bubbles.keys().max() else panic("there's always a bubble"))
}

fn App.under_straw(self) -> Id { @soap.cells.owner(@straw) else fail Refusal.no_bubble }

// The bubble that a breath, a draw, a cut or a pop acts on.
fn App.target(self) -> Id { @held else @under_straw() }

// The held bubble is chosen wherever it is. With none held, it's the one under the straw.
spec fn chosen_bubble(toy: App) -> Id? {
  if toy.held is none { toy.soap.cells.owner(toy.straw) } else { toy.held }
}

spec fn has_all_bubbles_of(soap: Foam, other: Foam) -> Bool {
  every id: Id {
    if other.bubbles.has(id) { soap.bubbles.has(id) }
  }
}
