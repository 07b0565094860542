// What happens as time passes. The whole tray is swept once a tick, and more while it's shaken or a
// part of it is hurried.
part of app

// The time between calls of `tick`.
pub const tick_time = 33ms

// A shake lasts about three seconds. At its height it adds this much jitter, and this many sweeps
// to each tick, which is enough for bubbles to slip past each other.
const shake_ticks = 90
const shake_jitter = 18.0
const shake_sweeps = 8

// Extra sweeps for one tick, over a patch of about `area` cells.
data Hurry { middle: Spot, area: Int, sweeps: Int }

// A new bubble stretches the last one into a thin shell. At the usual pace those pile up, above all
// at an edge, so for half a second the walls around the straw are hurried. That covers the room of
// many bubbles, since those near the straw need somewhere to go.
const swell_ticks = 15

fn Hurry.swell(soap: Foam, straw: Spot) -> Hurry {
  Hurry { middle: straw, area: room_for_bubbles(soap.cells, 16), sweeps: 6 }
}

// At the usual pace, a held bubble would take many seconds to cross the screen. So until it
// arrives, the walls around it are hurried. That covers twice its width, and the room of some
// bubbles more, for its neighbors to part and close behind it.
fn Hurry.haul(soap: Foam, tug: Pull) -> Hurry {
  area = 4 * soap.bubble(tug.bubble).area + room_for_bubbles(soap.cells, 8)
  Hurry { middle: tug.middle, area, sweeps: 10 }
}

// A haul goes on for this long after a grab or a move, which is time enough to cross the window. A
// bubble that's still on its way is wedged, and mustn't keep the foam from calming down.
fn Window.haul_time(self) -> Countdown { Countdown(@width + @height) }

// How many cells this many bubbles of the usual size cover.
fn room_for_bubbles(cells: Grid, count: Int) -> Int {
  count * batch.usual_air(cells) / foam.air_per_cell
}

pub fn App.tick(edit self) {
  claim foam.same_air(old @soap.bubbles, @soap.bubbles)
  claim @last_start == old @last_start and @draw_run == old @draw_run and @held == old @held

  // A foam that's left alone stops shaking, whether or not it has rounded off.
  claim if not was_hurried(old self, self) {
    is_one_tick_on(old @bar_watch.countdown, @bar_watch.countdown)
  }

  claim if old @bar_watch.countdown.ticks_left == 0 {
    @bar_watch.countdown.ticks_left == 0 and is_one_tick_on(old @shaking, @shaking)
  }

  if @bar_watch.tick(@soap.cells) { @shaking = Countdown(shake_ticks) }
  strength = F64(@shaking.ticks_left) / F64(shake_ticks)
  jitter = physics.calm_jitter + shake_jitter * strength * strength
  pinched = lobes.find(@soap.cells)
  tug = if @held is some(id) { Pull.on(@soap.cells, id, @straw) } else { none }
  for _ in 0..1 + shake_sweeps * @shaking.ticks_left / shake_ticks {
    physics.sweep(edit @soap, pinched, jitter, edit @rng, tug)
  }

  var hurries = List<Hurry>()
  if tug is some(hauled) and not hauled.has_arrived and @hauling.tick() {
    hurries.push(Hurry.haul(@soap, hauled))
  }

  if @swelling.tick() { hurries.push(Hurry.swell(@soap, @straw)) }
  for hurry in hurries {
    patch = @soap.cells.patch_around(hurry.middle, hurry.area)
    for _ in 0..hurry.sweeps {
      physics.sweep_patch(edit @soap, pinched, patch, jitter, edit @rng, tug)
    }
  }

  if not hurries.is_empty() { @bar_watch.put_off() }
  _ = @shaking.tick()
  @spray.tick()
  @tints = tints.refresh(@soap, @tints)
}

// Whether a tick hauled a bubble or swelled one. A swell goes on whenever it has time left. A haul
// doesn't, since the bubble may have arrived or been let go, and its countdown then stands still.
// So a bubble was hauled just when that countdown changed.
spec fn was_hurried(before: App, after: App) -> Bool {
  after.hauling != before.hauling or before.swelling.ticks_left > 0
}
