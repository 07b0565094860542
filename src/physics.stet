// Moves the walls. This is a cellular Potts model: a wall is offered a shift of one cell, and takes
// it if what that saves in wall outweighs what it costs in squeezed air, give or take some jitter.
// The pull on a held bubble is weighed along with those.
import random { Rng }
import ./foam { Foam, air_per_cell }
import ./grid { Direction, Grid, Id, Patch, Spot }
import ./lobes { Lobes }
import ./pull { Pull }

// Costs are in pairs of nearby cells that a wall separates. A cell's length of wall costs about 11.

// How hard air pushes back. At this value a bubble of the usual size rests within a few percent of
// its share, and is still soft enough to pass a squeeze on slowly.
const stiffness = 30.0

// The pressure of an empty cell, where 1 is a bubble's at rest. It's lower, so that gaps close.
const gap_pressure = 0.7

// The part of a bubble's pressure that gets through a neck. With all of it, a lobe that's wedged
// behind another bubble can hang on for minutes.
const neck_flow = 0.7

// The jitter of a foam at rest. With much less, walls catch on the grid before they're round.
pub const calm_jitter = 0.8

// Returns what it would cost for `gainer` to take this cell. A shift that relaxes the foam costs
// less than nothing.
fn shift_cost(soap: Foam, pinched: Lobes, spot: Spot, gainer: Id, tug: Pull? = none) -> F64 {
  // Each pressure is taken halfway through the shift, so that undoing it refunds the cost exactly.
  resistance = match soap.cells.owner(spot) {
    some(loser) => pressure(soap.bubble(loser), -0.5) * flow(pinched, loser, spot)
    none => gap_pressure
  }

  push = pressure(soap.bubble(gainer), 0.5) * flow(pinched, gainer, spot)
  pulled = tug?.shift_cost(spot, soap.cells.owner(spot), gainer) else 0.0
  F64(added_wall(soap.cells, spot, gainer)) + stiffness * (resistance - push) + pulled
}

fn pressure(bubble: foam.Bubble, extra_cells: F64) -> F64 {
  F64(bubble.air) / F64(air_per_cell) / (F64(bubble.area) + extra_cells)
}

fn flow(pinched: Lobes, id: Id, spot: Spot) -> F64 {
  if pinched.has((id, spot)) { neck_flow } else { 1.0 }
}

fn added_wall(cells: Grid, spot: Spot, gainer: Id) -> Int {
  loser = cells.owner(spot)
  var added = 0
  for (dx, dy) in grid.nearby {
    near = spot.moved(dx, dy)
    if not cells.has(near) { continue }
    if cells.owner(near) == loser { added += 1 }
    if cells.owner(near) == gainer { added -= 1 }
  }

  added
}

// Sweeps the whole tray.
pub fn sweep(edit soap: Foam, pinched: Lobes, jitter: F64, edit rng: Rng, tug: Pull? = none) {
  claim foam.same_air(old soap.bubbles, soap.bubbles)

  whole = Patch { left: 0, top: 0, width: soap.cells.width, height: soap.cells.height }
  sweep_patch(edit soap, pinched, whole, jitter, edit rng, tug)
}

// Offers as many shifts as the patch has cells, at random. The more jitter, the dearer the shifts
// that are taken.
pub fn sweep_patch(
  edit soap: Foam,
  pinched: Lobes,
  patch: Patch,
  jitter: F64,
  edit rng: Rng,
  tug: Pull? = none,
) {
  claim foam.same_air(old soap.bubbles, soap.bubbles)

  for _ in 0..patch.width * patch.height {
    spot = Spot { x: patch.left + rng.below(patch.width), y: patch.top + rng.below(patch.height) }
    side = Direction.all[rng.below(4)]
    gainer = soap.cells.owner(spot.step(side)) else continue
    if soap.cells.owner(spot) == gainer { continue }

    cost = shift_cost(soap, pinched, spot, gainer, tug)
    if cost <= 0.0 or rng.chance((-cost / jitter).exp()) { _ = soap.shift_wall(spot, side) }
  }
}
