// The drops that fly off a popped wall. They're only for show, and don't touch the foam.
import random { Rng }
import ./grid { Direction, Grid, Spot }

// A drop is at its brightest for the first half of its life.
const max_ticks = 16

// Speeds are in cells a tick.
data Drop { x: F64, y: F64, dx: F64, dy: F64, ticks_left: Int }

pub type Spray { drops: List<Drop> }

pub fn Spray.new() -> Spray { Spray { drops: [] } }

// Makes a drop of each cell along the wall that's on this side of `spot`.
pub fn Spray.burst(edit self, cells: Grid, spot: Spot, side: Direction, edit rng: Rng) {
  (near, far) = (cells.owner(spot), cells.owner(spot.step(side)))
  for film in cells.spots() {
    if cells.owner(film) == near and Direction.all.any(way => cells.owner(film.step(way)) == far) {
      @drops.push(Drop {
        x: F64(film.x),
        y: F64(film.y),
        dx: 0.6 * rng.normal(),
        dy: 0.6 * rng.normal(),
        ticks_left: rng.between(max_ticks * 3 / 4, max_ticks),
      })
    }
  }
}

pub fn Spray.tick(edit self) {
  for edit drop in @drops {
    drop.x += drop.dx
    drop.y += drop.dy
    drop.dx *= 0.9
    drop.dy *= 0.9
    drop.ticks_left -= 1
  }

  @drops.retain(drop => drop.ticks_left > 0)
}

// Returns the cell of each drop that's over the tray, and its brightness in percent.
pub fn Spray.visible_drops(self, cells: Grid) -> List<(Spot, Int)> {
  @drops
    .map(
      drop => (
        Spot { x: nearest_cell(drop.x), y: nearest_cell(drop.y) },
        min(100, 200 * drop.ticks_left / max_ticks),
      )
    )
    .filter(((spot, _)) => cells.has(spot))
}

fn nearest_cell(position: F64) -> Int {
  position.round().to_int() else panic("a drop doesn't fly far")
}
