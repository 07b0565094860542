// Moves a foam to a tray of another size, as when the terminal is resized.
import ./air { same_bubbles }
import ./foam { Foam }
import ./grid { Direction, Grid, Id, Spot }
import ./tray { capacity, least_air }

// Returns the same bubbles, with about the same shapes and shares. Shrinking can break a thin part
// off a bubble's outline. That part is left empty, for the physics to fill.
pub fn stretch(soap: Foam, width: Size, height: Size) -> Foam {
  require tray.max_bubbles(width, height) >= soap.bubbles.size
  proved require soap.bubbles.size >= 1
  claim same_bubbles(soap.bubbles, result.bubbles) and result.bubbles.size == soap.bubbles.size
  claim tray.is_full(result) and result.cells.width == width and result.cells.height == height

  var stretched = Foam.new(width, height)
  outline = scaled(soap.cells, stretched.cells)
  seeds = find_seeds(soap.cells, outline)
  for id, bubble in soap.bubbles {
    invariant every other: Id {
      stretched.bubbles.has(other) == (soap.bubbles.has(other) and not _rest.has(other))
    }

    invariant stretched.bubbles.size + _rest.size() == soap.bubbles.size
    invariant tray.all_have_enough(stretched.bubbles)

    share = bubble.air * capacity(outline) / capacity(soap.cells)
    stretched.plant(id, max(share, least_air), stretched.nearest_free(seeds[id]))
  }

  fill(edit stretched, outline, seeds.values())
  air.share_the_rest(edit stretched, none)
  stretched
}

// Returns where a cell falls in a tray of another size.
pub fn scaled_spot(spot: Spot, from: Grid, to: Grid) -> Spot {
  Spot {
    x: (2 * spot.x + 1) * to.width / (2 * from.width),
    y: (2 * spot.y + 1) * to.height / (2 * from.height),
  }
}

fn scaled(cells: Grid, take blank: Grid) -> Grid {
  for spot in blank.spots() {
    blank.set(spot, cells.owner(scaled_spot(spot, blank, cells)))
  }

  blank
}

// Picks a cell from the middle rows of each bubble's outline. A bubble that's too small to have an
// outline gets the place where it was.
fn find_seeds(cells: Grid, outline: Grid) -> Map<Id, Spot> {
  var seeds = Map<Id, Spot>()
  for id, spots in cells.spots_by_owner() { seeds[id] = scaled_spot(spots[0], cells, outline) }
  for id, spots in outline.spots_by_owner() { seeds[id] = spots[spots.size / 2] }
  seeds
}

// Spreads the bubbles from these cells, as far as their outlines go.
fn fill(edit soap: Foam, outline: Grid, take edge: List<Spot>) {
  claim foam.same_air(old soap.bubbles, soap.bubbles)

  while edge.pop() is some(spot) {
    invariant foam.same_air(old soap.bubbles, soap.bubbles)

    for side in Direction.all {
      next = spot.step(side)
      if soap.cells.owner(next) is not none or outline.owner(next) != soap.cells.owner(spot) {
        continue
      }

      if soap.shift_wall(next, side.opposite()) { edge.push(next) }
    }
  }
}
