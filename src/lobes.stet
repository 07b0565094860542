// Finds the lobes that have been pinched off their bubbles. A bubble is always in one piece, but a
// neck of one or two cells is all wall, and then it looks like two.
import ./grid { Direction, Grid, Id, Spot }

// The cells in and around each lobe, with the bubble that it hangs from.
pub type Lobes = Set<(Id, Spot)>

// A bubble's largest chamber is its body, and any other is a lobe.
pub fn find(cells: Grid) -> Lobes {
  var lobes = Lobes()
  for id, chambers in chambers_by_owner(cells) {
    body = chambers.find_max_by(chamber => chamber.size)
    for at, chamber in chambers {
      if at == body { continue }
      for spot in chamber {
        lobes.add((id, spot))
        for (dx, dy) in grid.nearby { lobes.add((id, spot.moved(dx, dy))) }
      }
    }
  }

  lobes
}

// Inner cells that meet, at a side or at a corner.
type Chamber = List<Spot>

fn chambers_by_owner(cells: Grid) -> Map<Id, List<Chamber>> {
  var unseen = List.filled_by(
    cells.height,
    y => List.filled_by(cells.width, x => is_inner(cells, Spot { x, y })),
  )
  var chambers = Map<Id, List<Chamber>>()
  for spot in cells.spots() {
    if unseen[spot.y][spot.x] and cells.owner(spot) is some(id) {
      chambers.get_or_insert(id, []).push(take_chamber(edit unseen, spot))
    }
  }

  chambers
}

// Whether the cell's owner is on all four sides of it.
fn is_inner(cells: Grid, spot: Spot) -> Bool {
  cells.owner(spot) is some(id) and Direction.all.all(side => cells.owner(spot.step(side)) == id)
}

// Floods a chamber from one of its cells. An inner cell is never at the tray's edge, and never
// meets another bubble's.
fn take_chamber(edit unseen: List<List<Bool>>, first: Spot) -> Chamber {
  unseen[first.y][first.x] = false
  var chamber: Chamber = [first], done = 0
  while chamber.get(done) is some(spot) {
    done += 1
    for y in spot.y - 1..=spot.y + 1 {
      for x in spot.x - 1..=spot.x + 1 {
        if replace(edit unseen[y][x], false) { chamber.push(Spot { x, y }) }
      }
    }
  }

  chamber
}
