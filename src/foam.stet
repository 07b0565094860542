// The bubbles, their air and their cells. Only this module can change those, so its claims hold
// whatever the physics and the keys ask for.
import ./grid { Direction, Grid, Id, Spot }
import ./halves { Cells }
import ./pieces

// Air is measured by the room that it takes up when the foam is at rest.
pub const air_per_cell = 256

pub type Air = Int where it > 0

// `area` counts the bubble's cells.
pub data Bubble { air: Air, area: Int }

pub type Foam { pub readonly cells: Grid, pub readonly bubbles: Map<Id, Bubble> }
  // No bubble is ever in pieces.
  claim pieces.all_in_one_piece(@cells)
  // Whatever holds air has a cell, and whatever has a cell holds air.
  claim every id: Id { @bubbles.has(id) == pieces.is_present(@cells, id) }
  // Each bubble's count of its cells is right.
  claim counts_are_right(@cells, @bubbles)

pub spec fn counts_are_right(cells: Grid, bubbles: Map<Id, Bubble>) -> Bool {
  every id: Id { (bubbles.get(id)?.area else 0) == cells.area(id) }
}

// Whether the same bubbles hold the same air, leaving out those in `changed`.
pub spec fn keeps_air(before: Map<Id, Bubble>, after: Map<Id, Bubble>, changed: [Id]) -> Bool {
  every id: Id {
    if not changed.has(id) { after.get(id)?.air == before.get(id)?.air }
  }
}

pub spec fn total_air(bubbles: Map<Id, Bubble>) -> Int {
  bubbles.values().sum(bubble => bubble.air)
}

// Whether no air has moved, and no bubble has started or ended.
pub spec fn same_air(before: Map<Id, Bubble>, after: Map<Id, Bubble>) -> Bool {
  keeps_air(before, after, [])
    and total_air(after) == total_air(before)
    and after.size == before.size
}

// Returns an empty tray.
pub fn Foam.new(width: Size, height: Size) -> Foam {
  Foam { cells: Grid.new(width, height), bubbles: Map() }
}

pub fn Foam.bubble(self, id: Id) -> Bubble {
  @bubbles.get(id) else panic("bubble {id} isn't in the foam")
}

// Returns whether a cell can be taken without splitting a bubble or making one vanish.
pub fn Foam.is_free(self, spot: Spot) -> Bool {
  @cells.has(spot) and (@cells.owner(spot) is none or pieces.can_spare(@cells, spot))
}

// The tray has to have more cells than bubbles.
pub fn Foam.nearest_free(self, spot: Spot) -> Spot {
  if @is_free(spot) { return spot }
  @cells.spots()
      .sorted_by(other => other.distance_squared(spot))
      .first_where(other => @is_free(other))
    else panic("a bubble of several cells can spare one of them")
}

// Starts a bubble as a single cell, which its air will then inflate. The cell has to be free.
pub fn Foam.plant(edit self, id: Id, air: Air, spot: Spot) {
  require not @bubbles.has(id)
  claim @bubbles.get(id)?.air == air and keeps_air(old @bubbles, @bubbles, [id])
  claim total_air(@bubbles) == total_air(old @bubbles) + air
  claim @bubbles.size == (old @bubbles).size + 1

  if not @is_free(spot) { panic("a bubble can only start on a free cell") }
  @bubbles[id] = Bubble { air, area: 0 }
  hand_over(edit @cells, edit @bubbles, spot, id)
  proof pieces.handing_over(old @cells, @cells, spot, id)
}

// Shifts a wall by one cell: the bubble on this side of the cell takes it. Returns false if there's
// no such wall, or if the cell isn't free.
pub fn Foam.shift_wall(edit self, spot: Spot, side: Direction) -> Bool {
  claim same_air(old @bubbles, @bubbles)
  claim pieces.differ_only_at(old @cells, @cells, spot)

  gainer = @cells.owner(spot.step(side)) else return false
  if @cells.owner(spot) == gainer or not @is_free(spot) { return false }

  hand_over(edit @cells, edit @bubbles, spot, gainer)
  proof pieces.handing_over(old @cells, @cells, spot, gainer)
  true
}

fn hand_over(edit cells: Grid, edit bubbles: Map<Id, Bubble>, spot: Spot, gainer: Id) {
  claim same_air(old bubbles, bubbles)
  claim if counts_are_right(old cells, old bubbles) { counts_are_right(cells, bubbles) }

  if cells.owner(spot) is some(loser) { add_area(edit bubbles, loser, -1) }
  add_area(edit bubbles, gainer, 1)
  cells.set(spot, gainer)
}

fn add_area(edit bubbles: Map<Id, Bubble>, id: Id, cells: Int) {
  edit bubble = bubbles.get(id) else panic("bubble {id} isn't in the foam")
  bubble.area += cells
}

// Whether `kept` now has the air and the cells of both bubbles, and no other bubble's have changed.
pub spec fn is_merged(before: Foam, after: Foam, kept: Id, popped: Id) -> Bool {
  before.bubbles.get(kept) is some(first)
    and before.bubbles.get(popped) is some(second)
    and after.bubbles.get(kept) is some(merged)
    and merged.air == first.air + second.air
    and not after.bubbles.has(popped)
    and keeps_air(before.bubbles, after.bubbles, [kept, popped])
    and every spot: Spot {
      was = before.cells.owner(spot)
      after.cells.owner(spot) == if was == popped { some(kept) } else { was }
    }
}

// Removes the wall on this side of the cell. The cell's bubble takes over the other's cells and
// air.
pub fn Foam.pop(edit self, spot: Spot, side: Direction) {
  require @cells.has_wall(spot, side)
  claim (old @cells).owner(spot) is some(kept)
    and (old @cells).owner(spot.step(side)) is some(popped)
    and is_merged(old self, self, kept, popped)
  claim total_air(@bubbles) == total_air(old @bubbles) and @bubbles.size == (old @bubbles).size - 1

  kept = @cells.owner(spot) else panic("a wall has a bubble on each side")
  popped = @cells.owner(spot.step(side)) else panic("a wall has a bubble on each side")
  (first, second) = (@bubble(kept), @bubble(popped))
  @bubbles[kept] = Bubble { air: first.air + second.air, area: first.area + second.area }
  _ = @bubbles.swap_remove(popped)
  @cells.replace(popped, kept)
  prove every id: Id { pieces.is_one_piece(@cells, id) } by {
    if id == kept {
      pieces.merging(old @cells, @cells, kept, popped, spot, spot.step(side))
    } else if id != popped {
      pieces.keeping_its_cells(old @cells, @cells, id)
    }
  }
}

// Whether `new_id` is new and has some of the air and the cells of `id`, which has the rest, and no
// other bubble's have changed.
pub spec fn is_split(before: Foam, after: Foam, id: Id, new_id: Id) -> Bool {
  before.bubbles.get(id) is some(whole)
    and not before.bubbles.has(new_id)
    and after.bubbles.get(id) is some(first)
    and after.bubbles.get(new_id) is some(second)
    and first.air + second.air == whole.air
    and after.bubbles.size == before.bubbles.size + 1
    and keeps_air(before.bubbles, after.bubbles, [id, new_id])
    and every spot: Spot {
      (was, now) = (before.cells.owner(spot), after.cells.owner(spot))
      now == was or (was == id and now == new_id)
    }
}

// Makes a new bubble of some of another's cells and air.
pub fn Foam.split(edit self, id: Id, new_id: Id, half: Cells, air: Air) {
  require not @bubbles.has(new_id)
  proved require halves.is_half(@cells, id, half)
  claim is_split(old self, self, id, new_id) and total_air(@bubbles) == total_air(old @bubbles)
  claim @bubbles.get(new_id) == Bubble { air, area: half.size }
  claim @bubbles[id].area == (old @bubbles)[id].area - half.size
  claim every spot: Spot { (@cells.owner(spot) == new_id) == half.has(spot) }

  whole = @bubble(id)
  @bubbles[id] = Bubble { air: whole.air - air, area: whole.area - half.size }
  @bubbles[new_id] = Bubble { air, area: half.size }
  @cells.give(half, id, new_id)
  proof halves.splitting(old @cells, @cells, id, new_id, half)
}

pub fn Foam.set_air(edit self, id: Id, air: Air) {
  claim @bubbles.get(id)?.air == air and keeps_air(old @bubbles, @bubbles, [id])
  claim total_air(@bubbles) == total_air(old @bubbles) - (old @bubbles)[id].air + air

  @bubbles[id] = Bubble { ..@bubble(id), air }
}

// Lets out the last of a bubble's air. Its cells are left empty, for its neighbors to fill.
pub fn Foam.deflate(edit self, id: Id) {
  claim not @bubbles.has(id) and keeps_air(old @bubbles, @bubbles, [id])

  _ = @bubbles.swap_remove(id)
  @cells.replace(id, none)
  prove every other: Id { pieces.is_one_piece(@cells, other) } by {
    if other != id { pieces.keeping_its_cells(old @cells, @cells, other) }
  }
}
