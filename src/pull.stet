// The straw's pull on a held bubble. It works like a shallow bowl that lies a little ahead of the
// bubble's middle, toward the straw. The bubble slides into it, and its sides keep the bubble from
// snaking between its neighbors, or wrapping around a small one.
import math { pi }
import ./grid { Direction, Grid, Id, Spot }

// How much more a cell costs for being one radius of the bubble farther up the bowl, where a cell's
// length of wall costs about 11. With much more, a bubble is squeezed out of its size on the way.
const steepness = 18.0

// The farthest that the bottom of the bowl is ahead of the bubble's middle, in radii.
const max_lead = 0.4

// A bubble has arrived when its middle is within this many radii of where it can get to.
const near_enough = 0.3

// A position in cells, which can fall between them.
data Point { x: F64, y: F64 }

fn Point.of(spot: Spot) -> Point { Point { x: F64(spot.x), y: F64(spot.y) } }

fn Point.distance_to(self, other: Point) -> F64 { (other.x - @x).hypot(other.y - @y) }

// Goes this far toward the goal, and stops if it gets there.
fn Point.toward(self, goal: Point, distance: F64) -> Point {
  part = distance / max(@distance_to(goal), distance)
  Point { x: @x + part * (goal.x - @x), y: @y + part * (goal.y - @y) }
}

// Returns the nearest point that's this far from the tray's edges, or as far as the tray allows.
fn Point.inset(self, cells: Grid, margin: F64) -> Point {
  (right, bottom) = (F64(cells.width - 1), F64(cells.height - 1))
  (across, down) = (min(margin, right / 2.0), min(margin, bottom / 2.0))
  Point { x: @x.clamp(across, right - across), y: @y.clamp(down, bottom - down) }
}

pub type Pull {
  pub readonly bubble: Id,
  pub readonly middle: Spot,
  pub readonly has_arrived: Bool,
  bottom: Point,
  slope: F64,
  // The average distance from the bottom to the bubble's wall. Costs are counted from there, so
  // that the bowl neither squeezes nor swells the bubble.
  rim: F64,
}

// Returns none if the bubble fills the tray, and so has no wall to move.
pub fn Pull.on(cells: Grid, bubble: Id, straw: Spot) -> Pull? {
  spots = cells.spots().filter(spot => cells.owner(spot) == bubble)
  outline = spots.filter(spot => cells.is_on_outline(spot))
  if outline.is_empty() { return none }

  (sum_x, sum_y, area) = (spots.sum(spot => spot.x), spots.sum(spot => spot.y), F64(spots.size))
  (middle, goal) = (Point { x: F64(sum_x) / area, y: F64(sum_y) / area }, Point.of(straw))
  radius = (area / pi).sqrt()
  bottom = middle.toward(goal, max_lead * radius)

  // The middle can never reach a straw that's at an edge.
  way_left = middle.inset(cells, radius).distance_to(goal.inset(cells, radius))
  Pull {
    bubble,
    middle: Spot { x: sum_x / spots.size, y: sum_y / spots.size },
    has_arrived: cells.owner(straw) == bubble and way_left <= near_enough * radius,
    bottom,
    slope: steepness / radius,
    // The wall is half a cell beyond the middle of an outline's cell.
    rim: 0.5 + outline.sum(spot => bottom.distance_to(Point.of(spot))) / F64(outline.size),
  }
}

// Returns what the pull adds to the cost of passing this cell from `loser` to `gainer`.
pub fn Pull.shift_cost(self, spot: Spot, loser: Id?, gainer: Id) -> F64 {
  if gainer == @bubble { @height(spot) } else if loser == @bubble { -@height(spot) } else { 0.0 }
}

fn Pull.height(self, spot: Spot) -> F64 { @slope * (@bottom.distance_to(Point.of(spot)) - @rim) }
