// Works out the color of each cell: a pastel film that darkens toward the walls, with a glint.
// The held bubble has an inked outline, and dots.
import ./foam { Foam }
import ./grid { Direction, Grid, Id, Spot }
import ./tints { Tints }

pub data Rgb { red: Int, green: Int, blue: Int }

pub const night = Rgb { red: 48, green: 40, blue: 88 }
pub const white = Rgb { red: 255, green: 255, blue: 255 }

// This is darker than any other wall, and than a gap.
pub const ink = Rgb { red: 16, green: 12, blue: 32 }

pub fn Rgb.mixed(self, other: Rgb, percent: Int) -> Rgb {
  Rgb {
    red: @red + (other.red - @red) * percent / 100,
    green: @green + (other.green - @green) * percent / 100,
    blue: @blue + (other.blue - @blue) * percent / 100,
  }
}

// The percent by which a cell darkens, when this many of the nearby cells are outside its bubble.
// Beside a straight wall that's 8, and in a corner it's more, which rounds the corner off.
table shadow(strangers: Int) -> Int {
  0..=3 => 0
  4..=5 => 10
  6..=7 => 24
  8     => 36
  9     => 46
  else  => 56
}

const least_wall_shadow = 24

// Dots have to show in the shadow of the tray's edge too.
const dot_shadow = 80

// Every other row has dots, which fall between those of the last.
fn is_dot(spot: Spot) -> Bool { spot.y % 2 == 0 and (spot.x + spot.y) % 4 == 0 }

data Glint { x: F64, y: F64, radius: F64 }

// Light comes from the top left. A glint has few steps, so that a tremble repaints few characters.
fn Glint.percent_at(self, spot: Spot) -> Int {
  reach = ((F64(spot.x) - @x).powi(2) + (F64(spot.y) - @y).powi(2)) / @radius.powi(2)
  if reach < 0.2 { 85 } else if reach < 0.55 { 50 } else if reach < 1.0 { 22 } else { 0 }
}

// What all of a bubble's cells share. `fewest_strangers` is the count at its deepest cell.
data Look { film: Rgb, glint: Glint, fewest_strangers: Int, is_held: Bool = false }

fn Look.color_at(self, cells: Grid, spot: Spot, strangers: Int) -> Rgb {
  // The tray's edges aren't inked, or a bubble in a foam of one row would be all ink.
  if @is_held and cells.is_on_outline(spot) { return ink }

  // Strangers are counted from the deepest cell, or a small bubble would be dark all over.
  var darkness = shadow(strangers - @fewest_strangers)

  // The inside of a bend has few strangers near it, but the wall has to show there too.
  if strangers > 0
      and Direction.all.any(side => cells.owner(spot.step(side)) != cells.owner(spot)) {
    darkness = max(darkness, least_wall_shadow)
  }

  if @is_held and is_dot(spot) { darkness = dot_shadow }

  // A thin or bent bubble's glint can fall on its wall, and mustn't wash that out.
  if darkness > 0 {
    @film.mixed(night, darkness)
  } else {
    @film.mixed(white, @glint.percent_at(spot))
  }
}

data Tally { x: Int = 0, y: Int = 0, fewest_strangers: Int }

fn find_looks(soap: Foam, tints: Tints, held: Id?, strangers: [List<Int>]) -> Map<Id, Look> {
  var tallies = Map<Id, Tally>()
  for spot in soap.cells.spots() {
    id = soap.cells.owner(spot) else continue
    count = strangers[spot.y][spot.x]
    edit tally = tallies.get_or_insert(id, Tally { fewest_strangers: count })
    tally.x += spot.x
    tally.y += spot.y
    tally.fewest_strangers = min(tally.fewest_strangers, count)
  }

  var looks = Map<Id, Look>()
  for id, tally in tallies {
    (tint, area) = (tints[id], F64(soap.bubble(id).area))
    offset = 0.2 * area.sqrt()
    looks[id] = Look {
      film: Rgb { red: tint.red, green: tint.green, blue: tint.blue },
      glint: Glint {
        x: F64(tally.x) / area - offset,
        y: F64(tally.y) / area - offset,
        radius: min(offset, 5.0),
      },
      fewest_strangers: tally.fewest_strangers,
      is_held: held == id,
    }
  }

  looks
}

// Returns the colors of the cells, as rows.
pub fn shade(soap: Foam, tints: Tints, held: Id? = none) -> List<List<Rgb>> {
  cells = soap.cells
  strangers = List.filled_by(
    cells.height,
    y => List.filled_by(cells.width, x => count_strangers(cells, Spot { x, y })),
  )
  looks = find_looks(soap, tints, held, strangers)
  List.filled_by(cells.height, y => List.filled_by(cells.width, x => {
    spot = Spot { x, y }
    id = cells.owner(spot) else return night
    looks[id].color_at(cells, spot, strangers[y][x])
  }))
}

fn count_strangers(cells: Grid, spot: Spot) -> Int {
  id = cells.owner(spot)
  grid.nearby.count(((dx, dy)) => cells.owner(spot.moved(dx, dy)) != id)
}
