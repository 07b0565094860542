// Works out the color of each cell: a pastel film that darkens toward the walls, with a glint.
import ./foam { Foam }
import ./grid { Grid, Id, Spot }
import ./tints { Tints }

pub data Rgb { red: Int, green: Int, blue: Int }

pub const night = Rgb { red: 48, green: 40, blue: 88 }
pub const white = Rgb { red: 255, green: 255, blue: 255 }

pub fn Rgb.mixed(self, other: Rgb, percent: Int) -> Rgb {
  Rgb {
    red: @red + (other.red - @red) * percent / 100,
    green: @green + (other.green - @green) * percent / 100,
    blue: @blue + (other.blue - @blue) * percent / 100,
  }
}

// The percent by which a cell darkens, when this many of the nearby cells are outside its bubble.
// Beside a straight wall that's 8, and in a corner it's more, which rounds the corner off.
table shadow(strangers: Int) -> Int {
  0..=3 => 0
  4..=5 => 10
  6..=7 => 24
  8     => 36
  9     => 46
  10    => 58
  else  => 70
}

data Glint { x: F64, y: F64, radius: F64 }

// Light comes from the top left. A glint has few steps, so that a tremble redraws few characters.
fn Glint.percent_at(self, spot: Spot) -> Int {
  reach = ((F64(spot.x) - @x).powi(2) + (F64(spot.y) - @y).powi(2)) / @radius.powi(2)
  if reach < 0.2 { 85 } else if reach < 0.55 { 50 } else if reach < 1.0 { 22 } else { 0 }
}

fn find_glints(soap: Foam) -> Map<Id, Glint> {
  var sums = Map<Id, Spot>()
  for spot in soap.cells.spots() {
    id = soap.cells.owner(spot) else continue
    edit sum = sums.get_or_insert(id, Spot { x: 0, y: 0 })
    sum = sum.moved(spot.x, spot.y)
  }

  var glints = Map<Id, Glint>()
  for id, sum in sums {
    area = F64(soap.bubble(id).area)
    offset = 0.2 * area.sqrt()
    radius = min(offset, 5.0)
    glints[id] = Glint { x: F64(sum.x) / area - offset, y: F64(sum.y) / area - offset, radius }
  }

  glints
}

// Returns the colors of the cells, as rows.
pub fn shade(soap: Foam, tints: Tints) -> List<List<Rgb>> {
  glints = find_glints(soap)
  cells = soap.cells
  List.filled_by(cells.height, y => List.filled_by(cells.width, x => {
    spot = Spot { x, y }
    id = cells.owner(spot) else return night
    tint = tints[id]
    film = Rgb { red: tint.red, green: tint.green, blue: tint.blue }
    darkness = shadow_at(cells, spot)

    // A thin or bent bubble's glint can fall on its wall, and mustn't wash that out.
    if darkness > 0 {
      film.mixed(night, darkness)
    } else {
      film.mixed(white, glints[id].percent_at(spot))
    }
  }))
}

fn shadow_at(cells: Grid, spot: Spot) -> Int {
  id = cells.owner(spot)
  strangers = grid.nearby.count(((dx, dy)) => cells.owner(spot.moved(dx, dy)) != id)

  // The inside of a bend has few strangers near it, but the wall has to show there too.
  is_on_wall = grid.Direction.all.any(side => cells.owner(spot.step(side)) != id)
  shadow(if is_on_wall { max(strangers, 6) } else { strangers })
}
