// Paints the foam in characters. A character is about twice as tall as it's wide, so each shows two
// square cells, one above the other.
import colors { ColorSupport }
import extra/tui { Frame, Style }
import ./app { App, Window }
import ./grid { Grid, Spot }
import ./shading { Rgb }

// The straw's shaft runs up and to the right of its tip, for this many characters.
const shaft_length = 3

pub fn window_of_characters(columns: Size, rows: Size) -> Window {
  Window { width: columns, height: 2 * rows }
}

// Pastels all come out as white or gray in 16 colors.
table has_pastels(palette: ColorSupport) -> Bool {
  :true_color or :ansi256        => true
  :ansi16 or :no_color or :plain => false
}

// The foam without the straw, on a frame of the window's size. If it's in color, `shades` has the
// colors of its cells.
pub type Painting { pub readonly frame: Frame, shades: List<List<Rgb>>? }

pub fn paint(toy: App, palette: ColorSupport) -> Painting {
  var frame = Frame.new((toy.window.width, toy.window.height / 2))
  if not has_pastels(palette) {
    paint_outlines(edit frame, toy)
    return Painting { frame, shades: none }
  }

  var shades = shading.shade(toy.soap, toy.tints, toy.held)
  for (spot, percent) in toy.spray.visible_drops(toy.soap.cells) {
    shades[spot.y][spot.x] = shades[spot.y][spot.x].mixed(shading.white, percent)
  }

  paint_in_color(edit frame, shades)
  Painting { frame, shades }
}

pub fn paint_straw(edit frame: Frame, toy: App, painting: Painting) {
  if toy.window.height == 0 { return }
  tip_style = if painting.shades is none {
    Style { bold: true }
  } else {
    Style { color: color(shading.night), background: color(shading.white), bold: true }
  }

  frame.put(toy.straw.x, toy.straw.y / 2, "◉", tip_style)
  for step in 1..=shaft_length {
    (column, row) = (toy.straw.x + step, toy.straw.y / 2 - step)
    if column >= toy.window.width or row < 0 { return }
    frame.put(column, row, "\u{2571}", painting.shaft_style(column, row))
  }
}

// A character has only one background, so the shaft gets the lighter of the two cells behind it.
fn Painting.shaft_style(self, column: Int, row: Int) -> Style {
  shades = @shades else return Style {}
  (upper, lower) = (shades[2 * row][column], shades[2 * row + 1][column])
  behind = if luma(upper) >= luma(lower) { upper } else { lower }

  // It's white only on gaps and ink, or it would flicker as a wall trembles behind it.
  line = if luma(behind) >= 96 { shading.ink } else { shading.white }
  Style { color: color(line), background: color(behind) }
}

// About how light a color looks, from 0 to 255.
fn luma(shade: Rgb) -> Int { (3 * shade.red + 6 * shade.green + shade.blue) / 10 }

fn paint_in_color(edit frame: Frame, shades: [List<Rgb>]) {
  for row in 0..frame.rows {
    for column in 0..frame.columns {
      (upper, lower) = (shades[2 * row][column], shades[2 * row + 1][column])
      if upper == lower {
        frame.put(column, row, " ", Style { background: color(lower) })
      } else {
        frame.put(column, row, "▀", Style { color: color(upper), background: color(lower) })
      }
    }
  }
}

fn color(shade: Rgb) -> tui.Color { :rgb(u8(shade.red), u8(shade.green), u8(shade.blue)) }

table half_blocks(has_upper: Bool, has_lower: Bool) -> Str {
  true  | true  => "█"
  true  | false => "▀"
  false | true  => "▄"
  false | false => " "
}

// The held bubble is shaded in, wherever that hides no wall.
fn paint_outlines(edit frame: Frame, toy: App) {
  cells = toy.soap.cells
  for row in 0..frame.rows {
    for column in 0..frame.columns {
      upper = Spot { x: column, y: 2 * row }
      glyph = half_blocks(is_outline(cells, upper), is_outline(cells, upper.step(:down)))
      is_marked = glyph == " " and toy.held is some(id) and cells.owner(upper) == id
      frame.put(column, row, if is_marked { "░" } else { glyph }, Style {})
    }
  }
}

// A wall is painted on the cell above it or to its left, so that it's one cell thick.
fn is_outline(cells: Grid, spot: Spot) -> Bool {
  [spot.step(:right), spot.step(:down)].any(
    next => cells.has(next) and cells.owner(next) != cells.owner(spot)
  )
}
