// Draws the foam in characters. A character is about twice as tall as it's wide, so each shows two
// square cells, one above the other.
import colors { ColorSupport }
import extra/tui { Frame, Style }
import ./app { App, Window }
import ./grid { Grid, Spot }
import ./shading { Rgb }

// The straw's characters, as columns and rows from its tip.
const straw_shape: [(Int, Int, Str); 4] = [
  (0, 0, "◉"),
  (1, -1, "\u{2571}"),
  (2, -2, "\u{2571}"),
  (3, -3, "\u{2571}"),
]

pub fn window_for(columns: Size, rows: Size) -> Window {
  Window { width: columns, height: 2 * rows }
}

// Pastels all come out as white or gray in 16 colors.
table has_pastels(palette: ColorSupport) -> Bool {
  :true_color or :ansi256        => true
  :ansi16 or :no_color or :plain => false
}

// Returns the foam without the straw, on a frame of the window's size.
pub fn paint(toy: App, palette: ColorSupport) -> Frame {
  var frame = Frame.new((toy.window.width, toy.window.height / 2))
  if has_pastels(palette) { draw_in_color(edit frame, toy) } else { draw_outlines(edit frame, toy) }
  frame
}

pub fn draw_straw(edit frame: Frame, toy: App, palette: ColorSupport) {
  style = if has_pastels(palette) {
    Style { color: color(shading.night), background: color(shading.white), bold: true }
  } else {
    Style { bold: true }
  }

  if toy.window.height == 0 { return }
  for (right, down, glyph) in straw_shape {
    frame.put(toy.straw.x + right, toy.straw.y / 2 + down, glyph, style)
  }
}

fn draw_in_color(edit frame: Frame, toy: App) {
  var shades = shading.shade(toy.soap, toy.tints, toy.held)
  for (spot, percent) in toy.spray.visible_drops(toy.soap.cells) {
    shades[spot.y][spot.x] = shades[spot.y][spot.x].mixed(shading.white, percent)
  }

  for row in 0..frame.rows {
    for column in 0..frame.columns {
      (upper, lower) = (shades[2 * row][column], shades[2 * row + 1][column])
      if upper == lower {
        frame.put(column, row, " ", Style { background: color(lower) })
      } else {
        frame.put(column, row, "▀", Style { color: color(upper), background: color(lower) })
      }
    }
  }
}

fn color(shade: Rgb) -> tui.Color { :rgb(u8(shade.red), u8(shade.green), u8(shade.blue)) }

table half_blocks(has_upper: Bool, has_lower: Bool) -> Str {
  true  | true  => "█"
  true  | false => "▀"
  false | true  => "▄"
  false | false => " "
}

// The held bubble is shaded in, wherever that hides no wall.
fn draw_outlines(edit frame: Frame, toy: App) {
  cells = toy.soap.cells
  for row in 0..frame.rows {
    for column in 0..frame.columns {
      upper = Spot { x: column, y: 2 * row }
      glyph = half_blocks(is_outline(cells, upper), is_outline(cells, upper.step(:down)))
      is_marked = glyph == " " and toy.held is some(id) and cells.owner(upper) == id
      frame.put(column, row, if is_marked { "░" } else { glyph }, Style {})
    }
  }
}

// A wall is drawn on the cell above it or to its left, so that it's one cell thick.
fn is_outline(cells: Grid, spot: Spot) -> Bool {
  [spot.step(:right), spot.step(:down)].any(
    next => cells.has(next) and cells.owner(next) != cells.owner(spot)
  )
}
