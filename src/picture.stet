// Draws the foam in characters. A character is about twice as tall as it's wide, so each shows two
// square cells, one above the other.
import colors { ColorSupport }
import extra/tui { Frame, Style }
import ./app { App, Window }
import ./grid { Grid, Spot }
import ./shading { Rgb }

// The straw's characters, as columns and rows from its tip.
const straw_shape: [(Int, Int, Str); 4] = [
  (0, 0, "◉"),
  (1, -1, "\u{2571}"),
  (2, -2, "\u{2571}"),
  (3, -3, "\u{2571}"),
]

pub fn window_for(columns: Size, rows: Size) -> Window {
  Window { width: columns, height: 2 * rows }
}

pub fn draw(edit frame: Frame, toy: App, palette: ColorSupport) {
  match palette {
    :true_color | :ansi256 => draw_in_color(edit frame, toy)
    // Pastels all come out as white or gray in 16 colors.
    :ansi16 | :no_color | :plain => draw_outlines(edit frame, toy)
  }
}

fn draw_in_color(edit frame: Frame, toy: App) {
  shades = shading.shade(toy.soap, toy.tints)
  for row in 0..toy.window.height / 2 {
    for column in 0..toy.window.width {
      (upper, lower) = (shades[2 * row][column], shades[2 * row + 1][column])
      if upper == lower {
        frame.put(column, row, " ", Style { background: color(lower) })
      } else {
        frame.put(column, row, "▀", Style { color: color(upper), background: color(lower) })
      }
    }
  }

  for (column, row, glyph) in straw_characters(toy) {
    style = Style {
      color: color(shading.night),
      background: color(shades[2 * row][column].mixed(shading.white, 60)),
      bold: true,
    }

    frame.put(column, row, glyph, style)
  }
}

// Returns the column, the row and the glyph of each part of the straw that's on the screen.
fn straw_characters(toy: App) -> List<(Int, Int, Str)> {
  straw_shape
    .map(((right, down, glyph)) => (toy.straw.x + right, toy.straw.y / 2 + down, glyph))
    .filter(((column, row, _)) => column < toy.window.width and 0 <= row < toy.window.height / 2)
}

fn color(shade: Rgb) -> tui.Color { :rgb(u8(shade.red), u8(shade.green), u8(shade.blue)) }

table half_blocks(has_upper: Bool, has_lower: Bool) -> Str {
  true  | true  => "█"
  true  | false => "▀"
  false | true  => "▄"
  false | false => " "
}

fn draw_outlines(edit frame: Frame, toy: App) {
  cells = toy.soap.cells
  for row in 0..toy.window.height / 2 {
    for column in 0..toy.window.width {
      upper = Spot { x: column, y: 2 * row }
      glyph = half_blocks(is_outline(cells, upper), is_outline(cells, upper.step(:down)))
      frame.put(column, row, glyph, Style {})
    }
  }

  for (column, row, glyph) in straw_characters(toy) {
    frame.put(column, row, glyph, Style { bold: true })
  }
}

// A wall is drawn on the cell above it or to its left, so that it's one cell thick.
fn is_outline(cells: Grid, spot: Spot) -> Bool {
  [spot.step(:right), spot.step(:down)].any(
    next => cells.has(next) and cells.owner(next) != cells.owner(spot)
  )
}
