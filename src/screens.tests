// Shows frames on an emulated terminal, so that tests can judge the colors that reach the screen.
import colors { Color, ColorSupport }
import extra/tui { Frame, Style }

// Distances are in Oklab, where 0.02 is about the least that the eye can see. The faces of two
// bubbles are four times that far apart, and so is a wall from its bubble's face. The two sides of
// a wall are darker, and so closer.
pub const least_face_gap = 0.08
pub const least_wall_gap = 0.04

pub fn distance(a: Color, b: Color) -> F64 {
  (first, second) = (a.to_oklab(), b.to_oklab())
  (first.0 - second.0).hypot((first.1 - second.1).hypot(first.2 - second.2))
}

pub fn lightness(color: Color) -> F64 { color.to_oklab().0 }

// Returns the colors that a terminal shows for a frame of spaces and half blocks, as two rows of
// cells for each of its rows.
pub fn shown_cells(frame: Frame, palette: ColorSupport) -> List<List<Color>> {
  var display = tui.Display.new(tui.Modes { palette })
  var pane = tui.Pane.new(tui.Dimension(frame.columns), tui.Dimension(frame.rows), 0)
  _ = pane.push(display.draw(frame).bytes)

  var cells = List<List<Color>>()
  for runs in pane.frame(0).runs() {
    var upper = List<Color>(), lower = List<Color>()
    for run in runs {
      for glyph in run.text.chars {
        upper.push(color_of(if glyph == '▀' { run.style.color } else { run.style.background }))
        lower.push(color_of(run.style.background))
        if glyph is not ' ' | '▀' { panic("{glyph} isn't part of the foam") }
      }
    }

    cells.extend([upper, lower])
  }

  cells
}

// Returns the color that a terminal shows when it's asked for this one.
pub fn shown_color(red: Int, green: Int, blue: Int, palette: ColorSupport) -> Color {
  var frame = Frame.new((1, 1))
  frame.put(0, 0, " ", Style { background: :rgb(u8(red), u8(green), u8(blue)) })
  shown_cells(frame, palette)[0][0]
}

// Of xterm's 256 colors, 16 to 231 are a cube with these levels, and the rest are grays.
const cube_levels: [u8; 6] = [0, 95, 135, 175, 215, 255]

fn color_of(color: tui.Color) -> Color {
  match color {
    :rgb(red, green, blue) => colors.rgb(red, green, blue)
    :numbered(number) if number >= 232 => {
      gray = 8 + 10 * (number - 232)
      colors.rgb(gray, gray, gray)
    }
    :numbered(number) if number >= 16 => {
      at = number - 16
      colors.rgb(cube_levels[at / 36], cube_levels[at / 6 % 6], cube_levels[at % 6])
    }
    else => panic("the user's theme decides what this color looks like")
  }
}
