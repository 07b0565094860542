// What the screen shows, and what each key does.
import colors { ColorSupport }
import extra/term_ui as ui
import extra/tui { Key, Run, Style }
import ./app { Action, App, Window }
import ./grid { Direction }
import ./picture

data Shortcut { key: Char, action: Action, help: Str }

const shortcuts = [
  Shortcut { key: ' ', action: :blow, help: "blow" },
  Shortcut { key: 'g', action: :gust, help: "gust" },
  Shortcut { key: 'd', action: :draw, help: "deflate" },
]

// The arrow, the letter and the capital that move the straw.
table move_keys(direction: Direction) -> (Key, Char, Char) {
  :left  => (:left, 'h', 'H')
  :down  => (:down, 'j', 'J')
  :up    => (:up, 'k', 'K')
  :right => (:right, 'l', 'L')
}

// How many steps the straw takes with Shift.
const stride = 4

// The foam gets all of the screen that the help leaves.
pub fn window_for(screen: (Int, Int)) -> Window {
  (columns, rows) = screen
  picture.window_for(Size(columns), Size(max(rows - help_rows(columns).size, 0)))
}

// This runs again after every key or timer, so change the state only inside a handler, such as
// `if ui.is_pressed(…)` or `if ui.every(…)`.
pub fn show(edit toy: App, palette: ColorSupport) {
  if ui.every("tick", app.tick_time) { toy.tick() }
  handle_keys(edit toy)
  ui.canvas((edit frame) => {
    picture.draw(edit frame, toy, palette)
    for row, runs in help_rows(frame.columns) {
      frame.put_row(0, toy.window.height / 2 + row, runs)
    }
  })
}

fn handle_keys(edit toy: App) {
  for direction in Direction.all {
    (arrow, letter, capital) = move_keys(direction)
    if ui.is_pressed(arrow) or ui.is_pressed(:char(letter)) { toy.move_straw(direction, 1) }
    if ui.is_pressed(arrow, mods: :shift) or ui.is_pressed(:char(capital)) {
      toy.move_straw(direction, stride)
    }
  }

  for shortcut in shortcuts {
    if ui.is_pressed(:char(shortcut.key)) { toy.act(shortcut.action) }
  }

  if ui.is_pressed(:char('q')) { ui.quit() }
}

// Lays out the keys in as many rows as they need, and never parts a key from its word.
fn help_rows(columns: Int) -> List<List<Run>> {
  var entries: List<(Text, Text)> = [("←↓↑→", "move")]
  for shortcut in shortcuts {
    entries.push((if shortcut.key == ' ' { "space" } else { "{shortcut.key}" }, shortcut.help))
  }

  entries.push(("q", "quit"))
  var rows = List<List<Run>>(), room = 0
  for (key, word) in entries {
    width = key.char_count() + 1 + word.size
    if width > room {
      rows.push([])
      room = columns
    }

    rows[rows.size - 1].extend([
      Run { text: key, style: Style { bold: true } },
      Run { text: " {word}  ", style: Style { dim: true } },
    ])
    room -= width + 2
  }

  rows
}
