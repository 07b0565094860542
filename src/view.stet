// What the screen shows, and what each key and the mouse do.
import colors { ColorSupport }
import extra/term_ui as ui
import extra/tui { Frame, Key, MouseEvent, Style }
import ./app { Action, App, Refusal, Window }
import ./grid { Direction, Spot }
import ./picture { Painting }

// Shortcuts that follow one another with the same word share an entry in the help.
data Shortcut { key: Char, action: Action, help: Str }

// "grab" and "drop" are equally wide, so a hold never changes how many rows the help takes.
fn shortcuts(is_holding: Bool) -> List<Shortcut> {
  [
    if is_holding {
      Shortcut { key: 'b', action: :drop, help: "drop" }
    } else {
      Shortcut { key: 'b', action: :grab, help: "grab" }
    },
    Shortcut { key: ' ', action: :blow, help: "blow" },
    Shortcut { key: 'g', action: :gust, help: "blow" },
    Shortcut { key: 'd', action: :draw, help: "draw" },
    Shortcut { key: 'n', action: :start, help: "new" },
    Shortcut { key: 'c', action: :cut, help: "cut" },
    Shortcut { key: 'p', action: :pop, help: "pop" },
    Shortcut { key: 's', action: :shake, help: "shake" },
    Shortcut { key: 'f', action: :pour, help: "pour" },
  ]
}

// Many presses of a held key come too soon, or have to wait for the walls, so saying that would
// make the help flicker.
table explain(refusal: Refusal) -> Str? {
  :no_bubble   => "There's no bubble under the straw."
  :last_bubble => "The last bubble has to fill the tray."
  :closing_in  => none
  :gone        => "That bubble is gone. Let go before drawing from another."
  :no_air      => "The other bubbles have no air to spare."
  :no_room     => "There's no room for another bubble."
  :too_soon    => none
  :too_small   => "One side would be too small."
  :no_wall     => "This bubble has no wall to pop."
}

// How long a refusal takes the place of the help, counted from the last press.
const notice_time = 1500ms

// Painting the foam is most of the work, and the view runs several times for each key. So it's
// painted once a tick, or after a cut or a change of hold, and kept in `painting`.
pub type State {
  pub readonly toy: App,
  palette: ColorSupport,
  painting: Frozen<Painting>,
  refusal: Refusal? = none,
  presses: Int = 0,
  // Whether the left button went down on the foam, and is still down.
  is_dragging: Bool = false,
}

pub fn State.new(screen: (Int, Int), palette: ColorSupport, seed: u64) -> State {
  toy = App.new(window_above_help(screen), seed)
  State { painting: Frozen.of(picture.paint(toy, palette)), toy, palette }
}

fn State.repaint(edit self) { @painting = Frozen.of(picture.paint(@toy, @palette)) }

fn State.is_holding(self) -> Bool { @toy.held is not none }

fn State.act(edit self, action: Action, now: Duration) {
  @refusal = none
  @presses += 1
  was_held = @toy.held
  @toy.act(action, now) catch refusal { @refusal = refusal }
  if @toy.held != was_held or (action == :cut and @refusal is none) { @repaint() }
}

// The arrow, the letter and the capital that move the straw.
table move_keys(direction: Direction) -> (Key, Char, Char) {
  :left  => (:left, 'h', 'H')
  :down  => (:down, 'j', 'J')
  :up    => (:up, 'k', 'K')
  :right => (:right, 'l', 'L')
}

// How many steps the straw takes with Shift.
const stride = 4

// The foam gets all of the screen that the help leaves.
fn window_above_help(screen: (Int, Int)) -> Window {
  // The foam has the whole width and at least two thirds of the rows, at two cells to a row. So
  // any screen that has a row has a row of foam.
  claim result.width == screen.0
  claim if screen.1 >= 0 {
    2 * (screen.1 - screen.1 / 3) <= result.height <= 2 * screen.1
  }

  (columns, rows) = screen
  picture.window_of_characters(
    Size(columns),
    Size(rows - help_rows(columns, rows, is_holding: false).size),
  )
}

// This runs again after every key or timer, so change the state only inside a handler, such as
// `if ui.is_pressed(…)` or `if ui.every(…)`.
pub fn show(edit state: State, now: Duration) {
  if ui.every("tick", app.tick_time) {
    state.toy.tick()
    state.repaint()
  }

  move_straw(edit state.toy)
  for shortcut in shortcuts(state.is_holding()) {
    if ui.is_pressed(:char(shortcut.key)) { state.act(shortcut.action, now) }
  }

  ui.on_event(event => {
    :mouse(mouse) = event else return false
    state.follow_mouse(mouse, now)
    true
  })

  if ui.is_pressed(:char('q')) { ui.quit() }

  // Each press gets a new timer, or the help would flash back while a key is held.
  if state.refusal is not none and ui.after("notice {state.presses}", notice_time) {
    state.refusal = none
  }

  ui.with_size((columns, rows) => {
    // This is safe outside a handler, since a second pass finds nothing to change.
    window = window_above_help((columns, rows))
    if window != state.toy.window {
      state.toy.resize(window)
      state.repaint()
    }

    ui.canvas((edit frame) => {
      frame.put_frame(0, 0, state.painting.frame)
      picture.paint_straw(edit frame, state.toy, state.painting)
      paint_footer(edit frame, window.height / 2, state)
    })
  })
}

fn move_straw(edit toy: App) {
  for direction in Direction.all {
    (arrow, letter, capital) = move_keys(direction)
    if ui.is_pressed(arrow) or ui.is_pressed(:char(letter)) { toy.move_straw(direction, 1) }
    if ui.is_pressed(arrow, mods: :shift) or ui.is_pressed(:char(capital)) {
      toy.move_straw(direction, stride)
    }
  }
}

fn State.follow_mouse(edit self, mouse: MouseEvent, now: Duration) {
  // Grabbing, dragging and letting go change nothing in the foam.
  claim if mouse.act is not :press(:right) | :scroll_up | :scroll_down {
    identical(@toy.soap, old @toy.soap)
  }

  // The hold never passes to another bubble without a left press.
  claim mouse.act is :press(:left) or @toy.held is none or @toy.held == old @toy.held

  // On the help, only the rest of a drag does anything.
  claim if mouse.row >= max(old @toy.window.height / 2, 1)
      and not (old @is_dragging and mouse.act is :drag(:left) | :release(_)) {
    identical(self, old self)
  }

  spot = nearest_upper_cell(@toy.window, mouse.column, mouse.row)
  is_on_foam = spot.x == mouse.column and spot.y / 2 == mouse.row
  match mouse.act {
    :press(:left) if is_on_foam => {
      @is_dragging = true
      @act(:drop, now)  // Over a gap the grab is refused, which would keep the old hold.
      @act_at(spot, :grab, now)
    }
    :press(:right) if is_on_foam => @act_at(spot, :pop, now)
    :scroll_up if is_on_foam => @act_at(spot, :blow, now)
    :scroll_down if is_on_foam => @act_at(spot, :draw, now)
    :drag(:left) if @is_dragging => @toy.point_at(spot)
    // The oldest terminals don't say which button was released.
    :release(some(:left)) | :release(none) if @is_dragging => {
      @is_dragging = false
      if @is_holding() { @act(:drop, now) }
    }
    else => {}
  }
}

fn State.act_at(edit self, spot: Spot, action: Action, now: Duration) {
  @toy.point_at(spot)
  @act(action, now)
}

// Returns the upper cell of the foam's character that's nearest to the pointer.
fn nearest_upper_cell(window: Window, column: Int, row: Int) -> Spot {
  Spot { x: max(min(column, window.width - 1), 0), y: 2 * max(min(row, window.height / 2 - 1), 0) }
}

// The help's rows are the last of the frame, which clips a message that needs more.
fn paint_footer(edit frame: Frame, top: Int, state: State) {
  rows = if state.refusal is some(reason) and explain(reason) is some(text) {
    tui.wrap([tui.Run { text }], frame.columns)
  } else {
    help_rows(frame.columns, frame.rows, state.is_holding())
  }

  for row, runs in rows { frame.put_row(0, top + row, runs) }
}

// The help takes at most a third of the screen's rows. It gives up entries from its end until it
// fits, but keeps the one for quitting.
fn help_rows(columns: Int, rows: Int, is_holding: Bool) -> List<List<tui.Run>> {
  claim result.is_empty() or 3 * result.size <= rows

  var entries: List<(Text, Text)> = [("←↓↑→", "")]
  for group in shortcuts(is_holding).chunks_by(shortcut => shortcut.help) {
    keys = group.map(shortcut => if shortcut.key == ' ' { "space" } else { "{shortcut.key}" })
    entries.push((keys.join("/"), group[0].help))
  }

  entries.push(("q", "quit"))
  loop {
    help = lay_out(entries, columns)
    if help.size <= rows / 3 { return help }
    if entries.size == 1 { return [] }
    _ = entries.remove(entries.size - 2)
  }
}

// Lays out the keys in as many rows as they need, and never parts a key from its word.
fn lay_out(entries: [(Text, Text)], columns: Int) -> List<List<tui.Run>> {
  var rows = List<List<tui.Run>>(), room = 0
  for (key, word) in entries {
    label = if word.is_empty() { "" } else { " {word}" }
    width = key.char_count() + label.size
    if width > room {
      rows.push([])
      room = columns
    }

    rows[rows.size - 1].extend([
      tui.Run { text: key, style: Style { bold: true } },
      tui.Run { text: "{label}  ", style: Style { dim: true } },
    ])
    room -= width + 2
  }

  rows
}
