// Plays the toy through its keys and its screen, with no terminal.
import colors { ColorSupport }
import extra/term_ui as ui
import extra/tui { Frame }
import ./app { App, tick_time }
import ./foam { Foam }
import ./grid { Grid, Id, Spot }
import ./helpers { area_of, count_specks, expect_only_trembling, losers }
import ./shapes { count_bars }
import ./toys
import ./view { State }

// `screen` is the latest frame. Of the frames that it has looked at, `footers` has what the rows
// under the foam said, each time that changed.
pub type Player {
  state: State,
  pub session: ui.Session,
  pub readonly screen: Frame,
  pub readonly most_specks: Int = 0,
  pub readonly footers: List<Text> = [],
}

pub const whole_help =
  "←↓↑→  b grab  space/g blow  d draw  n new  c cut  p pop  s shake  f pour  q quit"

// For generated tests: the widths of windows, and the pauses between presses.
pub type Columns = Int where 40 <= it <= 80
type PauseMs = Int where 0 <= it <= 600
pub type Rhythm = List<PauseMs> where 1 <= it.size <= 4

// Ways to begin

// Starts with a batch that has only just been poured.
pub fn Player.new(
  columns: Int,
  rows: Int,
  palette: ColorSupport = :true_color,
  seed: u64 = 1,
) -> Player {
  size = (columns, rows)
  var player = Player {
    state: State.new(size, palette, seed),
    session: ui.Session.new(size),
    screen: Frame.new(size),
  }

  player.render()
  player
}

// Starts with a batch that has had time to fill its tray.
pub fn Player.settled(
  columns: Int,
  rows: Int,
  palette: ColorSupport = :true_color,
  seed: u64 = 1,
  ticks: Int = toys.settling_ticks,
) -> Player {
  var player = Player.new(columns, rows, palette, seed)
  player.look_away(tick_time * ticks)
  player
}

// A settled foam of 40 by 20 cells, for quick tests. The help takes three rows.
pub fn Player.small(palette: ColorSupport = :true_color) -> Player {
  Player.settled(40, 13, palette, ticks: 120)
}

// A settled batch that has been popped down to one bubble, which covers every cell.
pub fn Player.alone(rows: Int = 24, palette: ColorSupport = :true_color) -> Player {
  var player = Player.settled(80, rows, palette)
  player.press("p".repeat(player.bubbles() - 1))
  player.pause(1s)
  expect player.bubbles() == 1
    and player.soap().bubble(player.under_straw()).area == 160 * (rows - 1)
  player
}

// Ways to play

fn Player.render(edit self) {
  @screen = @session.render((edit provider) => with ui.View = edit provider {
    view.show(edit @state, ui.elapsed())
  })
}

pub fn Player.look(edit self) {
  @render()

  // A blank last row makes no line, and in a window with no columns that's a row of the foam.
  lines = @screen.text().lines()
  footer = lines[min(@toy().window.height / 2, lines.size)..].join("\n")
  if @footers.last() != footer { @footers.push(footer) }
  @most_specks = max(@most_specks, count_specks(@soap()))
}

pub fn Player.press(edit self, keys: Str) {
  @session.send_keys(keys)
  @look()
}

// Presses a key 30 times a second.
pub fn Player.hold(edit self, key: Str, time: Duration) {
  for _ in 0..30 * time.ms() / 1000 {
    @press(key)
    @pause(1s / 30)
  }
}

// Presses keys that grab a bubble, and returns it.
pub fn Player.grab(edit self, keys: Str) -> Id {
  @press(keys)
  expect @held() == @under_straw()
  @under_straw()
}

// Holds d until the bubble under the straw is gone, which has to be within this time. Returns how
// many cells it covered when it went.
pub fn Player.deflate(edit self, limit: Duration) -> Int {
  id = @under_straw()
  for _ in 0..30 * limit.ms() / 1000 {
    area = area_of(@soap().cells, id)
    @press("d")
    if not @soap().bubbles.has(id) { return area }
    @pause(1s / 30)
  }

  panic("the bubble is still there")
}

// Puts the straw on any cell. No key or mouse can do that without acting or ending a run of d.
pub fn Player.point_at(edit self, spot: Spot) {
  view.point_at(edit @state, spot)
  @render()
}

pub fn Player.resize(edit self, columns: Int, rows: Int) {
  @session.resize((columns, rows))
  @look()
}

// Lets time pass, with a frame for each timer, as on a terminal.
pub fn Player.pause(edit self, time: Duration) {
  var left = time
  while @session.next_timeout() is some(timeout) and timeout <= left {
    @session.advance(timeout)
    left -= timeout
    @look()
  }

  @session.advance(left)
}

// Lets the foam move with nobody looking, which is much quicker. The view's timers stand still.
pub fn Player.look_away(edit self, time: Duration) {
  view.skip_ticks(edit @state, time.ms() / tick_time.ms())
  @render()
}

// Returns the cells as they are now, and after each of these ticks.
pub fn Player.film(edit self, ticks: Int) -> List<Grid> {
  var stills: List<Grid> = [@soap().cells]
  for _ in 0..ticks {
    @pause(tick_time)
    stills.push(@soap().cells)
  }

  stills
}

// The bars are gone within twenty seconds, with no air moved, and ten seconds later the foam is
// calm.
pub fn Player.expect_to_round_off(edit self) {
  before = copy @soap()
  @look_away(20s)
  expect count_bars(@soap()) <= 2
  expect @bubbles() == before.bubbles.size and @losers(before) == []

  @look_away(10s)
  expect_only_trembling(@film(20))
}

// What the toy holds

pub fn Player.toy(self) -> read App { @state.toy }

pub fn Player.soap(self) -> read Foam { @state.toy.soap }

pub fn Player.bubbles(self) -> Int { @soap().bubbles.size }

pub fn Player.held(self) -> Id? { @toy().held }

pub fn Player.under_straw(self) -> Id {
  @soap().cells.owner(@toy().straw) else panic("there's a gap")
}

pub fn Player.losers(self, before: Foam) -> List<Id> { losers(before, @soap()) }

// Returns the bubbles that have more air than before.
pub fn Player.gainers(self, before: Foam) -> List<Id> {
  @soap().bubbles.keys().filter(id => @soap().bubble(id).air > before.bubble(id).air)
}

// What the screen shows

pub fn Player.says(self, words: Str) -> Bool {
  @footers.last() is some(footer) and footer.contains(words)
}

// Returns the column and the row at which the straw's tip is painted.
pub fn Player.tip(self) -> (Int, Int)? {
  for row, line in @screen.text().lines() {
    if line.char_list().find('◉') is some(column) { return (column, row) }
  }

  none
}

// Returns how many rows at the top of the screen are all foam, and what the others say. The foam
// has to be in color.
pub fn Player.layout(self) -> (Int, List<Text>) {
  rows = @screen.runs()
  foam_rows = rows.find_where(
    row => row.is_empty() or row.any(run => run.style.background is not :rgb(_, _, _))
  ) else rows.size

  (foam_rows, rows[foam_rows..].map(row => copy row.map(run => run.text).join("").trim_end()))
}

// Returns the bubbles that the screen shows with an inked outline.
pub fn Player.marked(self) -> List<Id> {
  var marked = List<Id>()
  for row, runs in @screen.runs() {
    var column = 0
    for run in runs {
      lower = @soap().cells.owner(Spot { x: column, y: 2 * row + 1 })
      if run.style.background == :rgb(16, 12, 32) and not run.text.contains("\u{2571}") {
        marked.push_unique(lower else panic("a gap is inked"))
      }

      column += run.text.char_count()
    }
  }

  marked
}

// Every wall has to be a line, and the rest of the held bubble shaded, apart from under the straw.
pub fn Player.expect_outlines(self) {
  lines = @screen.text().lines().map(line => line.pad_end(200).char_list())
  cells = @soap().cells
  for spot in cells.spots() {
    glyph = lines[spot.y / 2][spot.x]
    if glyph is '◉' | '\u{2571}' { continue }
    is_inked = glyph == '█' or glyph == if spot.y % 2 == 0 { '▀' } else { '▄' }
    expect is_inked == (cells.has_wall(spot, :right) or cells.has_wall(spot, :down))
    if glyph is ' ' | '░' { expect (glyph == '░') == (cells.owner(spot) == @held()) }
  }
}
