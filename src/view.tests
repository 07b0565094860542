// Tests the screen as a whole. Each key's own tests are in src/keys.
import ./app { tick_time }
import ./helpers { air_of }
import ./player { Player, Rhythm, whole_help }
import ./shapes { middle_of }
import ./toys

// Only this module can change a State's toy, so a Player does it through these two.
pub fn point_at(edit state: State, spot: Spot) { state.toy.point_at(spot) }

pub fn skip_ticks(edit state: State, ticks: Int) {
  toys.wait(edit state.toy, ticks)
  state.repaint()
}

// The foam

test "the foam grows until it fills the screen with color, and keeps trembling" {
  var player = Player.new(40, 13)
  player.pause(tick_time * 120)
  rows = player.screen.runs()
  expect rows[..10].all(row => row.all(run => run.style.background is :rgb(_, _, _)))
  expect player.soap().bubbles.values().sum(bubble => bubble.area) == 40 * 20

  player.pause(tick_time * 5)
  expect player.screen.runs() != rows
}

test "the foam isn't disturbed by being painted" {
  expect Player.new(40, 13).soap() == App.new(window_above_help((40, 13)), 1).soap
}

test "a window with a row but no columns shows nothing" {
  var player = Player.new(0, 1)
  player.pause(tick_time)
  expect player.footers == [""] and player.tip() is none
}

test "a screen of any size can be painted, whatever is pressed" (
  columns: u8,
  rows: u8,
  choices: List<u8>,
) {
  var player = Player.new(columns / 6, rows / 16, each(ColorSupport.true_color, :no_color))
  for choice in choices.first_items(20) {
    events = player.session.active_events()
    player.session.send_event(events[choice % events.size])
    player.pause(tick_time)
    has_room = columns / 6 > 0 and rows / 16 > 0
    if not player.session.has_quit() { expect (player.tip() is not none) == has_room }
  }
}

test "the first sitting in README.md goes as it says" {
  set_time_limit(120s)
  var player = Player.settled(80, 24, seed: u64(each(1..=3)), ticks: 150)
  id = player.under_straw()
  area = player.soap().bubble(id).area
  player.press("g")
  player.look_away(1500ms)
  expect player.soap().bubble(id).area > area

  player.press("c")
  expect player.bubbles() == 25
  player.look_away(1s)
  player.press("p")
  expect player.bubbles() == 24

  player.look_away(1s)
  held = player.grab("b")
  before = middle_of(player.soap().cells, held)
  player.press("\x1b[1;2C".repeat(2))
  player.look_away(2s)
  expect middle_of(player.soap().cells, held).x > before.x

  player.hold("d", 4s)
  expect player.bubbles() == 23 and player.held() is none
}

// Resizing

test "a resize repaints the foam at once, with the straw over the same bubble" {
  var player = Player.small()
  id = player.under_straw()
  player.resize(80, 21)
  rows = player.screen.runs()
  expect rows[..20].all(row => tui.row_width(row) == 80)
  expect player.under_straw() == id and player.tip() == (41, 10)
}

test "the foam follows the window, and survives one that's too small for it" {
  var player = Player.small()
  ids = player.soap().bubbles.keys().sorted()
  for (columns, rows) in [(80, 13), (3, 2), (0, 0), (1, 30), (80, 13)] {
    player.resize(columns, rows)
    player.pause(tick_time * 5)
    expect player.soap().bubbles.keys().sorted() == ids
  }

  expect (player.soap().cells.width, player.soap().cells.height) == (80, 24)
  expect player.tip() is not none and player.screen.text().contains("q quit")
}

test "the smallest bubbles keep the air that they gained in a very small window" {
  var player = Player.settled(80, 24)
  player.press("g".repeat(12))
  smallest = player.soap().bubbles.keys().filter(id => air_of(player.soap(), id) == 24)
  expect smallest.size == 23

  player.resize(20, 5)
  player.resize(80, 24)
  expect player.bubbles() == 24 and smallest.all(id => air_of(player.soap(), id) == 76)
}

test "the bars that a low or narrow window is stretched into round off by themselves" {
  set_time_limit(120s)
  (columns, rows) = each((80, 5), (20, 24))
  var player = Player.settled(columns, rows, seed: u64(each(1..=3)))
  player.resize(80, 24)
  expect player.bubbles() == 10
  player.expect_to_round_off()
}

// The help

test "the help names every key, even on a narrow screen" {
  var player = Player.new(each(24, 80), 24)
  text = player.screen.text()
  expect shortcuts(false).all(shortcut => text.contains(shortcut.help)) and text.contains("q quit")
}

test "the help gives way on a small screen" {
  expect Player.new(20, 5).layout() == (4, ["←↓↑→  b grab  q quit"])
  expect Player.new(20, 10).layout()
    == (7, ["←↓↑→  b grab", "space/g blow  d draw", "n new  c cut  q quit"])
  expect Player.new(40, 6).layout()
    == (4, ["←↓↑→  b grab  space/g blow  d draw", "n new  c cut  p pop  s shake  q quit"])
  expect Player.new(80, 3).layout() == (2, [whole_help])
}

test "a key that the help leaves out still works" {
  var player = Player.new(20, 5)
  player.pause(tick_time * 120)
  expect player.tip() == (10, 2)
  player.press("p")
  expect player.bubbles() == 2
  player.press("n")
  expect player.bubbles() == 3
}

test "a window of under three rows is all foam, and the help comes back when it grows" {
  var player = Player.new(80, 24)
  player.pause(tick_time * 60)
  for (columns, rows) in [(80, 2), (80, 1), (1, 1)] {
    player.resize(columns, rows)
    player.pause(tick_time * 5)
    expect player.layout() == (rows, []) and player.tip() is not none
  }

  player.resize(80, 24)
  expect player.layout() == (23, [whole_help]) and player.bubbles() == 24
}

// Breaks these entries into lines, with two spaces between those on a line.
fn lines_of(entries: [Text], columns: Int) -> List<Text> {
  var lines = List<Text>()
  for entry in entries {
    if lines.last() is some(last) and "{last}  {entry}".char_count() <= columns {
      lines[lines.size - 1].add("  {entry}")
    } else {
      lines.push(entry)
    }
  }

  lines
}

// Of the ways to show the first few entries and then q, returns the longest that fits.
fn expected_help(columns: Int, rows: Int) -> List<Text> {
  entries = whole_help.split_text("  ").map(entry => copy entry)
  var longest = List<Text>()
  for count in 0..entries.size {
    lines = lines_of(entries[..count] + entries.last_items(1), columns)
    if 3 * lines.size <= rows { longest = lines }
  }

  longest.map(
    line => copy line.char_list().first_items(columns).map(c => "{c}").join("").trim_end()
  )
}

test "every window has foam, the straw's tip, and as much help as fits in a third of it" {
  set_time_limit(120s)
  for columns in 1..=81 {
    // The whole help takes ten rows at most.
    for rows in [1, 2, 3, 5, 6, 8, 9, 12, 15, 18, 21, 24, 26, 27, 29, 30] {
      var player = Player.new(columns, rows)
      (foam_rows, help) = player.layout()
      expect player.tip() is some((_, row)) and row < foam_rows
      expect help == expected_help(columns, rows)
    }
  }
}

// Messages

test "a key that can't work says why, for a moment" {
  var player = Player.small()
  player.press("p".repeat(20))
  expect player.bubbles() == 1 and player.screen.text().contains("no wall to pop")
  player.press("d")
  expect player.screen.text().contains("The last bubble")
  player.press("d".repeat(40))
  expect player.bubbles() == 1
  for _ in 0..16 {
    player.press("n")
    player.pause(tick_time * 16)
  }

  expect player.bubbles() == 16 and player.screen.text().contains("no room")
  player.pause(tick_time * 50)
  expect player.screen.text().contains("q quit")
}

test "a refusal stays up for a second and a half after the last press" (rhythm: Rhythm) {
  // This screen has room for just one bubble, so none of these keys can work.
  var player = Player.settled(23, 3)
  (key, words) = each(("n", "room"), ("p", "wall"), ("d", "last"), (" ", "last"), ("g", "last"))
  player.press(key)
  for press in 0..12 {
    player.pause(Duration.from_ms(2 * rhythm[press % rhythm.size]))
    player.press(key)
  }

  player.pause(1450ms)
  expect player.footers.size == 1 and player.footers[0].contains(words)

  player.pause(100ms)
  expect player.footers.size == 2 and player.footers[1].contains("q quit")
}

test "a message outlasts a move of the straw and an unknown key, but not the next action" {
  var player = Player.alone()
  for key in ["p", "l", "x"] {
    player.press(key)
    expect player.footers.last() == "This bubble has no wall to pop."
    player.pause(300ms)
  }

  player.press("s")
  expect player.footers.last() == whole_help
}

test "a message keeps to the help's rows, and is cut short" {
  (columns, rows, said) = each(
    (20, 2, ""),
    (20, 5, "There's no bubble"),
    (20, 6, "There's no bubble/under the straw."),
    (10, 9, "There's no/bubble/under the"),
  )
  var player = Player.new(columns, rows)
  (foam_rows, _) = player.layout()
  player.press("fp")
  after = player.layout()
  expect after.0 == foam_rows and after.1.join("/") == said and player.tip() is not none
}
