import ./app { tick_time }
import ./helpers { expect_only_trembling, is_sound }
import ./mouse_reports { Mouse }
import ./player { Player, Rhythm, whole_help }
import ./screens
import ./shading
import ./shapes { middle_of }
import ./toys

// Only this module can change a State's toy, so a Player does it through these two.
pub fn point_at(edit state: State, spot: Spot) { state.toy.point_at(spot) }

pub fn skip_ticks(edit state: State, ticks: Int) {
  toys.wait(edit state.toy, ticks)
  state.repaint()
}

test "the foam grows until it fills the screen with color, and keeps trembling" {
  var player = Player.new(40, 13)
  player.pause(tick_time * 120)
  rows = player.screen.runs()
  expect rows[..10].all(row => row.all(run => run.style.background is :rgb(_, _, _)))
  expect player.soap().bubbles.values().sum(bubble => bubble.area) == 40 * 20

  player.pause(tick_time * 5)
  expect player.screen.runs() != rows
}

test "without enough colors, every wall is painted as a line, and the held bubble is shaded at once" {
  var player = Player.small(each(ColorSupport.ansi16, :no_color, :plain))
  for is_held in [false, true, false] {
    player.expect_outlines()
    expect player.screen.text().contains("░") == is_held
    player.press("b")
  }
}

test "arrows and letters move the straw, which stops at the edges" {
  var player = Player.new(40, 13, each(ColorSupport.true_color, :no_color))
  expect player.tip() == (20, 5)
  player.press("\x1b[A\x1b[C\x1b[C")
  expect player.tip() == (24, 4)
  player.press("hjj")
  expect player.tip() == (22, 6)
  player.press("K\x1b[1;2D")
  expect player.tip() == (14, 2)
  player.press("HHHKKK")
  expect player.tip() == (0, 0)
  player.press("LLLLLLJJJ")
  expect player.tip() == (39, 9)
}

test "the straw stands out from its background" {
  var player = Player.new(40, 13)
  run = player.screen.runs()[5].first_where(run => run.text.contains("◉")) else panic("no straw")
  expect run.style.color == :rgb(48, 40, 88) and run.style.background == :rgb(255, 255, 255)
}

test "a resize repaints the foam at once, with the straw over the same bubble" {
  var player = Player.small()
  id = player.under_straw()
  player.resize(80, 21)
  rows = player.screen.runs()
  expect rows[..20].all(row => tui.row_width(row) == 80)
  expect player.under_straw() == id and player.tip() == (41, 10)
}

test "the help names every key, even on a narrow screen" {
  var player = Player.new(each(24, 80), 24)
  text = player.screen.text()
  expect shortcuts(false).all(shortcut => text.contains(shortcut.help)) and text.contains("q quit")
}

test "a key that can't work says why, for a moment" {
  var player = Player.small()
  player.press("p".repeat(20))
  expect player.bubbles() == 1 and player.screen.text().contains("no wall to pop")
  player.press("d")
  expect player.screen.text().contains("The last bubble")
  player.press("d".repeat(40))
  expect player.bubbles() == 1
  for _ in 0..16 {
    player.press("n")
    player.pause(tick_time * 16)
  }

  expect player.bubbles() == 16 and player.screen.text().contains("no room")
  player.pause(tick_time * 50)
  expect player.screen.text().contains("q quit")
}

test "the foam isn't disturbed by being painted" {
  expect Player.new(40, 13).soap() == App.new(window_above_help((40, 13)), 1).soap
}

test "the foam follows the window, and survives one that's too small for it" {
  var player = Player.small()
  ids = player.soap().bubbles.keys().sorted()
  for (columns, rows) in [(80, 13), (3, 2), (0, 0), (1, 30), (80, 13)] {
    player.resize(columns, rows)
    player.pause(tick_time * 5)
    expect player.soap().bubbles.keys().sorted() == ids
  }

  expect (player.soap().cells.width, player.soap().cells.height) == (80, 24)
  expect player.tip() is not none and player.screen.text().contains("q quit")
}

test "a screen of any size can be painted, whatever is pressed" (
  columns: u8,
  rows: u8,
  choices: List<u8>,
) {
  var player = Player.new(columns / 6, rows / 16, each(ColorSupport.true_color, :no_color))
  for choice in choices.first_items(20) {
    events = player.session.active_events()
    player.session.send_event(events[choice % events.size])
    player.pause(tick_time)
    has_room = columns / 6 > 0 and rows / 16 > 0
    if not player.session.has_quit() { expect (player.tip() is not none) == has_room }
  }
}

test "a refusal stays up for a second and a half after the last press" (rhythm: Rhythm) {
  // This screen has room for just one bubble, so none of these keys can work.
  var player = Player.settled(23, 3)
  (key, words) = each(("n", "room"), ("p", "wall"), ("d", "last"), (" ", "last"), ("g", "last"))
  player.press(key)
  for press in 0..12 {
    player.pause(Duration.from_ms(2 * rhythm[press % rhythm.size]))
    player.press(key)
  }

  player.pause(1450ms)
  expect player.footers.size == 1 and player.footers[0].contains(words)

  player.pause(100ms)
  expect player.footers.size == 2 and player.footers[1].contains("q quit")
}

test "the help gives way on a small screen" {
  expect Player.new(20, 5).layout() == (4, ["←↓↑→  b grab  q quit"])
  expect Player.new(20, 10).layout()
    == (7, ["←↓↑→  b grab", "space/g blow  d draw", "n new  c cut  q quit"])
  expect Player.new(40, 6).layout()
    == (4, ["←↓↑→  b grab  space/g blow  d draw", "n new  c cut  p pop  s shake  q quit"])
  expect Player.new(80, 3).layout() == (2, [whole_help])
}

test "a key that the help leaves out still works" {
  var player = Player.new(20, 5)
  player.pause(tick_time * 120)
  expect player.tip() == (10, 2)
  player.press("p")
  expect player.bubbles() == 2
  player.press("n")
  expect player.bubbles() == 3
}

test "a window of under three rows is all foam, and the help comes back when it grows" {
  var player = Player.new(80, 24)
  player.pause(tick_time * 60)
  for (columns, rows) in [(80, 2), (80, 1), (1, 1)] {
    player.resize(columns, rows)
    player.pause(tick_time * 5)
    expect player.layout() == (rows, []) and player.tip() is not none
  }

  player.resize(80, 24)
  expect player.layout() == (23, [whole_help]) and player.bubbles() == 24
}

// Breaks these entries into lines, with two spaces between those on a line.
fn lines_of(entries: [Text], columns: Int) -> List<Text> {
  var lines = List<Text>()
  for entry in entries {
    if lines.last() is some(last) and "{last}  {entry}".char_count() <= columns {
      lines[lines.size - 1].add("  {entry}")
    } else {
      lines.push(entry)
    }
  }

  lines
}

// Of the ways to show the first few entries and then q, returns the longest that fits.
fn expected_help(columns: Int, rows: Int) -> List<Text> {
  entries = whole_help.split_text("  ").map(entry => copy entry)
  var longest = List<Text>()
  for count in 0..entries.size {
    lines = lines_of(entries[..count] + entries.last_items(1), columns)
    if 3 * lines.size <= rows { longest = lines }
  }

  longest.map(
    line => copy line.char_list().first_items(columns).map(c => "{c}").join("").trim_end()
  )
}

test "every window has foam, the straw's tip, and as much help as fits in a third of it" {
  set_time_limit(120s)
  for columns in 1..=81 {
    // The whole help takes ten rows at most.
    for rows in [1, 2, 3, 5, 6, 8, 9, 12, 15, 18, 21, 24, 26, 27, 29, 30] {
      var player = Player.new(columns, rows)
      (foam_rows, help) = player.layout()
      expect player.tip() is some((_, row)) and row < foam_rows
      expect help == expected_help(columns, rows)
    }
  }
}

test "a message keeps to the help's rows, and is cut short" {
  (columns, rows, said) = each(
    (20, 2, ""),
    (20, 5, "There's no bubble"),
    (20, 6, "There's no bubble/under the straw."),
    (10, 9, "There's no/bubble/under the"),
  )
  var player = Player.new(columns, rows)
  (foam_rows, _) = player.layout()
  player.press("fp")
  after = player.layout()
  expect after.0 == foam_rows and after.1.join("/") == said and player.tip() is not none
}

test "b grabs and lets go, and the help says which comes next" {
  var player = Player.settled(80, 24)
  before = copy player.soap()
  _ = player.grab("b")
  player.press("b")
  expect player.held() is none and player.soap() == before
  expect player.footers == [whole_help.replace("grab", "drop"), whole_help]

  _ = player.grab("bbb")
}

test "b over a gap says that there's no bubble" {
  var player = Player.settled(80, 24)
  player.press("fb")
  expect player.held() is none and player.says("There's no bubble under the straw.")
}

test "Space, g, d and p act on the held bubble, wherever the straw is" {
  var player = Player.settled(80, 24)
  before = copy player.soap()
  id = player.grab("b")
  player.press("LLLL")
  expect player.under_straw() != id

  key = each(" ", "g", "d", "p")
  player.press(key)
  expect (if key == "d" { player.losers(before) } else { player.gainers(before) }) == [id]
  expect player.held() == id
}

test "a shake and a resize keep the hold, and f lets go" {
  var player = Player.settled(80, 24)
  id = player.grab("b")
  player.press("s")
  player.pause(500ms)
  player.resize(20, 5)
  player.pause(500ms)
  expect player.held() == id and player.footers.last() == "←↓↑→  b drop  q quit"

  player.resize(80, 24)
  player.pause(500ms)
  expect player.held() == id and player.bubbles() == 24

  player.press("f")
  expect player.held() is none and player.says("b grab")
}

test "a bubble follows the straw from one press of b to the next" {
  var player = Player.settled(80, 24)
  id = player.grab("b")
  expect player.tip() == (40, 11) and player.soap().bubble(id).area <= 300

  player.press("LLLL")
  expect player.tip() == (72, 11)
  player.pause(2s)
  expect player.under_straw() == id and player.says("b drop")

  player.press("bHHHH")
  player.pause(2s)
  expect player.says("b grab") and middle_of(player.soap().cells, id).x > 60
}

test "the mouse hauls a bubble across the screen, and leaves it there" {
  set_time_limit(120s)
  var player = Player.settled(80, 24, seed: 2)
  before = copy player.soap()
  id = player.grab(Mouse.press.at(20, 11))
  area = before.bubble(id).area
  expect before.cells.owner(Spot { x: 20, y: 22 }) == id and area <= 300

  player.press(Mouse.drag.at(60, 11))
  expect player.tip() == (60, 11)
  for _ in 0..60 {
    expect player.marked() == [id] and 4 * (player.soap().bubble(id).area - area).abs() <= area
    if player.under_straw() == id { break }
    player.pause(tick_time)
  }

  expect player.under_straw() == id
  player.pause(1s)
  player.press(Mouse.release.at(60, 11))
  expect player.marked() == [] and player.held() is none

  player.pause(10s)
  expect_only_trembling(player.film(20))
  rested = player.soap().cells
  expect middle_of(rested, id).x > 45 and player.bubbles() == 24 and player.losers(before) == []
}

test "keys act on a bubble that's being dragged, and after n the drag only moves the straw" {
  var player = Player.settled(80, 24)
  before = copy player.soap()
  id = player.grab(Mouse.press.at(20, 11))
  player.press(Mouse.drag.at(60, 11) + " ")
  expect player.gainers(before) == [id]

  player.press("p")
  player.pause(2s)
  expect player.bubbles() == 23 and player.under_straw() == id

  player.press("n" + Mouse.drag.at(10, 5))
  expect player.bubbles() == 24 and player.held() is none and player.tip() == (10, 5)
}

test "a wild drag keeps the hold, and harms no bubble" {
  set_time_limit(120s)
  var player = Player.settled(80, 24)
  id = player.grab(Mouse.press.at(40, 11))
  for turn in 0..100 {
    (column, row) = [(0, 0), (79, 0), (0, 23), (79, 23)][turn % 4]
    player.press(Mouse.drag.at(column, row))
    player.pause(100ms)
    expect player.bubbles() == 24 and is_sound(player.soap())
  }

  expect player.tip() == (79, 22) and player.held() == id and player.most_specks <= 5
}

test "a drag goes on outside the window" {
  var player = Player.settled(40, 13)
  id = player.grab(Mouse.press.at(20, 5))

  // The right button's release doesn't reach the view, so a whole click is tried in main.tests.
  player.press(each("", Mouse.right_press.at(20, 5), Mouse.wheel_up.at(20, 5)))
  for (pointer, tip) in [((99, 3), (39, 3)), ((7, 50), (7, 9)), ((-1, -1), (0, 0))] {
    player.session.send_event(:mouse(MouseEvent {
      act: :drag(:left),
      column: pointer.0,
      row: pointer.1,
      mods: :plain,
    }))

    player.look()
    expect player.tip() == tip and player.held() == id
    expect player.toy().straw.y == 2 * tip.1
  }

  player.press(Mouse.release.at(99, 50))
  expect player.held() is none
}

test "a left press grabs in place of the held bubble, and over a gap it holds nothing" {
  var player = Player.settled(80, 24)
  first = player.grab("b")
  second = player.grab(Mouse.press.at(5, 3))
  expect second != first and player.marked() == [second]

  player.press(Mouse.release.at(5, 3))
  _ = player.deflate(3s)
  gap = player.soap().cells
      .spots()
      .first_where(spot => spot.y % 2 == 0 and player.soap().cells.owner(spot) is none)
    else panic("the bubble left no gap")
  _ = player.grab("LLLLb")
  player.press(Mouse.press.at(gap.x, gap.y / 2))
  expect player.held() is none and player.says("no bubble")
}

test "the wheel and a right press do what their keys do at the pointer" {
  (kind, key) = each((Mouse.wheel_up, " "), (Mouse.wheel_down, "d"), (Mouse.right_press, "p"))
  first = each("", "b")
  var pointed = Player.small(), typed = Player.small()
  pointed.press(first + kind.at(4, 4))
  typed.press("{first}HHk{key}")
  expect pointed.soap() == typed.soap() and pointed.tip() == (4, 4)
}

test "the mouse does nothing on the help, and nor does anything else that it sends" {
  var player = Player.settled(80, 24)
  player.press(each("", "b"))
  (before, held, shown) = (copy player.soap(), player.held(), player.screen.runs())
  strays = Mouse.all.filter(kind => kind is not :press | :right_press | :wheel_up | :wheel_down)
  reports = Mouse.all.map(kind => kind.at(10, 23))
    + [Mouse.press.at(10, 23)]
    + strays.map(kind => kind.at(10, 5))
  for report in reports {
    player.press(report)
    expect player.soap() == before and player.held() == held
    expect player.screen.runs() == shown
  }
}

test "no use of the mouse loses the straw, on a screen of any size" (
  columns: u8,
  rows: u8,
  reports: List<(Mouse, u8, u8)>,
) {
  var player = Player.new(columns / 6, rows / 16, each(ColorSupport.true_color, :no_color))
  player.pause(tick_time * 20)
  for (kind, column, row) in reports.first_items(20) {
    player.press(kind.at(column / 5, row / 14))
    player.pause(tick_time)
    expect (player.tip() is not none) == (columns / 6 > 0 and rows / 16 > 0)
  }
}

test "the straw's shaft is a thin line that shows on the foam's own color" {
  // At first the foam is nearly all gaps.
  var player = Player.new(40, 13)
  player.pause(tick_time * each(0, 120))
  player.press(each("", "b"))
  toy = player.toy()
  shades = shading.shade(toy.soap, toy.tints, toy.held)
  for column in 0..37 {
    player.point_at(Spot { x: column, y: 12 })
    rows = player.screen.runs()
    for step in 1..=3 {
      row = 6 - step
      shaft = rows[row].first_where(run => run.text.contains("\u{2571}")) else panic("no shaft")
      :rgb(red, green, blue) = shaft.style.background else panic("it has no background")
      behind = shading.Rgb { red, green, blue }
      expect [0, 1].any(half => shades[2 * row + half][column + step] == behind)
      expect not shaft.style.bold
        and shaft.style.color is :rgb(r, g, b)
        and screens.distance(colors.rgb(r, g, b), colors.rgb(red, green, blue)) >= 0.25
    }
  }
}

test "without color, the foam shows which bubble is held while it trails the straw" {
  var player = Player.settled(80, 24, :no_color, seed: 2)
  id = player.grab(Mouse.press.at(20, 11))
  player.press(Mouse.drag.at(60, 11))
  expect player.under_straw() != id
  for _ in 0..10 {
    player.expect_outlines()
    expect player.screen.text().contains("░")
    player.pause(100ms)
  }
}

test "the bars that a low or narrow window is stretched into round off by themselves" {
  set_time_limit(120s)
  (columns, rows) = each((80, 5), (20, 24))
  var player = Player.settled(columns, rows, seed: u64(each(1..=3)))
  player.resize(80, 24)
  expect player.bubbles() == 10
  player.expect_to_round_off()
}
