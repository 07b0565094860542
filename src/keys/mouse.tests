// draw.tests has the tests of a run of the wheel.
import colors { ColorSupport }
import extra/tui { MouseEvent }
import ../app { tick_time }
import ../grid { Spot }
import ../helpers { expect_only_trembling, is_sound }
import ../mouse_reports { Modifier, Mouse }
import ../player { Player }
import ../shapes { middle_of }

test "the mouse hauls a bubble across the screen, and leaves it there" {
  set_time_limit(120s)
  var player = Player.settled(80, 24, seed: 2)
  before = copy player.soap()
  id = player.grab(Mouse.press.at(20, 11))
  area = before.bubble(id).area
  expect before.cells.owner(Spot { x: 20, y: 22 }) == id and area <= 300

  player.press(Mouse.drag.at(60, 11))
  expect player.tip() == (60, 11)
  for _ in 0..60 {
    expect player.marked() == [id] and 4 * (player.soap().bubble(id).area - area).abs() <= area
    if player.under_straw() == id { break }
    player.pause(tick_time)
  }

  expect player.under_straw() == id
  player.pause(1s)
  player.press(Mouse.release.at(60, 11))
  expect player.marked() == [] and player.held() is none

  player.pause(10s)
  expect_only_trembling(player.film(20))
  rested = player.soap().cells
  expect middle_of(rested, id).x > 45 and player.bubbles() == 24 and player.losers(before) == []
}

test "keys act on a bubble that's being dragged, and after n the drag only moves the straw" {
  var player = Player.settled(80, 24)
  before = copy player.soap()
  id = player.grab(Mouse.press.at(20, 11))
  player.press(Mouse.drag.at(60, 11) + " ")
  expect player.gainers(before) == [id]

  player.press("p")
  player.pause(2s)
  expect player.bubbles() == 23 and player.under_straw() == id

  player.press("n" + Mouse.drag.at(10, 5))
  expect player.bubbles() == 24 and player.held() is none and player.tip() == (10, 5)
}

test "a wild drag keeps the hold, and harms no bubble" {
  set_time_limit(120s)
  var player = Player.settled(80, 24)
  id = player.grab(Mouse.press.at(40, 11))
  for turn in 0..100 {
    (column, row) = [(0, 0), (79, 0), (0, 23), (79, 23)][turn % 4]
    player.press(Mouse.drag.at(column, row))
    player.pause(100ms)
    expect player.bubbles() == 24 and is_sound(player.soap())
  }

  expect player.tip() == (79, 22) and player.held() == id and player.most_specks <= 5
}

test "a drag goes on outside the window" {
  var player = Player.settled(40, 13)
  id = player.grab(Mouse.press.at(20, 5))

  // The right button's release doesn't reach the view, so a whole click is tried in main.tests.
  player.press(each("", Mouse.right_press.at(20, 5), Mouse.wheel_up.at(20, 5)))
  for (pointer, tip) in [((99, 3), (39, 3)), ((7, 50), (7, 9)), ((-1, -1), (0, 0))] {
    player.session.send_event(:mouse(MouseEvent {
      act: :drag(:left),
      column: pointer.0,
      row: pointer.1,
      mods: :plain,
    }))

    player.look()
    expect player.tip() == tip and player.held() == id
    expect player.toy().straw.y == 2 * tip.1
  }

  player.press(Mouse.release.at(99, 50))
  expect player.held() is none
}

test "a left press grabs in place of the held bubble, and over a gap it holds nothing" {
  var player = Player.settled(80, 24)
  first = player.grab("b")
  second = player.grab(Mouse.press.at(5, 3))
  expect second != first and player.marked() == [second]

  player.press(Mouse.release.at(5, 3))
  _ = player.deflate(3s)
  gap = player.soap().cells
      .spots()
      .first_where(spot => spot.y % 2 == 0 and player.soap().cells.owner(spot) is none)
    else panic("the bubble left no gap")
  _ = player.grab("LLLLb")
  player.press(Mouse.press.at(gap.x, gap.y / 2))
  expect player.held() is none and player.says("no bubble")
}

test "a drag works the same with Shift, Alt or Ctrl held" {
  modifier = each(Modifier.all)
  var player = Player.settled(80, 24)
  id = player.grab(Mouse.press.at(20, 11, modifier))
  expect player.tip() == (20, 11)

  player.press(Mouse.drag.at(30, 11, modifier))
  expect player.tip() == (30, 11) and player.held() == id

  player.press(Mouse.release.at(30, 11, modifier))
  expect player.tip() == (30, 11) and player.held() is none
}

test "the release lets go of a bubble that b has grabbed since the press" {
  var player = Player.settled(80, 24)
  _ = player.grab(Mouse.press.at(20, 11))
  player.press("b")
  expect player.held() is none

  _ = player.grab("b")
  player.press(each(Mouse.release.at(20, 11), Mouse.release.old_style_at(20, 11)))
  expect player.held() is none
}

test "the wheel and a right press do what their keys do at the pointer" {
  (kind, key) = each((Mouse.wheel_up, " "), (Mouse.wheel_down, "d"), (Mouse.right_press, "p"))
  first = each("", "b")
  var pointed = Player.small(), typed = Player.small()
  pointed.press(first + kind.at(4, 4))
  typed.press("{first}HHk{key}")
  expect pointed.soap() == typed.soap() and pointed.tip() == (4, 4)
}

test "the mouse does nothing on the help, and nor does anything else that it sends" {
  var player = Player.settled(80, 24)
  player.press(each("", "b"))
  (before, held, shown) = (copy player.soap(), player.held(), player.screen.runs())
  strays = Mouse.all.filter(kind => kind is not :press | :right_press | :wheel_up | :wheel_down)
  reports = Mouse.all.map(kind => kind.at(10, 23))
    + [Mouse.press.at(10, 23)]
    + strays.map(kind => kind.at(10, 5))
  for report in reports {
    player.press(report)
    expect player.soap() == before and player.held() == held
    expect player.screen.runs() == shown
  }
}

test "no use of the mouse loses the straw, on a screen of any size" (
  columns: u8,
  rows: u8,
  reports: List<(Mouse, u8, u8)>,
) {
  var player = Player.new(columns / 6, rows / 16, each(ColorSupport.true_color, :no_color))
  player.pause(tick_time * 20)
  for (kind, column, row) in reports.first_items(20) {
    player.press(kind.at(column / 5, row / 14))
    player.pause(tick_time)
    expect (player.tip() is not none) == (columns / 6 > 0 and rows / 16 > 0)
  }
}
