// mouse.tests has the tests of dragging, and pull.tests those of how a held bubble travels.
import colors { ColorSupport }
import ../mouse_reports { Mouse }
import ../player { Player, whole_help }
import ../shapes { middle_of }

test "b grabs and lets go, and the help says which comes next" {
  var player = Player.settled(80, 24)
  before = copy player.soap()
  _ = player.grab("b")
  player.press("b")
  expect player.held() is none and player.soap() == before
  expect player.footers == [whole_help.replace("grab", "drop"), whole_help]

  _ = player.grab("bbb")
}

test "b over a gap says that there's no bubble" {
  var player = Player.settled(80, 24)
  player.press("fb")
  expect player.held() is none and player.says("There's no bubble under the straw.")
}

test "a bubble follows the straw from one press of b to the next" {
  var player = Player.settled(80, 24)
  id = player.grab("b")
  expect player.tip() == (40, 11) and player.soap().bubble(id).area <= 300

  player.press("LLLL")
  expect player.tip() == (72, 11)
  player.pause(2s)
  expect player.under_straw() == id and player.says("b drop")

  player.press("bHHHH")
  player.pause(2s)
  expect player.says("b grab") and middle_of(player.soap().cells, id).x > 60
}

test "Space, g, d and p act on the held bubble, wherever the straw is" {
  var player = Player.settled(80, 24)
  before = copy player.soap()
  id = player.grab("b")
  player.press("LLLL")
  expect player.under_straw() != id

  key = each(" ", "g", "d", "p")
  player.press(key)
  expect (if key == "d" { player.losers(before) } else { player.gainers(before) }) == [id]
  expect player.held() == id
}

test "a shake and a resize keep the hold, and f lets go" {
  var player = Player.settled(80, 24)
  id = player.grab("b")
  player.press("s")
  player.pause(500ms)
  player.resize(20, 5)
  player.pause(500ms)
  expect player.held() == id and player.footers.last() == "←↓↑→  b drop  q quit"

  player.resize(80, 24)
  player.pause(500ms)
  expect player.held() == id and player.bubbles() == 24

  player.press("f")
  expect player.held() is none and player.says("b grab")
}

test "without enough colors, every wall is painted as a line, and the held bubble is shaded at once" {
  var player = Player.small(each(ColorSupport.ansi16, :no_color, :plain))
  for is_held in [false, true, false] {
    player.expect_outlines()
    expect player.screen.text().contains("░") == is_held
    player.press("b")
  }
}

test "without color, the foam shows which bubble is held while it trails the straw" {
  var player = Player.settled(80, 24, :no_color, seed: 2)
  id = player.grab(Mouse.press.at(20, 11))
  player.press(Mouse.drag.at(60, 11))
  expect player.under_straw() != id
  for _ in 0..10 {
    player.expect_outlines()
    expect player.screen.text().contains("░")
    player.pause(100ms)
  }
}
