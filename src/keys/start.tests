// event_loop.tests has the tests of n on a slow terminal.
import ../helpers { air_of, spots_of }
import ../player { Columns, Player, Rhythm }

test "n starts a bubble under the straw, which swells by itself" {
  var player = Player.small()
  before = player.soap().bubbles.keys()
  player.press("n")
  id = player.under_straw()
  expect not before.has(id) and player.bubbles() == before.size + 1

  player.pause(tick_time * 60)
  expect player.soap().bubble(id).area > 25
}

test "a new bubble gets half the air of a usual one" {
  var player = Player.alone()
  giant = player.under_straw()
  player.press("n")
  expect air_of(player.soap(), player.under_straw()) == 77 and air_of(player.soap(), giant) == 3603
}

test "one press of n starts a bubble at once, and so does each of a few slow taps" {
  var player = Player.settled(80, 24)
  for tap in 1..=6 {
    player.press("n")
    id = player.under_straw()
    expect player.bubbles() == 24 + tap and player.soap().bubble(id).area == 1

    player.pause(600ms)
    expect player.under_straw() == id and player.soap().bubble(id).area > 40
  }

  expect player.bubbles() == 30 and player.most_specks <= 5
}

test "n lets go only if it starts a bubble" {
  var player = Player.settled(40, 13)
  player.press("bn")
  expect player.held() is none

  id = player.grab("b")
  player.press("n")
  expect player.held() == id
}

test "a burst of n starts one bubble, and the other presses aren't kept for later" {
  var once = Player.settled(80, 24), burst = Player.settled(80, 24)
  once.press("n")
  burst.press("n".repeat(40))
  once.pause(2s)
  burst.pause(2s)
  expect burst.bubbles() == 25 and burst.most_specks <= 5 and burst.footers.size == 1
  expect burst.soap() == once.soap()
}

type RepeatMs = Int where 10 <= it <= 500

test "n starts a bubble at least every half second, at any rate of repeats" (repeat_ms: RepeatMs) {
  // The foam gets few ticks here, since only the time of each press matters.
  var player = Player.new(40, 13), waited = 500ms
  for _ in 0..1500 / repeat_ms {
    before = player.bubbles()
    player.press("n")
    if player.bubbles() > before { waited = 0s }
    player.session.advance(Duration.from_ms(repeat_ms))
    waited += Duration.from_ms(repeat_ms)
    expect waited <= 500ms
  }
}

test "holding n gives a stream of readable bubbles, which ends when it's let go" {
  set_time_limit(120s)
  var player = Player.settled(80, 24)
  expect player.bubbles() == 24
  player.hold("n", 2s)
  count = player.bubbles()
  expect count >= 28

  player.pause(1500ms)
  expect player.bubbles() == count
  expect player.most_specks <= 5
}

test "holding n on a larger screen gives readable bubbles too" {
  set_time_limit(120s)
  var player = Player.settled(120, 36)
  before = player.bubbles()
  player.hold("n", 3s)
  expect player.bubbles() >= before + 6 and player.most_specks <= 5
}

test "holding n fills the tray, and then says so without flickering" {
  set_time_limit(120s)
  var player = Player.settled(80, 24)
  player.hold("n", 30s)
  expect player.bubbles() == 76 and player.most_specks <= 5
  expect player.footers[0].contains("q quit")
  expect player.footers[1..] == ["There's no room for another bubble."]
}

test "without color, a stream of new bubbles shows as outlines with space inside" {
  var player = Player.settled(80, 24, :no_color)
  first = player.soap().bubbles.keys()
  player.hold("n", 2s)
  expect player.bubbles() >= 28 and player.most_specks <= 5

  lines = player.screen.text().lines().map(line => line.pad_end(200).char_list())
  soap = player.soap()
  for id in soap.bubbles.keys().filter(id => not first.has(id)) {
    spots = spots_of(soap.cells, id)
    blank = spots.count(spot => lines[spot.y / 2][spot.x] == ' ')
    expect 3 * blank > spots.size
  }
}

type Rows = Int where 12 <= it <= 24

// Where the straw is. At an edge or in a corner, a new bubble has fewer ways to push the last
// aside.
table Place | keys: Str {
  middle    | ""
  side      | "HHHHHH"
  top       | "KKKKKK"
  corner    | "LLLLLLJJJJJJ"
}

test "at most five bubbles are specks, however n is pressed" (
  columns: Columns,
  rows: Rows,
  seed: u32,
  place: Place,
  rhythm: Rhythm,
) {
  set_time_limit(120s)
  var player = Player.settled(columns, rows, seed: seed)
  player.press(place.keys)
  for press in 0..60 {
    player.press("n")
    player.pause(Duration.from_ms(rhythm[press % rhythm.size]))
  }

  player.pause(1s)
  expect player.most_specks <= 5
}

test "bubbles that start at an edge don't pile up as thin shells" {
  var player = Player.settled(40, 25, seed: 2)
  player.press(Place.top.keys)
  for _ in 0..60 {
    player.press("n")
    player.pause(190ms)
  }

  expect player.most_specks <= 5
}

test "bubbles that start at the end of a long, low screen aren't crushed" {
  set_time_limit(120s)
  var player = Player.settled(300, 5)
  player.press("H".repeat(20))
  player.hold("n", 9s)
  expect player.most_specks <= 5
}
