// event_loop.tests has the tests of d on a slow terminal.
import ../helpers { area_of, foam_of }
import ../mouse_reports { Mouse, click }
import ../player { Columns, Player }

const gone_message = "That bubble is gone. Let go before drawing from another."

test "holding d ends just the bubble under the straw, and says so without flickering" {
  set_time_limit(120s)
  var player = Player.settled(80, 24, seed: u64(each(1..=3)))
  before = copy player.soap()
  id = player.under_straw()
  var presses = 0
  while player.soap().bubbles.has(id) {
    expect presses < 3 * 30
    player.press("d")
    player.pause(1s / 30)
    presses += 1
  }

  expect player.footers.size == 1 and player.footers[0].contains("q quit")
  player.press("d")
  first_said = copy player.footers[1..]
  player.hold("d", 5s - 1s * presses / 30)
  expect player.bubbles() == 23 and player.losers(before) == [id]
  expect first_said == [gone_message] and player.footers[1..] == first_said
}

test "holding d shrinks a big bubble to a bead before it goes, and says nothing meanwhile" {
  set_time_limit(120s)
  var player = Player.settled(80, 24, seed: u64(each(1..=3)))
  player.press("gg")
  player.pause(8s)
  expect area_of(player.soap().cells, player.under_straw()) > 800
  expect player.deflate(4s) <= 32
  expect player.bubbles() == 23 and player.footers.size == 1
}

test "presses of d that come while the walls close in aren't kept for later" {
  var player = Player.settled(80, 24)
  id = player.under_straw()
  player.press("d".repeat(40))
  before = copy player.soap()
  player.press("d")
  expect player.soap() == before and before.bubble(id).air == 24 * foam.air_per_cell

  player.pause(3s)
  expect player.soap().bubble(id).area <= 32 and player.footers.size == 1
}

test "a bubble of 32 cells can be emptied, and one of 33 has to wait" {
  (last_row, is_emptied) = each(("112222222222222222", true), ("111222222222222222", false))
  soap = foam_of(List.filled(5, "111111222222222222"[..]) + List.filled(1, last_row))
  blank = App.new(Window { width: 18, height: 6 }, 1)
  var toy = App { ..blank, tints: tints.refresh(soap, Tints()), soap, straw: Spot { x: 0, y: 0 } }
  for _ in 0..10 {
    toy.act(:draw, 0s) catch _ {}
  }

  expect toy.soap.bubbles.get(1)?.air == if is_emptied { none } else { some(24 * 256) }
}

test "letting go of d and holding it again ends a second bubble" {
  set_time_limit(120s)
  var player = Player.settled(80, 24)
  _ = player.deflate(3s)
  player.pause(2s)
  player.hold("d", 5s)
  expect player.bubbles() == 22
}

test "holding d ends the held bubble and the hold, and no other bubble loses air" {
  var player = Player.settled(80, 24)
  before = copy player.soap()
  id = player.grab("b")
  player.hold("d", 5s)
  expect player.bubbles() == 23 and player.losers(before) == [id]
  expect player.held() is none and player.says(gone_message)

  player.pause(1500ms)
  expect player.says("b grab")
}

test "holding d ends one bubble though the keyboard is slow to repeat" {
  set_time_limit(120s)
  var player = Player.settled(80, 24)
  player.press("g".repeat(12) + click(0, 0))
  player.look_away(12s)
  player.press("d")
  expect player.bubbles() == 23

  player.pause(660ms)
  player.hold("d", 6s)
  expect player.bubbles() == 23 and player.says(gone_message)

  player.pause(800ms)
  expect_to_draw(edit player, player.under_straw())
}

// Moves the straw to the right until one more step would take it to another bubble.
fn go_to_wall(edit player: Player) {
  while player.soap().cells.owner(player.toy().straw.moved(2, 0)) == player.under_straw() {
    player.press("l")
  }
}

test "taps of d follow a bubble that slips from under the straw, until there's a pause" {
  var player = Player.settled(80, 24)
  go_to_wall(edit player)
  before = copy player.soap()
  id = player.under_straw()
  var taps_after_slip = 0
  while taps_after_slip < 3 {
    player.pause(400ms)
    toy = player.toy()
    if toy.soap.cells.owner(toy.straw) is some(under) and under != id { taps_after_slip += 1 }
    if taps_after_slip == 1 { expect toy.soap.bubbles.has(id) }
    player.press("d")
    expect player.losers(before) == [id]
  }

  player.pause(800ms)
  later = copy player.soap()
  next = player.under_straw()
  player.press("d")
  expect next != id and player.losers(later) == [next]
}

test "moving the straw ends a run of d" {
  var player = Player.settled(80, 24)
  go_to_wall(edit player)
  id = player.under_straw()
  player.press("dl")
  before = copy player.soap()
  next = player.under_straw()
  player.press("d")
  expect next != id and player.losers(before) == [next]
}

test "grabbing or letting go ends a run of d" {
  var player = Player.settled(80, 24)
  first = player.grab("b")
  player.press("LLLLdb")
  before = copy player.soap()
  second = player.under_straw()
  _ = player.deflate(3s)
  expect second != first and player.losers(before) == [second]

  player.hold("d", 1s)
  later = copy player.soap()
  third = player.grab("b")
  player.press("d")
  expect player.losers(later) == [third]
}

test "a run of d begins with its first press on a bubble, and not over a gap" {
  var player = Player.settled(80, 24)
  player.press("f")
  before = copy player.soap()
  player.press("d")
  expect player.footers.last() == "There's no bubble under the straw."

  player.hold("d", 3s)
  expect player.losers(before).size == 1
}

test "a run of d that leaves one bubble says that its own is gone" {
  var player = Player.settled(40, 13)
  player.press("p".repeat(player.bubbles() - 2))
  player.hold("d", 8s)
  expect player.bubbles() == 1 and player.footers.size == 2 and player.footers[1].contains("gone")

  player.pause(800ms)
  player.press("d")
  expect player.footers[2].contains("The last bubble")
}

type LongPauseMs = Int where 0 <= it <= 1500

test "a run of the key or the wheel ends at a pause of over three quarters of a second" (
  pause_ms: LongPauseMs,
) {
  var player = Player.settled(40, 13)
  player.press(Mouse.wheel_down.at(0, 0))
  first = player.under_straw()
  player.pause(Duration.from_ms(pause_ms))
  player.point_at(Spot { x: 39, y: 18 })
  (before, second) = (copy player.soap(), player.under_straw())
  player.press(each("d", Mouse.wheel_down.at(39, 9)))
  expect second != first and player.losers(before) == [if pause_ms > 750 { second } else { first }]
}

type Taps = Int where 3 <= it <= 12

// Three quarters of a second is the longest pause in a run, so that's tried exactly.
table Pace | pause: Duration {
  burst    | 0s
  held     | 33ms
  tapped   | 200ms
  delayed  | 660ms
  slowest  | 750ms
  let_go   | 751ms
}

const other_keys: [Str; 12] = [
  " ", "g", "n", "c", "p", "s", "f", "h", "J", "\x1b[A", "\x1b[1;2C", "LL",
]

type OtherKey = Int where 0 <= it < other_keys.size
type Between = nothing | other_key(OtherKey) | unknown_key | resize(Columns)
type Rounds = List<(Taps, Pace, Between)> where 4 <= it.size <= 8

// Presses d, which should draw from this bubble and no other.
fn expect_to_draw(edit player: Player, id: Id?) {
  before = copy player.soap()
  player.press("d")
  expect player.losers(before).all(loser => loser == id)

  drawn = id else return
  if before.bubbles.get(drawn) is some(bubble) {
    if bubble.air > 24 * foam.air_per_cell { expect player.losers(before) == [drawn] }
    expect player.footers[player.footers.size - 1].contains("q quit")
  } else {
    expect player.soap() == before
    expect player.footers[player.footers.size - 1].contains("gone")
  }
}

test "a run of d draws from the bubble that it began on, and no other" (rounds: Rounds, seed: u32) {
  set_time_limit(120s)
  var player = Player.settled(40, 11, seed: seed)
  var run: Id? = none
  for (taps, pace, between) in rounds {
    for _ in 0..taps {
      toy = player.toy()
      if run is none and player.bubbles() > 1 { run = toy.soap.cells.owner(toy.straw) }
      expect_to_draw(edit player, run)
      player.pause(pace.pause)
      if pace == :let_go { run = none }
    }

    match between {
      :nothing => {}
      :other_key(at) => {
        player.press(other_keys[at])
        run = none
      }
      :unknown_key => player.press("x")
      :resize(columns) => { player.resize(columns, 11) }
    }
  }
}

test "the wheel draws from one bubble though the hand wobbles, and a right press pops" {
  set_time_limit(120s)
  var player = Player.settled(80, 24)
  before = copy player.soap()
  for notch in 0..150 {
    player.press(Mouse.wheel_down.at(30 + notch % 2, 8))
    player.pause(1s / 30)
  }

  expect player.bubbles() == 23 and player.losers(before).size == 1
  player.pause(5s)
  player.press(Mouse.right_press.at(60, 15))
  expect player.bubbles() == 22 and player.tip() == (60, 15)
}

test "once d has ended a dragged bubble, the rest of the drag doesn't send it on to another" {
  var player = Player.settled(40, 13)
  before = copy player.soap()
  id = player.grab(Mouse.press.at(20, 5))
  player.hold(Mouse.drag.at(21, 5) + "d" + Mouse.drag.at(20, 5), 4s)
  player.press(Mouse.release.at(20, 5) + "d")
  expect player.losers(before) == [id] and player.says("gone")
}
