import extra/tui
import ../player { Player }
import ../shapes { outline_ratio }
import ../toys { settled }

test "p makes two bubbles one" {
  var player = Player.small()
  before = copy player.soap()
  id = player.under_straw()
  player.press("p")
  after = player.soap()
  [popped] =
    before.bubbles.keys().filter(other => not after.bubbles.has(other)) else panic("not one")
  expect after.bubble(id).air == before.bubble(id).air + before.bubble(popped).air
  expect after.bubble(id).area == before.bubble(id).area + before.bubble(popped).area
}

// Counts the characters that have some pure white in them, which a glint never is.
fn white_characters(player: Player) -> Int {
  white = tui.Color.rgb(255, 255, 255)
  player.screen.runs().sum(
    row => row
      .filter(run => run.style.color == white or run.style.background == white)
      .sum(run => run.text.char_count())
  )
}

test "a pop throws off a spray, which fades" {
  var player = Player.small()
  straw = white_characters(player)
  player.press("p")
  player.pause(tick_time)
  expect white_characters(player) > straw
  player.pause(tick_time * 20)
  expect white_characters(player) == straw
}

test "the bubble that a pop leaves loses its waist" {
  set_time_limit(120s)

  // Some pairs are nearly round to begin with, so this takes the average of several.
  var lumpy = 0.0, round = 0.0
  for seed in 0..6 {
    var toy = settled(80, 46, u64(seed), ticks: 150)
    id = toy.target()
    toy.act(:pop, 0s)
    lumpy += outline_ratio(toy.soap.cells, id) / 6.0
    expect_to_rest(edit toy)
    round += outline_ratio(toy.soap.cells, id) / 6.0
  }

  expect round < 1.13 and round < lumpy - 0.07
}
