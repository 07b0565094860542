import ../helpers { count_moves, is_sound, wall_length }
import ../player { Player }
import ../toys { film, settled, wait }

test "s roughens the walls, and moves no air" {
  var player = Player.small()
  before = copy player.soap()
  player.press("s")
  player.pause(tick_time * 12)
  after = player.soap()
  expect 4 * wall_length(after.cells) > 5 * wall_length(before.cells)
  expect before.bubbles.all((id, bubble) => after.bubble(id).air == bubble.air)
}

test "a shake roughens the foam, which then calms down with all of its bubbles" (seed: u32) {
  set_time_limit(120s)
  var toy = settled(32, 20, seed, ticks: 200)
  calm_changes = count_moves(film(edit toy, 20))
  before = copy toy.soap

  toy.act(:shake, 0s)
  expect count_moves(film(edit toy, 20)) > 3 * calm_changes
  rough_walls = wall_length(toy.soap.cells)
  expect is_sound(toy.soap)

  wait(edit toy, 150)
  expect wall_length(toy.soap.cells) < rough_walls
  expect count_moves(film(edit toy, 20)) < 2 * calm_changes
  expect before.bubbles.all((id, bubble) => toy.soap.bubble(id).air == bubble.air)
}
