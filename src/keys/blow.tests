import ../helpers { air_of, spots_of }
import ../mouse_reports { click }
import ../player { Player }
import ../shapes { looking_split }
import ../toys { settled, wait }

test "Space swells the bubble under the straw, and d shrinks it" {
  var player = Player.small()
  id = player.under_straw()
  before = player.soap().bubble(id).area
  player.press("    ")
  player.pause(tick_time * 60)
  expect player.soap().bubble(id).area > before + 50

  player.press("dddddd")
  player.pause(tick_time * 60)
  expect player.soap().bubble(id).area < before - 10
}

test "six draws take back the air of six puffs" {
  var player = Player.alone()
  player.press(click(40, 11) + "c")
  halves = [0, 40].filter_map(x => player.soap().cells.owner(Spot { x, y: 0 }))
  player.press(" ".repeat(6))
  expect halves.map(id => air_of(player.soap(), id)) == [1610, 2070]

  player.press("d".repeat(6))
  expect halves.map(id => air_of(player.soap(), id)) == [1840, 1840]
}

test "g blows far more than Space does" {
  var puffed = Player.small(), gusted = Player.small()
  id = puffed.under_straw()
  before = puffed.soap().bubble(id).air
  puffed.press(" ")
  gusted.press("g")
  puff = puffed.soap().bubble(id).air - before
  expect puff > 0 and gusted.soap().bubble(id).air - before > 10 * puff
}

test "a breath that has nowhere to go says why" {
  var player = Player.small()
  key = each(" ", "g")
  player.press("g".repeat(10))
  before = copy player.soap()
  player.press(key)
  expect player.soap() == before and player.screen.text().contains("no air to spare")

  player.press("p".repeat(20) + key)
  expect player.screen.text().contains("The last bubble")
}

// Returns the percent of their area that these bubbles have lost.
fn percent_lost(ids: [Id], before: Foam, after: Foam) -> Int {
  100 - 100 * ids.sum(id => after.bubble(id).area) / ids.sum(id => before.bubble(id).area)
}

test "a gust squeezes the neighbors first, and the rest later" {
  var toy = settled(80, 46, u64(each(0..4)), ticks: 120)
  before = copy toy.soap
  id = toy.target()
  touched = spots_of(before.cells, id)
    .flat_map(spot => Direction.all.filter_map(side => before.cells.owner(spot.step(side))))
  near = before.bubbles.keys().filter(other => other != id and touched.has(other))
  far = before.bubbles.keys().filter(other => not touched.has(other))

  toy.act(:gust, 0s)
  wait(edit toy, 9)
  (near_loss, far_loss) =
    (percent_lost(near, before, toy.soap), percent_lost(far, before, toy.soap))
  expect near_loss >= 5 and near_loss > 2 * far_loss

  wait(edit toy, 90)
  expect percent_lost(far, before, toy.soap) > max(10, 2 * far_loss)
}

test "gusts don't leave a bubble looking like two" {
  var toy = settled(80, 46, 23, ticks: 200)
  for _ in 0..4 {
    toy.act(:gust, 0s)
    wait(edit toy, 5)
  }

  wait(edit toy, 300)
  expect looking_split(toy.soap.cells) == []
}
