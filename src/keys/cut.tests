import colors { ColorSupport }
import extra/tui { Frame }
import ../helpers { air_of, area_of, count_pieces, expect_only_trembling, largest_bubble, spots_of }
import ../mouse_reports { Mouse, click }
import ../player { Player }
import ../screens
import ../shapes { middle_of }
import ../tints { Tint }
import ../toys { settled }

const too_small_message = "One side would be too small."

fn bubble_in(player: Player, column: Int) -> Id {
  player.soap().cells.owner(Spot { x: column, y: 0 }) else panic("there's a gap")
}

fn tint_in(player: Player, column: Int) -> Tint { player.toy().tints[bubble_in(player, column)] }

// Returns each bubble's first column and its air, to the nearest cell, from left to right. Every
// wall has to be upright.
fn stripes(player: Player) -> List<(Int, Int)> {
  cells = player.soap().cells
  expect cells.spots().all(spot => cells.owner(spot) == bubble_in(player, spot.x))

  var stripes = List<(Int, Int)>()
  for column in 0..cells.width {
    if column > 0 and bubble_in(player, column) == bubble_in(player, column - 1) { continue }
    stripes.push((column, air_of(player.soap(), bubble_in(player, column))))
  }

  expect stripes.size == player.bubbles()
  stripes
}

test "c cuts a bubble at the straw, and p makes it whole again" {
  var player = Player.alone()
  tint = tint_in(player, 0)
  player.press(click(20, 11) + "c")
  expect stripes(player) == [(0, 920), (20, 2760)]
  expect tint_in(player, 20) == tint and tint_in(player, 0) != tint

  player.press("p")
  expect stripes(player) == [(0, 3680)]
}

test "a cut's wall shows in the next frame, with color or without" {
  palette = each(ColorSupport.true_color, :no_color)
  var player = Player.alone(palette: palette)
  player.press(click(20, 11))
  player.press("c")
  if palette == :no_color {
    player.expect_outlines()
    expect player.screen.text().count("█") == 23
  } else {
    // Each side of the wall is darker than the bubble that it belongs to.
    var foam_only = Frame.new((80, 8))
    foam_only.put_frame(0, 0, player.screen)
    row = screens.shown_cells(foam_only, palette)[5].map(color => screens.lightness(color))
    expect row[15] - row[19] >= screens.least_face_gap
      and row[24] - row[20] >= screens.least_face_gap
  }
}

test "on a tie the right side keeps the tint, and a second cut at the wall is refused" {
  var player = Player.alone()
  tint = tint_in(player, 0)
  player.press(click(40, 11) + "c")
  expect stripes(player) == [(0, 1840), (40, 1840)]
  expect tint_in(player, 40) == tint and tint_in(player, 0) != tint

  before = copy player.soap()
  player.press("c")
  expect player.footers.last() == too_small_message and player.soap() == before
}

test "c cuts the held bubble, and lets go" {
  var player = Player.alone()
  tint = tint_in(player, 0)
  player.press(click(40, 11) + "bLLc")
  expect stripes(player) == [(0, 2576), (56, 1104)] and tint_in(player, 0) == tint
  expect player.held() is none and player.says("b grab") and player.marked() == []
}

test "a cut shares out the air that a bubble has, and not its size" {
  var player = Player.alone()
  player.press(click(20, 11) + "cg")
  expect stripes(player) == [(0, 460), (20, 3220)]
  player.press(click(50, 11) + "c")
  expect stripes(player) == [(0, 460), (20, 1610), (50, 1610)]

  player.press(click(1, 11) + "c")
  expect player.footers.last() == too_small_message and player.bubbles() == 3
  player.press(click(2, 11) + "c")
  expect stripes(player) == [(0, 46), (2, 414), (20, 1610), (50, 1610)] and player.says("c cut")
}

test "a side of 24 cells' worth can be cut off, and one of 22 can't" {
  var enough = Player.alone(rows: 13), too_low = Player.alone(rows: 12)
  enough.press(click(1, 5) + "c")
  expect stripes(enough) == [(0, 24), (1, 1896)]
  too_low.press(click(1, 5) + "c")
  expect stripes(too_low) == [(0, 1760)] and too_low.footers.last() == too_small_message
}

test "a cut leaves the other bubbles alone, and then the foam calms down" {
  set_time_limit(120s)
  var player = Player.settled(80, 24, seed: u64(each(1..=3)))
  before = copy player.soap()
  id = largest_bubble(before)
  middle = middle_of(before.cells, id)
  player.press(click(middle.x, middle.y / 2) + "c")
  after = copy player.soap()
  halves = after.bubbles.keys().filter(other => other == id or not before.bubbles.has(other))
  expect player.bubbles() == 25
    and halves.sum(half => after.bubble(half).air) == before.bubble(id).air
  expect before.bubbles.all((other, was) => other == id or after.bubble(other) == was)
  expect before.cells.spots().all(
    spot => before.cells.owner(spot) == id or after.cells.owner(spot) == before.cells.owner(spot)
  )

  player.pause(10s)
  expect_only_trembling(player.film(20))
  for half in halves {
    bubble = player.soap().bubble(half)
    expect (bubble.area - bubble.air / 256).abs() <= 3 + bubble.air / 256 / 10
  }
}

test "a cut that misses the held bubble is refused, and keeps the hold" {
  var player = Player.settled(80, 24, seed: 2)
  before = copy player.soap()
  id = player.grab(Mouse.press.at(20, 11))
  player.press(Mouse.drag.at(60, 11) + "c")
  expect before.bubble(id).area <= 300 and player.footers.last() == too_small_message
  expect player.soap() == before and player.held() == id
}

test "c cuts the held bubble though the straw is on another, and the drag then only moves the straw" {
  var player = Player.settled(80, 24)
  before = copy player.soap()
  id = largest_bubble(before)
  middle = middle_of(before.cells, id)
  _ = player.grab(Mouse.press.at(middle.x, middle.y / 2))
  player.press(Mouse.drag.at(middle.x, if middle.y > 23 { 0 } else { 22 }))
  expect player.under_straw() != id

  player.press("c" + Mouse.drag.at(10, 5))
  expect player.bubbles() == 25 and player.losers(before) == [id]
  expect player.held() is none and player.tip() == (10, 5)
}

test "in a full tray c says that there's no room, and over a gap that there's no bubble" {
  set_time_limit(120s)
  var player = Player.settled(80, 24)
  while player.bubbles() < 76 {
    player.press("n")
    player.pause(250ms)
  }

  before = copy player.soap()
  for id in before.bubbles.keys() {
    player.point_at(spots_of(before.cells, id)[0])
    player.press("c")
    expect player.footers.last() == "There's no room for another bubble."
      and player.soap() == before
  }

  player.press("fc")
  expect player.footers.last() == "There's no bubble under the straw."
}

test "c has no waiting time, and doesn't affect that of n" {
  var player = Player.alone()
  player.press(click(20, 11) + "cLcn")
  expect player.bubbles() == 4
  player.pause(200ms)
  player.press("LLcn")
  expect player.bubbles() == 5
  player.pause(50ms)
  player.press("n")
  expect player.bubbles() == 6
}

test "c ends a run of d, even if it's refused" {
  var player = Player.alone()
  player.press(click(20, 11) + "c" + Mouse.wheel_down.at(10, 11))

  // Nothing but c ends the run here, since the wheel moves the straw without doing so.
  (column, count) = each((20, 2), (60, 3))
  player.press(Mouse.wheel_down.at(column, 11) + "c")
  before = copy player.soap()
  player.press("d")
  expect player.bubbles() == count and player.losers(before) == [bubble_in(player, column)]
}

test "a giant that's cut into strips rounds off by itself" {
  set_time_limit(120s)
  var player = Player.alone()
  (width, count) = each((8, 10), (5, 16), (10, 8))
  player.press("HHHHH")
  for cut in 1..count {
    player.press(if width == 8 { "Lc" } else { click(cut * width, 11) + "c" })
  }

  expect stripes(player) == List.filled_by(count, at => (at * width, 46 * width))
  player.expect_to_round_off()
}

test "halves that have no room to round off calm down" {
  var player = Player.alone(rows: 5)
  player.press(click(40, 2) + "c")
  expect stripes(player) == [(0, 320), (40, 320)]
  player.look_away(10s)

  // So short a wall has to be watched for longer, to get a fair average.
  for _ in 0..4 { expect_only_trembling(player.film(150)) }
}

// Starts a bubble on the left edge of a giant, and returns it once it has had this long to swell.
fn start_on_edge(edit player: Player, row: Int, time: Duration) -> Id {
  player.press(click(0, row) + "n")
  id = player.under_straw()
  player.pause(time)
  id
}

test "of the pieces above and below a small bubble, the one at the straw is cut off" {
  var player = Player.alone()
  giant = player.under_straw()
  small = start_on_edge(edit player, 13, 2s)
  (row, near_y, far_y) = each((22, 45, 0), (2, 0, 45))
  player.press(click(4, row) + "c")
  expect player.bubbles() == 3

  cells = player.soap().cells
  piece = cells.owner(Spot { x: 0, y: near_y }) else panic("there's a gap")
  expect piece != giant and piece != small and cells.owner(Spot { x: 0, y: far_y }) == giant
  expect cells.has_wall(Spot { x: 4, y: 2 * row }, :left)
  expect cells.spots().all(spot => cells.owner(spot) != piece or spot.x < 4)
  if row == 22 { expect 35 <= area_of(cells, piece) <= 65 }
}

test "a cut is refused if the piece at the straw is too small" {
  var player = Player.alone()
  _ = start_on_edge(edit player, 11, 3s)
  player.press(click(1, 21) + "c")
  expect player.footers.last() == too_small_message and player.bubbles() == 2
}

// Returns the rows of the stretch of the line that's inside the bubble and nearest to the straw.
fn nearest_crossing(cells: Grid, id: Id, straw: Spot) -> List<Int> {
  var crossings = List<List<Int>>()
  for y in 0..cells.height {
    if [-1, 0].any(dx => cells.owner(Spot { x: straw.x + dx, y }) != id) { continue }
    if crossings.last()?.last() != y - 1 { crossings.push([]) }
    crossings[crossings.size - 1].push(y)
  }

  crossings.min_by(rows => (rows.map(y => (y - straw.y).abs()).min() else 0, rows[0]))
    else panic("the line misses the bubble")
}

// Returns those of the cells that can be reached from the first, side to side.
fn reached(spots: [Spot], first: Spot) -> Set<Spot> {
  var left = Set.of(spots), found = Set<Spot>(), waiting: List<Spot> = [first]
  while waiting.pop() is some(spot) {
    if not left.swap_remove(spot) { continue }
    found.add(spot)
    for side in Direction.all { waiting.push(spot.step(side)) }
  }

  found
}

// Counts the cells that have to go with `near` when it's parted from `far`, across the line.
// They're the piece that it's in, and all that hangs on that piece alone.
fn least_half(spots: [Spot], near: Spot, far: Spot) -> Int {
  piece = reached(spots.filter(spot => (spot.x - far.x) * (near.x - far.x) > 0), near)
  spots.size - reached(spots.filter(spot => not piece.has(spot)), far).size
}

// Cuts the chosen bubble, and checks the result against the rules in README.md and NOTES.md.
fn expect_fair_cut(edit toy: App) {
  before = copy toy
  var refusal: Refusal? = none
  toy.act(:cut, 0s) catch reason { refusal = reason }
  expect_rules(toy)
  if refusal is not none {
    expect toy.soap == before.soap and toy.tints == before.tints and toy.held == before.held
  }

  id = before.held else before.soap.cells.owner(before.straw) else {
    expect refusal == :no_bubble
    return
  }

  spots = spots_of(before.soap.cells, id)
  var by_line = Grid.new(before.soap.cells.width, before.soap.cells.height)
  for spot in spots { by_line.set(spot, Int(spot.x >= before.straw.x)) }
  are_sides_whole = count_pieces(by_line, 0) == 1 and count_pieces(by_line, 1) == 1
  whole_air = before.soap.bubble(id).air
  if 48 * (before.soap.bubbles.size + 1) > by_line.width * by_line.height {
    expect refusal == :no_room
  } else if [0, 1].any(side => whole_air * area_of(by_line, side) < 24 * 256 * spots.size) {
    expect refusal == :too_small
  } else if refusal is not none {
    right = Spot { x: before.straw.x, y: nearest_crossing(before.soap.cells, id, before.straw)[0] }
    left = right.step(:left)
    smaller = min(least_half(spots, left, right), least_half(spots, right, left))
    expect refusal == :too_small and whole_air * smaller < 24 * 256 * spots.size
  }

  if refusal is not none { return }
  expect toy.held is none and toy.soap.bubbles.size == before.soap.bubbles.size + 1
  for spot in by_line.spots().filter(spot => by_line.owner(spot) is none) {
    expect toy.soap.cells.owner(spot) == before.soap.cells.owner(spot)
  }

  expect before.soap.bubbles.all((other, was) => other == id or toy.soap.bubble(other) == was)

  // The new wall takes in the nearest crossing, and is nowhere but on the line.
  for y in nearest_crossing(before.soap.cells, id, before.straw) {
    expect toy.soap.cells.has_wall(Spot { x: before.straw.x, y }, :left)
  }

  for spot in spots {
    for side in Direction.all.filter(
      side => by_line.owner(spot.step(side)) == by_line.owner(spot)
    ) {
      expect not toy.soap.cells.has_wall(spot, side)
    }
  }

  // Each half is wholly on its own side of the line, if that leaves both in one piece.
  owners = Set.of(spots.filter_map(spot => toy.soap.cells.owner(spot)))
  pairs = Set.of(spots.map(spot => (by_line.owner(spot), toy.soap.cells.owner(spot))))
  expect owners.size == 2 and (pairs.size == 2) == are_sides_whole
  for half in owners {
    bubble = toy.soap.bubble(half)
    expect (bubble.air * spots.size - whole_air * bubble.area).abs() < spots.size
    if 2 * bubble.area > spots.size { expect toy.tints[half] == before.tints[id] }
  }
}

test "any cut follows the rules, however bent or ragged the bubble is" (seed: u32) {
  set_time_limit(120s)
  var toy = settled(40, 24, seed, ticks: 150), rng = random.new(seed)
  for round in 0..40 {
    toy.point_at(Spot { x: rng.below(40), y: rng.below(24) })
    toy.act([Action.pop, :pop, :grab, :shake, :start][rng.below(5)], 1s * round) catch _ {}
    for _ in 0..rng.below(3) { toy.tick() }
    toy.point_at(toy.straw.moved(rng.below(7) - 3, 0))
    expect_fair_cut(edit toy)
  }
}

test "a cut of a bubble with many arms lands where the line crosses it nearest the straw" (
  seed: u32,
) {
  // One bubble has all of the air, and spreads through the tray in thin arms, which sometimes meet.
  var soap = Foam.new(16, 16), rng = random.new(seed)
  soap.plant(1, 16 * 16 * 256, Spot { x: 8, y: 8 })
  for _ in 0..3000 {
    spot = Spot { x: rng.below(16), y: rng.below(16) }
    sides = Direction.all.filter(side => soap.cells.owner(spot.step(side)) == 1)
    if sides.size == 1 or (sides.size > 1 and rng.below(40) == 0) {
      _ = soap.shift_wall(spot, sides[0])
    }
  }

  blank = App.new(Window { width: 16, height: 16 }, seed)
  for _ in 0..10 {
    var toy = App { ..blank, tints: tints.refresh(soap, Tints()), soap, held: 1 }
    toy.point_at(Spot { x: rng.below(16), y: rng.below(16) })
    expect_fair_cut(edit toy)
  }
}
