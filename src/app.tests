import ./helpers { changed_cells, grid_of, is_sound, touching_bubbles_differ, wall_length }

test "the wall that pops is the bubble's own, and the nearest" {
  cells = grid_of(["211113", "211113", "4444.5"])
  expect nearest_wall(cells, 1, Spot { x: 1, y: 0 }) == (Spot { x: 1, y: 0 }, :left)
  expect nearest_wall(cells, 1, Spot { x: 4, y: 1 }) == (Spot { x: 4, y: 1 }, :right)
  expect nearest_wall(cells, 1, Spot { x: 3, y: 1 }) == (Spot { x: 3, y: 1 }, :down)
  expect nearest_wall(grid_of(["1.2"]), 1, Spot { x: 0, y: 0 }) is none
}

// Returns how many cells changed hands.
fn App.run(edit self, ticks: Int) -> Int {
  var changes = 0
  for _ in 0..ticks {
    before = copy @soap.cells
    @tick()
    changes += changed_cells(before, @soap.cells)
  }

  changes
}

test "a shake roughens the foam, which then calms down with all of its bubbles" (seed: u32) {
  set_time_limit(120s)
  var toy = App.new(Window { width: 32, height: 20 }, seed)
  _ = toy.run(200)
  calm_changes = toy.run(20)
  before = copy toy.soap

  toy.act(:shake, 0s)
  expect toy.run(20) > 3 * calm_changes
  rough_walls = wall_length(toy.soap.cells)
  expect is_sound(toy.soap)

  _ = toy.run(150)
  expect wall_length(toy.soap.cells) < rough_walls
  expect toy.run(20) < 2 * calm_changes
  expect before.bubbles.all((id, bubble) => toy.soap.bubble(id).air == bubble.air)
}

test "a fresh batch replaces the foam, and leaves the straw where it is" {
  var toy = App.new(Window { width: 32, height: 20 }, 1)
  first = copy toy.soap
  _ = toy.run(80)
  toy.act(:pop, 0s)
  toy.move_straw(:left, 2)
  toy.act(:pour, 0s)
  expect toy.soap.bubbles.size == first.bubbles.size and toy.soap.cells != first.cells
  expect toy.straw == Spot { x: 12, y: 10 }
}

// Returns the percent of their area that these bubbles have lost.
fn percent_lost(ids: [Id], before: Foam, after: Foam) -> Int {
  100 - 100 * ids.sum(id => after.bubble(id).area) / ids.sum(id => before.bubble(id).area)
}

test "a gust squeezes the neighbors first, and the rest later" {
  var toy = App.new(Window { width: 80, height: 46 }, u64(each(0..4)))
  for _ in 0..120 { toy.tick() }
  before = copy toy.soap
  id = toy.target()
  touched = before.cells.spots()
    .filter(spot => before.cells.owner(spot) == id)
    .flat_map(spot => Direction.all.filter_map(side => before.cells.owner(spot.step(side))))
  near = before.bubbles.keys().filter(other => other != id and touched.has(other))
  far = before.bubbles.keys().filter(other => not touched.has(other))

  toy.act(:gust, 0s)
  for _ in 0..9 { toy.tick() }
  (near_loss, far_loss) =
    (percent_lost(near, before, toy.soap), percent_lost(far, before, toy.soap))
  expect near_loss >= 5 and near_loss > 2 * far_loss

  for _ in 0..90 { toy.tick() }
  expect percent_lost(far, before, toy.soap) > max(10, 2 * far_loss)
}

type Side = Size where it <= 24
type Repeats = Int where 1 <= it <= 6
type Step = act(Action, Repeats) | move(Direction, Repeats) | wait(Repeats) | resize(Side, Side)

fn expect_rules(toy: App) {
  expect is_sound(toy.soap) and touching_bubbles_differ(toy.soap.cells, toy.tints)
  expect toy.soap.cells.has(toy.straw)
  expect toy.soap.cells.width >= toy.window.width and toy.soap.cells.height >= toy.window.height

  total = toy.soap.bubbles.values().sum(bubble => bubble.air)
  expect total == 256 * toy.soap.cells.spots().size
}

// Only the bubble under the straw is emptied, a pop ends one other, and a refusal changes nothing.
fn expect_fair_action(edit toy: App, action: Action, now: Duration) {
  before = copy toy
  target = toy.soap.cells.owner(toy.straw)
  toy.act(action, now) catch _ {
    expect toy.soap == before.soap
    return
  }

  lost = before.soap.bubbles.keys().filter(id => not toy.soap.bubbles.has(id))
  match action {
    :blow | :gust | :start | :shake => expect lost.is_empty()
    :draw => expect lost.all(id => id == target)
    :pop => expect lost.size == 1 and lost[0] != target
    :pour => {}
  }
}

test "the rules hold whatever the user does" (steps: List<Step>, seed: u32) {
  set_time_limit(120s)
  var toy = App.new(Window { width: 20, height: 14 }, seed)
  _ = toy.run(20)
  var now = 0s
  for step in steps {
    match step {
      :act(action, repeats) => for _ in 0..repeats {
        now += 500ms  // No press is too soon, though the foam gets no ticks to recover in.
        expect_fair_action(edit toy, action, now)
        expect_rules(toy)
      }
      :move(direction, distance) => toy.move_straw(direction, distance)
      :wait(ticks) => _ = toy.run(ticks)
      :resize(width, height) => toy.resize(Window { width, height })
    }

    expect_rules(toy)
  }
}

test "a resize loses no air to rounding" {
  var toy = App.new(Window { width: 20, height: 14 }, 4)
  _ = toy.run(20)
  toy.resize(Window { width: 2, height: 0 })
  expect_rules(toy)
}
