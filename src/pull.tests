// Drags bubbles through whole foams. There are 30 ticks in a second.
import ./app { App }
import ./helpers { count_specks, expect_only_trembling, grid_of, is_sound }
import ./shapes { middle_of, outline_ratio, traps_another }
import ./toys { film_after_ten_seconds, settled, wait }

test "the pull favors the side toward the straw, and only for the held bubble" {
  cells = grid_of(List.filled(4, "2211112222"[..]))
  tug = Pull.on(cells, 1, Spot { x: 9, y: 1 }) else panic("it has walls")
  (behind, ahead) = (Spot { x: 1, y: 1 }, Spot { x: 6, y: 1 })
  expect tug.shift_cost(ahead, 2, 1) < 0.0 < tug.shift_cost(behind, 2, 1)
  expect tug.shift_cost(ahead, 1, 2) == -tug.shift_cost(ahead, 2, 1)
  expect tug.shift_cost(ahead, 2, 3) == 0.0
}

expect Pull.on(grid_of(["111", "111"]), 1, Spot { x: 0, y: 0 }) is none

fn grab_at(edit toy: App, spot: Spot) -> Id {
  toy.point_at(spot)
  toy.act(:grab, 0s)
  toy.held else panic("the grab wasn't refused")
}

// The held bubble has to be under the straw within these ticks, and plump all the way.
fn expect_to_arrive(edit toy: App, id: Id, ticks: Int) {
  area = toy.soap.bubble(id).area
  for _ in 0..ticks {
    toy.tick()
    expect 4 * (toy.soap.bubble(id).area - area).abs() <= area
    expect outline_ratio(toy.soap.cells, id) < 1.4 and count_specks(toy.soap) <= 5
  }

  expect toy.soap.cells.owner(toy.straw) == id and not traps_another(toy.soap.cells, id)
}

type Column = Int where 0 <= it < 80
type Row = Int where 0 <= it < 23

test "a bubble goes 40 columns in two seconds, and then rounds off, held or not" (
  column: Column,
  row: Row,
  is_let_go: Bool,
  seed: u32,
) {
  set_time_limit(120s)
  var toy = settled(80, 46, seed)
  id = grab_at(edit toy, Spot { x: column, y: 2 * row })
  if toy.soap.bubble(id).area > 300 { return }

  toy.point_at(Spot { x: (column + 40) % 80, y: 2 * row })
  expect_to_arrive(edit toy, id, 60)
  if is_let_go { toy.act(:drop, 0s) }
  expect_only_trembling(film_after_ten_seconds(edit toy))
  expect outline_ratio(toy.soap.cells, id) < 1.25
}

test "at 200 by 55, an average bubble goes 100 columns in five seconds" {
  set_time_limit(120s)
  var toy = settled(200, 108, u64(each(1..=3)))
  average = 200 * 108 / toy.soap.bubbles.size
  id = toy.soap.bubbles.keys().min_by(id => (toy.soap.bubble(id).area - average).abs())
    else panic("there's always a bubble")
  from = middle_of(toy.soap.cells, id)
  expect grab_at(edit toy, from) == id

  toy.point_at(Spot { x: (from.x + 100) % 200, y: from.y })
  expect_to_arrive(edit toy, id, 150)
}

test "a held bubble's middle comes to rest at the straw" {
  var toy = settled(80, 46, u64(each(1..=3)))
  id = grab_at(edit toy, Spot { x: 20, y: 10 })
  toy.point_at(Spot { x: 50, y: 26 })
  wait(edit toy, 150)
  expect middle_of(toy.soap.cells, id).distance_squared(toy.straw) <= 9
}

test "a held bubble lets out one that floats inside it, even if it's held still" {
  var toy = settled(80, 46, 1)
  host = grab_at(edit toy, Spot { x: 24, y: 22 })
  toy.act(:gust, 0s)
  wait(edit toy, 150)
  toy.act(:start, 0s)
  wait(edit toy, 15)
  expect traps_another(toy.soap.cells, host) and grab_at(edit toy, Spot { x: 33, y: 22 }) == host

  toy.point_at(Spot { x: each(24, 33, 60), y: 22 })
  wait(edit toy, 150)
  expect not traps_another(toy.soap.cells, host)
}

test "the foam calms down even if the held bubble is wedged" {
  var toy = settled(80, 4, u64(each(1..=3)))
  id = grab_at(edit toy, Spot { x: 20, y: 2 })
  toy.point_at(Spot { x: 79, y: 2 })
  expect_only_trembling(film_after_ten_seconds(edit toy))
  expect toy.soap.cells.owner(toy.straw) != id
}

test "with nothing held, the straw has no effect on the walls" {
  var untouched = settled(40, 20, 1), toy = settled(40, 20, 1)
  _ = grab_at(edit toy, Spot { x: 5, y: 4 })
  toy.point_at(Spot { x: 35, y: 16 })
  toy.act(:drop, 0s)
  wait(edit untouched, 30)
  wait(edit toy, 30)
  expect toy.soap == untouched.soap
}

type Ticks = Int where 0 <= it <= 40
type Route = List<(Column, Row, Ticks)> where 4 <= it.size <= 10

test "however a bubble is dragged, at most five are specks, and all keep their air" (
  route: Route,
  seed: u32,
) {
  set_time_limit(120s)
  var toy = settled(80, 46, seed)
  before = copy toy.soap
  id = grab_at(edit toy, Spot { x: route[0].0, y: 2 * route[0].1 })
  for (column, row, ticks) in route[1..] {
    toy.point_at(Spot { x: column, y: 2 * row })
    for _ in 0..ticks {
      toy.tick()
      expect count_specks(toy.soap) <= 5
    }
  }

  expect toy.held == id and toy.soap.bubbles.size == 24 and is_sound(toy.soap)
  expect before.bubbles.all((other, bubble) => toy.soap.bubble(other).air == bubble.air)
}
