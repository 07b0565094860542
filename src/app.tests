import ./helpers {
  area_of, count_moves, expect_only_trembling, foam_of, is_sound, largest_bubble,
  touching_bubbles_differ,
}
import ./physics { run_sweeps }
import ./shapes { average, boxiness, count_bars, looking_split, middle_of, outline_ratio }
import ./toys { film_after_ten_seconds, settled, wait }

type Upset = gust | three_gusts | pop | three_pops | shake | deflate | start | cut | resize

// Returns once the foam is out of shape.
fn App.upset(edit self, upset: Upset) {
  match upset {
    :gust => @act(:gust, 0s)
    :three_gusts => for _ in 0..3 {
      @act(:gust, 0s) catch :no_air {}
    }
    :pop => @act(:pop, 0s)
    :three_pops => for _ in 0..3 { @act(:pop, 0s) }
    :shake => @act(:shake, 0s)
    :deflate => {
      id = @target()
      while @soap.bubbles.has(id) {
        @act(:draw, 0s) catch :closing_in { @tick() }
      }
    }
    :start => @act(:start, 0s)
    :cut => {
      @point_at(middle_of(@soap.cells, largest_bubble(@soap)))
      @act(:cut, 0s)
    }
    :resize => @resize(Window { width: @window.width * 3 / 2, height: @window.height * 2 / 3 })
  }

  if upset is :gust | :three_gusts | :shake { wait(edit self, 12) }
}

// Waits ten seconds. By then the foam only trembles, with no gaps and each bubble near its share.
fn expect_to_rest(edit toy: App) {
  stills = film_after_ten_seconds(edit toy)
  expect_only_trembling(stills)
  expect count_moves(stills) > 0
  expect toy.soap.cells.spots().all(spot => toy.soap.cells.owner(spot) is not none)
  for _, bubble in toy.soap.bubbles {
    share = bubble.air / 256
    expect (bubble.area - share).abs() <= 3 + share / 10
  }
}

test "a whole foam rounds off and calms down, however it's upset" {
  set_time_limit(120s)
  calm = settled(80, 46, u64(each(0..2)), ticks: 150)
  for upset in Upset.all {
    var toy = copy calm
    toy.upset(upset)
    rough = average(toy.soap, outline_ratio)
    expect_to_rest(edit toy)

    // A resize stretches every bubble the same way, which takes longer to undo.
    round = average(toy.soap, outline_ratio)
    expect round < (if upset == :resize { 1.2 } else { 1.16 })
    expect average(toy.soap, boxiness) < 0.88
    if upset is :gust | :three_gusts | :shake | :resize { expect round < rough - 0.04 }
  }
}

// With so few bubbles, the tray's corners decide more of their shapes.
test "any small foam rounds off and calms down too" (upset: Upset, seed: u32) {
  set_time_limit(120s)
  var toy = settled(40, 24, seed, ticks: 150)
  toy.upset(upset)
  expect_to_rest(edit toy)
  expect average(toy.soap, outline_ratio) < 1.25
}

type StripWidth = Int where 3 <= it <= 20
type LowHeight = Size where 2 <= it <= 20
type NarrowWidth = Size where 8 <= it <= 40

// Ways to get long bubbles in a tray of 80 by 46.
type Stretching =
  | sliced(StripWidth)
  | sliced_and_squeezed(StripWidth)
  | heightened(LowHeight)
  | widened(NarrowWidth)

fn sliced(width: Size, height: Size, strip_width: Int, seed: u64) -> App {
  var toy = settled(width, height, seed, ticks: 150)
  while toy.soap.bubbles.size > 1 { toy.act(:pop, 0s) }
  for column in strip_width..width by strip_width {
    toy.point_at(Spot { x: column, y: height / 2 })
    toy.act(:cut, 0s) catch :too_small | :no_room {}
  }

  toy
}

fn stretched(how: Stretching, seed: u64) -> App {
  var toy = match how {
    :sliced(width) | :sliced_and_squeezed(width) => sliced(80, 46, width, seed)
    :heightened(height) => settled(80, height, seed, ticks: 150)
    :widened(width) => settled(width, 46, seed, ticks: 150)
  }

  match how {
    :sliced(_) => {}
    :sliced_and_squeezed(_) => {
      wait(edit toy, 600)
      toy.point_at(Spot { x: 40, y: 23 })
      for _ in 0..2 { toy.act(:gust, 0s) }
    }
    :heightened(_) | :widened(_) => toy.resize(Window { width: 80, height: 46 })
  }

  toy
}

test "however bubbles get long, all but two round off in twenty seconds, and the foam then rests" (
  how: Stretching,
  seed: u32,
) {
  set_time_limit(120s)
  var toy = stretched(how, seed)
  wait(edit toy, 606)
  expect count_bars(toy.soap) <= 2
  expect_to_rest(edit toy)
}

// The walls move exactly as they would with one sweep a tick, at the jitter of a foam at rest.
fn expect_no_shaking(edit toy: App, ticks: Int) {
  var calm = copy toy.soap, rng = copy toy.rng
  run_sweeps(edit calm, ticks, edit rng)
  wait(edit toy, ticks)
  expect toy.soap == calm
}

test "strips calm down in a window of any height, whether or not they can round off" (
  height: LowHeight,
  strip_width: StripWidth,
  seed: u32,
) {
  set_time_limit(120s)
  var toy = sliced(80, height, strip_width, seed)
  wait(edit toy, 900)
  expect_no_shaking(edit toy, 300)
}

test "a fresh batch isn't shaken, and nor is one that a few keys have upset" {
  set_time_limit(120s)
  var fresh = App.new(Window { width: 80, height: 46 }, u64(each(0..2)))
  expect_no_shaking(edit fresh, 300)
  for upset in [Upset.three_gusts, :three_pops, :cut] {
    var toy = copy fresh
    toy.upset(upset)
    expect_no_shaking(edit toy, 500)
  }
}

test "the bubbles that a drag or a stream of new ones flattens don't set off a shake" {
  set_time_limit(120s)
  var toy = settled(80, 46, u64(each(0..2)), ticks: 150)
  toy.upset(:gust)
  is_dragged = each(true, false)
  if is_dragged { toy.act(:grab, 0s) } else { toy.point_at(Spot { x: 40, y: 0 }) }
  for tick in 0..400 {
    if is_dragged {
      toy.point_at(Spot { x: 10 + ((tick + 30) % 120 - 60).abs(), y: 10 + (tick % 50 - 25).abs() })
    } else {
      toy.act(:start, tick_time * tick) catch :too_soon | :no_room {}
    }

    toy.tick()
    expect not toy.shaking.is_running()
  }
}

// Lets time pass, and looks six times a second. `split_for` has the ticks for which each bubble has
// looked like two.
fn App.expect_whole(edit self, ticks: Int, edit split_for: Map<Id, Int>) {
  for _ in 0..ticks / 5 {
    wait(edit self, 5)
    split_for = Map.of(looking_split(@soap.cells), id => (id, 5 + (split_for.get(id) else 0)))
    expect split_for.all((_, time) => time <= 90)
  }
}

type Gusts = Int where 4 <= it <= 8
type Plays = List<(Direction, Repeats, Action, Repeats)> where it.size <= 4

test "no bubble looks like two for more than three seconds, whatever is pressed" (
  gusts: Gusts,
  plays: Plays,
  seed: u32,
) {
  set_time_limit(120s)
  var toy = settled(120, 70, seed, ticks: 150), split_for = Map<Id, Int>(), now = 0s

  // Gusts from the middle flatten the most bubbles against the edges.
  for _ in 0..gusts {
    toy.act(:gust, now)
    toy.expect_whole(5, edit split_for)
  }

  for (direction, distance, action, repeats) in plays {
    toy.move_straw(direction, 3 * distance)
    for _ in 0..repeats {
      now += 500ms
      toy.act(action, now) catch _ {}
      toy.expect_whole(5, edit split_for)
    }
  }

  toy.expect_whole(200, edit split_for)
}

type LobeWidth = Int where 5 <= it <= 20
type LobeHeight = Int where 5 <= it <= 12

test "a bubble that hangs on both sides of another soon looks like one again" (
  left: LobeWidth,
  middle: LobeWidth,
  right: LobeWidth,
  height: LobeHeight,
  seed: u32,
) {
  set_time_limit(120s)
  width = left + middle + right
  rows = List.filled(10, "3".repeat(width))
    + List.filled(1, "1".repeat(width))
    + List.filled(height, "1".repeat(left) + "2".repeat(middle) + "1".repeat(right))
  soap = foam_of(rows.map(row => row[..]))
  expect looking_split(soap.cells) == [1]

  blank = App.new(Window { width, height: rows.size }, seed)
  var toy = App { ..blank, tints: tints.refresh(soap, Tints()), soap }, split_for = Map<Id, Int>()
  toy.expect_whole(150, edit split_for)
}

type Side = Size where it <= 24
type Repeats = Int where 1 <= it <= 6
type Step = act(Action, Repeats) | move(Direction, Repeats) | wait(Repeats) | resize(Side, Side)

fn expect_rules(toy: App) {
  expect is_sound(toy.soap) and touching_bubbles_differ(toy.soap.cells, toy.tints)
  expect toy.soap.cells.has(toy.straw)
  if toy.held is some(id) { expect toy.soap.bubbles.has(id) }
  expect toy.soap.cells.width >= toy.window.width and toy.soap.cells.height >= toy.window.height

  total = toy.soap.bubbles.values().sum(bubble => bubble.air)
  expect total == 256 * toy.soap.cells.spots().size
}

// Only the target is emptied, a pop ends one other bubble, and a refusal changes nothing. A key
// that isn't refused does something.
fn expect_fair_action(edit toy: App, action: Action, target: Id?, now: Duration) {
  before = copy toy
  toy.act(action, now) catch _ {
    expect toy.soap == before.soap and toy.held == before.held
    return
  }

  if action != :pour {
    expect (toy.soap == before.soap) == (action is :grab | :drop | :shake)
  }

  if action != :grab { expect toy.held is none or toy.held == before.held }
  lost = before.soap.bubbles.keys().filter(id => not toy.soap.bubbles.has(id))
  match action {
    :grab | :drop | :blow | :gust | :start | :cut | :shake => expect lost.is_empty()
    :draw => expect lost.all(id => id == target and area_of(before.soap.cells, id) <= 32)
    :pop => expect lost.size == 1 and lost[0] != target
    :pour => {}
  }
}

test "the rules hold whatever the user does" (steps: List<Step>, seed: u32) {
  set_time_limit(120s)
  var toy = settled(20, 14, seed, ticks: 20)
  var now = 0s, drawn: Id? = none
  for step in steps {
    match step {
      :act(action, repeats) => for _ in 0..repeats {
        now += 500ms  // No press is too soon, though the foam gets no ticks to recover in.
        chosen = toy.held else toy.soap.cells.owner(toy.straw)
        drawn = if action == :draw { drawn else chosen } else { none }
        expect_fair_action(edit toy, action, drawn else chosen, now)
        expect_rules(toy)
      }
      :move(direction, distance) => {
        toy.move_straw(direction, distance)
        drawn = none
      }
      :wait(ticks) => wait(edit toy, ticks)
      :resize(width, height) => toy.resize(Window { width, height })
    }

    expect_rules(toy)
  }
}

test "a resize loses no air to rounding" {
  var toy = settled(20, 14, 4, ticks: 20)
  toy.resize(Window { width: 2, height: 0 })
  expect_rules(toy)
}
