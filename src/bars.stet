// Notices bubbles that are stuck as long bars. Straight walls that lie side by side are as short as
// any small shift can make them, so it takes a shake for them to meet and pull in.
import ./countdown { Countdown, is_one_tick_on }
import ./grid { Grid, Spot }

// After an upset, most long bubbles round off by themselves within four seconds. From then on the
// foam is looked at three times a second. That stops at sixteen, so that it calms down in any case.
const watch_ticks = 480
const patience_ticks = 120
const ticks_between_looks = 10

// Any foam can have this many bars, lying along its edges.
const usual_bars = 2

// A bar is over this many times as long as it's wide. That's under the three that users are
// promised, since a bubble that's near the limit trembles across it.
const slimness_limit = 2.8

// A Watch only asks for shakes, and the App runs them. `has_found_bars` says whether its last look
// asked for one. If so, the next asks again for even one bar.
pub type Watch { pub readonly countdown: Countdown, has_found_bars: Bool = false }

pub fn Watch.off() -> Watch { Watch { countdown: Countdown.off() } }

pub fn Watch.after_upset() -> Watch { Watch { countdown: Countdown(watch_ticks) } }

// Starts the wait again, since a bubble that's being pushed aside is long only for a moment.
pub fn Watch.put_off(edit self) {
  if @countdown.is_running() { self = Watch.after_upset() }
}

// Returns whether the foam needs a shake now. Once it does, that goes on until no bar is left.
pub fn Watch.tick(edit self, cells: Grid) -> Bool {
  claim is_one_tick_on(old @countdown, @countdown)
  claim if result { old @countdown.ticks_left > 0 }

  if not @countdown.tick() { return false }
  left = @countdown.ticks_left
  if left > watch_ticks - patience_ticks or left % ticks_between_looks != 0 { return false }

  @has_found_bars = count(cells) > if @has_found_bars { 0 } else { usual_bars }
  @has_found_bars
}

// Leaves out the bars that a shake wouldn't help: short ones, which soon round off anyway, and
// those that are too large to be any plumper in so low or narrow a tray.
fn count(cells: Grid) -> Int {
  room = F64(min(cells.width, cells.height))
  cells.spots_by_owner().count((_, spots) => {
    (length, width) = length_and_width(spots)
    length > slimness_limit * width
      and length > room / 3.0
      and F64(spots.size) < slimness_limit * room * room
  })
}

// Returns the sides of a rectangle, at any slope, whose cells are as spread out as these.
fn length_and_width(spots: [Spot]) -> (F64, F64) {
  (x, y) = (mean(spots, spot => spot.x), mean(spots, spot => spot.y))
  across = mean(spots, spot => spot.x * spot.x) - x * x
  down = mean(spots, spot => spot.y * spot.y) - y * y
  slant = mean(spots, spot => spot.x * spot.y) - x * y
  (usual, swing) = ((across + down) / 2.0, ((across - down) / 2.0).hypot(slant))
  (side_for(usual + swing), side_for(usual - swing))
}

fn mean(spots: [Spot], measure: fn(Spot) -> Int) -> F64 {
  F64(spots.sum(spot => measure(spot))) / F64(spots.size)
}

// The places of n cells in a row have a variance of (n * n - 1) / 12.
fn side_for(variance: F64) -> F64 { (12.0 * variance + 1.0).sqrt() }
