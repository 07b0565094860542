import ./helpers { grid_of }

// Upright stripes of these widths.
fn stripes(widths: [Int], height: Int) -> Grid {
  row = List.filled_by(widths.size, id => "{id}".repeat(widths[id])).join("")
  grid_of(List.filled(height, row[..]))
}

test "a bar is long and slim, and has room to be plumper" {
  expect count(stripes([10, 11, 4, 30], 30)) == 2
  expect count(stripes([40, 40, 40], 8)) == 0
  expect count(grid_of(["11....", ".11...", "..11..", "...11.", "....11"])) == 1

  margin = List.filled(11, ".".repeat(12))
  expect count(grid_of((margin + ["111.22222..."]).map(row => row[..]))) == 1
}

// Returns the ticks at which it asks for a shake, if the foam goes through these for five seconds
// each, and stays at the last.
fn shakes(foams: [Grid]) -> List<Int> {
  var watch = Watch.after_upset(), ticks = List<Int>()
  for tick in 1..=900 {
    if watch.tick(foams[min(tick / 150, foams.size - 1)]) { ticks.push(tick) }
  }

  ticks
}

test "three bars are shaken from four seconds on, until none is left or the time is up" {
  (three, two, plump) = (stripes([2, 2, 2, 9], 9), stripes([2, 2, 11], 9), stripes([5, 5, 5], 9))
  expect shakes([two]) == []
  expect shakes([three, plump, two]) == [120, 130, 140]
  expect shakes([three, two, plump]).last() == 290
  expect shakes([two, two, three]).first() == 300
  expect shakes([three]).last() == 480
}
