// A Session runs the view with no terminal.
import extra/tui { Frame }

type Bench { toy: App, session: ui.Session, palette: ColorSupport }

fn Bench.new(columns: Int, rows: Int, palette: ColorSupport = :true_color) -> Bench {
  toy = App.new(window_for((columns, rows)), 1)
  var bench = Bench { toy, session: ui.Session.new((columns, rows)), palette }
  _ = bench.render()
  bench
}

fn Bench.render(edit self) -> Frame {
  @session.render((edit provider) => with ui.View = edit provider { show(edit @toy, @palette) })
}

fn Bench.wait(edit self, ticks: Int) {
  for _ in 0..ticks {
    @session.advance(app.tick_time)
    _ = @render()
  }
}

test "the foam grows until it fills the screen with color, and keeps trembling" {
  var bench = Bench.new(40, 11)
  bench.wait(60)
  rows = bench.render().runs()
  expect rows[..10].all(row => row.all(run => run.style.background is :rgb(_, _, _)))
  expect bench.toy.soap.bubbles.values().sum(bubble => bubble.area) == 40 * 20

  bench.wait(5)
  expect bench.render().runs() != rows
}

test "without enough colors, every wall is drawn as a line" {
  var bench = Bench.new(40, 11, each(ColorSupport.ansi16, :no_color, :plain))
  bench.wait(30)
  lines = bench.render().text().lines().map(line => line.pad_end(200).char_list())
  cells = bench.toy.soap.cells
  for spot in cells.spots() {
    is_inked = (if spot.y % 2 == 0 { "▀█" } else { "▄█" }).contains("{lines[spot.y / 2][spot.x]}")
    expect is_inked == (cells.has_wall(spot, :right) or cells.has_wall(spot, :down))
  }
}
