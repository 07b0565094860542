// Space, or the wheel turned up, blows a puff into the chosen bubble, and g blows a gust.
part of app

// The air that a puff adds, and the most that a draw takes.
fn small_breath(cells: Grid) -> Size { batch.usual_air(cells) / 4 }

fn gust(cells: Grid) -> Size { batch.usual_air(cells) * 3 }

fn App.blow(edit self, breath: Size) {
  id = @target()
  if not air.others_can_spare(@soap, id) {
    fail if @soap.bubbles.size == 1 { Refusal.last_bubble } else { Refusal.no_air }
  }

  air.blow(edit @soap, id, breath)
  @bar_watch = Watch.after_upset()
}
