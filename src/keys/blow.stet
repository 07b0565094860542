// Space, or the wheel turned up, blows a puff into the chosen bubble, and g blows a gust.
part of app

// The air that a puff adds, and the most that a draw takes.
fn small_breath(cells: Grid) -> Size { batch.usual_air(cells) / 4 }

fn gust(cells: Grid) -> Size { batch.usual_air(cells) * 3 }

// A breath goes into the chosen bubble, and is refused if no other has air to spare. It keeps the
// hold, and leaves the walls to the physics.
spec fn keeps_blow_promise(before: App, after: App, worked: Bool) -> Bool {
  id = chosen_bubble(before) else return not worked
  if air.at_their_smallest(before.soap.bubbles, id) { return not worked }

  worked
    and air.is_blown(before.soap.bubbles, after.soap.bubbles, id)
    and identical(after.soap.cells, before.soap.cells)
    and after.held == before.held
}

fn App.blow(edit self, breath: Size) {
  claim if breath > 0 { keeps_blow_promise(old self, self, succeeds) }

  id = @target()
  if not air.others_can_spare(@soap, id) {
    fail if @soap.bubbles.size == 1 { Refusal.last_bubble } else { Refusal.no_air }
  }

  air.blow(edit @soap, id, breath)
  @bar_watch = Watch.after_upset()
}
