// b, or the left button, takes hold of a bubble and lets go of it. The pull is in pull.stet.
part of app

// A grab takes the bubble under the straw, if there is one, and changes nothing in the foam.
spec fn keeps_grab_promise(before: App, after: App, worked: Bool) -> Bool {
  id = before.soap.cells.owner(before.straw) else return not worked
  worked and after.held == id and identical(after.soap, before.soap)
}

fn App.grab(edit self) {
  proved require @draw_run is none
  claim keeps_grab_promise(old self, self, succeeds)

  @held = @under_straw()
  @hauling = @window.haul_time()
}

// A drop always lets go, and changes nothing in the foam.
spec fn keeps_drop_promise(before: App, after: App, worked: Bool) -> Bool {
  worked and after.held is none and identical(after.soap, before.soap)
}

fn App.drop(edit self) {
  claim keeps_drop_promise(old self, self, succeeds)

  @held = none
}
