// b, or the left button, takes hold of a bubble and lets go of it. The pull is in pull.stet.
part of app

fn App.grab(edit self) {
  @held = @under_straw()
  @hauling = @window.haul_time()
}

fn App.drop(edit self) { @held = none }
