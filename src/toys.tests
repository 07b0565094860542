// Lets time pass for an App, with no view. There are 30 ticks in a second.
import ./app { App, Window }
import ./grid { Grid }

pub fn wait(edit toy: App, ticks: Int) {
  for _ in 0..ticks { toy.tick() }
}

// A fresh batch gets six seconds to fill its tray, unless a test says otherwise.
pub const settling_ticks = 182

pub fn settled(width: Size, height: Size, seed: u64, ticks: Int = settling_ticks) -> App {
  var toy = App.new(Window { width, height }, seed)
  wait(edit toy, ticks)
  toy
}

// Returns the cells as they are now, and after each of these ticks.
pub fn film(edit toy: App, ticks: Int) -> List<Grid> {
  var stills: List<Grid> = [toy.soap.cells]
  for _ in 0..ticks {
    toy.tick()
    stills.push(toy.soap.cells)
  }

  stills
}

// Waits ten seconds, which a foam has to calm down in, and films the end of them.
pub fn film_after_ten_seconds(edit toy: App) -> List<Grid> {
  wait(edit toy, 280)
  film(edit toy, 20)
}
