// Runs a view on the terminal, and tells it the time.
import screen_io { ScreenIo }
import extra/term_ui as ui
import ./reports { Filtered }

pub fn run<S: Copy + Owned>(
  edit state: S,
  view: concurrent fn(edit S, edit ui.ViewProvider, Duration),
) -> ui.Ending {
  filtered = Filtered {}
  with ScreenIo = filtered {
    ui.run(edit state, ui.Options { uses_mouse: true }, (edit draft, edit provider) => {
      now = with ui.View = edit provider { ui.elapsed() }
      view(edit draft, edit provider, now)
    })
  }
}
