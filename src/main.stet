// foam
//
// Fills the terminal with soap foam until the user quits.
import cli
import io
import screen_io { ScreenIo }
import terminal
import extra/term_ui as ui
import ./event_loop
import ./view

// Inflate, shrink and pop bubbles in a colorful foam.
data Options is cli.Cli {}

// How long the program has to finish after a signal such as SIGTERM.
const time_to_stop = 5s

// Takes over the terminal, runs the view until it ends, and then puts the terminal back.
fn run_on_screen() -> ui.Ending {
  (ending, received) = terminal.full_screen(time_to_stop, screen => with ScreenIo = screen.io() {
    seed = Random.bytes(8).load_le64(0)
    var state = view.State.new(screen.size(), ScreenIo.palette(), seed)
    event_loop.run(edit state, (edit draft, edit provider, now) => with ui.View = edit provider {
      view.show(edit draft, now)
    })
  })

  // If a signal stopped the program, it exits by that signal once main has returned.
  if received is some(signal) { Signals.exit_with_signal(signal) }
  ending
}

fn main() -> u8 {
  _ = cli.read<Options>("foam") catch e { return cli.report(e) }
  ending = run_on_screen() catch e { return io.report(1, "foam: can't use the terminal: {e}") }

  match ending {
    :quit => 0
    :interrupted => 130  // as a shell reports Ctrl-C
  }
}
