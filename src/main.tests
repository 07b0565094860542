// These tests run the real main on a fake terminal. Time is simulated, so waiting takes no time.
import sockets { FakeSignals }
import system { FakeEnv, FakeLog, FakeStdin, FakeStdout }
import unix { FakeTerminal }
import extra/tui
import ./mouse_reports { Mouse }

with Env = FakeEnv.new(),
  Log = FakeLog.new(),
  Signals = FakeSignals.new(),
  Stdin = FakeStdin { input: [], stays_open: true },
  Stdout, Console = FakeStdout.new(),
  Terminal = FakeTerminal.new()

test "q quits, and the terminal is put back" {
  // If the q were lost, the program would rightly keep running.
  run_as_written()
  Stdin.after(2s, "q")
  expect main() == 0 and Terminal.mode is :normal
  expect Stdout.out.contains("quit")
}

test "the foam is painted in the colors that the terminal has" {
  run_as_written()
  Env.vars["TERM"] = "xterm-256color"
  (name, value, is_true_color, is_numbered) = each(
    ("COLORTERM", "truecolor", true, false),
    ("COLORTERM", "", false, true),
    ("NO_COLOR", "1", false, false),
  )
  Env.vars[name] = value
  Stdin.after(1s, "q")
  expect main() == 0
  expect Stdout.out.contains("48;2;") == is_true_color
    and Stdout.out.contains("48;5;") == is_numbered

  // Only outlines have full blocks.
  expect Stdout.out.contains("█") == (name == "NO_COLOR")
}

test "Ctrl-C isn't a success" {
  run_as_written()
  Stdin.after(1s, "\x03")
  expect main() == 130
}

test "the terminal is put back after SIGTERM" {
  run_as_written()  // If the signal were lost, the program would rightly keep running.
  Signals.after(1s, :term)
  _ = main()
  expect Terminal.mode is :normal and Signals.exit_signal == :term
}

test "it says so if there's no terminal" {
  Terminal.attached = false
  expect main() == 1 and Log.lines.any(line => line.contains("can't use the terminal"))
}

// --help ends the process by itself, so it's tried on the built program, in test/help.sh.
test "it takes no operands" {
  Env.arguments = ["extra"]
  expect main() == 2 and Log.lines == ["foam: it doesn't take any operands (see --help)"]
}

// Whether a terminal that has been sent this output would report what the mouse does.
fn is_reported(output: [u8], act: tui.MouseAction) -> Bool {
  var pane = tui.Pane.new(80, 24, 0)
  _ = pane.push(output)
  event = tui.Event.mouse(tui.MouseEvent { act, column: 5, row: 5, mods: :plain })
  not pane.encode_event(event, 0, 0).is_empty()
}

test "the terminal reports the mouse until q, Ctrl-C or SIGTERM" {
  run_as_written()
  key = each("q", "\x03", "")
  if key.is_empty() { Signals.after(1s, :term) } else { Stdin.after(1s, key) }
  _ = main()

  first_frame = Stdout.out.find_bytes("quit") else panic("it never showed the help")
  for act in [tui.MouseAction.press(:left), :drag(:left)] {
    expect is_reported(Stdout.out[..first_frame], act) and not is_reported(Stdout.out, act)
  }
}

test "a release outside the window lets go, even after a click of another button" {
  run_as_written()
  (down, up) =
    each((Mouse.middle_press, Mouse.middle_release), (Mouse.right_press, Mouse.right_release))
  Stdin.after(4s, Mouse.press.at(19, 9))
  Stdin.after(4100ms, down.at(19, 9))
  Stdin.after(4200ms, up.at(19, 9))
  Stdin.after(4300ms, Mouse.drag.at(499, 9) + Mouse.release.at(499, 9))
  Stdin.after(4400ms, "q")
  expect main() == 0 and Stdout.out.contains("drop")

  (_, since_grab) = Stdout.out.cut_bytes("drop")
  expect since_grab is some(output) and output.contains("grab")
}
