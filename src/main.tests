// These tests run the real main on a fake terminal. Time is simulated, so waiting takes no time.
import sockets { FakeSignals }
import system { FakeEnv, FakeLog, FakeStdin, FakeStdout }
import unix { FakeTerminal }

with Env = FakeEnv.new(),
  Log = FakeLog.new(),
  Signals = FakeSignals.new(),
  Stdin = FakeStdin { input: [], stays_open: true },
  Stdout, Console = FakeStdout.new(),
  Terminal = FakeTerminal.new()

test "q quits, and the terminal is put back" {
  // If the q were lost, the program would rightly keep running.
  run_as_written()
  Stdin.after(2s, "q")
  expect main() == 0 and Terminal.mode is :normal
  expect Stdout.out.contains("quit")
}

test "the foam is drawn in the colors that the terminal has" {
  run_as_written()
  Env.vars["TERM"] = "xterm-256color"
  (name, value, is_true_color, is_numbered) = each(
    ("COLORTERM", "truecolor", true, false),
    ("COLORTERM", "", false, true),
    ("NO_COLOR", "1", false, false),
  )
  Env.vars[name] = value
  Stdin.after(1s, "q")
  expect main() == 0
  expect Stdout.out.contains("48;2;") == is_true_color
    and Stdout.out.contains("48;5;") == is_numbered

  // Only outlines have full blocks.
  expect Stdout.out.contains("█") == (name == "NO_COLOR")
}

test "Ctrl-C isn't a success" {
  run_as_written()
  Stdin.after(1s, "\x03")
  expect main() == 130
}

test "the terminal is put back after SIGTERM" {
  run_as_written()  // If the signal were lost, the program would rightly keep running.
  Signals.after(1s, :term)
  _ = main()
  expect Terminal.mode is :normal and Signals.exit_signal == :term
}

test "it says so if there's no terminal" {
  Terminal.attached = false
  expect main() == 1 and Log.lines.any(line => line.contains("can't use the terminal"))
}
