// Types into the built program, PROGRAM, on a terminal of its own, and checks what it paints.
//
// Whole screens are tested with a ui.Session, in src/view.tests and src/keys.
import exec
import net
import settings
import tasks
import extra/tui

// Plays the program's output on `screen`, which is a terminal emulator, and presses these keys five
// times a second, until it shows `text`.
fn press_until(terminal: net.Conn, edit screen: tui.Pane, keys: Str, text: Str) {
  started = Clock.monotonic()
  while not screen.frame(0).text().contains(text) {
    pressed = Clock.monotonic()
    if pressed - started > 2m { panic("it didn't show {text}, but {screen.frame(0).text()}") }
    terminal.add(keys.bytes)
    while Clock.monotonic() - pressed < 200ms {
      // A screen with one bubble has no walls to tremble, so there may be no output.
      output = tasks.limit_waits(200ms, () => terminal.next()) catch _ { break }
      _ = screen.push(output else panic("it ended before it showed {text}"))
    }
  }
}

// Drags a bubble, presses every key, pops until one bubble is left, cuts that, and quits.
fn play(columns: tui.Dimension, rows: tui.Dimension) {
  program = settings.program("PROGRAM") else panic("PROGRAM isn't set")
  options = exec.Start {
    input: :terminal,
    output: :terminal,
    error: :terminal,
    rows: u16(rows),
    columns: u16(columns),
    input_permit: exec.any_input(),
  }

  :started(child) = exec.start(program, options) else panic("it didn't start")
  terminal = Exec.stream(child, :input) else panic("it has no terminal")
  var screen = tui.Pane.new(columns, rows, 0)
  press_until(terminal, edit screen, "", "q quit")
  press_until(terminal, edit screen, "\x1b[<0;3;2M\x1b[<32;{columns};{rows}M", "b drop")
  press_until(terminal, edit screen, "\x1b[<0;{columns};{rows}m", "b grab")
  terminal.add("bfhjklHJKL gdncs".bytes)
  press_until(terminal, edit screen, "ppppd", "The last bubble")

  // Only a cut can leave another bubble for g to squeeze.
  terminal.add("Hc".bytes)
  press_until(terminal, edit screen, "gggggggggg", "The other bubbles")
  terminal.add("q".bytes)

  // Read to the end, since it can't end while the terminal's buffer is full.
  var last_words = List<u8>()
  while tasks.limit_waits(10s, () => terminal.next()) is some(output) { last_words.extend(output) }
  if not exec.wait_for_end(child) is :exited(0) { panic("it didn't end cleanly") }

  // A panic in the view only undoes its event. It's printed at the end, and the exit code is 0.
  if last_words.find_bytes("task stopped") is some(at) {
    report = last_words[at..].utf8_lossy()
    panic("it panicked: {report}")
  }
}

fn main() {
  play(20, 5)
  play(80, 24)
  play(400, 110)
}
