// Takes two kinds of mouse reports out of the input, before term_ui sees them:
// - The release of any button but the left. term_ui takes that as the end of a drag, and then drops
//   what the mouse does outside the window, even letting go of the left button.
// - A drag that the next report overtakes. The view runs for each, so in a large window a fast hand
//   would leave the straw seconds behind.
import screen_io { ScreenIo }
import extra/tui { MouseAction }

// A report that's split between two reads gets through.
fn thin_out(input: [u8]) -> List<u8> {
  var parser = tui.InputParser.new(input.size), kept = List<u8>(), rest = input
  var last_act: MouseAction? = none, last_at = 0
  parser.push(input)
  while parser.next() is some(event) {
    :mouse(mouse) = event else continue
    report = parser.last_bytes()
    (keys, some(after)) = rest.cut_bytes(report) else panic("the report came from the input")
    rest = after
    if not keys.is_empty() { last_act = none }
    kept.extend(keys)

    if mouse.act is :release(some(button)) and button != :left { continue }
    if mouse.act is :drag(_) and last_act == mouse.act { kept.truncate(last_at) }
    last_act = mouse.act
    last_at = kept.size
    kept.extend(report)
  }

  kept.extend(rest)
  kept
}

// The screen of the `with` around this one, with its input passed through `thin_out`.
pub data Filtered {}

pub Filtered is ScreenIo {
  forward size, palette, is_full_screen, hold, release, draw, write, wait_for_resize, suspend

  fn read(self, max_bytes: Size) -> ScreenIo.read {
    answer = ScreenIo.read(max_bytes)
    if answer is :bytes(input) { :bytes(thin_out(input)) } else { answer }
  }
}
