// Hides the releases of all but the left button from term_ui. It takes any release as the end of a
// drag, and then drops what the mouse does outside the window, even letting go of the left button.
import colors { ColorSupport }
import screen_io { ScreenIo }
import extra/tui

// A report that's split between two reads gets through.
pub fn only_left(input: [u8]) -> List<u8> {
  var parser = tui.InputParser.new(input.size), kept = copy input
  parser.push(input)
  while parser.next() is some(event) {
    if event is :mouse(mouse) and mouse.act is :release(some(button)) and button != :left {
      kept = kept.replace(parser.last_bytes(), "")
    }
  }

  kept
}

// The screen of the `with` around this one, with its input passed through `only_left`.
pub data Filtered {}

pub Filtered is ScreenIo {
  fn read(self, max_bytes: Size) -> ScreenIo.read {
    answer = ScreenIo.read(max_bytes)
    if answer is :bytes(input) { :bytes(only_left(input)) } else { answer }
  }

  fn size(self) -> (Int, Int) { ScreenIo.size() }
  fn palette(self) -> ColorSupport { ScreenIo.palette() }
  fn is_full_screen(self) -> Bool { ScreenIo.is_full_screen() }
  fn hold(self) { ScreenIo.hold() }
  fn release(self) { ScreenIo.release() }
  fn draw(self, text: Str) -> ScreenIo.draw { ScreenIo.draw(text) }
  fn write(self, text: Str) { ScreenIo.write(text) }
  fn wait_for_resize(self) -> ScreenIo.wait_for_resize { ScreenIo.wait_for_resize() }
  fn suspend(self) -> ScreenIo.suspend { ScreenIo.suspend() }
}
