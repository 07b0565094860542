import ./mouse_reports { Mouse }

const press = Mouse.press.at(4, 4)
const release = Mouse.release.at(4, 4)
const right_release = Mouse.right_release.at(4, 4)
const wheel = Mouse.wheel_down.at(4, 4)

fn drag(column: Int) -> Text { Mouse.drag.at(column, 4) }

fn thinned(input: Str) -> Text { thin_out(input).into_text() else panic("it cut a character") }

test "only the left button's release gets through" {
  expect thinned("{press}a{right_release}b{release}") == "{press}ab{release}"
}

test "of a burst of drags, only the last gets through" {
  burst = List.filled_by(400, column => drag(column)).join("")
  expect thinned(press + burst + release) == press + drag(399) + release
}

test "a drag is kept if anything comes before the next, since that may act at the straw" {
  between = each("p", "\x1b[A", press, release, wheel, Mouse.right_drag.at(4, 4))
  expect thinned(drag(1) + drag(2) + between + drag(1) + drag(3)) == drag(2) + between + drag(3)
  expect thinned(drag(1) + "p" + right_release + drag(2)) == drag(1) + "p" + drag(2)
}

test "every notch of the wheel gets through" { expect thinned(wheel.repeat(3)) == wheel.repeat(3) }

test "a report that's split between two reads stays whole" {
  input = drag(10) + drag(20) + drag(30)
  at = each(drag(10).size + 1..2 * drag(10).size)
  expect thinned(input[..at]) + thinned(input[at..]) == input
}

type Piece = left_drag | old_drag | let_go | opening | escape | paste_start | paste_end | quit

table Piece.bytes(self) -> Text {
  :left_drag   => drag(6)
  :old_drag    => Mouse.drag.old_style_at(4, 4)
  :let_go      => right_release
  :opening     => drag(6).first_bytes(6)
  :escape      => "\x1b"
  :paste_start => "\x1b[200~"
  :paste_end   => "\x1b[201~"
  :quit        => "q"
}

test "no jumble of input loses a key" (pieces: List<Piece>) {
  input = pieces.map(piece => piece.bytes()).join("")
  expect thinned(input).count("q") == input.count("q")
}

test "any bytes can be thinned out" (input: List<u8>) { expect thin_out(input).size <= input.size }
