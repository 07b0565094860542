const press = "\x1b[<0;5;5M"
const release = "\x1b[<0;5;5m"
const right_release = "\x1b[<2;5;5m"
const wheel = "\x1b[<65;5;5M"

fn drag(column: Int) -> Text { "\x1b[<32;{column};5M" }

fn thinned(input: Str) -> Text { thin_out(input).into_text() else panic("it cut a character") }

test "only the left button's release gets through" {
  expect thinned("{press}a{right_release}b{release}") == "{press}ab{release}"
}

test "of a burst of drags, only the last gets through" {
  burst = List.filled_by(400, column => drag(column + 1)).join("")
  expect thinned(press + burst + release) == press + drag(400) + release
}

test "a drag is kept if anything comes before the next, since that may act at the straw" {
  between = each("p", "\x1b[A", press, release, wheel, "\x1b[<34;5;5M")
  expect thinned(drag(1) + drag(2) + between + drag(1) + drag(3)) == drag(2) + between + drag(3)
  expect thinned(drag(1) + "p" + right_release + drag(2)) == drag(1) + "p" + drag(2)
}

test "every notch of the wheel gets through" { expect thinned(wheel.repeat(3)) == wheel.repeat(3) }

test "a report that's split between two reads stays whole" {
  input = drag(10) + drag(20) + drag(30)
  at = each(drag(10).size + 1..2 * drag(10).size)
  expect thinned(input[..at]) + thinned(input[at..]) == input
}

table Piece   | bytes: Str {
  left_drag   | "\x1b[<32;7;5M"
  old_drag    | "\x1b[M@%%"
  let_go      | "\x1b[<2;5;5m"
  opening     | "\x1b[<32;"
  escape      | "\x1b"
  paste_start | "\x1b[200~"
  paste_end   | "\x1b[201~"
  quit        | "q"
}

test "no jumble of input loses a key" (pieces: List<Piece>) {
  input = pieces.map(piece => piece.bytes).join("")
  expect thinned(input).count("q") == input.count("q")
}

test "any bytes can be thinned out" (input: List<u8>) { expect thin_out(input).size <= input.size }
