// Spells out what a terminal sends when the mouse is used. Columns and rows count from 0.

// The number and the last letter of each report.
pub table Mouse  | code: Int | ending: Str {
  press          | 0         | "M"
  drag           | 32        | "M"
  release        | 0         | "m"
  middle_press   | 1         | "M"
  middle_release | 1         | "m"
  right_press    | 2         | "M"
  right_drag     | 34        | "M"
  right_release  | 2         | "m"
  hover          | 35        | "M"
  wheel_up       | 64        | "M"
  wheel_down     | 65        | "M"
  wheel_left     | 66        | "M"
}

// What a key that's held down adds to the number.
pub table Modifier | code: Int {
  plain            | 0
  shift            | 4
  alt              | 8
  ctrl             | 16
}

pub fn Mouse.at(self, column: Int, row: Int, modifier: Modifier = :plain) -> Text {
  "\x1b[<{@code + modifier.code};{column + 1};{row + 1}{@ending}"
}

// The oldest terminals send a byte for each number, and the same code for any release.
pub fn Mouse.old_style_at(self, column: Int, row: Int) -> Text {
  code = if @ending == "m" { 3 } else { @code }
  "\x1b[M" + [code, column + 1, row + 1].map(number => "{Char(u8(32 + number))}").join("")
}

pub fn click(column: Int, row: Int) -> Text {
  Mouse.press.at(column, row) + Mouse.release.at(column, row)
}

expect Mouse.drag.at(6, 4) == "\x1b[<32;7;5M" and Mouse.drag.old_style_at(4, 4) == "\x1b[M@%%"
