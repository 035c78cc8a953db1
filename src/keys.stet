// Keys that several screens share.
import extra/term_ui as ui
import extra/tui { Key }
import ./geometry { Point }

const long_step = 10

table Arrow | key: Key | letter: Char | capital: Char | x: Int | y: Int {
  west      | :left    | 'h'          | 'H'           | -1     | 0
  south     | :down    | 'j'          | 'J'           | 0      | 1
  north     | :up      | 'k'          | 'K'           | 0      | -1
  east      | :right   | 'l'          | 'L'           | 1      | 0
}

// Returns the metres to move, if an arrow was pressed. Some terminals don't send Shift with an
// arrow, so the letters work too.
pub fn pressed_step() -> Point? {
  var step: Point? = none
  for arrow in Arrow.all {
    if ui.is_pressed(arrow.key) or ui.is_pressed(:char(arrow.letter)) {
      step = Point { x: arrow.x, y: arrow.y }
    }

    if ui.is_pressed(arrow.key, mods: :shift) or ui.is_pressed(:char(arrow.capital)) {
      step = Point { x: arrow.x * long_step, y: arrow.y * long_step }
    }
  }

  step
}

pub fn is_digit_pressed(digit: Int) -> Bool {
  require 0 <= digit <= 9

  ui.is_pressed(:char(Char('0' + u8(digit))))
}
