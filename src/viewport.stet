// Which squares of the field each cell of the map shows. A terminal's cell is about twice as tall
// as it's wide, so a column covers half as many metres as a row.
import ./geometry { Point, Rect }

pub table Zoom | next: Zoom {
  whole_field  | :near
  near         | :each_square
  each_square  | :whole_field
}

type Scale = Int where it >= 1

// Columns and rows are counted from the field's corner, so its boundary is at -1.
pub type Viewport { pub readonly metres_per_row: Scale, first_column: Int, first_row: Int }

// If the field doesn't fit in `size`, the view keeps `focus` near its middle.
pub fn Viewport.new(field: Rect, size: (Int, Int), zoom: Zoom, focus: Point) -> Viewport {
  (columns, rows) = size
  metres_per_row = match zoom {
    :whole_field => max(scale_to_fit(2 * field.right, columns), scale_to_fit(field.bottom, rows))
    :near => 2
    :each_square => 1
  }

  whole = Viewport { metres_per_row, first_column: 0, first_row: 0 }
  cells = whole.cells_of(field)
  Viewport {
    metres_per_row,
    first_column: first_shown(cells.right, columns, whole.column_of(focus.x)),
    first_row: first_shown(cells.bottom, rows, whole.row_of(focus.y)),
  }
}

// This leaves a cell at each end for the boundary.
fn scale_to_fit(extent: Int, cells: Int) -> Int { extent.ceil_div(max(cells - 2, 1)) }

fn first_shown(total: Int, shown: Int, focus: Int) -> Int {
  if total + 2 <= shown { return (total - shown) / 2 }
  (focus - shown / 2).clamp(-1, total + 1 - shown)
}

pub fn Viewport.column_of(self, x: Int) -> Int {
  (2 * x + 1).floor_div(@metres_per_row) - @first_column
}

pub fn Viewport.row_of(self, y: Int) -> Int { y.floor_div(@metres_per_row) - @first_row }

// Returns the columns and rows that show any of these squares.
pub fn Viewport.cells_of(self, squares: Rect) -> Rect {
  // At the closest zoom a square has two columns, and `column_of` gives the second.
  extra_column = if @metres_per_row == 1 { 1 } else { 0 }
  Rect {
    left: @column_of(squares.left) - extra_column,
    top: @row_of(squares.top),
    right: @column_of(squares.right - 1) + 1,
    bottom: @row_of(squares.bottom - 1) + 1,
  }
}

pub fn Viewport.squares_of(self, column: Int, row: Int) -> Rect {
  half_metres = (column + @first_column) * @metres_per_row
  left = half_metres.floor_div(2)
  top = (row + @first_row) * @metres_per_row
  right = max((half_metres + @metres_per_row).floor_div(2), left + 1)
  Rect { left, top, right, bottom: top + @metres_per_row }
}
