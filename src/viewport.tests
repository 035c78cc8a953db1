import ./geometry { Side }

type Cells = Int where 3 <= it <= 300

test "the whole field and its boundary fit on the map" (
  width: Side,
  height: Side,
  columns: Cells,
  rows: Cells,
) {
  field = Rect { left: 0, top: 0, right: width, bottom: height }
  cells =
    Viewport.new(field, (columns, rows), :whole_field, field.centre()).cells_of(field).grown(1)
  expect cells.left >= 0 and cells.top >= 0 and cells.right <= columns and cells.bottom <= rows
}

test "the focus is on the map, in a cell that shows it" (
  x: Side,
  y: Side,
  columns: Cells,
  rows: Cells,
  zoom: Zoom,
) {
  field = Rect { left: 0, top: 0, right: 1000, bottom: 1000 }
  focus = Point { x: x - 1, y: y - 1 }
  view = Viewport.new(field, (columns, rows), zoom, focus)
  (column, row) = (view.column_of(focus.x), view.row_of(focus.y))
  expect 0 <= column < columns and 0 <= row < rows
  expect view.squares_of(column, row).has(focus.x, focus.y)
}
