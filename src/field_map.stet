// Draws the field from above. Everything has a mark of its own as well as a colour, so the map can
// be read on a terminal that has no colours.
import extra/tui { Color, Frame, Style }
import ./field { Field }
import ./geometry { Point, Rect }
import ./viewport { Viewport, Zoom }

// A cell usually covers several squares, and shows the one that's latest in this table.
table Shade   | mark: Str | color: Color   | background: Color {
  sound       | " "       | :numbered(28)  | :numbered(22)
  new_turf    | "\""      | :numbered(120) | :numbered(28)
  scuffed     | "·"       | :numbered(149) | :numbered(64)
  thin        | "░"       | :numbered(185) | :numbered(100)
  nearly_bare | "▒"       | :numbered(214) | :numbered(130)
  path        | "="       | :numbered(252) | :numbered(242)
  fence       | "#"       | :numbered(252) | :numbered(236)
  worn_out    | "▓"       | :numbered(196) | :numbered(124)
}

fn Shade.style(self) -> Style { Style { color: @color, background: @background } }

pub data Scene { field: read Field, zoom: Zoom, focus: Point }

fn Scene.shade_at(self, x: Int, y: Int) -> Shade {
  square = @field.at(x, y)
  if square is :fence { return :fence }
  if square is :path { return :path }

  match square.damage() {
    0..=24 => if square is :new_turf { :new_turf } else { :sound }
    25..=49 => :scuffed
    50..=74 => :thin
    75..=99 => :nearly_bare
    else => :worn_out
  }
}

fn Scene.shade_of(self, squares: Rect) -> Shade {
  inside = squares.intersection(@field.bounds())
  if inside.is_empty() { return :fence }

  var shown = Shade.sound
  for y in inside.top..inside.bottom {
    for x in inside.left..inside.right {
      shade = @shade_at(x, y)
      if Int(shade) > Int(shown) { shown = shade }
    }
  }

  shown
}

pub fn draw(edit frame: Frame, scene: Scene) {
  view = Viewport.new(scene.field.bounds(), (frame.columns, frame.rows), scene.zoom, scene.focus)
  screen = Rect { left: 0, top: 0, right: frame.columns, bottom: frame.rows }
  cells = view.cells_of(scene.field.bounds()).grown(1).intersection(screen)
  for row in cells.top..cells.bottom {
    for column in cells.left..cells.right {
      shade = scene.shade_of(view.squares_of(column, row))
      frame.put(column, row, shade.mark, shade.style())
    }
  }
}
