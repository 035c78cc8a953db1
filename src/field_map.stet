// Draws the field from above. Everything has a mark of its own as well as a colour, so the map can
// be read on a terminal that has no colours.
import extra/tui { Color, Frame, Run, Style }
import ./brush { Brush }
import ./field { Field }
import ./geometry { Point, Rect }
import ./pitch { Pitch }
import ./rates { Rates }
import ./viewport { Viewport, Zoom }
import ./wear

// A cell usually covers several squares, and shows the one that's latest in this table.
table Shade   | mark: Str | color: Color   | background: Color {
  sound       | " "       | :numbered(28)  | :numbered(22)
  new_turf    | "\""      | :numbered(120) | :numbered(28)
  scuffed     | "·"       | :numbered(149) | :numbered(64)
  thin        | "░"       | :numbered(185) | :numbered(100)
  nearly_bare | "▒"       | :numbered(214) | :numbered(130)
  path        | "="       | :numbered(252) | :numbered(242)
  fence       | "#"       | :numbered(252) | :numbered(236)
  worn_out    | "▓"       | :numbered(196) | :numbered(124)
}

fn Shade.style(self) -> Style { Style { color: @color, background: @background } }

pub fn legend() -> List<Run> {
  entries: [(Shade, Str); 7] = [
    (:scuffed, "25%"),
    (:thin, "50%"),
    (:nearly_bare, "75% worn"),
    (:worn_out, "to replace"),
    (:new_turf, "new turf"),
    (:path, "path"),
    (:fence, "fence"),
  ]
  entries.flat_map(((shade, title)) => [
    Run { text: shade.mark, style: shade.style() },
    Run { text: " {title}  " },
  ])
}

pub data Scene {
  field: read Field,
  pitches: [Pitch],
  rates: Rates,
  focus: Point,
  zoom: Zoom = :whole_field,
  selected: Size? = none,
  is_misplaced: Bool = false,  // whether the selected pitch can't stay where it is
  brush: Brush? = none,
}

// A scene that has been fitted to a frame.
data Picture {
  field: read Field,
  wear: List<List<Int>>,
  wear_limit: Int,
  view: Viewport,
  screen: Rect,
}

fn Picture.shade_at(self, x: Int, y: Int) -> Shade {
  square = @field.at(x, y)
  if square is :fence { return :fence }
  if square is :path { return :path }

  match @wear[y][x] * 100 / @wear_limit {
    0..=24 => if square is :new_turf { :new_turf } else { :sound }
    25..=49 => :scuffed
    50..=74 => :thin
    75..=99 => :nearly_bare
    else => :worn_out
  }
}

fn Picture.shade_of_cell(self, column: Int, row: Int) -> Shade {
  inside = @view.squares_of(column, row).intersection(@field.bounds())
  if inside.is_empty() { return :fence }

  var shown = Shade.sound
  for y in inside.top..inside.bottom {
    for x in inside.left..inside.right {
      shade = @shade_at(x, y)
      if Int(shade) > Int(shown) { shown = shade }
    }
  }

  shown
}

pub fn draw(edit frame: Frame, scene: Scene) {
  // While damage is being drawn, this season's wear would hide it.
  in_play = if scene.brush is none { scene.pitches } else { [] }
  picture = Picture {
    field: scene.field,
    wear: wear.forecast(scene.field, in_play, scene.rates),
    wear_limit: wear.limit(scene.rates),
    view: Viewport.new(scene.field.bounds(), (frame.columns, frame.rows), scene.zoom, scene.focus),
    screen: Rect { left: 0, top: 0, right: frame.columns, bottom: frame.rows },
  }

  picture.draw_ground(edit frame)
  if scene.selected is some(index) {
    picture.draw_outline(edit frame, scene.pitches[index].area_with_margin(), :margin)
  }

  for index, pitch in scene.pitches {
    if scene.selected != index { picture.draw_pitch(edit frame, pitch, :plain) }
  }

  if scene.selected is some(index) {
    pen: Pen = if scene.is_misplaced { :misplaced } else { :selected }
    picture.draw_pitch(edit frame, scene.pitches[index], pen)
  }

  if scene.brush is some(brush) { picture.draw_brush(edit frame, brush) }
}

fn Picture.draw_ground(self, edit frame: Frame) {
  cells = @view.cells_of(@field.bounds()).grown(1).intersection(@screen)
  for row in cells.top..cells.bottom {
    for column in cells.left..cells.right {
      shade = @shade_of_cell(column, row)
      frame.put(column, row, shade.mark, shade.style())
    }
  }
}

fn Picture.draw_brush(self, edit frame: Frame, brush: Brush) {
  style = Style { color: :numbered(16), background: :numbered(51) }
  for area in brush.stroke() {
    cells = @view.cells_of(area).intersection(@screen)
    for row in cells.top..cells.bottom {
      for column in cells.left..cells.right { frame.put(column, row, "+", style) }
    }
  }

  frame.put(@view.column_of(brush.cursor.x), @view.row_of(brush.cursor.y), "@", style)
}

// `box` is a box of three rows by three columns. A line gives way to any shade from `yields_from`
// on, so a goal line doesn't hide a worn-out goalmouth, and a margin doesn't hide a path.
table Pen   | box: Str    | color: Color   | yields_from: Shade {
  plain     | "┌─┐│ │└─┘" | :numbered(231) | :worn_out
  selected  | "╔═╗║ ║╚═╝" | :numbered(226) | :worn_out
  misplaced | "xxxx xxxx" | :numbered(213) | :path
  margin    | "╭╌╮╎ ╎╰╌╯" | :numbered(229) | :path
}

fn Pen.may_cover(self, shade: Shade) -> Bool { Int(shade) < Int(@yields_from) }

fn Picture.draw_pitch(self, edit frame: Frame, pitch: Pitch, pen: Pen) {
  @draw_outline(edit frame, pitch.area(), pen)
  @draw_name(edit frame, pitch, pen)
}

// The name gives way as the lines do, so it goes in the first row where it hides nothing.
fn Picture.draw_name(self, edit frame: Frame, pitch: Pitch, pen: Pen) {
  cells = @view.cells_of(pitch.area())
  room = cells.width() - 2
  if room <= 0 { return }

  name = tui.truncate(pitch.name, room)
  left = cells.left + 1
  right = left + tui.display_width(name)
  for row in cells.top..cells.bottom {
    if every column in left..right { pen.may_cover(@shade_of_cell(column, row)) } {
      return frame.put(left, row, name, Style { color: :numbered(16), background: pen.color })
    }
  }
}

fn Picture.draw_outline(self, edit frame: Frame, area: Rect, pen: Pen) {
  cells = @view.cells_of(area)
  visible = cells.intersection(@screen)
  box = pen.box.char_list()
  for row in visible.top..visible.bottom {
    for column in visible.left..visible.right {
      line = box[3 * third(row, cells.top, cells.bottom) + third(column, cells.left, cells.right)]
      if line == ' ' { continue }

      shade = @shade_of_cell(column, row)
      if pen.may_cover(shade) {
        frame.put(column, row, "{line}", Style { color: pen.color, background: shade.background })
      }
    }
  }
}

// Returns 0 at the start of a range, 2 at its end and 1 in between.
fn third(at: Int, start: Int, end: Int) -> Size {
  if at == start { 0 } else if at == end - 1 { 2 } else { 1 }
}
