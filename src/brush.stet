// The groundskeeper's tool for drawing fences, paths and last season's damage.
import ./field { Field, Square }
import ./geometry { Point, Rect }

pub type Shape = box | line

// With no mark, it paints just the square under the cursor.
pub data Brush { cursor: Point, mark: Mark? = none }

// The other end of a box or a line.
pub data Mark { at: Point, shape: Shape }

pub fn Brush.move(edit self, step: Point, field: Field) {
  @cursor.x = (@cursor.x + step.x).clamp(0, field.width - 1)
  @cursor.y = (@cursor.y + step.y).clamp(0, field.height - 1)
}

pub fn Brush.start(edit self, shape: Shape) { @mark = Mark { at: @cursor, shape } }

// The squares that it would paint.
pub fn Brush.stroke(self) -> List<Rect> {
  mark = @mark else return [box_between(@cursor, @cursor)]
  match mark.shape {
    :box => [box_between(mark.at, @cursor)]
    :line => line_between(mark.at, @cursor).map(point => box_between(point, point))
  }
}

pub fn box_between(a: Point, b: Point) -> Rect {
  Rect {
    left: min(a.x, b.x),
    top: min(a.y, b.y),
    right: max(a.x, b.x) + 1,
    bottom: max(a.y, b.y) + 1,
  }
}

fn line_between(from: Point, to: Point) -> List<Point> {
  steps = max((to.x - from.x).abs(), (to.y - from.y).abs())
  if steps == 0 { return [from] }
  List.filled_by(steps + 1, step => Point {
    x: part_way(from.x, to.x, step, steps),
    y: part_way(from.y, to.y, step, steps),
  })
}

// This rounds to the nearest metre.
fn part_way(from: Int, to: Int, step: Int, steps: Int) -> Int {
  from + (2 * (to - from) * step + steps).floor_div(2 * steps)
}

// Turf only replaces turf, so it can be swept over a fence or a path.
pub fn Brush.paint(self, edit field: Field, square: Square) {
  claim if square.is_turf() { field.has_obstacles_of(old field) }

  _ = @cover(edit field, square, over: if square.is_turf() { :turf } else { :anything })
}

// Turns fences and paths into unworn grass, and returns how many squares that was.
pub fn Brush.remove_obstacles(self, edit field: Field) -> Int {
  claim field.has_turf_of(old field)

  @cover(edit field, :grass(0), over: :obstacles)
}

type Ground = turf | obstacles | anything

fn Ground.has(self, square: Square) -> Bool {
  match self {
    :turf => square.is_turf()
    :obstacles => not square.is_turf()
    :anything => true
  }
}

// Puts `square` on one kind of ground within the stroke, and returns how many squares that was.
fn Brush.cover(self, edit field: Field, square: Square, over: Ground) -> Int {
  var count = 0
  for area in @stroke() {
    for y in area.top..area.bottom {
      for x in area.left..area.right {
        if over.has(field.at(x, y)) {
          field.set(x, y, square)
          count += 1
        }
      }
    }
  }

  count
}
