// Places on the field, in whole metres. x runs east and y runs south from its north-west corner,
// and the square at (x, y) is the one that has that point as its own north-west corner.

// Every square of the field is held in memory, so its sides need a limit.
pub const max_side = 1000

pub type Side = Int where 1 <= it <= max_side
pub type Metres = Int where 0 <= it <= max_side

pub data Point { x: Int, y: Int }

// The squares from `left` and `top` up to, but not including, `right` and `bottom`.
pub data Rect { left: Int, top: Int, right: Int, bottom: Int }

pub fn Rect.width(self) -> Int { @right - @left }

pub fn Rect.height(self) -> Int { @bottom - @top }

pub fn Rect.has(self, x: Int, y: Int) -> Bool { @left <= x < @right and @top <= y < @bottom }

pub fn Rect.is_empty(self) -> Bool { @left >= @right or @top >= @bottom }

pub fn Rect.centre(self) -> Point { Point { x: (@left + @right) / 2, y: (@top + @bottom) / 2 } }

pub fn Rect.grown(self, metres: Int) -> Rect {
  Rect {
    left: @left - metres,
    top: @top - metres,
    right: @right + metres,
    bottom: @bottom + metres,
  }
}

pub fn Rect.intersection(self, other: Rect) -> Rect {
  Rect {
    left: max(@left, other.left),
    top: max(@top, other.top),
    right: min(@right, other.right),
    bottom: min(@bottom, other.bottom),
  }
}
