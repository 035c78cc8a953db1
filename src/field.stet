// The ground as the groundskeeper drew it, in squares of one metre.
import ./geometry { Rect, Side }

pub type Percent = Int where 0 <= it <= 100

pub type Square =
  | grass(damage: Percent)  // how much of its life earlier seasons have used
  | new_turf                // grass that was replaced last summer
  | fence
  | path

pub fn Square.is_turf(self) -> Bool { self is :grass(_) | :new_turf }

pub fn Square.damage(self) -> Percent {
  if self is :grass(damage) { damage } else { 0 }
}

// Copies of a field share the rows that are the same, which keeps the history for undo small.
pub type Field {
  pub readonly width: Side,
  pub readonly height: Side,
  pub readonly rows: List<Frozen<List<Square>>>,
} where rows.size == height and every row in rows { row.value.size == width }

pub fn Field.new(width: Side, height: Side) -> Field {
  claim result.width == width and result.height == height
  claim every row in result.rows {
    every square in row.value { square is :grass(0) }
  }

  Field { width, height, rows: List.filled(height, Frozen.of(List.filled(width, Square.grass(0)))) }
}

// The north-west corner stays where it is, and any new ground is fresh grass.
pub fn Field.resized(self, width: Side, height: Side) -> Field {
  claim result.width == width and result.height == height
  claim every y in 0..height {
    every x in 0..width {
      result.rows[y].value[x]
        == if x < @width and y < @height { @rows[y].value[x] } else { :grass(0) }
    }
  }

  var resized = Field.new(width, height)
  for y in 0..min(height, @height) {
    for x in 0..min(width, @width) { resized.set(x, y, @at(x, y)) }
  }

  resized
}

pub fn Field.bounds(self) -> Rect { Rect { left: 0, top: 0, right: @width, bottom: @height } }

pub fn Field.at(self, x: Int, y: Int) -> Square {
  require @bounds().has(x, y)

  @rows[y].value[x]
}

pub fn Field.set(edit self, x: Int, y: Int, square: Square) {
  require @bounds().has(x, y)

  claim @width == old @width and @height == old @height
  claim @rows[y].value == (old @rows)[y].value.with_item_at(x, square)
  claim every other in 0..@height { other == y or @rows[other] == (old @rows)[other] }

  @rows[y].edit_value(row => row[x] = square)
}

pub table Obstacle | title: Str {
  boundary         | "the edge of the field"
  fence            | "a fence"
  path             | "a path"
}

pub spec fn Field.is_all_turf(self, area: Rect) -> Bool {
  0 <= area.left
    and area.right <= @width
    and 0 <= area.top
    and area.bottom <= @height
    and every y in area.top..area.bottom {
      every x in area.left..area.right { @rows[y].value[x].is_turf() }
    }
}

// Whether every fence and path of `other` is still there.
pub spec fn Field.has_obstacles_of(self, other: Field) -> Bool {
  @width == other.width and @height == other.height and every y in 0..@height {
    every x in 0..@width {
      other.rows[y].value[x].is_turf() or @rows[y].value[x] == other.rows[y].value[x]
    }
  }
}

// Whether all the turf of `other` is still there, and just as worn.
pub spec fn Field.has_turf_of(self, other: Field) -> Bool {
  @width == other.width and @height == other.height and every y in 0..@height {
    every x in 0..@width {
      not other.rows[y].value[x].is_turf() or @rows[y].value[x] == other.rows[y].value[x]
    }
  }
}

pub fn Field.obstacle_in(self, area: Rect) -> Obstacle? {
  claim (result is none) == @is_all_turf(area)

  if area.intersection(@bounds()) != area { return :boundary }
  for y in area.top..area.bottom {
    for x in area.left..area.right {
      match @rows[y].value[x] {
        :fence => return :fence
        :path => return :path
        :grass(_) | :new_turf => {}
      }
    }
  }

  none
}
