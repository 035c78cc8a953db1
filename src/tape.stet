// How to find a pitch's corners with a tape from each of two fixed posts.
import ./geometry { Point }
import ./pitch { Pitch }

// Metres, to the centimetre.
pub type Distance = Decimal(2)

// A post may stand outside the field, as the corner of a clubhouse does.
pub type Coordinate = Distance where -2000 <= it <= 2000

pub data Post { x: Coordinate, y: Coordinate }

pub data Posts { a: Post, b: Post } where a != b, "the posts have to be in different places"

// Two tapes meet at two places, one on each side of the line between the posts. This is the side as
// it's seen from post A, facing post B.
pub table Hand | title: Str {
  left         | "left"
  right        | "right"
  in_line      | "in line"
}

pub table Corner | title: Str   | is_east: Bool | is_south: Bool {
  north_west     | "North-west" | false         | false
  north_east     | "North-east" | true          | false
  south_east     | "South-east" | true          | true
  south_west     | "South-west" | false         | true
}

pub data Measurement {
  from_a: Distance,
  from_b: Distance,
  hand: Hand,
  is_shallow: Bool,  // the tapes are so nearly in line that a little slack moves the corner far
}

const shallow_degrees = 15.0

pub fn Corner.of(self, pitch: Pitch) -> Point {
  area = pitch.area()
  Point {
    x: if @is_east { area.right } else { area.left },
    y: if @is_south { area.bottom } else { area.top },
  }
}

pub fn Posts.measure(self, point: Point) -> Measurement {
  (ax, ay) = (100 * point.x - @a.x.units, 100 * point.y - @a.y.units)
  (bx, by) = (100 * point.x - @b.x.units, 100 * point.y - @b.y.units)
  (from_a, from_b) = (hypotenuse(ax, ay), hypotenuse(bx, by))

  // This is the product of the two lengths and the sine of the angle between the tapes.
  cross = ax * by - ay * bx
  Measurement {
    from_a,
    from_b,
    hand: if cross > 0 { :right } else if cross < 0 { :left } else { :in_line },
    is_shallow: F64(cross.abs())
      < F64(from_a.units * from_b.units) * shallow_degrees.to_radians().sin(),
  }
}

pub fn Posts.separation(self) -> Distance {
  hypotenuse(@b.x.units - @a.x.units, @b.y.units - @a.y.units)
}

pub fn diagonal(pitch: Pitch) -> Distance { hypotenuse(100 * pitch.length, 100 * pitch.width) }

// The two sides are in centimetres.
fn hypotenuse(dx: Int, dy: Int) -> Distance {
  claim is_nearest_root(result.units, dx * dx + dy * dy)

  half_centimetres = (4 * (dx * dx + dy * dy)).isqrt()
  Distance.units((half_centimetres + 1) / 2)
}

// The square root of `square` is within a half of `root`.
spec fn is_nearest_root(root: Int, square: Int) -> Bool {
  (low, high) = (max(2 * root - 1, 0), 2 * root + 1)
  root >= 0 and low * low <= 4 * square < high * high
}
