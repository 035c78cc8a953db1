// How to find a pitch's corners with a tape from each of two fixed posts.
import ./geometry { Point }
import ./pitch { Pitch }

// Metres, to the centimetre.
pub type Distance = Decimal(2)

// A post may stand outside the field, as the corner of a clubhouse does.
pub type Coordinate = Distance where -2000 <= it <= 2000

pub data Post { x: Coordinate, y: Coordinate }

pub data Posts { a: Post, b: Post } where a != b, "the posts have to be in different places"

pub table PostName | title: Str {
  a                | "A"
  b                | "B"
}

pub fn Posts.at(self, name: PostName) -> Post {
  if name is :a { @a } else { @b }
}

// Two tapes meet at two places, one on each side of the line between the posts. This is the side as
// it's seen from post A, facing post B.
pub table Hand | title: Str {
  left         | "left"
  right        | "right"
  in_line      | "in line"
}

pub table Corner | title: Str   | is_east: Bool | is_south: Bool {
  north_west     | "North-west" | false         | false
  north_east     | "North-east" | true          | false
  south_east     | "South-east" | true          | true
  south_west     | "South-west" | false         | true
}

pub data Measurement {
  from_a: Distance,
  from_b: Distance,
  hand: Hand,
  is_shallow: Bool,  // the tapes are so nearly in line that a little slack moves the corner far
}

// A short tape swings in a tight curve, so rounding moves the corner further.
fn shallow_degrees(shorter_tape: Distance) -> F64 {
  if shorter_tape < 2 { 30.0 } else { 15.0 }
}

pub fn Corner.of(self, pitch: Pitch) -> Point {
  spec across = if pitch.direction is :east_west { pitch.length } else { pitch.width }
  spec down = pitch.length + pitch.width - across
  claim result.x == pitch.x + if self is :north_east | :south_east { across } else { 0 }
  claim result.y == pitch.y + if self is :south_west | :south_east { down } else { 0 }

  area = pitch.area()
  Point {
    x: if @is_east { area.right } else { area.left },
    y: if @is_south { area.bottom } else { area.top },
  }
}

pub fn Posts.measure(self, point: Point) -> Measurement {
  claim @a.is_away_by(result.from_a, 100 * point.x, 100 * point.y)
  claim @b.is_away_by(result.from_b, 100 * point.x, 100 * point.y)
  claim (result.hand is :right) == (@rightward(100 * point.x, 100 * point.y) > 0)
  claim (result.hand is :left) == (@rightward(100 * point.x, 100 * point.y) < 0)

  (ax, ay) = (100 * point.x - @a.x.units, 100 * point.y - @a.y.units)
  (bx, by) = (100 * point.x - @b.x.units, 100 * point.y - @b.y.units)
  (from_a, from_b) = (hypotenuse(ax, ay), hypotenuse(bx, by))

  // This is the product of the two lengths and the sine of the angle between the tapes.
  cross = ax * by - ay * bx
  Measurement {
    from_a,
    from_b,
    hand: if cross > 0 { :right } else if cross < 0 { :left } else { :in_line },
    is_shallow: F64(cross.abs())
      < F64(from_a.units * from_b.units) * shallow_degrees(min(from_a, from_b)).to_radians().sin(),
  }
}

pub fn Posts.separation(self) -> Distance {
  claim @a.is_away_by(result, @b.x.units, @b.y.units)

  hypotenuse(@b.x.units - @a.x.units, @b.y.units - @a.y.units)
}

pub fn diagonal(pitch: Pitch) -> Distance {
  claim is_nearest_root(
    result.units,
    10_000 * (pitch.length * pitch.length + pitch.width * pitch.width),
  )

  hypotenuse(100 * pitch.length, 100 * pitch.width)
}

// The two sides are in centimetres.
fn hypotenuse(dx: Int, dy: Int) -> Distance {
  claim is_nearest_root(result.units, dx * dx + dy * dy)

  half_centimetres = (4 * (dx * dx + dy * dy)).isqrt()
  Distance.units((half_centimetres + 1) / 2)
}

// The square root of `square` is within a half of `root`.
spec fn is_nearest_root(root: Int, square: Int) -> Bool {
  (low, high) = (max(2 * root - 1, 0), 2 * root + 1)
  root >= 0 and low * low <= 4 * square < high * high
}

// From here on, x and y are in centimetres.

spec fn Post.squared_distance(self, x: Int, y: Int) -> Int {
  (x - @x.units) * (x - @x.units) + (y - @y.units) * (y - @y.units)
}

spec fn Post.is_away_by(self, distance: Distance, x: Int, y: Int) -> Bool {
  is_nearest_root(distance.units, @squared_distance(x, y))
}

// This is positive on the right of someone who stands at A and faces B. Facing east, that's to the
// south, and facing south, it's to the west.
spec fn Posts.rightward(self, x: Int, y: Int) -> Int {
  (east, south) = (@b.x.units - @a.x.units, @b.y.units - @a.y.units)
  east * (y - @a.y.units) - south * (x - @a.x.units)
}

// Before they're rounded, two lengths and a side can't lead to the wrong place.
pub proof fn tapes_meet_in_one_place(posts: Posts, corner: Point, peg: Point) {
  require posts.a.squared_distance(peg.x, peg.y) == posts.a.squared_distance(corner.x, corner.y)
  require posts.b.squared_distance(peg.x, peg.y) == posts.b.squared_distance(corner.x, corner.y)
  require (posts.rightward(peg.x, peg.y) > 0) == (posts.rightward(corner.x, corner.y) > 0)

  claim peg == corner

  in_terms_of_the_posts(posts, corner)
  in_terms_of_the_posts(posts, peg)
  prove posts.ahead(peg.x, peg.y) == posts.ahead(corner.x, corner.y)
  same_square(posts.rightward(peg.x, peg.y), posts.rightward(corner.x, corner.y))
}

spec fn Posts.ahead(self, x: Int, y: Int) -> Int {
  (east, south) = (@b.x.units - @a.x.units, @b.y.units - @a.y.units)
  east * (x - @a.x.units) + south * (y - @a.y.units)
}

// The tapes fix how far ahead and how far to the side a point is, and those two fix the point.
proof fn in_terms_of_the_posts(posts: Posts, point: Point) {
  spec east = posts.b.x.units - posts.a.x.units
  spec south = posts.b.y.units - posts.a.y.units
  spec apart = east * east + south * south
  spec from_a = posts.a.squared_distance(point.x, point.y)
  spec ahead = posts.ahead(point.x, point.y)
  spec rightward = posts.rightward(point.x, point.y)
  claim apart > 0
  claim 2 * ahead == from_a - posts.b.squared_distance(point.x, point.y) + apart
  claim rightward * rightward == apart * from_a - ahead * ahead
  claim apart * (point.x - posts.a.x.units) == east * ahead - south * rightward
  claim apart * (point.y - posts.a.y.units) == south * ahead + east * rightward
}

proof fn same_square(a: Int, b: Int) {
  require a * a == b * b, (a > 0) == (b > 0)

  claim a == b
}
