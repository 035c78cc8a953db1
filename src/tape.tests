import ./geometry { Metres }
import ./samples { junior }

const along_the_north = Posts { a: Post { x: 0, y: 0 }, b: Post { x: 60, y: 0 } }

test "facing east, a corner to the south is on the right" {
  expect along_the_north.measure(Point { x: 30, y: 40 })
    == Measurement { from_a: 50, from_b: 50, hand: :right, is_shallow: false }
  reversed = Posts { a: along_the_north.b, b: along_the_north.a }
  expect reversed.measure(Point { x: 2, y: 3 })
    == Measurement { from_a: 58.08, from_b: 3.61, hand: :left, is_shallow: false }
}

test "a corner that's nearly in line with the posts is flagged" {
  expect along_the_north.measure(Point { x: each(30, 100), y: each(0, 3) }).is_shallow
  expect along_the_north.measure(Point { x: 30, y: 0 }).hand is :in_line
}

test "the flag goes on within 15 degrees, between the posts or beyond them" {
  // The tapes are about 14.8 degrees from being in line at the first point, and 15.2 at the second.
  (flagged, clear) = each(((9, 2), (30, 4)), ((0, 227), (0, 221)))
  expect along_the_north.measure(Point { x: flagged.0, y: flagged.1 }).is_shallow
  expect not along_the_north.measure(Point { x: clear.0, y: clear.1 }).is_shallow
}

test "it goes on within 30 degrees if a tape is under 2 m" {
  // Post B is due east of the corner. The tapes are about 29, 31 and 29 degrees from being in line.
  (a, is_flagged) = each(
    (Post { x: 1.74, y: 0.96 }, true),
    (Post { x: 1.70, y: 1.02 }, false),
    (Post { x: 1.75, y: 0.97 }, false),
  )
  posts = Posts { a, b: Post { x: 60, y: 0 } }
  expect posts.measure(Point { x: 0, y: 0 }).is_shallow == is_flagged
}

test "the corners are those of the lines, not the margin" {
  pitch = Pitch { ..junior(10, 20), direction: :north_south }
  expect Corner.all.map(corner => (corner.of(pitch).x, corner.of(pitch).y))
    == [(10, 20), (37, 20), (37, 57), (10, 57)]
  expect diagonal(pitch) == 45.80
}

// Does what the groundskeeper does: swings both tapes until they meet on the given side.
fn where_tapes_meet(posts: Posts, measurement: Measurement) -> (F64, F64) {
  (east, south) = (float(posts.b.x - posts.a.x), float(posts.b.y - posts.a.y))
  apart = (east * east + south * south).sqrt()
  (a, b) = (float(measurement.from_a), float(measurement.from_b))
  ahead = (a * a - b * b + apart * apart) / (2.0 * apart)
  rightward = (a * a - ahead * ahead).abs().sqrt()
    * if measurement.hand is :left { -1.0 } else { 1.0 }
  (
    float(posts.a.x) + (ahead * east - rightward * south) / apart,
    float(posts.a.y) + (ahead * south + rightward * east) / apart,
  )
}

fn float(distance: Distance) -> F64 { F64(distance.units) / 100.0 }

fn is_found_or_flagged(posts: Posts, corner: Point) -> Bool {
  measurement = posts.measure(corner)
  (x, y) = where_tapes_meet(posts, measurement)
  measurement.is_shallow or (x - F64(corner.x)).hypot(y - F64(corner.y)) < 0.05
}

test "unless it's flagged, the tapes meet within 5 cm of the corner" (
  posts: Posts,
  x: Metres,
  y: Metres,
) {
  expect is_found_or_flagged(posts, Point { x, y })
}

test "a corner that's next to a post is flagged if rounding moves it by 5 cm" {
  (a, b) = each(
    (Post { x: 0.06, y: 0.06 }, Post { x: 0.06, y: 0.11 }),
    (Post { x: -0.23, y: 0.15 }, Post { x: 65.14, y: -72.23 }),
  )
  expect is_found_or_flagged(Posts { a, b }, Point { x: 0, y: 0 })
}

// Rounding matters most to a short tape, which generated posts seldom give.
test "the tapes meet within 5 cm or are flagged, with a post anywhere near the corner" {
  (x, y) =
    each((6, 11), (74, 23), (-66, 30), (-236, -186), (6514, -7223), (-1859, -1817), (94, 8990))
  far = Post { x: Distance.units(x), y: Distance.units(y) }
  is_a_near = each(true, false)
  for south in -250..=250 {
    for east in -250..=250 {
      near = Post { x: Distance.units(east), y: Distance.units(south) }
      if near == far { continue }
      posts = if is_a_near { Posts { a: near, b: far } } else { Posts { a: far, b: near } }
      expect is_found_or_flagged(posts, Point { x: 0, y: 0 })
    }
  }
}
