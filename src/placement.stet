// Where a pitch may go.
import ./booking { Booking, Day }
import ./field { Field, Obstacle }
import ./geometry { Metres }
import ./pitch { Direction, Pitch }
import ./tape { Post, PostName, Posts }

pub type Conflict =
  | blocked(Obstacle)
  | double_booked(other_pitch: Text, its_booking: Booking)
  | over_post(PostName)

pub fn Conflict.message(self, pitch_name: Str) -> Text {
  match self {
    :blocked(obstacle) => "{pitch_name} or its margin would cross {obstacle.title}."
    :double_booked(other, booking) =>
      "{pitch_name} is too close to {other}, which plays {booking.text()}."
    :over_post(name) => "{pitch_name} or its margin would cover post {name.title}."
  }
}

pub spec fn is_safe(field: Field, pitches: [Pitch]) -> Bool {
  every i in 0..pitches.size { fits(field, pitches, i, pitches[i]) }
}

// Whether `pitch` could take the place of the one at `index`, or be added if there's none there.
pub spec fn fits(field: Field, pitches: [Pitch], index: Int, pitch: Pitch) -> Bool {
  field.is_all_turf(pitch.area_with_margin())
    and every other in 0..pitches.size { other == index or can_share_field(pitch, pitches[other]) }
}

// A pitch that's put down has to clear the posts too. One that was saved over a post may stay.
pub spec fn may_go(field: Field, posts: Posts, pitches: [Pitch], index: Int, pitch: Pitch) -> Bool {
  fits(field, pitches, index, pitch)
    and not is_a_hazard(posts.a, pitch)
    and not is_a_hazard(posts.b, pitch)
}

spec fn can_share_field(a: Pitch, b: Pitch) -> Bool {
  not are_close(a, b) or every ours in a.bookings {
    every theirs in b.bookings { not ours.clashes_with(theirs) }
  }
}

// Two margins may cover the same grass, but neither may reach the other pitch.
fn are_close(a: Pitch, b: Pitch) -> Bool {
  not a.area().grown(max(a.margin, b.margin)).intersection(b.area()).is_empty()
}

// Says why `pitch` doesn't fit, or returns none if it does.
pub fn conflict(field: Field, pitches: [Pitch], index: Size, pitch: Pitch) -> Conflict? {
  claim (result is none) == fits(field, pitches, index, pitch)

  if field.obstacle_in(pitch.area_with_margin()) is some(obstacle) { return :blocked(obstacle) }
  for at, other in pitches {
    if at != index and are_close(pitch, other) and clashing_booking(pitch, other) is some(booking) {
      return :double_booked(other.name, booking)
    }
  }

  none
}

fn clashing_booking(pitch: Pitch, other: Pitch) -> Booking? {
  other.bookings.first_where(theirs => pitch.bookings.any(ours => ours.clashes_with(theirs)))
}

pub fn is_in_the_way(post: Post, pitch: Pitch) -> Bool {
  claim result == is_a_hazard(post, pitch)

  area = pitch.area_with_margin()
  100 * area.left < post.x.units < 100 * area.right
    and 100 * area.top < post.y.units < 100 * area.bottom
}

pub fn posts_in_the_way(posts: Posts, pitch: Pitch) -> List<PostName> {
  claim every name: PostName { result.has(name) == is_a_hazard(posts.at(name), pitch) }
  claim result.is_empty() == not (is_a_hazard(posts.a, pitch) or is_a_hazard(posts.b, pitch))

  PostName.all.filter(name => is_in_the_way(posts.at(name), pitch))
}

spec fn has_no_room(field: Field, posts: Posts, pitches: [Pitch], pitch: Pitch) -> Bool {
  every x: Metres {
    every y: Metres {
      not may_go(field, posts, pitches, pitches.size, Pitch { ..pitch, x, y })
    }
  }
}

// Finds somewhere to start a new pitch, and only turns it if it has to.
pub fn find_room(field: Field, posts: Posts, pitches: [Pitch], pitch: Pitch) -> Pitch? {
  claim if result is some(placed) {
    may_go(field, posts, pitches, pitches.size, placed)
      and placed == Pitch { ..pitch, x: placed.x, y: placed.y, direction: placed.direction }
  }

  claim if result is none {
    every direction: Direction {
      has_no_room(field, posts, pitches, Pitch { ..pitch, direction })
    }
  }

  first_place(field, posts, pitches, pitch)
    else first_place(field, posts, pitches, Pitch { ..pitch, direction: pitch.direction.turned })
}

// Tries each square in turn as the south-east corner of the pitch's margin. It remembers the
// obstacles that it has passed, so that it looks at each square only once.
fn first_place(field: Field, posts: Posts, pitches: [Pitch], pitch: Pitch) -> Pitch? {
  claim if result is some(placed) {
    may_go(field, posts, pitches, pitches.size, placed)
      and placed == Pitch { ..pitch, x: placed.x, y: placed.y }
  }

  claim if result is none { has_no_room(field, posts, pitches, pitch) }

  rivals = pitches.filter(other => clashing_booking(pitch, other) is not none)
  needed = pitch.area_with_margin()
  var placed = pitch

  // For each column, the last row that has an obstacle. The edge of the field is one, at -1.
  var blocked_rows = List.filled(field.width, -1)
  for bottom, row in field.rows {
    top = bottom + 1 - needed.height()
    var blocked_column = -1  // the last one that has an obstacle from `top` to `bottom`
    for right, square in row.value {
      invariant every x in 0..field.width {
        is_last_obstacle(field, x, blocked_rows[x], if x < right { bottom + 1 } else { bottom })
      }

      invariant -1 <= blocked_column < right
        and (blocked_column == -1 or blocked_rows[blocked_column] >= top)
      invariant every x in blocked_column + 1..right { blocked_rows[x] < top }
      invariant is_ruled_out_before(field, posts, pitches, pitch, right, bottom)

      if not square.is_turf() { blocked_rows[right] = bottom }
      if blocked_rows[right] >= top { blocked_column = right }
      left = right + 1 - needed.width()
      if blocked_column >= left { continue }

      (placed.x, placed.y) = (left + pitch.margin, top + pitch.margin)
      if not posts_in_the_way(posts, placed).is_empty() { continue }
      if not rivals.any(rival => are_close(placed, rival)) { return placed }
    }
  }

  none
}

// Of the rows above `end`, `blocked` is the last with an obstacle in this column.
spec fn is_last_obstacle(field: Field, x: Int, blocked: Int, end: Int) -> Bool {
  require 0 <= x < field.width, end <= field.height

  -1 <= blocked < end
    and (blocked == -1 or not field.rows[blocked].value[x].is_turf())
    and every y in blocked + 1..end { field.rows[y].value[x].is_turf() }
}

// The pitch doesn't fit with the corner of its margin on any square that comes before this one.
spec fn is_ruled_out_before(
  field: Field,
  posts: Posts,
  pitches: [Pitch],
  pitch: Pitch,
  column: Int,
  row: Int,
) -> Bool {
  every x: Metres {
    every y: Metres {
      tried = Pitch { ..pitch, x, y }
      area = tried.area_with_margin()
      not (area.bottom <= row or (area.bottom == row + 1 and area.right <= column))
        or not may_go(field, posts, pitches, pitches.size, tried)
    }
  }
}

// The rest says what a safe layout means for someone who's standing on the field. It doesn't use
// the rectangles or the comparison of times above, so it doesn't share their mistakes.

spec fn is_within(pitch: Pitch, metres: Int, x: Int, y: Int) -> Bool {
  along = if pitch.direction is :east_west { x - pitch.x } else { y - pitch.y }
  across = if pitch.direction is :east_west { y - pitch.y } else { x - pitch.x }
  -metres <= along < pitch.length + metres and -metres <= across < pitch.width + metres
}

// A player could run into it. This is in centimetres, and the margin's outer edge doesn't count.
pub spec fn is_a_hazard(post: Post, pitch: Pitch) -> Bool {
  (east, south) = (post.x.units - 100 * pitch.x, post.y.units - 100 * pitch.y)
  (along, across) = if pitch.direction is :east_west { (east, south) } else { (south, east) }
  -100 * pitch.margin < along < 100 * (pitch.length + pitch.margin)
    and -100 * pitch.margin < across < 100 * (pitch.width + pitch.margin)
}

spec fn is_in_use(pitch: Pitch, day: Day, minute: Int) -> Bool {
  any booking in pitch.bookings { booking.covers(day, minute) }
}

pub proof fn nobody_runs_into_a_fence_or_path(
  field: Field,
  pitches: [Pitch],
  i: Size,
  x: Int,
  y: Int,
) {
  require is_safe(field, pitches), i < pitches.size, is_within(pitches[i], pitches[i].margin, x, y)

  claim 0 <= x < field.width and 0 <= y < field.height
  claim field.rows[y].value[x] is not :fence and field.rows[y].value[x] is not :path
}

pub proof fn nobody_runs_into_another_game(
  field: Field,
  pitches: [Pitch],
  i: Size,
  j: Size,
  day: Day,
  minute: Int,
) {
  require is_safe(field, pitches), i < pitches.size, j < pitches.size, i != j
  require is_in_use(pitches[i], day, minute), is_in_use(pitches[j], day, minute)

  claim every x: Int {
    every y: Int {
      not (is_within(pitches[i], pitches[i].margin, x, y) and is_within(pitches[j], 0, x, y))
    }
  }
}
