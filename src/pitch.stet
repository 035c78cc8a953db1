// A pitch: its size, where it lies and when it's used.
import ./booking { Booking }
import ./geometry { Metres, Point, Rect, Side }
import ./pattern { Pattern }

pub type Name = Text where is_readable(it), "can't be blank or have control characters"

fn is_readable(text: Str) -> Bool {
  not text.is_blank() and not text.chars.any(char => char.is_unsafe_to_print())
}

// Numbers one more of something, as in "Pitch 3" after two, or takes the next number that's free.
pub fn unused_name(noun: Str, count: Size, taken: [Name]) -> Name {
  claim not taken.has(result)

  var number = count + 1
  loop {
    // allow(slow-guard): the name is a few letters long.
    name: Name = "{noun} {number}"
    if not taken.has(name) { return name }
    number += 1
  }
}

// Names may repeat, so this adds the number that the sidebar gives, as in "Pitch 1: First XI".
pub fn numbered_name(index: Size, name: Str) -> Text { "Pitch {index + 1}: {name}" }

// The usual sizes, in metres. A pitch starts as one of these and may then be given any size.
pub table Format | title: Str    | length: Side | width: Side {
  full_size      | "Full-size"   | 100          | 64
  youth          | "Youth 11v11" | 82           | 50
  nine_a_side    | "Junior 9v9"  | 73           | 46
  seven_a_side   | "Junior 7v7"  | 55           | 37
  five_a_side    | "Junior 5v5"  | 37           | 27
}

// The way that play runs, from goal to goal.
pub table Direction | title: Str       | turned: Direction {
  east_west         | "east to west"   | :north_south
  north_south       | "north to south" | :east_west
}

// `x` and `y` are the north-west corner of its lines.
pub data Pitch {
  name: Name,
  length: Side,
  width: Side,
  margin: Metres = 3,
  x: Metres = 0,
  y: Metres = 0,
  direction: Direction = :east_west,
  pattern: Pattern = :matches,
  bookings: List<Booking> = [],
  is_fixed: Bool = false,  // so it's only ever moved by hand
}

pub fn Pitch.new(name: Name, format: Format) -> Pitch {
  Pitch { name, length: format.length, width: format.width }
}

// The squares inside its lines.
pub fn Pitch.area(self) -> Rect {
  (across, down) = if @direction is :east_west { (@length, @width) } else { (@width, @length) }
  Rect { left: @x, top: @y, right: @x + across, bottom: @y + down }
}

pub fn Pitch.area_with_margin(self) -> Rect { @area().grown(@margin) }

pub fn Pitch.weekly_minutes(self) -> Int { @bookings.sum(booking => booking.end - booking.start) }

// Only a pitch of the same name takes them, and only if it doesn't have them already.
pub fn Pitch.rebooked_if_namesake_of(self, source: Pitch) -> Pitch {
  if @name != source.name or booking.are_same(@bookings, source.bookings) { return self }
  Pitch { ..self, bookings: source.bookings }
}

// Moves it, but stops its lines at the edges of a field of this size.
pub fn Pitch.slide(edit self, step: Point, field_width: Side, field_height: Side) {
  area = @area()
  @x = max(@x + min(step.x, field_width - area.right), 0)
  @y = max(@y + min(step.y, field_height - area.bottom), 0)
}

// Gives it a quarter turn about its middle.
pub fn Pitch.turn(edit self, field_width: Side, field_height: Side) {
  overhang = if @direction is :east_west { (@length - @width) / 2 } else { (@width - @length) / 2 }
  @direction = @direction.turned
  @slide(Point { x: overhang, y: -overhang }, field_width, field_height)
}
