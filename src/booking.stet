// The times at which a pitch is used each week.

pub table Day | title: Str {
  monday      | "Mon"
  tuesday     | "Tue"
  wednesday   | "Wed"
  thursday    | "Thu"
  friday      | "Fri"
  saturday    | "Sat"
  sunday      | "Sun"
}

// Minutes after midnight.
pub type Minute = Int where 0 <= it <= 24 * 60

// The pitch is free again at `end`, so the next booking may start then.
pub data Booking { day: Day, start: Minute, end: Minute } where start < end

pub spec fn Booking.covers(self, day: Day, minute: Int) -> Bool {
  @day == day and @start <= minute < @end
}

pub fn Booking.clashes_with(self, other: Booking) -> Bool {
  // They clash just if they share a minute, so one may start as the other ends.
  spec later_start = max(@start, other.start)
  claim result == (@covers(@day, later_start) and other.covers(@day, later_start))

  @day == other.day and @start < other.end and other.start < @end
}

pub fn Booking.text(self) -> Text { "{@day.title} {clock_text(@start)}-{clock_text(@end)}" }

// People mean the afternoon by these hours, so in the night they're written with a zero.
fn is_small_hour(hour: Int) -> Bool { 1 <= hour <= 7 }

fn clock_text(minute: Minute) -> Text {
  hour = minute / 60
  zero = if is_small_hour(hour) { "0" } else { "" }
  "{zero}{hour}:{(minute % 60).zero_pad(2)}"
}

pub fn list_text(bookings: [Booking]) -> Text { bookings.map(booking => booking.text()).join(", ") }

pub type Mistake =
  | unreadable(Text)
  | day_or_night(typed: Text, hour: Int)
  | booked_twice(Booking, Booking)

pub fn Mistake.message(self) -> Text {
  match self {
    :unreadable(typed) => "\"{typed}\" isn't a day and its times, such as Sat 14:00-15:30."
    :day_or_night(typed, hour) =>
      "In \"{typed}\", write {hour + 12} for {hour} p.m., or 0{hour} for {hour} a.m."
    :booked_twice(first, second) => "{first.text()} overlaps {second.text()}."
  }
}

// Reads one pitch's week, such as "Tue 18-19:30, Sat 14:00-16:00".
pub fn parse_list(text: Str) -> List<Booking> {
  claim if succeeds { are_separate(result) }

  var bookings = List<Booking>()
  for entry in text.split(',') {
    if entry.is_blank() { continue }
    bookings.push(parse(entry.trim()) else fail Mistake.unreadable(entry.trim()))
  }

  check_week(bookings)
  bookings
}

// An hour that's booked twice would count as two hours of wear.
pub fn are_separate(bookings: [Booking]) -> Bool {
  every j in 0..bookings.size {
    every i in 0..j { not bookings[i].clashes_with(bookings[j]) }
  }
}

// The order in which they were typed doesn't matter.
pub fn are_same(ours: [Booking], theirs: [Booking]) -> Bool {
  claim result == every booking: Booking { ours.has(booking) == theirs.has(booking) }

  ours.all(booking => theirs.has(booking)) and theirs.all(booking => ours.has(booking))
}

pub fn check_week(bookings: [Booking]) {
  claim succeeds == are_separate(bookings)

  for index, booking in bookings {
    if bookings[..index].first_where(earlier => earlier.clashes_with(booking)) is some(clash) {
      fail Mistake.booked_twice(clash, booking)
    }
  }
}

fn parse(text: Str) -> Booking? {
  (word, times) = text.cut(' ')
  (from, until) = (try times).cut('-')
  day = try parse_day(word)
  start = try parse_clock(from.trim())
  end = try parse_clock((try until).trim())
  if start >= end { return none }

  hour = start / 60
  if is_small_hour(hour) and not from.trim().starts_with("0") {
    fail Mistake.day_or_night(text, hour)
  }

  Booking { day, start, end }
}

fn parse_day(word: Str) -> Day? {
  if word.size < 3 { return none }
  Day.all.first_where(day => day.name.starts_with(word.lower_ascii()))
}

fn parse_clock(text: Str) -> Minute? {
  (hour_digits, after_colon) = text.cut(':')
  minute_digits = after_colon else "00"
  hour = try hour_digits.parse_digits(10)
  minute = try minute_digits.parse_digits(10)
  if hour > 24 or minute > 59 or minute_digits.size != 2 { return none }
  Minute.of(hour * 60 + minute)
}
