// How worn each square will be at the end of the season. Wear is a whole number: a minute of play
// adds the pattern's intensity there, so a minute in a goalmouth adds about 100.
import ./field { Field, Percent }
import ./pitch { Pitch }
import ./rates { Rates }

// The wear at which a square has to be replaced.
pub fn limit(rates: Rates) -> Int { rates.turf_life * 60 * 100 }

// Last season's damage, plus the wear from every pitch that covers the square.
pub spec fn total_at(field: Field, pitches: [Pitch], rates: Rates, x: Int, y: Int) -> Int {
  require 0 <= x < field.width, 0 <= y < field.height

  claim result >= 0

  field.rows[y].value[x].damage() * rates.turf_life * 60
    + pitches.sum(pitch => from_pitch(pitch, rates, x, y))
}

pub spec fn from_pitch(pitch: Pitch, rates: Rates, x: Int, y: Int) -> Int {
  claim result >= 0

  minutes = rates.season_weeks * pitch.bookings.sum(booking => booking.end - booking.start)
  if pitch.area().has(x, y) { minutes * intensity(pitch, x, y) } else { 0 }
}

fn intensity(pitch: Pitch, x: Int, y: Int) -> Percent {
  require pitch.area().has(x, y)

  claim never panics

  match pitch.direction {
    :east_west => pitch.pattern.intensity(pitch.length, pitch.width, x - pitch.x, y - pitch.y)
    :north_south => pitch.pattern.intensity(pitch.length, pitch.width, y - pitch.y, x - pitch.x)
  }
}

pub spec fn is_forecast(rows: [List<Int>], field: Field, pitches: [Pitch], rates: Rates) -> Bool {
  rows.size == field.height and every y in 0..field.height {
    rows[y].size == field.width
      and every x in 0..field.width { rows[y][x] == total_at(field, pitches, rates, x, y) }
  }
}

// Returns the wear on each square, in rows like the field's.
pub fn forecast(field: Field, pitches: [Pitch], rates: Rates) -> List<List<Int>> {
  claim is_forecast(result, field, pitches, rates)

  List.filled_by(field.height, y => forecast_row(field, pitches, rates, y))
}

pub fn forecast_row(field: Field, pitches: [Pitch], rates: Rates, y: Size) -> List<Int> {
  require y < field.height

  claim result.size == field.width
  claim every x in 0..field.width { result[x] == total_at(field, pitches, rates, x, y) }

  var row = field.rows[y].value.map(square => square.damage() * rates.turf_life * 60)
  for done, pitch in pitches {
    invariant every x in 0..field.width { row[x] == total_at(field, pitches[..done], rates, x, y) }

    add_to_row(edit row, y, pitch, rates)
  }

  row
}

fn add_to_row(edit row: List<Int>, y: Int, pitch: Pitch, rates: Rates) {
  claim row.size == old row.size
  claim every x in 0..row.size { row[x] == (old row)[x] + from_pitch(pitch, rates, x, y) }

  area = pitch.area()
  if not (area.top <= y < area.bottom) { return }

  minutes = season_minutes(pitch, rates)

  // A pitch that's being moved may hang over the edge of the field.
  for x in area.left..min(area.right, row.size) { row[x] += minutes * intensity(pitch, x, y) }
}

pub spec fn is_footprint(rows: [List<Int>], pitch: Pitch, rates: Rates) -> Bool {
  area = pitch.area()
  rows.size == area.bottom - area.top and every y in 0..rows.size {
    rows[y].size == area.right - area.left and every x in 0..rows[y].size {
      rows[y][x] == from_pitch(pitch, rates, pitch.x + x, pitch.y + y)
    }
  }
}

// A pitch takes its pattern of wear with it when it moves.
pub proof fn footprint_moves(rows: [List<Int>], pitch: Pitch, moved: Pitch, rates: Rates) {
  require is_footprint(rows, pitch, rates), moved == Pitch { ..pitch, x: moved.x, y: moved.y }

  claim is_footprint(rows, moved, rates)
}

// Returns the wear from one pitch alone, in rows from its own north-west corner.
pub fn footprint(pitch: Pitch, rates: Rates) -> List<List<Int>> {
  claim is_footprint(result, pitch, rates)

  (area, minutes) = (pitch.area(), season_minutes(pitch, rates))
  List.filled_by(area.height(), y => {
    List.filled_by(area.width(), x => minutes * intensity(pitch, area.left + x, area.top + y))
  })
}

fn season_minutes(pitch: Pitch, rates: Rates) -> Int { rates.season_weeks * pitch.weekly_minutes() }
