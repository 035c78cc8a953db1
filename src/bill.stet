// What it will cost to replace the turf that wears out.
import ./field { Field, Square }
import ./pitch { Pitch }
import ./rates { Money, Rates }
import ./wear

pub data Bill {
  squares: Int,
  repeat_squares: Int,  // those that were also replaced last summer
  cost: Money,
}

pub spec fn wears_out(field: Field, pitches: [Pitch], rates: Rates, x: Int, y: Int) -> Bool {
  field.bounds().has(x, y)
    and field.rows[y].value[x].is_turf()
    and wear.total_at(field, pitches, rates, x, y) >= wear.limit(rates)
}

pub spec fn worn_squares(field: Field, pitches: [Pitch], rates: Rates) -> Int {
  range_list(0, field.height).sum(y => worn_in_row(field, pitches, rates, y))
}

pub spec fn worn_in_row(field: Field, pitches: [Pitch], rates: Rates, y: Int) -> Int {
  range_list(0, field.width).count(x => wears_out(field, pitches, rates, x, y))
}

// The squares that were new last summer, and wear out again this season.
pub spec fn twice_paid_squares(field: Field, pitches: [Pitch], rates: Rates) -> Int {
  range_list(0, field.height).sum(y => twice_paid_in_row(field, pitches, rates, y))
}

spec fn twice_paid_in_row(field: Field, pitches: [Pitch], rates: Rates, y: Int) -> Int {
  range_list(0, field.width).count(x => is_paid_twice(field, pitches, rates, x, y))
}

pub spec fn is_paid_twice(field: Field, pitches: [Pitch], rates: Rates, x: Int, y: Int) -> Bool {
  wears_out(field, pitches, rates, x, y) and field.rows[y].value[x] is :new_turf
}

// In hundredths, as `Money.units` counts.
pub spec fn exact_cost(field: Field, pitches: [Pitch], rates: Rates) -> Int {
  rates.turf_price.units * worn_squares(field, pitches, rates)
}

pub spec fn Bill.is_right_for(self, field: Field, pitches: [Pitch], rates: Rates) -> Bool {
  @squares == worn_squares(field, pitches, rates)
    and @repeat_squares == twice_paid_squares(field, pitches, rates)
    and @cost.units == exact_cost(field, pitches, rates)
}

pub fn needs_replacing(square: Square, its_wear: Int, rates: Rates) -> Bool {
  square.is_turf() and its_wear >= wear.limit(rates)
}

pub fn estimate(field: Field, pitches: [Pitch], rates: Rates) -> Bill {
  claim result.is_right_for(field, pitches, rates)

  // However many pitches are piled up, the club never buys more turf than the field holds.
  claim 0 <= result.squares <= field.width * field.height

  // What's paid for twice is part of the bill, and not something on top of it.
  claim 0 <= result.repeat_squares <= result.squares

  var squares = 0, repeat_squares = 0
  for y, row in field.rows {
    invariant squares == range_list(0, y).sum(done => worn_in_row(field, pitches, rates, done))
    invariant repeat_squares
      == range_list(0, y).sum(done => twice_paid_in_row(field, pitches, rates, done))
    invariant 0 <= repeat_squares <= squares <= field.width * y

    row_wear = wear.forecast_row(field, pitches, rates, y)
    spec before = squares
    spec repeats_before = repeat_squares
    for x, square in row.value {
      invariant squares
        == before + range_list(0, x).count(done => wears_out(field, pitches, rates, done, y))
      invariant repeat_squares
        == repeats_before
          + range_list(0, x).count(done => is_paid_twice(field, pitches, rates, done, y))

      if needs_replacing(square, row_wear[x], rates) {
        squares += 1
        if square is :new_turf { repeat_squares += 1 }
      }
    }
  }

  Bill { squares, repeat_squares, cost: rates.turf_price * squares }
}

pub fn money_text(amount: Money) -> Text { amount.text().with_commas() }

// Away from the pitches that are booked, the club only pays for turf that's already 100% worn.
pub proof fn only_play_wears_turf_out(
  field: Field,
  pitches: [Pitch],
  rates: Rates,
  x: Int,
  y: Int,
) {
  require 0 <= x < field.width, 0 <= y < field.height
  require every pitch in pitches { pitch.bookings.is_empty() or not pitch.area().has(x, y) }

  claim wears_out(field, pitches, rates, x, y) == (field.rows[y].value[x] is :grass(100))
}
