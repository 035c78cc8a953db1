// What happens to the field between one season and the next.
import ./bill { needs_replacing }
import ./field { Field, Square }
import ./pitch { Pitch }
import ./rates { Rates }
import ./wear

// Replaces the turf that was on the bill. The rest partly grows back, and keeps the remainder of
// its wear as damage.
pub fn repair(field: Field, pitches: [Pitch], rates: Rates) -> Field {
  total = wear.forecast(field, pitches, rates)
  var repaired = field
  for y, row in field.rows {
    for x, square in row.value { repaired.set(x, y, after_summer(square, total[y][x], rates)) }
  }

  repaired
}

fn after_summer(square: Square, its_wear: Int, rates: Rates) -> Square {
  claim (result is :new_turf) == needs_replacing(square, its_wear, rates)
  claim if square.is_turf() { result.is_turf() } else { result == square }

  // Nothing goes on next year's bill until it has been played on again.
  claim result.damage() < 100

  if not square.is_turf() { return square }
  if needs_replacing(square, its_wear, rates) { return :new_turf }
  :grass(its_wear * (100 - rates.regrowth) / wear.limit(rates))
}
