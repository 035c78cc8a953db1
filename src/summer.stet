// What happens to the field between one season and the next.
import ./bill { is_paid_twice, needs_replacing, wears_out }
import ./field { Field, Square }
import ./pitch { Pitch }
import ./rates { Rates }
import ./wear

// Whether `next` is what `field` becomes, after a season of these pitches and then a summer.
pub spec fn is_repair_of(next: Field, field: Field, pitches: [Pitch], rates: Rates) -> Bool {
  next.width == field.width and next.height == field.height and every y in 0..field.height {
    every x in 0..field.width {
      becomes(
        field.rows[y].value[x],
        wear.total_at(field, pitches, rates, x, y),
        rates,
        next.rows[y].value[x],
      )
    }
  }
}

// Damage is the share of its life that a square has used and not grown back, rounded down.
spec fn becomes(square: Square, its_wear: Int, rates: Rates, next: Square) -> Bool {
  life = wear.limit(rates)
  if not square.is_turf() { return next == square }
  if its_wear >= life { return next is :new_turf }
  next is :grass(damage)
    and damage * life <= its_wear * (100 - rates.regrowth) < (damage + 1) * life
}

// Replaces the turf that was on the bill. The rest partly grows back, and keeps the remainder of
// its wear as damage.
pub fn repair(field: Field, pitches: [Pitch], rates: Rates) -> Field {
  claim is_repair_of(result, field, pitches, rates)

  total = wear.forecast(field, pitches, rates)
  var repaired = field
  for y, row in field.rows {
    invariant every j in 0..y {
      every i in 0..field.width {
        becomes(field.rows[j].value[i], total[j][i], rates, repaired.rows[j].value[i])
      }
    }

    for x, square in row.value {
      invariant every i in 0..x {
        becomes(row.value[i], total[y][i], rates, repaired.rows[y].value[i])
      }

      repaired.set(x, y, after_summer(square, total[y][x], rates))
    }
  }

  repaired
}

fn after_summer(square: Square, its_wear: Int, rates: Rates) -> Square {
  claim if its_wear >= 0 { becomes(square, its_wear, rates, result) }
  claim (result is :new_turf) == needs_replacing(square, its_wear, rates)
  claim if square.is_turf() { result.is_turf() } else { result == square }

  // Nothing goes on next year's bill until it has been played on again.
  claim result.damage() < 100

  if not square.is_turf() { return square }
  if needs_replacing(square, its_wear, rates) { return :new_turf }
  :grass(its_wear * (100 - rates.regrowth) / wear.limit(rates))
}

// "Paid for twice" means just that, wherever the pitches are moved and whatever the rates become:
// the square was on last season's bill, and is on this season's too.
pub proof fn paid_twice_is_on_both_bills(
  field: Field,
  played: [Pitch],
  rates: Rates,
  next: Field,
  planned: [Pitch],
  next_rates: Rates,
  x: Int,
  y: Int,
) {
  require is_repair_of(next, field, played, rates)

  claim is_paid_twice(next, planned, next_rates, x, y)
    == (wears_out(field, played, rates, x, y) and wears_out(next, planned, next_rates, x, y))
}
