// The figures that turn hours of play into this season's bill, and the coming ones.
import ./field { Percent }

pub const max_weeks = 52
pub const max_hours = 10_000
pub const max_seasons = 10

pub type Money = Decimal(2)
pub type Price = Money where 0.01 <= it <= 1_000_000
pub type Weeks = Int where 1 <= it <= max_weeks
pub type Hours = Int where 1 <= it <= max_hours
pub type Seasons = Int where 1 <= it <= max_seasons

pub data Rates {
  turf_price: Price = 12.50,  // for one square, laid
  season_weeks: Weeks = 30,
  turf_life: Hours = 120,        // of matches, in the middle of a goal line
  regrowth: Percent = 40,        // of a square's damage, over the summer
  outlook_seasons: Seasons = 5,  // counting this one
}
