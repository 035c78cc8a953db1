// The club's settings, while they're being typed.
import ./entry { Invalid }
import ./plan { Plan }
import ./rates { Price, Rates, max_hours, max_seasons, max_weeks }
import ./tape { Coordinate, Distance, Post, Posts }

pub data SettingsForm {
  width: Text,
  height: Text,
  post_a: Text,
  post_b: Text,
  turf_price: Text,
  season_weeks: Text,
  turf_life: Text,
  regrowth: Text,
  outlook_seasons: Text,
}

pub fn SettingsForm.new(plan: Plan) -> SettingsForm {
  SettingsForm {
    width: "{plan.field.width}",
    height: "{plan.field.height}",
    post_a: "{plan.posts.a.x}, {plan.posts.a.y}",
    post_b: "{plan.posts.b.x}, {plan.posts.b.y}",
    turf_price: "{plan.rates.turf_price}",
    season_weeks: "{plan.rates.season_weeks}",
    turf_life: "{plan.rates.turf_life}",
    regrowth: "{plan.rates.regrowth}",
    outlook_seasons: "{plan.rates.outlook_seasons}",
  }
}

pub fn SettingsForm.applied_to(self, take plan: Plan) -> Plan {
  field =
    plan.field.resized(entry.side(@width, "field's size"), entry.side(@height, "field's size"))
  plan.set_field(field) catch refusal { fail Invalid { message: refusal.message() } }

  (a, b) = (read_post(@post_a), read_post(@post_b))
  if a == b {
    fail Invalid { message: "The posts have to be in different places." }
  }

  plan.set_posts(Posts { a, b }) catch refusal { fail Invalid { message: refusal.message() } }

  plan.rates = Rates {
    turf_price: read_price(@turf_price),
    season_weeks: entry.whole_number(@season_weeks, "number of weeks", 1, max_weeks),
    turf_life: entry.whole_number(@turf_life, "life of turf", 1, max_hours),
    regrowth: entry.whole_number(@regrowth, "regrowth", 0, 100),
    outlook_seasons: entry.whole_number(@outlook_seasons, "number of seasons", 1, max_seasons),
  }

  plan
}

fn read_price(typed: Str) -> Price {
  if rates.Money.read(typed.trim()) is some(amount) and Price.of(amount) is some(price) {
    return price
  }

  fail Invalid { message: "The price has to be an amount from 0.01 to 1000000, such as 12.50." }
}

fn read_post(typed: Str) -> Post {
  if typed.split(',').map(part => read_coordinate(part)) is [some(x), some(y)] {
    return Post { x, y }
  }

  fail Invalid { message: "A post needs two distances from -2000 to 2000, such as 12.5, -3." }
}

fn read_coordinate(typed: Str) -> Coordinate? { Coordinate.of(try Distance.read(typed.trim())) }
