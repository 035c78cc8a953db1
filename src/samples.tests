// Helpers that the tests share.
import ./booking
import ./field { Field }
import ./geometry { Metres }
import ./pitch { Pitch }
import ./plan { Plan, Season }
import ./plan_json
import ./rates { Money }
import ./tape { Coordinate, Post, Posts }

const example_json: Str = embed "../examples/club.json"

pub fn example_club() -> Plan { plan_json.decode(example_json) }

// A pitch of 37 by 27 m, with a margin of 3 m.
pub fn junior(x: Metres, y: Metres, bookings: Str = "") -> Pitch {
  Pitch { ..Pitch.new("Minis", :five_a_side), x, y, bookings: booking.parse_list(bookings) }
}

// A plan for a field of 100 by 60 m.
pub fn plan_of(pitches: [Pitch]) -> Plan {
  var plan = Plan.new(Field.new(100, 60))
  for index, pitch in pitches { plan.place(index, pitch) }
  plan
}

pub fn plan_with_pitch_at(x: Metres) -> Plan { plan_of([junior(x, 10, "Sat 10-16")]) }

// The plan as it would open if its file had these posts, wherever the pitches are.
pub fn with_posts(plan: Plan, posts: Posts) -> Plan {
  Plan.restore(plan.season, plan.field, plan.layouts, plan.current, plan.rates, posts)
}

// The same, with just post A moved.
pub fn with_post_a(plan: Plan, x: Coordinate, y: Coordinate) -> Plan {
  with_posts(plan, Posts { ..plan.posts, a: Post { x, y } })
}

// Post A stands on First XI, further in than any shift could clear.
pub fn club_with_post_on_the_pitch() -> Plan { with_post_a(example_club(), 100, 40) }

// The plan as it would open if its file had this season.
pub fn in_season(plan: Plan, season: Season) -> Plan {
  Plan.restore(season, plan.field, plan.layouts, plan.current, plan.rates, plan.posts)
}

pub fn layout_costs(plan: Plan) -> List<Money> {
  plan.layouts.map(layout => plan.bill_for(layout.pitches).cost)
}
