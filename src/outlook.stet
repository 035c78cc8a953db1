// What the coming seasons will cost, at today's price, rates and bookings.
import ./bill { Bill }
import ./plan { PastLastSeason, Plan, Season, last_season }
import ./rates { Money }
import ./shifts { Round, Shift }
import ./summer

pub table Course | title: Str {
  staying_put    | "Staying put"
  shifting       | "Shifting"
}

// One season of a course. `start` is the plan before any shifts, and `played` is the plan after
// them.
pub data Year {
  season: Season,
  round: Round?,
  bill: Bill,
  start: ProofOnly<Plan>,
  played: ProofOnly<Plan>,
}

pub fn Year.shifts(self) -> List<Shift> { @round?.shifts() else [] }

spec fn Year.follows(self, course: Course) -> Bool {
  @season == @played.season
    and @bill.is_right_for(@played.field, @played.pitches(), @played.rates)
    and match course {
      :staying_put => @round is none and @played == @start
      :shifting => @round is some(round) and round.leads(@start, @played)
    }
}

// Plays the layout that's showing, on a copy of the plan.
pub fn play(plan: Plan, course: Course) -> List<Year> {
  claim succeeds == (plan.season + plan.rates.outlook_seasons - 1 <= last_season)
  claim if succeeds {
    result.size == plan.rates.outlook_seasons and result[0].start == plan
  }

  claim if succeeds {
    every index, year in result { year.follows(course) and year.season == plan.season + index }
  }

  claim if succeeds {
    every index in 1..result.size { result[index].start == next_season(result[index - 1].played) }
  }

  claim if succeeds {
    every year in result { shifts.keeps_fixed(plan.pitches(), year.played.pitches()) }
  }

  if plan.rates.outlook_seasons - 1 > last_season - plan.season { fail PastLastSeason.outlook }

  var years = List<Year>(), ahead = copy plan
  for index in 0..plan.rates.outlook_seasons {
    if index > 0 { ahead = next_season(ahead) }
    years.push(play_season(edit ahead, course))
  }

  years
}

fn play_season(edit plan: Plan, course: Course) -> Year {
  claim result.follows(course) and result.start == old plan and result.played == plan

  spec start = plan
  round = if course is :shifting { some(shifts.shift_each(edit plan)) } else { none }
  Year {
    season: plan.season,
    round,
    bill: plan.bill(),
    start: proof_only(start),
    played: proof_only(plan),
  }
}

fn next_season(take plan: Plan) -> Plan {
  proved require plan.season < last_season

  spec ended = old plan
  claim summer.is_repair_of(result.field, ended.field, ended.pitches(), ended.rates)
  claim (result.season, result.layouts, result.current, result.rates, result.posts)
    == (ended.season + 1, ended.layouts, ended.current, ended.rates, ended.posts)

  plan.end_season() catch _ { panic("an outlook stops at the last season") }
  plan
}

pub fn total(years: [Year]) -> Money {
  claim result.units == years.sum(year => year.bill.cost.units)

  Money.units(years.sum(year => year.bill.cost.units))
}

// Returns the position of the dearest season, or of the earliest on a tie.
pub fn dearest(years: [Year]) -> Size {
  require not years.is_empty()

  claim result < years.size
  claim every index, year in years {
    year.bill.cost < years[result].bill.cost
      or (year.bill.cost == years[result].bill.cost and index >= result)
  }

  years.find_max_by(year => year.bill.cost) else panic("there's a season")
}
