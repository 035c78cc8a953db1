// All that the club has planned: one field, and the layouts that it's choosing between. Every
// change goes through here, and one that would make a layout unsafe is refused.
part carrying

import ./bill { Bill }
import ./booking { Booking }
import ./field { Field }
import ./pitch { Name, Pitch, unused_name }
import ./placement { Conflict, is_a_hazard, is_safe, may_go }
import ./rates { Rates }
import ./summer
import ./tape { Post, PostName, Posts }

pub data Layout { name: Name, pitches: List<Pitch> }

pub const last_season = Int.max_value()

pub type Season = Int where it >= 1

// What was refused, because there's no season after the last.
pub type PastLastSeason = ending | outlook

pub fn PastLastSeason.message(self) -> Text {
  match self {
    :ending => "Season {last_season} is the last, so it can't be ended."
    :outlook => "The outlook would go past the last season, {last_season}."
  }
}

pub type Plan {
  pub readonly season: Season = 1,
  pub readonly field: Field,
  pub readonly layouts: List<Layout>,
  pub readonly current: Size,
  pub rates: Rates,
  pub readonly posts: Posts,
} where current < layouts.size
  claim are_safe(@field, @layouts)
  claim have_separate_bookings(@layouts)
  // Trying layouts out doesn't touch the ground, or move the season on.
  claim every method except [set_field, end_season] { @field == old @field }
  claim every method except [end_season] { @season == old @season }
  // A layout that isn't showing is left alone.
  claim every method except [remove_layout, carry_bookings] {
    every index, layout in old @layouts { index == old @current or @layouts.get(index) == layout }
  }
  // A file may have a post on a pitch, but no change puts one there. `carry_bookings` may rebook
  // such a pitch, but moves nothing.
  claim every method except [carry_bookings] {
    has_no_new_hazard(@layouts, @posts, old @layouts, old @posts)
  }

// If a post is on a pitch or its margin, both were already just where they are.
spec fn has_no_new_hazard(
  layouts: [Layout],
  posts: Posts,
  old_layouts: [Layout],
  old_posts: Posts,
) -> Bool {
  every layout in layouts {
    every pitch in layout.pitches {
      every name: PostName {
        if is_a_hazard(posts.at(name), pitch) {
          posts.at(name) == old_posts.at(name)
            and any was in old_layouts { was.has_pitch_ignoring_is_fixed(pitch) }
        }
      }
    }
  }
}

// Fixing or freeing a pitch doesn't move it, so it's still the pitch that was there.
spec fn Layout.has_pitch_ignoring_is_fixed(self, pitch: Pitch) -> Bool {
  any ours in @pitches { Pitch { ..ours, is_fixed: pitch.is_fixed } == pitch }
}

spec fn are_safe(field: Field, layouts: [Layout]) -> Bool {
  every layout in layouts { is_safe(field, layout.pitches) }
}

fn have_separate_bookings(layouts: [Layout]) -> Bool {
  layouts.all(layout => layout.pitches.all(pitch => booking.are_separate(pitch.bookings)))
}

pub data Refusal { layout: Text, pitch: Text, conflict: Conflict }

pub fn Refusal.message(self) -> Text { "{@layout}: {@conflict.message(@pitch)}" }

pub fn Plan.new(take field: Field) -> Plan {
  posts = Posts {
    a: Post { x: 0, y: 0 },
    b: Post { x: tape.Distance.units(100 * field.width), y: 0 },
  }

  Plan {
    field,
    layouts: [Layout { name: "Layout 1", pitches: [] }],
    current: 0,
    rates: Rates {},
    posts,
  }
}

pub fn Plan.restore(
  season: Season,
  take field: Field,
  take layouts: List<Layout>,
  current: Size,
  rates: Rates,
  posts: Posts,
) -> Plan {
  require current < layouts.size, have_separate_bookings(layouts)

  claim succeeds == are_safe(field, layouts)
  claim if succeeds {
    result.season == season
      and result.field == field
      and result.layouts == layouts
      and result.current == current
      and result.rates == rates
      and result.posts == posts
  }

  check_layouts(field, layouts)
  Plan { season, field, layouts, current, rates, posts }
}

// Whether they're the same, apart from which layout is showing.
pub fn Plan.has_same_work(self, other: Plan) -> Bool {
  claim result
    == ((@season, @field, @layouts, @rates, @posts)
      == (other.season, other.field, other.layouts, other.rates, other.posts))

  Plan { ..self, current: 0 } == Plan { ..other, current: 0 }
}

// Whether it's `other`, but with these pitches in the layout that's showing.
pub spec fn Plan.is_rearranged(self, other: Plan, pitches: [Pitch]) -> Bool {
  (@season, @field, @current, @rates, @posts)
      == (other.season, other.field, other.current, other.rates, other.posts)
    and @layouts.size == other.layouts.size
    and @pitches() == pitches
    and every index, layout in @layouts {
      layout.name == other.layouts[index].name
        and (index == @current or layout == other.layouts[index])
    }
}

pub fn Plan.layout(self) -> read Layout { @layouts[@current] }

pub fn Plan.pitches(self) -> [Pitch] { @layouts[@current].pitches }

pub fn Plan.bill(self) -> Bill {
  claim result.is_right_for(@field, @layouts[@current].pitches, @rates)

  @bill_for(@pitches())
}

pub fn Plan.bill_for(self, pitches: [Pitch]) -> Bill {
  claim result.is_right_for(@field, pitches, @rates)

  bill.estimate(@field, pitches, @rates)
}

pub spec fn Plan.allows(self, index: Size, pitch: Pitch) -> Bool {
  may_go(@field, @posts, @pitches(), index, pitch)
}

// Says why `pitch` can't be put down, or returns none if it can.
pub fn Plan.conflict(self, index: Size, pitch: Pitch) -> Conflict? {
  claim (result is none) == @allows(index, pitch)

  if placement.conflict(@field, @pitches(), index, pitch) is some(conflict) { return conflict }
  :over_post(try placement.posts_in_the_way(@posts, pitch).first())
}

// `pitches` with the one at `index` replaced, or with one more if `index` is just past them.
spec fn placed(pitches: [Pitch], index: Size, pitch: Pitch) -> [Pitch] {
  if index < pitches.size { pitches.with_item_at(index, pitch) } else { pitches + [pitch] }
}

pub fn with_pitch(pitches: [Pitch], index: Size, pitch: Pitch) -> List<Pitch> {
  require index <= pitches.size

  claim result == placed(pitches, index, pitch)

  var changed = copy pitches
  if index < pitches.size { changed[index] = pitch } else { changed.push(pitch) }
  changed
}

// Adds a pitch to the current layout, or changes one.
pub fn Plan.place(edit self, index: Size, pitch: Pitch) {
  require index <= @pitches().size, booking.are_separate(pitch.bookings)

  claim succeeds == (old self).allows(index, pitch)
  claim if succeeds {
    @is_rearranged(old self, placed((old self).pitches(), index, pitch))
  }

  claim if fails { self == old self }

  if @conflict(index, pitch) is some(conflict) {
    fail Refusal { layout: @layout().name, pitch: pitch.name, conflict }
  }

  @layouts[@current].pitches = with_pitch(@pitches(), index, pitch)
}

// This moves nothing, so it's allowed even if a post is in the pitch's way.
pub fn Plan.set_fixed(edit self, index: Size, is_fixed: Bool) {
  require index < @pitches().size

  spec before = (old self).pitches()
  claim @pitches() == before.with_item_at(index, Pitch { ..before[index], is_fixed })

  @layouts[@current].pitches[index].is_fixed = is_fixed
}

pub fn Plan.remove_pitch(edit self, index: Size) {
  require index < @pitches().size

  claim @pitches() == (old self).pitches().without(index)

  @layouts[@current].pitches.remove(index)
}

pub fn Plan.switch_layout(edit self, step: Int) {
  claim @has_same_work(old self)

  @current = (@current + step).floor_mod(@layouts.size)
}

// Adds a copy of the current layout, and switches to it.
pub fn Plan.copy_layout(edit self) {
  claim @layouts[..@current] == old @layouts and @pitches() == (old self).pitches()

  name = unused_name("Layout", @layouts.size, @layouts.map(layout => layout.name))
  @layouts.push(Layout { name, pitches: @pitches() })
  @current = @layouts.size - 1
}

pub fn Plan.rename_layout(edit self, name: Name) { @layouts[@current].name = name }

pub fn Plan.remove_layout(edit self) {
  require @layouts.size > 1

  claim @layouts == (old @layouts).without(old @current)

  removed = replace(edit @current, max(@current - 1, 0))
  @layouts.remove(removed)
}

// The layouts share the field, so it has to suit all of them.
pub fn Plan.set_field(edit self, take field: Field) {
  claim succeeds == are_safe(field, old @layouts)
  claim if succeeds { @field == field and @layouts == old @layouts } else { self == old self }

  check_layouts(field, @layouts)
  @field = field
}

// A post that's moved has to clear every layout. One that isn't may stay in a pitch's way.
pub fn Plan.set_posts(edit self, posts: Posts) {
  claim succeeds == has_no_new_hazard(old @layouts, posts, old @layouts, old @posts)
  claim if succeeds { @posts == posts and @layouts == old @layouts } else { self == old self }

  for layout in @layouts {
    for pitch in layout.pitches {
      for name in placement.posts_in_the_way(posts, pitch) {
        if posts.at(name) != @posts.at(name) {
          fail Refusal { layout: layout.name, pitch: pitch.name, conflict: :over_post(name) }
        }
      }
    }
  }

  @posts = posts
}

// Moves on a year, as if the current layout had been played.
pub fn Plan.end_season(edit self) {
  claim succeeds == (old @season < last_season)
  claim if succeeds {
    summer.is_repair_of(@field, old @field, (old @layouts)[old @current].pitches, old @rates)
      and @season == old @season + 1
  } else {
    self == old self
  }

  claim @layouts == old @layouts and @current == old @current
  claim @rates == old @rates and @posts == old @posts

  if @season == last_season { fail PastLastSeason.ending }
  @field = summer.repair(@field, @pitches(), @rates)
  @season += 1
}

fn check_layouts(field: Field, layouts: [Layout]) {
  claim succeeds == are_safe(field, layouts)

  for layout in layouts {
    for index, pitch in layout.pitches {
      if placement.conflict(field, layout.pitches, index, pitch) is some(conflict) {
        fail Refusal { layout: layout.name, pitch: pitch.name, conflict }
      }
    }
  }
}
