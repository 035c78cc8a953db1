// Carries one pitch's bookings to its namesakes in the other layouts, as `b` does.
part of plan

pub type Carried = no_namesake | already_there | changed(layout_count: Size)

// Gives a pitch's bookings to every pitch of its name in the other layouts. If that would make one
// of them unsafe, none is changed. This moves nothing, so a post in the way doesn't stop it.
pub fn Plan.carry_bookings(edit self, index: Size) -> Carried {
  require index < @pitches().size

  spec before = old @layouts
  spec given = (old self).pitches()[index]
  claim succeeds == every at, layout in before {
    at == old @current or is_safe(old @field, layout.rebooked(given).pitches)
  }

  claim if fails { self == old self }
  claim if succeeds {
    every at, layout in before {
      @layouts[at] == if at == @current { layout } else { layout.rebooked(given) }
    }
  }

  // Nothing else changes, and no pitch is moved, added or removed.
  claim (@current, @rates, @posts) == (old @current, old @rates, old @posts)
  claim @layouts.size == before.size
    and every at, layout in @layouts { layout.is_same_but_for_bookings(before[at], given.name) }

  // The result says what happened.
  claim if succeeds {
    (result is :no_namesake)
      == every at, layout in before { at == @current or not layout.has_pitch_named(given.name) }
  }

  claim if succeeds {
    match result {
      :changed(count) => count > 0 and count == count_changed(before, @layouts)
      :no_namesake | :already_there => self == old self
    }
  }

  source = @pitches()[index]
  var layouts = List<Layout>(), has_namesake = false, count = 0
  for at, layout in @layouts {
    if at == @current or not layout.pitches.any(pitch => pitch.name == source.name) {
      layouts.push(layout)
      continue
    }

    has_namesake = true
    rebooked = layout.rebook_or_refuse(source, @field)
    if rebooked != layout { count += 1 }
    layouts.push(rebooked)
  }

  @layouts = layouts
  if count > 0 { :changed(count) } else if has_namesake { :already_there } else { :no_namesake }
}

// These say what carrying has to do. They share no code with it, so that one slip can't change
// both.
spec fn Layout.rebooked(self, source: Pitch) -> Layout {
  Layout { name: @name, pitches: @pitches.map(pitch => rebooked_pitch(pitch, source)) }
}

spec fn rebooked_pitch(pitch: Pitch, source: Pitch) -> Pitch {
  has_them = every booking: Booking { pitch.bookings.has(booking) == source.bookings.has(booking) }
  if pitch.name == source.name and not has_them {
    Pitch { ..pitch, bookings: source.bookings }
  } else {
    pitch
  }
}

spec fn Layout.is_same_but_for_bookings(self, other: Layout, name: Name) -> Bool {
  @name == other.name and @pitches.size == other.pitches.size and every index, pitch in @pitches {
    was = other.pitches[index]
    pitch == if was.name == name { Pitch { ..was, bookings: pitch.bookings } } else { was }
  }
}

spec fn Layout.has_pitch_named(self, name: Name) -> Bool {
  any pitch in @pitches { pitch.name == name }
}

spec fn count_changed(before: [Layout], after: [Layout]) -> Int {
  range_list(0, after.size).count(at => before.get(at) != after.get(at))
}

// Namesakes may be on the same grass, so they're only checked once they all have the bookings.
fn Layout.rebook_or_refuse(self, source: Pitch, field: Field) -> Layout {
  proved require is_safe(field, @pitches)

  claim succeeds == is_safe(field, @rebooked(source).pitches)
  claim if succeeds { result == @rebooked(source) }

  pitches = @pitches.map(pitch => pitch.rebooked_if_namesake_of(source))
  for index, pitch in pitches {
    if pitch != @pitches[index]
        and placement.conflict(field, pitches, index, pitch) is some(conflict) {
      fail Refusal { layout: @name, pitch: pitch.name, conflict }
    }
  }

  Layout { name: @name, pitches }
}
