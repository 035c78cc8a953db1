// The state of the interface, and what the user can do to it. Nothing here knows about the screen
// or the disk.
import ./bill { money_text }
import ./brush { Brush }
import ./entry
import ./field { Field, Square }
import ./geometry { Point }
import ./outlook_page
import ./pitch { Format, Pitch, unused_name }
import ./pitch_form { PitchForm }
import ./placement
import ./plan { Carried, Plan, with_pitch }
import ./settings_form { SettingsForm }
import ./shifts { Suggestion }
import ./viewport { Zoom }

pub type Mode =
  | browsing
  | moving(HeldPitch)
  | choosing_format
  | editing_pitch(PitchForm)
  | editing_settings(SettingsForm)
  | renaming_layout(Text)
  | drawing(Brush)
  | reading(Page)
  | choosing_shift(List<Suggestion>)
  | ending_season

// A pitch that has been picked up. It isn't in the plan until it's put down, so it can be carried
// over a path or another pitch.
pub data HeldPitch { index: Size, pitch: Pitch }

// Text that takes the place of the map. On the outlook, Enter makes this season's shifts.
pub data Page { lines: Frozen<List<Text>>, is_outlook: Bool }

fn Page.new(text: Str, is_outlook: Bool = false) -> Page {
  Page { lines: Frozen.of(text.lines().map(line => "{line}")), is_outlook }
}

pub type Notice = news(Text) | warning(Text)

pub data App {
  plan: Plan,
  earlier_plans: List<Frozen<Plan>> = [],
  has_changed: Bool = false,  // in this run, even if that has been undone
  mode: Mode = :browsing,
  selected: Size = 0,  // a pitch of the current layout, unless it has none
  zoom: Zoom = :whole_field,
  notice: Notice? = none,

  // The way that a pitch last moved. A map that's zoomed in follows that edge of the pitch.
  heading: Point = Point { x: -1, y: 0 },
}

// Every change to the plan is made here, as one step to undo. `make` edits a copy of the plan, and
// returns any notice to show. If it fails, nothing changes. It can't read the App, so callers copy
// what it needs.
fn App.change<E>(edit self, make: fn(edit Plan) -> Notice? fails E) {
  var changed = @plan
  @notice = make(edit changed)
  if changed != @plan {
    @earlier_plans.push(Frozen.of(replace(edit @plan, changed)))
    @has_changed = true
  }

  @mend_selection()
}

pub fn App.undo(edit self) {
  claim @plan == if (old @earlier_plans).last() is some(last) { last.value } else { old @plan }

  earlier = @earlier_plans.pop() else return @warn("There's nothing to undo.")
  @plan = earlier.into_owned()
  @mend_selection()
  @notice = :news("Undone.")
  @drop_mark()

  // The field may be smaller again.
  if @mode is :drawing(brush) and not @plan.field.bounds().has(brush.cursor.x, brush.cursor.y) {
    @start_drawing()
  }
}

pub fn App.warn(edit self, message: Str) { @notice = :warning(message) }

// The keyboard had to drop some keys. One of them may have been the Esc that left a page of shifts,
// so such a page is closed before the next key can make a shift.
pub fn App.report_dropped_keys(edit self) {
  if @mode is :reading(Page { is_outlook: true, .. }) | :choosing_shift(_) { @mode = :browsing }
  @warn("Some keys that were pressed before the screen opened were dropped.")
}

fn App.mend_selection(edit self) {
  if @selected >= @plan.pitches().size { @selected = 0 }
}

pub fn App.selected_pitch(self) -> read Pitch? { @plan.pitches().get(@selected) }

pub fn App.select_next(edit self, step: Int) {
  count = @plan.pitches().size
  if count > 0 { @selected = (@selected + step).floor_mod(count) }
}

// Returns the pitches as the user sees them, and the position of the highlighted one.
pub fn App.shown_pitches(self) -> (List<Pitch>, Size?) {
  pitches = @plan.pitches()
  match @mode {
    :moving(held) => (with_pitch(pitches, held.index, held.pitch), held.index)
    else => (copy pitches, if pitches.is_empty() { none } else { @selected })
  }
}

// The place that the map keeps in sight.
pub fn App.focus(self) -> Point {
  if @mode is :drawing(brush) { return brush.cursor }
  (pitches, some(index)) = @shown_pitches() else return @plan.field.bounds().centre()
  area = pitches[index].area()
  centre = area.centre()
  Point {
    x: centre.x + @heading.x * area.width() / 2,
    y: centre.y + @heading.y * area.height() / 2,
  }
}

pub fn App.remove_pitch(edit self) {
  index = @selected
  name = copy @selected_pitch()?.name else return
  @change((edit plan) => {
    plan.remove_pitch(index)
    :news("{name} is removed. Press u to undo.")
  })
}

pub fn App.fix_or_free_pitch(edit self) {
  index = @selected
  pitch = copy @selected_pitch() else return
  @change((edit plan) => {
    plan.set_fixed(index, not pitch.is_fixed)
    :news(
      if pitch.is_fixed {
        "{pitch.name} is free to be shifted."
      } else {
        "{pitch.name} is fixed, and will only be moved by hand."
      }
    )
  })
}

pub fn App.carry_bookings(edit self) {
  claim @selected == old @selected and @plan.current == old @plan.current

  // It's one step to undo if it changes anything, and otherwise none.
  claim if @plan == old @plan {
    @earlier_plans == old @earlier_plans
  } else {
    @earlier_plans.map(earlier => earlier.value)
      == (old @earlier_plans).map(earlier => earlier.value) + [old @plan]
  }

  index = @selected
  name = copy @selected_pitch()?.name else return
  @change((edit plan) => carried_notice(plan.carry_bookings(index), name)) catch refusal {
    reason = refusal.conflict.message(refusal.pitch)
    @warn("No layout changed. With these bookings in {refusal.layout}, {reason}")
  }
}

fn carried_notice(carried: Carried, name: Str) -> Notice {
  match carried {
    :no_namesake => :warning("No other layout has a pitch named {name}.")
    :already_there => :news("The other layouts already have these bookings for {name}.")
    :changed(count) => {
      layouts = count.with_noun("layout", "layouts")
      :news("Carried the bookings of {name}: {layouts} changed. Press u to undo.")
    }
  }
}

fn App.pick_up(edit self) {
  if @mode is :browsing and @selected_pitch() is some(pitch) {
    @mode = :moving(HeldPitch { index: @selected, pitch })
  }
}

pub fn App.move_pitch(edit self, step: Point) {
  @heading = Point { x: step.x.sign(), y: step.y.sign() }
  @pick_up()
  if edit @mode is :moving(held) {
    held.pitch.slide(step, @plan.field.width, @plan.field.height)
  }
}

pub fn App.turn_pitch(edit self) {
  @pick_up()
  if edit @mode is :moving(held) { held.pitch.turn(@plan.field.width, @plan.field.height) }
}

pub fn App.put_down(edit self) {
  :moving(held) = copy @mode else return
  @change((edit plan) => {
    // allow(slow-guard): it only compares one pitch's bookings.
    plan.place(held.index, held.pitch)
    none
  }) catch refusal {
    return @warn("Not here. {refusal.conflict.message(refusal.pitch)}")
  }

  @selected = held.index
  @mode = :browsing
}

pub fn App.start_pitch(edit self, format: Format) {
  // Pitches that share a name are taken for one team's, so the offer is no pitch's in any layout.
  claim @mode is :editing_pitch(form) and every layout in @plan.layouts {
    every pitch in layout.pitches { pitch.name != form.name }
  }

  taken = @plan.layouts.flat_map(layout => layout.pitches.map(pitch => pitch.name))
  name = unused_name("Pitch", @plan.pitches().size, taken)
  @mode = :editing_pitch(PitchForm.new(@plan.pitches().size, Pitch.new(name, format)))
}

pub fn App.edit_pitch(edit self) {
  if @selected_pitch() is some(pitch) { @mode = :editing_pitch(PitchForm.new(@selected, pitch)) }
}

// A pitch that's new, or no longer fits where it was, is left in the user's hand.
pub fn App.submit_pitch(edit self) {
  :editing_pitch(form) = @mode else return
  pitch = form.read() catch invalid { return @warn(invalid.message) }
  index = form.index
  @mode = :moving(HeldPitch { index, pitch })
  if index < @plan.pitches().size { return @put_down() }

  if placement.find_room(@plan.field, @plan.posts, @plan.pitches(), pitch) is some(placed) {
    @mode = :moving(HeldPitch { index, pitch: placed })
    @notice = :news("Move it with the arrows, and press Enter to put it down.")
  }
}

// This only changes which layout is shown, so it isn't a step to undo.
pub fn App.switch_layout(edit self, step: Int) {
  @plan.switch_layout(step)
  @mend_selection()
}

pub fn App.copy_layout(edit self) {
  @change((edit plan) => {
    original = plan.layout().name
    plan.copy_layout()
    :news("{plan.layout().name} is a copy of {original}. Press [ or ] to switch.")
  })
}

pub fn App.remove_layout(edit self) {
  if @plan.layouts.size == 1 { return @warn("The only layout can't be removed.") }
  @change((edit plan) => {
    name = plan.layout().name
    plan.remove_layout()
    :news("{name} is removed. Press u to undo.")
  })
}

pub fn App.submit_layout_name(edit self) {
  :renaming_layout(typed) = copy @mode else return
  @change((edit plan) => {
    plan.rename_layout(entry.name(typed))
    none
  }) catch invalid {
    return @warn(invalid.message)
  }

  @mode = :browsing
}

pub fn App.edit_settings(edit self) { @mode = :editing_settings(SettingsForm.new(@plan)) }

pub fn App.submit_settings(edit self) {
  :editing_settings(form) = copy @mode else return
  @change((edit plan) => {
    plan = form.applied_to(copy plan)
    none
  }) catch invalid {
    return @warn(invalid.message)
  }

  @mode = :browsing
}

pub fn App.start_drawing(edit self) {
  @mode = :drawing(Brush { cursor: @plan.field.bounds().centre() })
}

pub fn App.paint(edit self, square: Square) {
  claim if square.is_turf() { @plan.field.has_obstacles_of(old @plan.field) }

  @draw((brush, edit field) => {
    brush.paint(edit field, square)
    none
  })
}

pub fn App.remove_obstacles(edit self) {
  @draw((brush, edit field) => match brush.remove_obstacles(edit field) {
    0 => :warning("There's no fence or path there.")
    count => :news("Removed {count.with_commas()} m² of fence or path. Press u to undo.")
  })
}

// Changes the field with the brush. The line or box then ends, unless the change was refused.
fn App.draw(edit self, make: fn(Brush, edit Field) -> Notice?) {
  :drawing(brush) = @mode else return
  @change((edit plan) => {
    var field = plan.field
    notice = make(brush, edit field)
    plan.set_field(field)
    notice
  }) catch refusal {
    return @warn(refusal.message())
  }

  @drop_mark()
}

pub fn App.drop_mark(edit self) {
  if edit @mode is :drawing(brush) { brush.mark = none }
}

pub fn App.suggest_shifts(edit self) { @mode = :choosing_shift(shifts.suggest(@plan)) }

pub fn App.accept(edit self, suggestion: Suggestion) {
  shift = suggestion.shift
  @change((edit plan) => {
    shifts.apply(edit plan, suggestion) catch _ { panic("a suggested shift is always allowed") }
    name = plan.pitches()[shift.index].name
    :news("{name} has moved {shift.text()}, which saves {money_text(suggestion.saving)}.")
  })

  @selected = shift.index
  @suggest_shifts()
}

// Makes the shifts that the outlook gives for this season.
pub fn App.follow_outlook(edit self) {
  @change((edit plan) => {
    before = copy plan
    count = shifts.shift_each(edit plan).shifts().size
    if count == 0 { return :news("There are no shifts to make this season.") }
    made = count.with_noun("shift", "shifts")
    saving = money_text(before.bill().cost - plan.bill().cost)
    :news("Made {made}, saving {saving} this season. Press u to undo.")
  })

  @mode = :browsing
}

pub fn App.end_season(edit self) {
  @change((edit plan) => {
    plan.end_season()
    :news("Season {plan.season} has begun. Press s to look for shifts.")
  }) catch refusal {
    @warn(refusal.message())
  }

  @mode = :browsing
}

pub fn App.read(edit self, text: Str) { @mode = :reading(Page.new(text)) }

pub fn App.read_outlook(edit self) {
  text = outlook_page.text(@plan) catch refusal { return @warn(refusal.message()) }
  @mode = :reading(Page.new(text, is_outlook: true))
}
