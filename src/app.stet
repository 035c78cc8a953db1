// The state of the interface, and what the user can do to it. Nothing here knows about the screen
// or the disk.
import ./bill { money_text }
import ./brush { Brush }
import ./entry
import ./field { Square }
import ./geometry { Point }
import ./outlook_page
import ./pitch { Format, Pitch, unused_name }
import ./pitch_form { PitchForm }
import ./placement
import ./plan { Plan, with_pitch }
import ./settings_form { SettingsForm }
import ./shifts { Suggestion }
import ./viewport { Zoom }

pub type Mode =
  | browsing
  | moving(HeldPitch)
  | choosing_format
  | editing_pitch(PitchForm)
  | editing_settings(SettingsForm)
  | renaming_layout(Text)
  | drawing(Brush)
  | reading(Frozen<List<Text>>)
  | reading_outlook(Frozen<List<Text>>)
  | choosing_shift(List<Suggestion>)
  | ending_season

// A pitch that has been picked up. It isn't in the plan until it's put down, so it can be carried
// over a path or another pitch.
pub data HeldPitch { index: Size, pitch: Pitch }

pub type Notice = news(Text) | warning(Text)

pub data App {
  plan: Plan,
  earlier_plans: List<Frozen<Plan>> = [],
  has_changed: Bool = false,  // in this run, even if that has been undone
  mode: Mode = :browsing,
  selected: Size = 0,  // a pitch of the current layout, unless it has none
  zoom: Zoom = :whole_field,
  notice: Notice? = none,

  // The way that a pitch last moved. A map that's zoomed in follows that edge of the pitch.
  heading: Point = Point { x: -1, y: 0 },
}

// Makes a change that can be undone.
pub fn App.commit(edit self, take changed: Plan) {
  if changed != @plan {
    @earlier_plans.push(Frozen.of(replace(edit @plan, changed)))
    @has_changed = true
  }

  @mend_selection()
}

pub fn App.undo(edit self) {
  claim @plan == if (old @earlier_plans).last() is some(last) { last.value } else { old @plan }

  earlier = @earlier_plans.pop() else return @warn("There's nothing to undo.")
  @plan = earlier.into_owned()
  @mend_selection()
  @notice = :news("Undone.")

  // The field may be smaller again.
  if @mode is :drawing(brush) {
    @mode = :drawing(Brush { cursor: brush.cursor })
    if not @plan.field.bounds().has(brush.cursor.x, brush.cursor.y) { @start_drawing() }
  }
}

pub fn App.warn(edit self, message: Str) { @notice = :warning(message) }

// One of them may have been the Esc that left a page of shifts, so the next key mustn't make one.
pub fn App.report_dropped_keys(edit self) {
  if @mode is :reading_outlook(_) | :choosing_shift(_) { @mode = :browsing }
  @warn("Some keys that were pressed before the screen opened were dropped.")
}

fn App.mend_selection(edit self) {
  if @selected >= @plan.pitches().size { @selected = 0 }
}

pub fn App.selected_pitch(self) -> read Pitch? { @plan.pitches().get(@selected) }

pub fn App.select_next(edit self, step: Int) {
  count = @plan.pitches().size
  if count > 0 { @selected = (@selected + step).floor_mod(count) }
}

// Returns the pitches as the user sees them, and the position of the highlighted one.
pub fn App.shown_pitches(self) -> (List<Pitch>, Size?) {
  pitches = @plan.pitches()
  match @mode {
    :moving(held) => (with_pitch(pitches, held.index, held.pitch), held.index)
    else => (copy pitches, if pitches.is_empty() { none } else { @selected })
  }
}

// The place that the map keeps in sight.
pub fn App.focus(self) -> Point {
  if @mode is :drawing(brush) { return brush.cursor }
  (pitches, some(index)) = @shown_pitches() else return @plan.field.bounds().centre()
  area = pitches[index].area()
  centre = area.centre()
  Point {
    x: centre.x + @heading.x * area.width() / 2,
    y: centre.y + @heading.y * area.height() / 2,
  }
}

pub fn App.remove_pitch(edit self) {
  pitch = @selected_pitch() else return
  @notice = :news("{pitch.name} is removed. Press u to undo.")
  var changed = @plan
  changed.remove_pitch(@selected)
  @commit(changed)
}

pub fn App.fix_or_free_pitch(edit self) {
  pitch = @selected_pitch() else return
  var changed = @plan
  changed.set_fixed(@selected, not pitch.is_fixed)
  @notice = :news(
    if pitch.is_fixed {
      "{pitch.name} is free to be shifted."
    } else {
      "{pitch.name} is fixed, and will only be moved by hand."
    }
  )
  @commit(changed)
}

pub fn App.carry_bookings(edit self) {
  claim @selected == old @selected and @plan.current == old @plan.current

  // It's one step to undo if it changes anything, and otherwise none.
  claim if @plan == old @plan {
    @earlier_plans == old @earlier_plans
  } else {
    @earlier_plans.map(earlier => earlier.value)
      == (old @earlier_plans).map(earlier => earlier.value) + [old @plan]
  }

  name = @selected_pitch()?.name else return
  var changed = @plan
  carried = changed.carry_bookings(@selected) catch refusal {
    reason = refusal.conflict.message(refusal.pitch)
    return @warn("No layout changed. With these bookings in {refusal.layout}, {reason}")
  }

  @notice = match carried {
    :no_namesake => :warning("No other layout has a pitch named {name}.")
    :already_there => :news("The other layouts already have these bookings for {name}.")
    :changed(count) => {
      layouts = count.with_noun("layout", "layouts")
      :news("Carried the bookings of {name}: {layouts} changed. Press u to undo.")
    }
  }

  @commit(changed)
}

fn App.pick_up(edit self) {
  if @mode is :browsing and @selected_pitch() is some(pitch) {
    @mode = :moving(HeldPitch { index: @selected, pitch })
  }
}

pub fn App.move_pitch(edit self, step: Point) {
  @heading = Point { x: step.x.sign(), y: step.y.sign() }
  @pick_up()
  if edit @mode is :moving(held) {
    held.pitch.slide(step, @plan.field.width, @plan.field.height)
  }
}

pub fn App.turn_pitch(edit self) {
  @pick_up()
  if edit @mode is :moving(held) { held.pitch.turn(@plan.field.width, @plan.field.height) }
}

pub fn App.put_down(edit self) {
  :moving(held) = @mode else return
  var changed = @plan

  // allow(slow-guard): it only compares one pitch's bookings.
  changed.place(held.index, held.pitch) catch refusal {
    return @warn("Not here. {refusal.conflict.message(refusal.pitch)}")
  }

  @selected = held.index
  @mode = :browsing
  @commit(changed)
}

pub fn App.start_pitch(edit self, format: Format) {
  // Pitches that share a name are taken for one team's, so the offer is no pitch's in any layout.
  claim @mode is :editing_pitch(form) and every layout in @plan.layouts {
    every pitch in layout.pitches { pitch.name != form.name }
  }

  taken = @plan.layouts.flat_map(layout => layout.pitches.map(pitch => pitch.name))
  name = unused_name("Pitch", @plan.pitches().size, taken)
  @mode = :editing_pitch(PitchForm.new(@plan.pitches().size, Pitch.new(name, format)))
}

pub fn App.edit_pitch(edit self) {
  if @selected_pitch() is some(pitch) { @mode = :editing_pitch(PitchForm.new(@selected, pitch)) }
}

// A pitch that's new, or no longer fits where it was, is left in the user's hand.
pub fn App.submit_pitch(edit self) {
  :editing_pitch(form) = @mode else return
  pitch = form.read() catch invalid { return @warn(invalid.message) }
  index = form.index
  @mode = :moving(HeldPitch { index, pitch })
  if index < @plan.pitches().size { return @put_down() }

  if placement.find_room(@plan.field, @plan.posts, @plan.pitches(), pitch) is some(placed) {
    @mode = :moving(HeldPitch { index, pitch: placed })
    @notice = :news("Move it with the arrows, and press Enter to put it down.")
  }
}

// This only changes which layout is shown, so it isn't a step to undo.
pub fn App.switch_layout(edit self, step: Int) {
  @plan.switch_layout(step)
  @mend_selection()
}

pub fn App.copy_layout(edit self) {
  var changed = @plan
  changed.copy_layout()
  @notice =
    :news("{changed.layout().name} is a copy of {@plan.layout().name}. Press [ or ] to switch.")
  @commit(changed)
}

pub fn App.remove_layout(edit self) {
  if @plan.layouts.size == 1 { return @warn("The only layout can't be removed.") }
  @notice = :news("{@plan.layout().name} is removed. Press u to undo.")
  var changed = @plan
  changed.remove_layout()
  @commit(changed)
}

pub fn App.submit_layout_name(edit self) {
  :renaming_layout(typed) = @mode else return
  var changed = @plan
  changed.rename_layout(entry.name(typed)) catch invalid { return @warn(invalid.message) }
  @mode = :browsing
  @commit(changed)
}

pub fn App.edit_settings(edit self) { @mode = :editing_settings(SettingsForm.new(@plan)) }

pub fn App.submit_settings(edit self) {
  :editing_settings(form) = @mode else return
  changed = form.applied_to(@plan) catch invalid { return @warn(invalid.message) }
  @mode = :browsing
  @commit(changed)
}

pub fn App.start_drawing(edit self) {
  @mode = :drawing(Brush { cursor: @plan.field.bounds().centre() })
}

pub fn App.paint(edit self, square: Square) {
  claim if square.is_turf() { @plan.field.has_obstacles_of(old @plan.field) }

  :drawing(brush) = @mode else return
  var changed = @plan, field = @plan.field
  brush.paint(edit field, square)
  changed.set_field(field) catch refusal { return @warn(refusal.message()) }
  @mode = :drawing(Brush { cursor: brush.cursor })
  @commit(changed)
}

pub fn App.remove_obstacles(edit self) {
  :drawing(brush) = @mode else return
  var changed = @plan, field = @plan.field
  count = brush.remove_obstacles(edit field)
  changed.set_field(field) catch _ { panic("more grass suits every layout") }
  @notice = if count == 0 {
    :warning("There's no fence or path there.")
  } else {
    :news("Removed {count.with_commas()} m² of fence or path. Press u to undo.")
  }

  @mode = :drawing(Brush { cursor: brush.cursor })
  @commit(changed)
}

pub fn App.suggest_shifts(edit self) { @mode = :choosing_shift(shifts.suggest(@plan)) }

pub fn App.accept(edit self, suggestion: Suggestion) {
  var changed = @plan
  shifts.apply(edit changed, suggestion) catch _ { panic("a suggested shift is always allowed") }
  @selected = suggestion.shift.index
  @commit(changed)
  @suggest_shifts()

  name = @plan.pitches()[@selected].name
  @notice = :news(
    "{name} has moved {suggestion.shift.text()}, which saves {money_text(suggestion.saving)}."
  )
}

// Makes the shifts that the outlook gives for this season.
pub fn App.follow_outlook(edit self) {
  var changed = @plan
  count = shifts.shift_each(edit changed).shifts().size
  @mode = :browsing
  @notice = :news(
    if count == 0 {
      "There are no shifts to make this season."
    } else {
      saving = money_text(@plan.bill().cost - changed.bill().cost)
      "Made {count.with_noun("shift", "shifts")}, saving {saving} this season. Press u to undo."
    }
  )
  @commit(changed)
}

pub fn App.end_season(edit self) {
  var changed = @plan
  @mode = :browsing
  changed.end_season() catch _ {
    return @warn("Season {@plan.season} is the last, so it can't be ended.")
  }

  @commit(changed)
  @notice = :news("Season {@plan.season} has begun. Press s to look for shifts.")
}

pub fn App.read(edit self, page: Str) { @mode = :reading(lines_of(page)) }

pub fn App.read_outlook(edit self) {
  page = outlook_page.text(@plan) catch refusal { return @warn(refusal.message()) }
  @mode = :reading_outlook(lines_of(page))
}

fn lines_of(page: Str) -> Frozen<List<Text>> { Frozen.of(page.lines().map(line => "{line}")) }
