// The boxes that open over the map.
import unicode
import extra/term_ui as ui
import extra/tui { Style }
import ./app { App }
import ./bill { money_text }
import ./keys
import ./pattern { Pattern }
import ./pitch { Format, numbered_name }
import ./shifts { Suggestion }

const dialog_columns = 66
const shift_columns = 78
const label_columns = 27

pub fn choose_format(edit app: App) {
  ui.dialog("format", "Add a pitch", width: :fixed(36), () => {
    for index, format in Format.all {
      ui.label("{index + 1}  {format.title.pad_end(13)} {format.length} x {format.width} m")
      if keys.is_digit_pressed(index + 1) { app.start_pitch(format) }
    }

    footer(edit app)
  })
}

pub fn choose_shift(edit app: App, suggestions: [Suggestion]) {
  ui.dialog("shifts", "Suggested shifts", width: :fixed(shift_columns), () => {
    ui.text(
      if suggestions.is_empty() {
        "No shift of up to {shifts.reach} m each way lowers the bill."
      } else {
        "Press a number to make that shift."
      }
    )

    if suggestions.is_empty() and app.plan.pitches().any(pitch => pitch.is_fixed) {
      ui.text("Fixed pitches weren't tried.")
    }

    var rows = List<List<Text>>()
    for index, suggestion in suggestions {
      name = tui.truncate(app.plan.pitches()[suggestion.shift.index].name, 20)
      rows.push([
        "{index + 1}",
        numbered_name(suggestion.shift.index, name),
        suggestion.shift.text(),
        "saves {money_text(suggestion.saving)}",
      ])
      if keys.is_digit_pressed(index + 1) { app.accept(suggestion) }
    }

    for line in unicode.format_table(rows, []).lines() { ui.text(line) }
    footer(edit app)
  })
}

pub fn confirm_end_of_season(edit app: App) {
  ui.dialog("season", "End season {app.plan.season}?", () => {
    bill = app.plan.bill()
    ui.text("{app.plan.layout().name} counts as the one that was played.")
    ui.text("{bill.squares.with_commas()} m² of turf is replaced, for {money_text(bill.cost)}.")
    ui.text("Of the other wear, {app.plan.rates.regrowth}% grows back.")
    if ui.is_pressed(:char('y'), help: "end the season") { app.end_season() }
    footer(edit app)
  })
}

pub fn pitch_form(edit app: App) {
  ui.dialog("pitch", "Pitch", width: :fixed(dialog_columns), () => {
    if edit app.mode is :editing_pitch(form) {
      var is_submitted = false
      input("Name", edit form.name, edit is_submitted)
      input(
        "Weekly bookings",
        edit form.bookings,
        edit is_submitted,
        "such as Tue 18-19:30, Sat 14-16",
      )
      pattern_choice(edit form.pitch.pattern)
      input("Length (m)", edit form.length, edit is_submitted)
      input("Width (m)", edit form.width, edit is_submitted)
      input("Safety margin (m)", edit form.margin, edit is_submitted)
      if is_submitted or ui.is_pressed(:enter) { app.submit_pitch() }
    }

    footer(edit app, "enter accept  tab next")
  })
}

pub fn settings_form(edit app: App) {
  ui.dialog("settings", "Club settings", width: :fixed(dialog_columns), () => {
    if edit app.mode is :editing_settings(form) {
      var is_submitted = false
      input("Field, west to east (m)", edit form.width, edit is_submitted)
      input("Field, north to south (m)", edit form.height, edit is_submitted)
      input("Post A (m east, m south)", edit form.post_a, edit is_submitted)
      input("Post B (m east, m south)", edit form.post_b, edit is_submitted)
      input("Price of turf (per m²)", edit form.turf_price, edit is_submitted)
      input("Weeks in a season", edit form.season_weeks, edit is_submitted)
      input("A goalmouth lasts (hours)", edit form.turf_life, edit is_submitted)
      input("Summer regrowth (%)", edit form.regrowth, edit is_submitted)
      input("Seasons in the outlook", edit form.outlook_seasons, edit is_submitted)
      if is_submitted { app.submit_settings() }
    }

    footer(edit app, "enter accept  tab next")
  })
}

pub fn rename_layout(edit app: App) {
  ui.dialog("rename", "Layout", width: :fixed(dialog_columns), () => {
    if edit app.mode is :renaming_layout(typed) {
      var is_submitted = false
      input("Name", edit typed, edit is_submitted)
      if is_submitted { app.submit_layout_name() }
    }

    footer(edit app, "enter accept")
  })
}

fn input(title: Str, edit value: Text, edit is_submitted: Bool, placeholder: Str = "") {
  ui.row(() => {
    ui.label(title, width: :fixed(label_columns))
    if ui.text_input(title, edit value, placeholder) { is_submitted = true }
  })
}

fn pattern_choice(edit pattern: Pattern) {
  ui.row(() => {
    ui.label("Pattern of wear", width: :fixed(label_columns))
    ui.control("pattern", has_focus => {
      ui.label("< {pattern.title} >", style: Style { reverse: has_focus })
      if ui.is_pressed(:right) { pattern = neighbour(pattern, 1) }
      if ui.is_pressed(:left) { pattern = neighbour(pattern, -1) }
    })
  })
}

fn neighbour(pattern: Pattern, step: Int) -> Pattern {
  Pattern.all[(Int(pattern) + step).floor_mod(Pattern.all.size)]
}

// `key_help` doesn't list the keys that inputs handle themselves.
fn footer(edit app: App, input_keys: Str = "") {
  if ui.is_pressed(:escape, help: "close") { app.mode = :browsing }
  ui.label("")
  ui.row(gap: 2, () => {
    if not input_keys.is_empty() { ui.label(input_keys) }
    ui.key_help()
  })
}
