// What the screen shows, and what each key does.
import extra/term_ui as ui
import extra/tui { Style }
import ./app { App, Notice, Page }
import ./dialogs
import ./field_map { Scene }
import ./keyboard
import ./keys
import ./plan { Plan }
import ./report
import ./sidebar

const help: Str = embed "help.txt"
const sidebar_columns = 25
const warning_style = Style { color: :red, bold: true }

pub fn show(edit app: App, save_failure: Text? = none) {
  // A notice stays until the next key.
  ui.intercept_keys(event => {
    app.notice = none
    if event == keyboard.dropped { app.report_dropped_keys() }
    false
  })

  title_bar(app.plan)
  if app.mode is :reading(page) {
    ui.scroll_list("page", page.lines.value.size, index => ui.text(page.lines.value[index]))
  } else {
    map_and_sidebar(app)
  }

  if save_failure is some(reason) { ui.text("Not saved: {reason}", style: warning_style) }
  notice_line(app)
  ui.key_help()

  match app.mode {
    :browsing => browsing_keys(edit app)
    :moving(_) => moving_keys(edit app)
    :drawing(_) => drawing_keys(edit app)
    :reading(page) => reading_keys(edit app, page)
    :choosing_format => dialogs.choose_format(edit app)
    :choosing_shift(suggestions) => dialogs.choose_shift(edit app, suggestions)
    :editing_pitch(_) => dialogs.pitch_form(edit app)
    :editing_settings(_) => dialogs.settings_form(edit app)
    :renaming_layout(_) => dialogs.rename_layout(edit app)
    :ending_season => dialogs.confirm_end_of_season(edit app)
  }

  if app.mode is not :reading(_) and ui.is_pressed(:char('z'), help: "zoom") {
    app.zoom = app.zoom.next
  }
}

fn map_and_sidebar(app: App) {
  ui.row(height: :fill, gap: 1, () => {
    ui.canvas((edit frame) => draw_map(edit frame, app))
    ui.column(width: :fixed(sidebar_columns), gap: 1, () => show_sidebar(app))
  })

  ui.styled_text(field_map.legend(), wraps: false)
}

fn title_bar(plan: Plan) {
  layout = "{plan.layout().name} ({plan.current + 1} of {plan.layouts.size})"
  title = " Season {plan.season} · {layout} · Field {plan.field.width} x {plan.field.height} m"
  ui.row(style: Style { reverse: true }, () => ui.label(title))
}

fn draw_map(edit frame: tui.Frame, app: App) {
  (pitches, selected) = app.shown_pitches()
  brush = if app.mode is :drawing(held) { some(held) } else { none }
  scene = Scene {
    field: app.plan.field,
    pitches,
    rates: app.plan.rates,
    focus: app.focus(),
    zoom: app.zoom,
    selected,
    is_misplaced: misplacement(app) is not none,
    brush,
  }

  field_map.draw(edit frame, scene)
}

// Says why the pitch that's held can't be put down where it is.
fn misplacement(app: App) -> Notice? {
  :moving(held) = app.mode else return none
  conflict = try app.plan.conflict(held.index, held.pitch)
  :warning(conflict.message(held.pitch.name))
}

fn show_sidebar(app: App) {
  (pitches, selected) = app.shown_pitches()
  before = if pitches == app.plan.pitches() { none } else { some(app.plan.bill()) }

  sidebar.show_bill(app.plan.bill_for(pitches), before)
  if app.mode is :drawing(brush) {
    sidebar.show_brush(brush, app.plan.field)
  } else if selected is some(index) {
    sidebar.show_pitch(pitches, index, app.plan.posts)
  } else {
    ui.text("There are no pitches yet. Press a to add one.")
  }
}

fn notice_line(app: App) {
  match app.notice else misplacement(app) {
    some(:news(message)) => ui.text(message, style: Style { color: :green })
    some(:warning(message)) => ui.text(message, style: warning_style)
    none => ui.label("")
  }
}

fn browsing_keys(edit app: App) {
  if keys.pressed_step() is some(step) { app.move_pitch(step) }
  if ui.is_pressed(:char('a'), help: "add") { app.mode = :choosing_format }
  if ui.is_pressed(:char('e'), help: "edit") { app.edit_pitch() }
  if ui.is_pressed(:char('d'), help: "draw") { app.start_drawing() }
  if ui.is_pressed(:char('s'), help: "suggest") { app.suggest_shifts() }
  if ui.is_pressed(:char('p'), help: "report") { app.read(report.text(app.plan)) }
  if ui.is_pressed(:char('o')) { app.read_outlook() }
  if ui.is_pressed(:char('?'), help: "help") { app.read(help) }
  if ui.is_pressed(:tab, help: "next") { app.select_next(1) }
  if ui.is_pressed(:tab, mods: :shift) { app.select_next(-1) }
  if ui.is_pressed(:char('t')) { app.turn_pitch() }
  if ui.is_pressed(:char('f')) { app.fix_or_free_pitch() }
  if ui.is_pressed(:char('b')) { app.carry_bookings() }
  if ui.is_pressed(:char('x')) { app.remove_pitch() }
  if ui.is_pressed(:char('n')) { app.copy_layout() }
  if ui.is_pressed(:char('[')) { app.switch_layout(-1) }
  if ui.is_pressed(:char(']')) { app.switch_layout(1) }
  if ui.is_pressed(:char('r')) { app.mode = :renaming_layout(app.plan.layout().name) }
  if ui.is_pressed(:char('X')) { app.remove_layout() }
  if ui.is_pressed(:char('E')) { app.mode = :ending_season }
  if ui.is_pressed(:char('c')) { app.edit_settings() }
  if ui.is_pressed(:char('u')) { app.undo() }
  if ui.is_pressed(:char('q'), help: "quit") { ui.quit() }
}

fn moving_keys(edit app: App) {
  if keys.pressed_step() is some(step) { app.move_pitch(step) }
  if ui.is_pressed(:enter, help: "put it down") { app.put_down() }
  if ui.is_pressed(:escape, help: "cancel") { app.mode = :browsing }
  if ui.is_pressed(:char('t'), help: "turn") { app.turn_pitch() }
}

fn drawing_keys(edit app: App) {
  if ui.is_pressed(:char('f')) { app.paint(:fence) }
  if ui.is_pressed(:char('p')) { app.paint(:path) }
  if ui.is_pressed(:char('g')) { app.paint(:grass(0)) }
  if ui.is_pressed(:char('w')) { app.paint(:grass(100)) }
  if ui.is_pressed(:char('n')) { app.paint(:new_turf) }
  if ui.is_pressed(:char('x')) { app.remove_obstacles() }
  if ui.is_pressed(:char('u'), help: "undo") { app.undo() }
  for digit in 0..=9 {
    if keys.is_digit_pressed(digit) { app.paint(:grass(10 * digit)) }
  }

  if edit app.mode is :drawing(brush) {
    if keys.pressed_step() is some(step) { brush.move(step, app.plan.field) }
    if ui.is_pressed(:char(' '), help: "start a line") { brush.start(:line) }
    if ui.is_pressed(:char('b'), help: "start a box") { brush.start(:box) }
    if brush.mark is not none {
      if ui.is_pressed(:escape, help: "cancel") { app.drop_mark() }
    } else if ui.is_pressed(:escape, help: "done") {
      app.mode = :browsing
    }
  }
}

fn reading_keys(edit app: App, page: Page) {
  if page.is_outlook and ui.is_pressed(:enter, help: "make this season's shifts") {
    app.follow_outlook()
  }

  if ui.is_pressed(:escape, help: "back") or ui.is_pressed(:char('q')) { app.mode = :browsing }
}
