// What the screen shows, and what each key does.
import extra/term_ui as ui
import ./app { App }
import ./field_map { Scene }

pub fn show(edit app: App) {
  ui.label("Field: {app.plan.field.width} x {app.plan.field.height} m")
  ui.canvas((edit frame) => {
    scene = Scene {
      field: app.plan.field,
      pitches: app.plan.pitches(),
      rates: app.plan.rates,
      zoom: app.zoom,
      focus: app.plan.field.bounds().centre(),
    }

    field_map.draw(edit frame, scene)
  })

  if ui.is_pressed(:char('z'), help: "zoom") { app.zoom = app.zoom.next }
  if ui.is_pressed(:char('q'), help: "quit") { ui.quit() }
  ui.key_help()
}
