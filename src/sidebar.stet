// The figures beside the map.
import extra/term_ui as ui
import extra/tui { Style }
import ./bill { Bill, money_text }
import ./booking
import ./brush { Brush, box_between }
import ./field { Field }
import ./pitch { Pitch }
import ./placement
import ./tape { Posts }

pub fn heading(title: Str) { ui.label(title, style: Style { bold: true }) }

// `before` is the bill without the move that's being tried.
pub fn show_bill(bill: Bill, before: Bill?) {
  ui.column(() => {
    ui.text("Turf bill {money_text(bill.cost)}", style: Style { bold: true })
    ui.text("{bill.squares.with_commas()} m² to replace")
    ui.text("{bill.repeat_squares.with_commas()} m² paid for twice")
    if before is some(earlier) and earlier.cost != bill.cost {
      change = money_text((bill.cost - earlier.cost).abs())
      if bill.cost < earlier.cost {
        ui.text("Saves {change}", style: Style { color: :green })
      } else {
        ui.text("Costs {change} more", style: Style { color: :red })
      }
    } else {
      ui.label("")
    }
  })
}

pub fn show_pitch(pitches: [Pitch], index: Size, posts: Posts) {
  pitch = pitches[index]
  ui.column(() => {
    heading(pitch.name)
    ui.label("Pitch {index + 1} of {pitches.size}{if pitch.is_fixed { ", fixed" } else { "" }}")
    ui.label("{pitch.length} x {pitch.width} m, margin {pitch.margin} m")
    ui.label("{pitch.x} m east, {pitch.y} m south")
    for name in placement.posts_in_the_way(posts, pitch) {
      ui.label("Post {name.title} is in the way", style: Style { color: :red })
    }

    ui.label("Wear: {pitch.pattern.title}")
    ui.text(
      if pitch.bookings.is_empty() {
        "Not booked"
      } else {
        booking.list_text(pitch.bookings).replace(", ", "\n")
      }
    )
  })
}

const paint_keys = """
  f    fence
  p    path
  g    fresh grass
  0-9  0 to 90% worn
  w    worn out
  n    new last summer
  x    remove fence or path
  """

pub fn show_brush(brush: Brush, field: Field) {
  ui.column(height: :fixed(3), () => {
    heading("{brush.cursor.x} m east, {brush.cursor.y} m south")
    ui.label(match field.at(brush.cursor.x, brush.cursor.y) {
      :grass(damage) => "Grass, {damage}% worn"
      :new_turf => "New turf"
      :fence => "Fence"
      :path => "Path"
    })

    if brush.mark is some(mark) {
      box = box_between(mark.at, brush.cursor)
      ui.label("A {mark.shape.name}, {box.width()} x {box.height()} m")
    }
  })

  ui.column(() => {
    heading("Paint it as")
    ui.text(paint_keys)
  })
}
