import ./bill { money_text }
import ./geometry { Point }
import ./outlook
import ./pitch { Name, Pitch }
import ./plan_json
import ./samples { example_club, junior, plan_of }
import ./screens { after_keys, clear, down, end, escape, right, shift_right, shift_tab, up }
import ./shifts

test "the screen shows the bill and the selected pitch" {
  screen = after_keys(plan_of([junior(10, 10), junior(50, 20, "Sat 10-16")]), "\t").screen
  expect screen.contains("Turf bill 550.00") and screen.contains("44 m² to replace")
  expect screen.contains("50 m east, 20 m south") and screen.contains("Sat 10:00-16:00")
}

test "the screen shows how much of the bill is paid for twice" {
  screen = after_keys(plan_of([junior(10, 10, "Sat 10-16")]), "Ey").screen
  expect screen.contains(" 99 m² to replace") and screen.contains(" 44 m² paid for twice")
}

test "z zooms in until the boundary is out of sight, and then out again" {
  plan = plan_of([])
  expect after_keys(plan, "").screen.contains("##")
    and not after_keys(plan, "zz").screen.contains("##")
  expect after_keys(plan, "zzz").screen == after_keys(plan, "").screen
}

test "a pitch moves when it's put down, and Esc leaves it where it was" {
  plan = plan_of([junior(10, 10)])
  moves = "{right}{shift_right}{down}{down}{up}J"
  expect after_keys(plan, "{moves}\r").app.plan.pitches() == [junior(21, 21)]
  expect after_keys(plan, "{moves}{escape}").app == App { plan, heading: Point { x: 0, y: 1 } }
}

test "a pitch turns about its middle, and two turns bring it back" {
  plan = plan_of([junior(10, 10)])
  turned = after_keys(plan, "t\r").app.plan.pitches()[0]
  expect (turned.x, turned.y) == (15, 5) and turned.direction is :north_south
  expect after_keys(plan, "tt\r").app == App { plan }
}

test "a pitch can be carried over another game, but not put down on it" {
  plan = plan_of([junior(3, 3, "Sat 10-12"), junior(43, 3, "Sat 11-13")])
  expect after_keys(plan, "l").screen.contains("too close to Minis")
  refused = after_keys(plan, "l\r")
  expect refused.app.plan == plan and refused.app.mode is :moving(_)
  expect refused.screen.contains("too close to Minis, which plays Sat 11:00-13:00")
}

test "changes are undone one at a time" {
  plan = plan_of([junior(10, 10), junior(50, 10)])
  expect after_keys(plan, "l\r\txx").app.plan.pitches().is_empty()
  expect after_keys(plan, "l\r\txxu").app.plan.pitches() == [junior(11, 10)]
  expect after_keys(plan, "l\r\txxuuu").app.plan == plan
  expect after_keys(plan, "u").screen.contains("nothing to undo")
}

test "a copy of a layout is changed without touching the original" {
  plan = after_keys(plan_of([junior(10, 10)]), "nL\rr{clear}Further east\r]").app.plan
  expect plan.layouts.map(layout => layout.name) == ["Layout 1", "Further east"]
  expect plan.pitches() == [junior(10, 10)] and plan.layouts[1].pitches == [junior(20, 10)]
}

test "layouts are switched both ways, and that isn't a step to undo" {
  plan = plan_of([junior(10, 10)])
  expect after_keys(plan, "nn[").app.plan.current == 1
    and after_keys(plan, "nn]").app.plan.current == 0
  expect after_keys(plan, "n[]u").app.plan == plan
}

test "a layout with fewer pitches still has one selected" {
  outcome = after_keys(plan_of([junior(10, 10), junior(50, 10)]), "nx[\t]")
  expect outcome.app.selected_pitch() == junior(50, 10) and outcome.screen.contains("Pitch 1 of 1")
}

test "it's the selected pitch that's moved, edited or removed" {
  (first, second) = (junior(10, 10), junior(30, 10))
  plan = plan_of([first, second, junior(50, 10)])
  to_third = each("\t\t", shift_tab)
  expect after_keys(plan, "{to_third}j\r").app.plan.pitches() == [first, second, junior(50, 11)]
  expect after_keys(plan, "{to_third}e\tSat 9-10\r").app.plan.pitches()
    == [first, second, junior(50, 10, "Sat 9-10")]
  expect after_keys(plan, "{to_third}x").app.plan.pitches() == [first, second]
}

test "any layout but the last one left can be removed, and a new one gets a free name" {
  plan = after_keys(plan_of([]), "n[Xn").app.plan
  expect plan.layouts.map(layout => layout.name) == ["Layout 2", "Layout 3"]
  expect after_keys(plan, "XX").screen.contains("The only layout can't be removed.")
}

test "undo brings back a removed layout, and shows the layout that each change was made in" {
  removed = after_keys(example_club(), "no\rX").screen
  expect removed.contains("Layout 2 is removed. Press u to undo.")
  expect removed.contains("As usual (1 of 1)")

  (keys, bill) = each(("u", "Turf bill 5,012.50"), ("u[u", "Turf bill 5,737.50"))
  undone = after_keys(example_club(), "no\rX{keys}").screen
  expect undone.contains("Layout 2 (2 of 2)") and undone.contains(bill)
}

test "a path can't be drawn through a layout that isn't showing" {
  outcome = after_keys(plan_of([junior(30, 20)]), "nxdp")
  expect outcome.screen.contains("Layout 1: Minis or its margin would cross a path.")
}

test "zoomed in, the map follows the edge of the pitch that leads the way" {
  plan = plan_of([junior(30, 20)])
  expect after_keys(plan, "zzl").app.focus() == Point { x: 67, y: 33 }
  expect after_keys(plan, "zzl").screen.contains("║")
    and after_keys(plan, "zzj").screen.contains("═")
}

// Reading a plan back checks it against every rule.
test "whatever is pressed, on a screen of any size, the plan stays valid" (
  choices: [u8; 40],
  columns: u8,
  rows: u8,
) {
  var app = App { plan: plan_of([junior(10, 10, "Sat 10-16"), junior(55, 10, "Sat 9-11")]) }
  var session = ui.Session.new((Int(columns), Int(rows) / 4))
  for choice in choices {
    _ = session.render((edit provider) => with ui.View = edit provider { show(edit app) })
    events = session.active_events()
    if session.has_quit() { break }
    session.send_event(events[choice % events.size])
  }

  expect plan_json.decode(plan_json.encode(app.plan)) == app.plan
}

type Change = add_pitch | remove_pitch | next_pitch | copy_layout | remove_layout | next_layout

test "the names that the program chooses always tell pitches and layouts apart" (
  changes: [Change; 10],
) {
  keys = changes[..].map(change => match change {
    :add_pitch => "a5\r\r"
    :remove_pitch => "x"
    :next_pitch => "\t"
    :copy_layout => "n"
    :remove_layout => "X"
    :next_layout => "]"
  })

  layouts = after_keys(plan_of([]), "a5\r\ra5\r\r{keys.join("")}").app.plan.layouts
  expect Set.of(layouts.map(layout => layout.name)).size == layouts.size
  for layout in layouts {
    expect Set.of(layout.pitches.map(pitch => pitch.name)).size == layout.pitches.size
  }
}

test "at 80 by 24 no figure is cut off, whatever the names and the price" {
  name: Name = "Long name ".repeat(each(1, 2, 3, 5, 8)).trim()
  var plan = plan_of([Pitch { ..junior(10, 10, "Sat 06-22"), name, length: 80, width: 44 }])
  plan.rename_layout(name)
  plan.rates.turf_price = each(12.50, 9_999.99, 1_000_000)
  plan.end_season()

  cost = plan.bill().cost
  saving = cost - after_keys(plan, "kkkkkkk\r").app.plan.bill().cost
  expect saving > 0
  (keys, figure) = each(
    ("", money_text(cost)),
    ("kkkkkkk", money_text(saving)),
    ("E", money_text(cost)),
    ("s", money_text(shifts.suggest(plan)[0].saving)),
    ("p", money_text(cost)),
    ("p", "cheapest"),
    ("o", money_text(outlook.total(outlook.play(plan, :shifting)))),
    ("o", "dearest"),
    ("p{end}", "91.30"),  // the diagonal
  )
  expect after_keys(plan, keys).screen.contains(figure)
}
