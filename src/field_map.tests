import ./samples { junior, plan_of }
import ./screens { after_keys }

const corner = Point { x: 0, y: 0 }

fn picture(scene: Scene, size: (Int, Int)) -> List<Text> {
  var frame = Frame.new(size)
  draw(edit frame, scene)
  frame.text().lines().map(line => "{line}")
}

test "a single fence post or bare square still shows when a cell covers many squares" {
  var field = Field.new(40, 20)
  field.set(7, 3, :fence)
  field.set(22, 14, :path)
  field.set(31, 19, :grass(100))
  scene = Scene { field, pitches: [], rates: Rates {}, focus: corner }
  expect picture(scene, (10, 4)) == ["##########", "# #      #", "#    = ▓ #", "##########"]
}

test "a pitch is drawn with its name, its margin and the turf that it wears out" {
  (field, pitches) = (Field.new(48, 36), [junior(6, 6, "Sat 10-16")])
  scene = Scene { field, pitches, rates: Rates {}, focus: corner, selected: 0 }
  expect picture(scene, (34, 14))[2..13] == [
    "#  ╭╌╌╌╌╌╌╌╌╌╌╌╌╌╌╌╌╌╌╌╌╌╌╌╌╌╌╌╮ #",
    "#  ╎ ╔Minis══════════════════╗ ╎ #",
    "#  ╎ ║·······················║ ╎ #",
    "#  ╎ ║░·····················░║ ╎ #",
    "#  ╎ ▓▓▒░·······░░░·······░▒▓▓ ╎ #",
    "#  ╎ ▓▓▓▒······░▒▒▒░······▒▓▓▓ ╎ #",
    "#  ╎ ▓▓▒░·······░░░·······░▒▓▓ ╎ #",
    "#  ╎ ║░·····················░║ ╎ #",
    "#  ╎ ║·······················║ ╎ #",
    "#  ╎ ╚═══════════════════════╝ ╎ #",
    "#  ╰╌╌╌╌╌╌╌╌╌╌╌╌╌╌╌╌╌╌╌╌╌╌╌╌╌╌╌╯ #",
  ]
}

test "each shade starts at the wear that the legend gives" {
  var field = Field.new(8, 1)
  for x, damage in [24, 25, 49, 50, 74, 75, 99, 100] { field.set(x, 0, :grass(damage)) }
  scene = Scene { field, pitches: [], rates: Rates {}, focus: corner }
  expect picture(scene, (18, 3))[1] == "#  ····░░░░▒▒▒▒▓▓#"
}

test "the map marks as many squares as the bill has, but hides this season's wear for drawing" {
  var plan = plan_of([Pitch { ..junior(44, 26, "Sat 10-12"), length: 12, width: 8 }])
  plan.rates.turf_life = 30

  // At the closest zoom a square has two columns, and the legend has one more mark.
  expect plan.bill().squares > 0
  expect after_keys(plan, "zz").screen.count("▓") == 2 * plan.bill().squares + 1
  expect after_keys(plan, "zzd").screen.count("▓") == 1
}

test "a pitch's name doesn't hide the goalmouth that it wears out" {
  pitch = Pitch {
    ..junior(10, 10, "Sat 10-15"),
    name: "Under 8s Saturday",
    direction: :north_south,
    pattern: :shooting_first,
  }

  (field, pitches) = (Field.new(180, 120), [pitch])
  map = picture(Scene { field, pitches, rates: Rates {}, focus: corner }, (54, 20)).join("\n")
  expect map.contains("▓") and map.contains("Under")
}
