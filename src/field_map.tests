import ./bill { needs_replacing }
import ./pattern { Pattern }
import ./pitch { Direction }
import ./samples { junior, plan_of }
import ./screens { after_keys }

const corner = Point { x: 0, y: 0 }

fn picture(scene: Scene, size: (Int, Int)) -> List<Text> {
  var frame = Frame.new(size)
  draw(edit frame, scene)
  frame.text().lines().map(line => "{line}")
}

test "a single fence post or bare square still shows when a cell covers many squares" {
  var field = Field.new(40, 20)
  field.set(7, 3, :fence)
  field.set(22, 14, :path)
  field.set(31, 19, :grass(100))
  scene = Scene { field, pitches: [], rates: Rates {}, focus: corner }
  expect picture(scene, (10, 4)) == ["##########", "# #      #", "#    = ▓ #", "##########"]
}

test "a pitch is drawn with its name, its margin and the turf that it wears out" {
  (field, pitches) = (Field.new(48, 36), [junior(6, 6, "Sat 10-16")])
  scene = Scene { field, pitches, rates: Rates {}, focus: corner, selected: 0 }
  expect picture(scene, (34, 14))[2..13] == [
    "#  ╭╌╌╌╌╌╌╌╌╌╌╌╌╌╌╌╌╌╌╌╌╌╌╌╌╌╌╌╮ #",
    "#  ╎ ╔Minis══════════════════╗ ╎ #",
    "#  ╎ ║·······················║ ╎ #",
    "#  ╎ ║░·····················░║ ╎ #",
    "#  ╎ ▓▓▒░·······░░░·······░▒▓▓ ╎ #",
    "#  ╎ ▓▓▓▒······░▒▒▒░······▒▓▓▓ ╎ #",
    "#  ╎ ▓▓▒░·······░░░·······░▒▓▓ ╎ #",
    "#  ╎ ║░·····················░║ ╎ #",
    "#  ╎ ║·······················║ ╎ #",
    "#  ╎ ╚═══════════════════════╝ ╎ #",
    "#  ╰╌╌╌╌╌╌╌╌╌╌╌╌╌╌╌╌╌╌╌╌╌╌╌╌╌╌╌╯ #",
  ]
}

test "each shade starts at the wear that the legend gives" {
  var field = Field.new(8, 1)
  for x, damage in [24, 25, 49, 50, 74, 75, 99, 100] { field.set(x, 0, :grass(damage)) }
  scene = Scene { field, pitches: [], rates: Rates {}, focus: corner }
  expect picture(scene, (18, 3))[1] == "#  ····░░░░▒▒▒▒▓▓#"
}

test "the map marks as many squares as the bill has, but hides this season's wear for drawing" {
  var plan = plan_of([Pitch { ..junior(44, 26, "Sat 10-12"), length: 12, width: 8 }])
  plan.rates.turf_life = 30

  // At the closest zoom a square has two columns, and the legend has one more mark.
  expect plan.bill().squares > 0
  expect after_keys(plan, "zz").screen.count("▓") == 2 * plan.bill().squares + 1
  expect after_keys(plan, "zzd").screen.count("▓") == 1
}

test "a pitch's name doesn't hide the goalmouth that it wears out" {
  pitch = Pitch {
    ..junior(10, 10, "Sat 10-15"),
    name: "Under 8s Saturday",
    direction: :north_south,
    pattern: :shooting_first,
  }

  (field, pitches) = (Field.new(180, 120), [pitch])
  map = picture(Scene { field, pitches, rates: Rates {}, focus: corner }, (54, 20)).join("\n")
  expect map.contains("▓") and map.contains("Under")
}

type Spot = Int where 0 <= it < 40

// Returns the columns and rows at which the map has one of these marks.
fn cells_with(marks: Str, scene: Scene) -> List<(Int, Int)> {
  var cells = List<(Int, Int)>()
  for row, line in picture(scene, (40, 16)) {
    for column, mark in line.char_list() {
      if marks.contains("{mark}") { cells.push((column, row)) }
    }
  }

  cells
}

test "a pitch never hides worn-out turf, nor fences and paths while it's misplaced" (
  place: (Spot, Spot),
  obstacles: [(Spot, Spot); 8],
  direction: Direction,
  pattern: Pattern,
  zoom: Zoom,
  is_misplaced: Bool,
) {
  pitches = [
    Pitch {
      ..junior(place.0, place.1, "Sat 10-16"),
      name: "Under 8s Saturday",
      direction,
      pattern,
    },
  ]
  var field = Field.new(80, 80)
  for index, (x, y) in obstacles {
    field.set(2 * x, 2 * y, if index % 2 == 0 { :fence } else { :path })
  }

  // This has the same turf worn out, and no pitch on it.
  var bare = copy field
  for y, row in wear.forecast(field, pitches, Rates {}) {
    for x, amount in row {
      if needs_replacing(field.at(x, y), amount, Rates {}) { bare.set(x, y, :grass(100)) }
    }
  }

  (marks, focus) = (if is_misplaced { "▓=#" } else { "▓" }, Point { x: place.0, y: place.1 })
  scene = Scene { field, pitches, rates: Rates {}, focus, zoom, selected: 0, is_misplaced }
  expect cells_with(marks, scene)
    == cells_with(marks, Scene { field: bare, pitches: [], rates: Rates {}, focus, zoom })
}
