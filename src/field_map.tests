import ./samples { junior }

const corner = Point { x: 0, y: 0 }

fn picture(scene: Scene, size: (Int, Int)) -> List<Text> {
  var frame = Frame.new(size)
  draw(edit frame, scene)
  frame.text().lines().map(line => "{line}")
}

test "a single fence post or bare square still shows when a cell covers many squares" {
  var field = Field.new(40, 20)
  field.set(7, 3, :fence)
  field.set(22, 14, :path)
  field.set(31, 19, :grass(100))
  scene = Scene { field, pitches: [], rates: Rates {}, focus: corner }
  expect picture(scene, (10, 4)) == ["##########", "# #      #", "#    = ▓ #", "##########"]
}

test "a pitch is drawn with its name, its margin and the turf that it wears out" {
  (field, pitches) = (Field.new(48, 36), [junior(6, 6, "Sat 10-16")])
  scene = Scene { field, pitches, rates: Rates {}, focus: corner, selected: 0 }
  expect picture(scene, (34, 14))[2..13] == [
    "#  ╭╌╌╌╌╌╌╌╌╌╌╌╌╌╌╌╌╌╌╌╌╌╌╌╌╌╌╌╮ #",
    "#  ╎ ╔Minis══════════════════╗ ╎ #",
    "#  ╎ ║·······················║ ╎ #",
    "#  ╎ ║░·····················░║ ╎ #",
    "#  ╎ ▓▓▒░·······░░░·······░▒▓▓ ╎ #",
    "#  ╎ ▓▓▓▒······░▒▒▒░······▒▓▓▓ ╎ #",
    "#  ╎ ▓▓▒░·······░░░·······░▒▓▓ ╎ #",
    "#  ╎ ║░·····················░║ ╎ #",
    "#  ╎ ║·······················║ ╎ #",
    "#  ╎ ╚═══════════════════════╝ ╎ #",
    "#  ╰╌╌╌╌╌╌╌╌╌╌╌╌╌╌╌╌╌╌╌╌╌╌╌╌╌╌╌╯ #",
  ]
}
