// How play is spread over a pitch.
import ./field { Percent }
import ./geometry { Metres, Side, max_side }

// Each figure compares that part of the pitch with the goalmouth in a match. The first goal is the
// one at the west or north end.
pub table Pattern | title: Str | first_goal: Percent | second_goal: Percent | centre: Percent
    | spine: Percent | wings: Percent {
  matches         | "matches"            | 100 | 100 | 55 | 30 | 10
  training        | "training"           | 50  | 50  | 40 | 35 | 30
  shooting_first  | "shooting, W/N goal" | 100 | 0   | 0  | 10 | 5
  shooting_second | "shooting, E/S goal" | 0   | 100 | 0  | 10 | 5
}

// Returns how hard one square is used. It's `along` metres from the first goal line, and `across`
// metres from a touchline.
pub fn Pattern.intensity(
  self,
  length: Side,
  width: Side,
  along: Metres,
  across: Metres,
) -> Percent {
  // These measure to the middle of the square in half metres, which keeps the pattern symmetrical.
  from_first_goal = 2 * along + 1
  off_spine = 2 * across + 1 - width

  goalmouth_radius = width / 2
  goalmouths = max(
    patch(@first_goal, goalmouth_radius, from_first_goal, off_spine),
    patch(@second_goal, goalmouth_radius, from_first_goal - 2 * length, off_spine),
  )
  centre = patch(@centre, width * 2 / 5, from_first_goal - length, off_spine)
  open_play = max(@wings, patch(@spine, width, 0, off_spine))
  max(goalmouths, max(centre, open_play))
}

type HalfMetres = Int where -2 * max_side <= it <= 2 * max_side + 1

// A round patch of wear, which fades from `peak` at its middle to nothing at `radius`.
fn patch(peak: Percent, radius: HalfMetres, dx: HalfMetres, dy: HalfMetres) -> Percent {
  depth = radius * radius - dx * dx - dy * dy
  if depth <= 0 { 0 } else { peak * depth / (radius * radius) }
}
