// How a saved plan stands for a plan.
part of plan_json

spec fn SavedPlan.describes(self, plan: Plan) -> Bool {
  @season == plan.season
    and @rates == plan.rates
    and @posts == plan.posts
    and @current == plan.current
    and @layouts == plan.layouts
    and @width == plan.field.width
    and @height == plan.field.height
    and lists(squares_in(@ground), plan.field)
}

spec fn squares_in(runs: [Run]) -> [Square] {
  claim result.size == runs.sum(run => run.count)

  last = runs.last() else return []
  squares_in(runs[..runs.size - 1]) + range_list(0, last.count).map(_ => last.square)
}

// Whether these are the field's squares, row by row.
spec fn lists(squares: [Square], field: Field) -> Bool {
  squares.size == field.width * field.height and starts_field(squares, field)
}

spec fn starts_field(squares: [Square], field: Field) -> Bool {
  every y in 0..field.height {
    every x in 0..field.width {
      y * field.width + x >= squares.size or squares[y * field.width + x] == field.rows[y].value[x]
    }
  }
}

proof fn rows_join(field: Field, rows: Int) {
  require 0 <= rows <= field.height

  spec joined = field.rows[..rows].flat_map(row => row.value)
  claim joined.size == field.width * rows and starts_field(joined, field)

  if rows > 0 { rows_join(field, rows - 1) }
}

proof fn same_squares_same_field(squares: [Square], a: Field, b: Field) {
  require a.width == b.width, a.height == b.height, lists(squares, a), lists(squares, b)

  claim a == b
}
