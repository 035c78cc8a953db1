// The outlook, as the finance committee reads it.
import unicode
import ./bill { money_text }
import ./outlook { Course, Year, total }
import ./pitch { Pitch, numbered_name }
import ./plan { Plan }
import ./report { bill_cells, bill_titles, heading }

data Outlook { staying_put: List<Year>, shifting: List<Year> }

fn Outlook.new(plan: Plan) -> Outlook {
  Outlook { staying_put: outlook.play(plan, :staying_put), shifting: outlook.play(plan, :shifting) }
}

// The page for the layout that's showing.
pub fn text(plan: Plan) -> Text { Outlook(plan).page(plan) }

// Compares every layout's totals, and then gives each one's page.
pub fn for_all_layouts(plan: Plan) -> Text {
  var shown = copy plan, outlooks = List<Outlook>(), pages = List<Text>()
  for index, layout in plan.layouts {
    shown.switch_layout(index - shown.current)
    outlooks.push(Outlook(shown))
    pages.push("{heading(layout.name, "=")}\n{outlooks[index].page(shown)}")
  }

  title = heading("Outlook for {seasons(plan)}", "=")
  "{title}\n{comparison(plan, outlooks)}\n{pages.join("\n")}"
}

fn comparison(plan: Plan, outlooks: [Outlook]) -> Text {
  staying_put = outlooks.map(one => total(one.staying_put))
  shifting = outlooks.map(one => total(one.shifting))
  var rows: List<List<Text>> = [["Layout", Course.staying_put.title, "", Course.shifting.title]]
  for index, layout in plan.layouts {
    rows.push([
      layout.name,
      money_text(staying_put[index]),
      if staying_put[index] == staying_put.min() { "cheapest" } else { "" },
      money_text(shifting[index]),
      if shifting[index] == shifting.min() { "cheapest" } else { "" },
    ])
  }

  unicode.format_table(rows, [:left, :right, :left, :right])
}

fn Outlook.page(self, plan: Plan) -> Text {
  sections: List<Text> = [
    @summary(plan),
    assumptions(plan),
    bills(:staying_put, @staying_put),
    bills(:shifting, @shifting),
  ]
  (sections + @shifting.map(year => shift_list(year, plan.pitches()))).join("\n")
}

fn Outlook.summary(self, plan: Plan) -> Text {
  (staying_put, shifting) = (total(@staying_put), total(@shifting))
  rows: List<List<Text>> = [
    ["  {Course.staying_put.title}", money_text(staying_put)],
    ["  {Course.shifting.title}", money_text(shifting)],
  ]
  verdict: Text = if shifting < staying_put {
    "Shifting saves {money_text(staying_put - shifting)}."
  } else if shifting > staying_put {
    "Shifting costs {money_text(shifting - staying_put)} more."
  } else {
    "They cost the same."
  }

  "Turf costs for {seasons(plan)}:\n{unicode.format_table(rows, [:left, :right])}{verdict}\n"
}

fn seasons(plan: Plan) -> Text {
  last = plan.season + (plan.rates.outlook_seasons - 1)
  if last == plan.season { "season {last}" } else { "seasons {plan.season} to {last}" }
}

fn assumptions(plan: Plan) -> Text {
  var lines = "This assumes today's price, rates and bookings.\n"
  for index, pitch in plan.pitches() {
    if pitch.is_fixed { lines.add("{numbered_name(index, pitch.name)} is fixed.\n") }
  }

  lines
}

fn bills(course: Course, years: [Year]) -> Text {
  dearest = outlook.dearest(years)
  var rows: List<List<Text>> = [["Season"] + bill_titles]
  for index, year in years {
    remark: Text = if index == dearest { "dearest" } else { "" }
    rows.push(["{year.season}"] + bill_cells(year.bill) + [remark])
  }

  rows.push(["Total", "", "", money_text(total(years))])
  heading(course.title, "-") + unicode.format_table(rows, [:left, :right, :right, :right])
}

fn shift_list(year: Year, pitches: [Pitch]) -> Text {
  lines = year.shifts()
    .map(shift => "  {numbered_name(shift.index, pitches[shift.index].name)}, {shift.text()}\n")
  if lines.is_empty() { return "No shifts for season {year.season}.\n" }
  "Shifts for season {year.season}:\n{lines.join("")}"
}
