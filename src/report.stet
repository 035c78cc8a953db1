// The costs for the finance committee, and the measurements for the groundskeeper.
import unicode
import ./bill { Bill, money_text }
import ./pitch { Pitch }
import ./placement
import ./plan { Plan }
import ./tape { Corner, Posts }

const tape_instructions = """
  Run a tape from each post, and peg the corner where they meet. They meet in
  two places, so stand at A, face B, and take the one on the side that's given.
  At a corner marked *, the tapes are nearly in line and a little slack matters.
  Peg it last, and check it by the pitch's sides and its diagonal.
  """

pub fn text(plan: Plan) -> Text {
  var sections: List<Text> = [
    heading("Turf costs for season {plan.season}", "="),
    costs(plan),
    heading("Tape measurements", "="),
    posts_text(plan.posts),
    "{tape_instructions}\n",
  ]
  for layout in plan.layouts {
    sections.push(heading(layout.name, "-"))
    for pitch in layout.pitches { sections.push(measurements(pitch, plan.posts)) }
    if layout.pitches.is_empty() { sections.push("It has no pitches.\n") }
  }

  sections.join("\n")
}

pub fn heading(title: Str, rule: Str) -> Text { "{title}\n{rule.repeat(title.char_count())}\n" }

pub const bill_titles: List<Text> = ["To replace", "Paid twice", "Cost"]

// The cells that go under `bill_titles`.
pub fn bill_cells(bill: Bill) -> List<Text> {
  [
    "{bill.squares.with_commas()} m²",
    "{bill.repeat_squares.with_commas()} m²",
    money_text(bill.cost),
  ]
}

fn costs(plan: Plan) -> Text {
  bills = plan.layouts.map(layout => plan.bill_for(layout.pitches))
  lowest = bills.map(bill => bill.cost).min() else panic("a plan has a layout")
  var rows: List<List<Text>> = [["Layout", "Pitches"] + bill_titles + ["Extra"]]
  for index, bill in bills {
    layout = plan.layouts[index]
    extra: Text = if bill.cost == lowest { "cheapest" } else { "+{money_text(bill.cost - lowest)}" }
    rows.push([layout.name, "{layout.pitches.size}"] + bill_cells(bill) + [extra])
  }

  weeks = plan.rates.season_weeks.with_noun("week", "weeks")
  unicode.format_table(rows, [:left, :right, :right, :right, :right, :right])
    + "\nTurf costs {money_text(plan.rates.turf_price)} per m², and the season has {weeks}.\n"
    + "\"Paid twice\" is the turf to replace that was also replaced last summer.\n"
}

fn posts_text(posts: Posts) -> Text {
  """
    From the field's north-west corner:
      Post A is {posts.a.x} m east and {posts.a.y} m south.
      Post B is {posts.b.x} m east and {posts.b.y} m south, and {posts.separation()} m from A.

    """
}

fn measurements(pitch: Pitch, posts: Posts) -> Text {
  var rows: List<List<Text>> = [["  Corner", "From A", "From B", "Side"]]
  for corner in Corner.all {
    found = posts.measure(corner.of(pitch))
    side = if found.is_shallow { "{found.hand.title} *" } else { "{found.hand.title}" }
    rows.push(["  {corner.title}", "{found.from_a} m", "{found.from_b} m", side])
  }

  warnings = placement.posts_in_the_way(posts, pitch)
    .map(name => "  Post {name.title} is in the way of {pitch.name}.\n")

  "{pitch.name}: {pitch.length} x {pitch.width} m, played {pitch.direction.title}, "
    + "diagonal {tape.diagonal(pitch)} m\n"
    + warnings.join("")
    + unicode.format_table(rows, [:left, :right, :right])
}
