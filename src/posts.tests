// Posts and pitches, through the whole interface. First XI's margin ends 109 m east.
import ./report
import ./samples { club_with_post_on_the_pitch, example_club, plan_of, with_posts }
import ./screens { after_keys, clear, club_with_post_by_the_goal, escape, set_post_a }
import ./shifts { Shift, Suggestion }
import ./tape { Post, Posts }

test "a post may stand on the edge of a margin, but not a centimetre inside it" {
  refused = after_keys(example_club(), set_post_a("108.99, 40"))
  expect refused.app.plan == example_club() and refused.app.mode is :editing_settings(_)
  expect refused.screen.contains("First XI or its margin would cover post A.")
  expect after_keys(example_club(), set_post_a("109, 40")).app.plan.posts.a
    == Post { x: 109, y: 40 }
}

test "a pitch can be put down up to a post, but not over it" {
  plan = club_with_post_by_the_goal()
  expect after_keys(plan, "l\r").app.plan.pitches()[0].x == 7
  refused = after_keys(plan, "ll\r")
  expect refused.app.plan == plan
  expect refused.screen.contains("Not here. First XI or its margin would cover post A.")
}

test "a margin can't be widened over a post" {
  plan = club_with_post_by_the_goal()
  refused = after_keys(plan, "e\t\t\t\t\t{clear}5\r")
  expect refused.app.plan == plan
  expect refused.screen.contains("First XI or its margin would cover post A.")
}

test "a suggestion is the best shift that keeps clear of the posts" {
  expect shifts.suggest(club_with_post_by_the_goal()) == [
    Suggestion { shift: Shift { index: 2, east: 5, south: -5 }, saving: 212.50 },
    Suggestion { shift: Shift { index: 0, east: 1, south: 4 }, saving: 100.00 },
  ]
}

test "a plan that was saved with a post on a pitch says which is in the way" {
  plan = club_with_post_on_the_pitch()
  screen = after_keys(plan, "").screen
  expect screen.contains("Turf bill 5,737.50") and screen.contains("Post A is in the way")
  expect not after_keys(plan, "\t").screen.contains("in the way")
  expect report.text(plan).lines().filter(line => line.contains("in the way"))
    == ["  Post A is in the way of First XI."]
}

test "a pitch that was saved over a post can only be put down clear of it" {
  plan = club_with_post_on_the_pitch()
  expect after_keys(plan, each("h\r", "e!\r")).app.plan == plan
  expect after_keys(plan, "e\t\t\t{clear}91\r").app.plan.pitches()[0].length == 91
  expect shifts.suggest(plan).map(suggestion => suggestion.shift.index) == [2]
}

test "everything else still works in a plan that was saved with a post on a pitch" {
  plan = club_with_post_on_the_pitch()
  expect after_keys(plan, "c\t\t\t\t{clear}13\r").app.plan.rates.turf_price == 13
  expect after_keys(plan, "c\t\t\t{clear}180, 5\r").app.plan.posts.b == Post { x: 180, y: 5 }
  expect after_keys(plan, "dLLLLLLLLJJJp{escape}").app.plan.field.at(170, 90) == :path
  expect after_keys(plan, "Ey").app.plan.season == 2
  expect after_keys(plan, "n").app.plan.layouts.size == 2
  expect after_keys(plan, "\tj\r").app.plan.pitches()[1].y == 11
  expect after_keys(plan, "xu").app.plan == plan
  expect after_keys(plan, "f").app.plan.pitches()[0].is_fixed
  expect after_keys(plan, "ff").app.plan == plan
}

test "a post can't be moved onto a layout that isn't showing, or along a pitch that it's on" {
  plan = each(after_keys(example_club(), "nx").app.plan, club_with_post_on_the_pitch())
  refused = after_keys(plan, set_post_a("101, 40"))
  expect refused.app.plan == plan
  expect refused.screen.contains("As usual: First XI or its margin would cover post A.")
  expect after_keys(plan, set_post_a("110, 40")).app.plan.posts.a == Post { x: 110, y: 40 }
}

test "if both posts are in a pitch's way, both are named" {
  posts = Posts { a: Post { x: 100, y: 40 }, b: Post { x: 3.01, y: 72.99 } }
  plan = with_posts(example_club(), posts)
  for shown in [after_keys(plan, "").screen, report.text(plan)] {
    expect shown.contains("Post A is in the way") and shown.contains("Post B is in the way")
  }
}

test "a new pitch starts at the first place that's clear of the posts" {
  plan = with_posts(plan_of([]), Posts { a: Post { x: 10.5, y: 10 }, b: Post { x: 54, y: 10 } })
  pitches = after_keys(plan, "a5\r\r").app.plan.pitches()
  expect pitches.map(pitch => (pitch.x, pitch.y)) == [(14, 3)]
}
