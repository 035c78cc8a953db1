import system { FakeDisk }
import tasks
import ./samples { junior, plan_of }

with Fs, Disk, FileInfo, FileControl = FakeDisk.new()

test "if two people save at once, one is refused and the other's work is kept" {
  var original = PlanFile.open("club.json")
  if each(true, false) { original.save("club.json", plan_of([])) }

  plans = [plan_of([junior(3, 3)]), plan_of([junior(9, 9)])]
  were_saved = tasks.map(plans, 2, plan => {
    var file = copy original
    file.save("club.json", plan) catch io.Error { reason: :changed, .. } { return false }
    true
  })

  expect were_saved[0] != were_saved[1]
  expect PlanFile.open("club.json").plan == plans[if were_saved[0] { 0 } else { 1 }]
}

test "whatever the disk does, the file holds a whole plan and can be saved again" {
  plans = [plan_of([]), plan_of([junior(3, 3)]), plan_of([junior(9, 9)])]
  var file = PlanFile.open("club.json")
  file.save("club.json", plans[0])
  simulate(
    () => for plan in plans[1..] {
      file.save("club.json", plan) catch _ {}
    }
  )
  expect PlanFile.open("club.json").plan is some(found) and plans.has(found)

  last = plans[each(0..3)]
  file.save("club.json", last)
  expect PlanFile.open("club.json").plan == last
}

test "someone else's change is refused however often the save is tried" {
  var ours = PlanFile.open("club.json"), theirs = PlanFile.open("club.json")
  theirs.save("club.json", plan_of([junior(3, 3)]))
  for _ in 0..3 {
    expect ours.save("club.json", plan_of([])) fails io.Error { reason: :changed, .. }
  }

  expect PlanFile.open("club.json").plan == plan_of([junior(3, 3)])
}

test "if several people's work is rescued at once, each gets a file of its own" {
  plans = [plan_of([]), plan_of([junior(3, 3)]), plan_of([junior(9, 9)])]
  names = tasks.map(plans, 3, plan => rescue("club.json", plan).display())
  for number in 1..=3 {
    path: Path = "club.json.unsaved-{number}"
    expect names.find(path.display()) is some(whose) and PlanFile.open(path).plan == plans[whose]
  }
}

test "whatever the disk does, a rescue keeps the last one, and only names a whole plan" {
  (earlier, plan) = (plan_of([]), plan_of([junior(3, 3)]))
  _ = rescue("club.json", earlier)
  is_rescued = simulate(() => {
    _ = rescue("club.json", plan) catch _ { return false }
    true
  })

  expect PlanFile.open("club.json.unsaved-1").plan == earlier
  found = PlanFile.open("club.json.unsaved-2").plan
  expect found == plan or (found is none and not is_rescued)
}
