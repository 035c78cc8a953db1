// Ending with work that can't be saved.
import unix { SignalKind }
import server/scenarios { HostProcess, power_loss, read_file, remove_file, wait, write_file }
import ./machine {
  costs_on_disk, on_machine, open_planner_on, open_two_planners, replace_file, start_planner,
  start_planner_on, type_and_wait, type_each, write_plan,
}
import ./samples { example_club, plan_with_pitch_at }
import ./screens { after_keys, club_after, escape }

test "work that can't be saved goes in a new file beside the first" with scenarios {
  run_as_written()
  is_quit = each(false, true)
  on_machine(() => {
    write_plan(example_club())
    write_file("club.json.unsaved-1", "last week's")
    (first, second) = open_two_planners()
    type_and_wait(first, "nq")
    type_each(second, ["s1", escape])
    if is_quit { second.type_text("q") } else { second.signal(:hup) }
    expect second.wait_for_exit(1s) is not none

    expect costs_on_disk() == [5_737.50, 5_737.50]
    expect read_file("club.json.unsaved-1") == "last week's"
    expect costs_on_disk("club.json.unsaved-2") == [5_475.00]
    if is_quit {
      expect second.exit_code() == 1 and second.stderr().contains("club.json.unsaved-2")
      expect not second.stdout().contains(`"layouts"`)
    }
  })
}

type Ending = keys(Text) | signal(SignalKind) | end_of_input

fn end_by(planner: HostProcess, ending: Ending) {
  match ending {
    :keys(keys) => planner.type_text(keys)
    :signal(signal) => planner.signal(signal)
    :end_of_input => planner.close_input()
  }
}

test "however it ends, unsaved work takes the first free name, and no other" with scenarios {
  run_as_written()
  ending: Ending = each(
    :keys("q"),
    :keys("\x03"),
    :keys("L\x03"),  // A move that isn't put down isn't part of the work.
    :signal(:term),
    :signal(:hup),
    :signal(:int),
    :signal(:quit),
    :end_of_input,
  )
  (taken, free): (List<Int>, Int) = each(([], 1), ([2], 1), ([1, 3], 2), ([1, 2, 3], 4))
  on_machine(() => {
    planner = open_planner_on(plan_with_pitch_at(10))
    write_file("club.json", "someone else's")
    for number in taken { write_file("club.json.unsaved-{number}", "") }
    type_and_wait(planner, "l\r")
    end_by(planner, ending)
    expect planner.wait_for_exit(1s) is some(code) and code != 0
    power_loss()
    expect read_file("club.json") == "someone else's"
    for number in 1..=5 {
      found = read_file("club.json.unsaved-{number}")
      if number == free {
        expect found == plan_json.encode(plan_with_pitch_at(11))
      } else {
        expect found == if taken.has(number) { some("") } else { none }
      }
    }
  })
}

test "a saved change is rescued if the file is then deleted, cut or replaced" with scenarios {
  run_as_written()
  example = plan_json.encode(example_club())
  (contents, reason): (Text?, Str) = each(
    (none, "is missing"),
    (some("{example[..100]}"), "has changed"),
    (some(example), "has changed"),
  )
  ending: Ending = each(:keys("q"), :keys("\x03"), :signal(:term), :signal(:hup), :end_of_input)
  on_machine(() => {
    planner = start_planner_on(example_club())
    type_and_wait(planner, "n")
    replace_file(contents)
    end_by(planner, ending)

    expect planner.wait_for_exit(1s) is some(code) and (code == 1 or ending is :signal(_))
    expect planner.stderr().contains(reason) and planner.stderr().contains("club.json.unsaved-1")
    expect read_file("club.json.unsaved-1") == plan_json.encode(club_after("n"))
    expect read_file("club.json") == contents
  })
}

test "a run that changed nothing writes nothing, even if its file has gone" with scenarios {
  run_as_written()
  has_file = each(true, false)
  on_machine(() => {
    if has_file { write_plan(example_club()) }
    planner = start_planner()
    type_each(planner, ["\to", escape])
    remove_file("club.json")
    type_and_wait(planner, "q")
    expect planner.exit_code() == 0
    expect read_file("club.json") is none and read_file("club.json.unsaved-1") is none
  })
}

type Happening = change | undo | look | delete | cut_short | put_back_older

test "after any change, quitting leaves the whole plan in its file or a rescue file"
    with scenarios {
  run_as_written()
  set_time_limit(120s)
  happenings = [each(Happening.all), each(Happening.all), each(Happening.all)]
  start = plan_with_pitch_at(10)
  on_machine(() => {
    planner = open_planner_on(start)
    var typed = "", last_saved = read_file("club.json")
    for happening in happenings {
      match happening {
        :change | :undo | :look => {
          key = if happening is :change { "n" } else if happening is :undo { "u" } else { "]" }
          planner.type_text(key)
          typed.add(key)
        }
        :delete => remove_file("club.json")
        :cut_short => write_file("club.json", plan_json.encode(start)[..100])
        :put_back_older => write_plan(start)
      }

      may_save = read_file("club.json") == last_saved
      wait(1s)
      if may_save { last_saved = read_file("club.json") }
    }

    left = read_file("club.json")
    type_and_wait(planner, "q")
    expect read_file("club.json") == left

    rescued = read_file("club.json.unsaved-1")
    needs_rescue = happenings.has(:change) and left != last_saved
    expect planner.exit_code() == (if needs_rescue { 1 } else { 0 })
    expect (rescued is not none) == needs_rescue
    if happenings.has(:change) {
      kept = plan_json.decode(rescued else left else "")
      expect kept.has_same_work(after_keys(start, typed).app.plan)
    }
  })
}
