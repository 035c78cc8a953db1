// When the plan is saved, and when it isn't. What happens to work that can't be saved is in
// last_save.tests.
import unix { SignalKind }
import server/scenarios { power_loss, read_file, start_command, wait, write_file }
import ./machine {
  costs_on_disk, on_machine, open_planner, open_planner_on, open_two_planners, plan_on_disk,
  replace_file, screen_of, start_planner, start_planner_on, type_and_wait, type_each, write_plan,
  write_plan_by_hand,
}
import ./plan { Plan }
import ./plan_json
import ./samples { example_club, plan_of, plan_with_pitch_at }
import ./screens { after_keys, escape }

test "each change is saved within a second, to a new file or an old one" with scenarios {
  has_file = each(true, false)
  on_machine(() => {
    if has_file { write_plan(plan_of([])) }
    planner = start_planner()

    // It's saved even if a form, the report or the drawing is opened straight away.
    for added, next_key in ["", "c", "p", "d"] {
      type_and_wait(planner, "a5\r\r{next_key}")
      expect plan_on_disk()?.pitches().size == added + 1
      type_and_wait(planner, escape)
    }

    expect planner.exit_code() is none
    power_loss()
    expect plan_on_disk()?.pitches().size == 4
  })
}

test "a signal saves the last change, but not a move that isn't put down" with scenarios {
  signal: SignalKind = each(:term, :hup, :int)
  on_machine(() => {
    planner = open_planner_on(plan_with_pitch_at(10))

    // The first try at saving is refused, so the change is still unsaved when the signal comes.
    write_file("club.json", "")
    type_and_wait(planner, "l\rL", 100ms)
    write_plan(plan_with_pitch_at(10))
    wait(100ms)
    expect plan_on_disk() == plan_with_pitch_at(10)
    planner.signal(signal)
    expect planner.wait_for_exit(1s) is not none and plan_on_disk() == plan_with_pitch_at(11)
  })
}

test "a crash or a power cut while saving leaves the old plan or the new one" with scenarios {
  on_machine(() => {
    write_plan(plan_with_pitch_at(10))
    exit_code = simulate(() => {
      planner = start_planner()
      planner.type_text("l\rq")
      planner.wait_for_exit(1m)
    })

    power_loss()
    found = plan_on_disk()
    expect found == plan_with_pitch_at(11) or (found == plan_with_pitch_at(10) and exit_code != 0)
  })
}

test "of two people with the same file open, the second to change it is refused" with scenarios {
  on_machine(() => {
    write_plan(plan_with_pitch_at(10))
    (first, second) = open_two_planners()
    type_and_wait(first, "l\r")
    type_and_wait(second, "L\r")
    expect second.terminal_output().contains("Not saved")

    for planner in [second, first] { type_and_wait(planner, "q") }
    expect first.exit_code() == 0 and plan_on_disk() == plan_with_pitch_at(11)
    expect second.exit_code() == 1
    expect read_file("club.json.unsaved-1") == plan_json.encode(plan_with_pitch_at(20))
  })
}

test "a file that stops being a plan while it's open is left alone" with scenarios {
  contents = each("", "minutes of the meeting")
  on_machine(() => {
    planner = open_planner()
    write_file("club.json", contents)
    type_each(planner, ["a5\r\r", "q"])
    expect planner.exit_code() == 1 and read_file("club.json") == contents
  })
}

test "a plan that's only looked at isn't written again" with scenarios {
  on_machine(() => {
    edited_by_hand = write_plan_by_hand(plan_with_pitch_at(10))
    planner = start_planner()
    type_each(planner, ["zp", "qq"])
    expect planner.exit_code() == 0 and read_file("club.json") == edited_by_hand
  })
}

test "\"Not saved\" doesn't hide a form's message, and goes once the plan is saved" with scenarios {
  on_machine(() => {
    planner = open_planner_on(plan_with_pitch_at(10))
    write_file("club.json", "someone else's")
    type_and_wait(planner, "l\re\t, Someday\r")
    expect screen_of(planner).contains("Not saved")
    expect screen_of(planner).contains("isn't a day")

    write_plan(plan_with_pitch_at(10))
    wait(1s)
    expect plan_on_disk() == plan_with_pitch_at(11) and not screen_of(planner).contains("Not saved")
  })
}

test "\"Not saved\" says whether the file is missing or has changed" with scenarios {
  run_as_written()
  (contents, reason): (Text?, Str) = each((none, "is missing"), (some(""), "has changed"))
  on_machine(() => {
    planner = open_planner()
    replace_file(contents)
    type_and_wait(planner, "n")
    expect screen_of(planner)
      .lines()
      .any(line => line.starts_with("Not saved") and line.contains(reason))
  })
}

type Step = move_east | move_west | press_tab | change_the_file | put_the_file_back

test "the screen says \"Not saved\" for just as long as a change isn't saved" with scenarios {
  run_as_written()  // The shorter tests above are the ones that are rerun with damaged input.
  steps = [each(Step.all), each(Step.all), each(Step.all)]
  on_machine(() => {
    var shown_x: u8 = 20, saved_x: u8 = 20, is_ours = true
    theirs = plan_with_pitch_at(50)
    planner = open_planner_on(plan_with_pitch_at(saved_x))
    for step in steps {
      match step {
        :move_east => {
          type_and_wait(planner, "l\r")
          shown_x += 1
        }
        :move_west => {
          type_and_wait(planner, "h\r")
          shown_x -= 1
        }
        :press_tab => type_and_wait(planner, "\t", 50ms)
        :change_the_file | :put_the_file_back => {
          is_ours = step is :put_the_file_back
          write_plan(if is_ours { plan_with_pitch_at(saved_x) } else { theirs })
          wait(1s)
        }
      }

      if is_ours { saved_x = shown_x }
      expect plan_on_disk() == if is_ours { plan_with_pitch_at(saved_x) } else { theirs }
      expect screen_of(planner).contains("Not saved") == (shown_x != saved_x)
    }
  })
}

test "a change isn't left unsaved while the program is suspended" with scenarios {
  on_machine(() => {
    planner = start_planner_on(plan_with_pitch_at(10))
    type_and_wait(planner, "l\r", 200ms)
    planner.signal(:stop)  // as Ctrl-Z does on a real terminal
    wait(1m)
    expect plan_on_disk() == plan_with_pitch_at(11)
  })
}

// The next key may suspend the program, or keep it busy for seconds.
test "every kind of change is saved before a hand can press the next key" with scenarios {
  keys = each(
    "l\r",
    "t\r",
    "x",
    "f",
    "a5\r\r",
    "e!\r",
    "n",
    "nr!\r",
    "n]x",
    "n[X",
    "dw",
    "dLfLpx",
    "c0\r",
    "Ey",
    "Eys1",
    "Eyo\r",
    "xnu",
  )
  on_machine(() => {
    planner = start_planner_on(plan_with_pitch_at(10))
    type_and_wait(planner, keys, 100ms)
    expect plan_on_disk() == after_keys(plan_with_pitch_at(10), keys).app.plan
    expect plan_on_disk() != plan_with_pitch_at(10)
  })
}

test "looking at another layout doesn't stop someone else from saving" with scenarios {
  run_as_written()  // The shorter tests above are the ones that are rerun with damaged input.
  on_machine(() => {
    type_and_wait(start_planner_on(example_club()), "nq")
    before = read_file("club.json")
    (first, second) = open_two_planners()
    type_each(first, ["]", "q"])
    expect first.exit_code() == 0 and read_file("club.json") == before

    type_and_wait(second, "s1")
    expect costs_on_disk() == [5_737.50, 5_475.00]
  })
}

fn three_layouts() -> Plan { after_keys(plan_with_pitch_at(10), "nl\rnl\r").app.plan }

test "no way of looking writes the file, or has anything to save at the end" with scenarios {
  run_as_written()
  keys = each("]", "[", "]]", "]\tz", "]pq", "]o", "]o\r", "]s", "]e\r", "]c\r", "]r\r", "]l", "]u")
  (is_shared, is_quit) = (each(false, true), each(false, true))
  on_machine(() => {
    var contents = write_plan_by_hand(three_layouts())
    planner = open_planner()
    if is_shared {
      contents = plan_json.encode(plan_with_pitch_at(50))
      write_file("club.json", contents)
    }

    type_each(planner, [keys, escape])
    expect not screen_of(planner).contains("Not saved")
    type_and_wait(planner, if is_quit { "q" } else { "\x03" })
    expect planner.exit_code() == (if is_quit { 0 } else { 130 })
    expect read_file("club.json") == contents
  })
}

test "the layout that's showing is saved along with the next change" with scenarios {
  run_as_written()
  on_machine(() => {
    planner = start_planner_on(three_layouts())
    type_each(planner, ["[", "dw"])
    expect plan_on_disk() == after_keys(three_layouts(), "[dw").app.plan
    expect plan_on_disk()?.current == 1
  })
}

test "whatever keeps the screen from opening, no file is written" with scenarios {
  (has_terminal, has_piped_output, has_piped_input) =
    each((false, false, false), (true, true, false), (true, false, true))
  contents: Text? = each(none, "  {plan_json.encode(plan_of([]))}")
  on_machine(() => {
    if contents is some(text) { write_file("club.json", text) }
    piped_input = if has_piped_input { some("q".bytes) } else { none }
    planner = start_command(
      "club.json",
      piped_input: piped_input,
      has_piped_output: has_piped_output,
      has_terminal: has_terminal,
    )
    expect planner.wait_for_exit(1s) == 1
    expect read_file("club.json") == contents and read_file("club.json.unsaved-1") is none
  })
}
