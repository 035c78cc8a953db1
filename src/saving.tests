// When the plan is saved, and what happens to work that can't be.
import unix { SignalKind }
import server/scenarios {
  HostProcess, power_loss, read_file, remove_file, start_command, wait, write_file,
}
import ./machine {
  on_machine, open_planner, open_planner_on, open_two_planners, plan_on_disk, screen_of,
  start_planner, start_planner_on, type_and_wait, type_each, write_plan, write_plan_by_hand,
}
import ./plan { Plan }
import ./plan_json
import ./rates { Money }
import ./samples { example_club, junior, layout_costs, plan_of }
import ./screens {
  after_keys, book, clear, club_after, club_with_shifted_copy, escape, set_seasons,
}

fn plan_with_pitch_at(x: u8) -> Plan { plan_of([junior(x, 10, "Sat 10-16")]) }

// What each layout costs, in the plan that's in this file.
fn costs_in(name: Str) -> List<Money>? { layout_costs(try plan_on_disk(name)) }

test "each change is saved within a second, to a new file or an old one" with scenarios {
  has_file = each(true, false)
  on_machine(() => {
    if has_file { write_plan(plan_of([])) }
    planner = start_planner()

    // It's saved even if a form, the report or the drawing is opened straight away.
    for added, next_key in ["", "c", "p", "d"] {
      type_and_wait(planner, "a5\r\r{next_key}")
      expect plan_on_disk()?.pitches().size == added + 1
      type_and_wait(planner, escape)
    }

    expect planner.exit_code() is none
    power_loss()
    expect plan_on_disk()?.pitches().size == 4
  })
}

test "a signal saves the last change, but not a move that isn't put down" with scenarios {
  signal: SignalKind = each(:term, :hup, :int)
  on_machine(() => {
    planner = open_planner_on(plan_with_pitch_at(10))

    // The first try at saving is refused, so the change is still unsaved when the signal comes.
    write_file("club.json", "")
    type_and_wait(planner, "l\rL", 100ms)
    write_plan(plan_with_pitch_at(10))
    wait(100ms)
    expect plan_on_disk() == plan_with_pitch_at(10)
    planner.signal(signal)
    expect planner.wait_for_exit(1s) is not none and plan_on_disk() == plan_with_pitch_at(11)
  })
}

test "a crash or a power cut while saving leaves the old plan or the new one" with scenarios {
  on_machine(() => {
    write_plan(plan_with_pitch_at(10))
    exit_code = simulate(() => {
      planner = start_planner()
      planner.type_text("l\rq")
      planner.wait_for_exit(1m)
    })

    power_loss()
    found = plan_on_disk()
    expect found == plan_with_pitch_at(11) or (found == plan_with_pitch_at(10) and exit_code != 0)
  })
}

test "of two people with the same file open, the second to change it is refused" with scenarios {
  on_machine(() => {
    write_plan(plan_with_pitch_at(10))
    (first, second) = open_two_planners()
    type_and_wait(first, "l\r")
    type_and_wait(second, "L\r")
    expect second.terminal_output().contains("Not saved")

    for planner in [second, first] { type_and_wait(planner, "q") }
    expect first.exit_code() == 0 and plan_on_disk() == plan_with_pitch_at(11)
    expect second.exit_code() == 1
    expect read_file("club.json.unsaved-1") == plan_json.encode(plan_with_pitch_at(20))
  })
}

test "a file that stops being a plan while it's open is left alone" with scenarios {
  contents = each("", "minutes of the meeting")
  on_machine(() => {
    planner = open_planner()
    write_file("club.json", contents)
    type_each(planner, ["a5\r\r", "q"])
    expect planner.exit_code() == 1 and read_file("club.json") == contents
  })
}

test "a plan that's only looked at isn't written again" with scenarios {
  on_machine(() => {
    edited_by_hand = write_plan_by_hand(plan_with_pitch_at(10))
    planner = start_planner()
    type_each(planner, ["zp", "qq"])
    expect planner.exit_code() == 0 and read_file("club.json") == edited_by_hand
  })
}

test "\"Not saved\" doesn't hide a form's message, and goes once the plan is saved" with scenarios {
  on_machine(() => {
    planner = open_planner_on(plan_with_pitch_at(10))
    write_file("club.json", "someone else's")
    type_and_wait(planner, "l\re\t, Someday\r")
    expect screen_of(planner).contains("Not saved")
    expect screen_of(planner).contains("isn't a day")

    write_plan(plan_with_pitch_at(10))
    wait(1s)
    expect plan_on_disk() == plan_with_pitch_at(11) and not screen_of(planner).contains("Not saved")
  })
}

type Step = move_east | move_west | press_tab | change_the_file | put_the_file_back

test "the screen says \"Not saved\" for just as long as a change isn't saved" with scenarios {
  run_as_written()  // The shorter tests above are the ones that are rerun with damaged input.
  steps = [each(Step.all), each(Step.all), each(Step.all)]
  on_machine(() => {
    var shown_x: u8 = 20, saved_x: u8 = 20, is_ours = true
    theirs = plan_with_pitch_at(50)
    planner = open_planner_on(plan_with_pitch_at(saved_x))
    for step in steps {
      match step {
        :move_east => {
          type_and_wait(planner, "l\r")
          shown_x += 1
        }
        :move_west => {
          type_and_wait(planner, "h\r")
          shown_x -= 1
        }
        :press_tab => type_and_wait(planner, "\t", 50ms)
        :change_the_file | :put_the_file_back => {
          is_ours = step is :put_the_file_back
          write_plan(if is_ours { plan_with_pitch_at(saved_x) } else { theirs })
          wait(1s)
        }
      }

      if is_ours { saved_x = shown_x }
      expect plan_on_disk() == if is_ours { plan_with_pitch_at(saved_x) } else { theirs }
      expect screen_of(planner).contains("Not saved") == (shown_x != saved_x)
    }
  })
}

test "a change isn't left unsaved while the program is suspended" with scenarios {
  on_machine(() => {
    planner = start_planner_on(plan_with_pitch_at(10))
    type_and_wait(planner, "l\r", 200ms)
    planner.signal(:stop)  // as Ctrl-Z does on a real terminal
    wait(1m)
    expect plan_on_disk() == plan_with_pitch_at(11)
  })
}

// The next key may suspend the program, or keep it busy for seconds.
test "every kind of change is saved before a hand can press the next key" with scenarios {
  keys = each(
    "l\r",
    "t\r",
    "x",
    "f",
    "a5\r\r",
    "e!\r",
    "n",
    "nr!\r",
    "n]x",
    "n[X",
    "dw",
    "dLfLpx",
    "c0\r",
    "Ey",
    "Eys1",
    "Eyo\r",
    "xnu",
  )
  on_machine(() => {
    planner = start_planner_on(plan_with_pitch_at(10))
    type_and_wait(planner, keys, 100ms)
    expect plan_on_disk() == after_keys(plan_with_pitch_at(10), keys).app.plan
    expect plan_on_disk() != plan_with_pitch_at(10)
  })
}

test "the outlook saves nothing, and its setting and fixed pitches are kept" with scenarios {
  run_as_written()
  on_machine(() => {
    original = write_plan_by_hand(example_club())
    looker = start_planner()
    type_each(looker, ["o", escape, "q"])
    expect looker.exit_code() == 0 and read_file("club.json") == original

    type_and_wait(start_planner(), "f{set_seasons(1)}q")
    planner = start_planner()
    type_and_wait(planner, "o")
    expect screen_of(planner).contains("Turf costs for season 1:")
    expect screen_of(planner).contains("Pitch 1: First XI is fixed.")
  })
}

test "looking at another layout doesn't stop someone else from saving" with scenarios {
  run_as_written()  // The shorter tests above are the ones that are rerun with damaged input.
  on_machine(() => {
    type_and_wait(start_planner_on(example_club()), "nq")
    before = read_file("club.json")
    (first, second) = open_two_planners()
    type_each(first, ["]", "q"])
    expect first.exit_code() == 0 and read_file("club.json") == before

    type_and_wait(second, "s1")
    expect costs_in("club.json") == [5_737.50, 5_475.00]
  })
}

fn three_layouts() -> Plan { after_keys(plan_with_pitch_at(10), "nl\rnl\r").app.plan }

test "no way of looking writes the file, or has anything to save at the end" with scenarios {
  run_as_written()
  keys = each("]", "[", "]]", "]\tz", "]pq", "]o", "]o\r", "]s", "]e\r", "]c\r", "]r\r", "]l", "]u")
  (is_shared, is_quit) = (each(false, true), each(false, true))
  on_machine(() => {
    var contents = write_plan_by_hand(three_layouts())
    planner = open_planner()
    if is_shared {
      contents = plan_json.encode(plan_with_pitch_at(50))
      write_file("club.json", contents)
    }

    type_each(planner, [keys, escape])
    expect not screen_of(planner).contains("Not saved")
    type_and_wait(planner, if is_quit { "q" } else { "\x03" })
    expect planner.exit_code() == (if is_quit { 0 } else { 130 })
    expect read_file("club.json") == contents
  })
}

test "the layout that's showing is saved along with the next change" with scenarios {
  run_as_written()
  on_machine(() => {
    planner = start_planner_on(three_layouts())
    type_each(planner, ["[", "dw"])
    expect plan_on_disk() == after_keys(three_layouts(), "[dw").app.plan
    expect plan_on_disk()?.current == 1
  })
}

test "work that can't be saved goes in a new file beside the first" with scenarios {
  run_as_written()
  is_quit = each(false, true)
  on_machine(() => {
    write_plan(example_club())
    write_file("club.json.unsaved-1", "last week's")
    (first, second) = open_two_planners()
    type_and_wait(first, "nq")
    type_each(second, ["s1", escape])
    if is_quit { second.type_text("q") } else { second.signal(:hup) }
    expect second.wait_for_exit(1s) is not none

    expect costs_in("club.json") == [5_737.50, 5_737.50]
    expect read_file("club.json.unsaved-1") == "last week's"
    expect costs_in("club.json.unsaved-2") == [5_475.00]
    if is_quit {
      expect second.exit_code() == 1 and second.stderr().contains("club.json.unsaved-2")
      expect not second.stdout().contains(`"layouts"`)
    }
  })
}

type Ending = keys(Text) | signal(SignalKind) | end_of_input

fn end_by(planner: HostProcess, ending: Ending) {
  match ending {
    :keys(keys) => planner.type_text(keys)
    :signal(signal) => planner.signal(signal)
    :end_of_input => planner.close_input()
  }
}

test "however it ends, unsaved work takes the first free name, and no other" with scenarios {
  run_as_written()
  ending: Ending = each(
    :keys("q"),
    :keys("\x03"),
    :keys("L\x03"),  // A move that isn't put down isn't part of the work.
    :signal(:term),
    :signal(:hup),
    :signal(:int),
    :signal(:quit),
    :end_of_input,
  )
  (taken, free): (List<Int>, Int) = each(([], 1), ([2], 1), ([1, 3], 2), ([1, 2, 3], 4))
  on_machine(() => {
    planner = open_planner_on(plan_with_pitch_at(10))
    write_file("club.json", "someone else's")
    for number in taken { write_file("club.json.unsaved-{number}", "") }
    type_and_wait(planner, "l\r")
    end_by(planner, ending)
    expect planner.wait_for_exit(1s) is some(code) and code != 0
    power_loss()
    expect read_file("club.json") == "someone else's"
    for number in 1..=5 {
      found = read_file("club.json.unsaved-{number}")
      if number == free {
        expect found == plan_json.encode(plan_with_pitch_at(11))
      } else {
        expect found == if taken.has(number) { some("") } else { none }
      }
    }
  })
}

fn replace_file(contents: Text?) {
  if contents is some(text) { write_file("club.json", text) } else { remove_file("club.json") }
}

test "a saved change is rescued if the file is then deleted, cut or replaced" with scenarios {
  run_as_written()
  example = plan_json.encode(example_club())
  (contents, reason): (Text?, Str) = each(
    (none, "is missing"),
    (some("{example[..100]}"), "has changed"),
    (some(example), "has changed"),
  )
  ending: Ending = each(:keys("q"), :keys("\x03"), :signal(:term), :signal(:hup), :end_of_input)
  on_machine(() => {
    planner = start_planner_on(example_club())
    type_and_wait(planner, "n")
    replace_file(contents)
    end_by(planner, ending)

    expect planner.wait_for_exit(1s) is some(code) and (code == 1 or ending is :signal(_))
    expect planner.stderr().contains(reason) and planner.stderr().contains("club.json.unsaved-1")
    expect read_file("club.json.unsaved-1") == plan_json.encode(club_after("n"))
    expect read_file("club.json") == contents
  })
}

test "\"Not saved\" says whether the file is missing or has changed" with scenarios {
  run_as_written()
  (contents, reason): (Text?, Str) = each((none, "is missing"), (some(""), "has changed"))
  on_machine(() => {
    planner = open_planner()
    replace_file(contents)
    type_and_wait(planner, "n")
    expect screen_of(planner)
      .lines()
      .any(line => line.starts_with("Not saved") and line.contains(reason))
  })
}

test "a run that changed nothing writes nothing, even if its file has gone" with scenarios {
  run_as_written()
  has_file = each(true, false)
  on_machine(() => {
    if has_file { write_plan(example_club()) }
    planner = start_planner()
    type_each(planner, ["\to", escape])
    remove_file("club.json")
    type_and_wait(planner, "q")
    expect planner.exit_code() == 0
    expect read_file("club.json") is none and read_file("club.json.unsaved-1") is none
  })
}

type Happening = change | undo | look | delete | cut_short | put_back_older

test "after any change, quitting leaves the whole plan in its file or a rescue file"
    with scenarios {
  run_as_written()
  set_time_limit(120s)
  happenings = [each(Happening.all), each(Happening.all), each(Happening.all)]
  start = plan_with_pitch_at(10)
  on_machine(() => {
    planner = open_planner_on(start)
    var typed = "", last_saved = read_file("club.json")
    for happening in happenings {
      match happening {
        :change | :undo | :look => {
          key = if happening is :change { "n" } else if happening is :undo { "u" } else { "]" }
          planner.type_text(key)
          typed.add(key)
        }
        :delete => remove_file("club.json")
        :cut_short => write_file("club.json", plan_json.encode(start)[..100])
        :put_back_older => write_plan(start)
      }

      may_save = read_file("club.json") == last_saved
      wait(1s)
      if may_save { last_saved = read_file("club.json") }
    }

    left = read_file("club.json")
    type_and_wait(planner, "q")
    expect read_file("club.json") == left

    rescued = read_file("club.json.unsaved-1")
    needs_rescue = happenings.has(:change) and left != last_saved
    expect planner.exit_code() == (if needs_rescue { 1 } else { 0 })
    expect (rescued is not none) == needs_rescue
    if happenings.has(:change) {
      kept = plan_json.decode(rescued else left else "")
      expect kept.has_same_work(after_keys(start, typed).app.plan)
    }
  })
}

test "whatever keeps the screen from opening, no file is written" with scenarios {
  (has_terminal, has_piped_output, has_piped_input) =
    each((false, false, false), (true, true, false), (true, false, true))
  contents: Text? = each(none, "  {plan_json.encode(plan_of([]))}")
  on_machine(() => {
    if contents is some(text) { write_file("club.json", text) }
    piped_input = if has_piped_input { some("q".bytes) } else { none }
    planner = start_command(
      "club.json",
      piped_input: piped_input,
      has_piped_output: has_piped_output,
      has_terminal: has_terminal,
    )
    expect planner.wait_for_exit(1s) == 1
    expect read_file("club.json") == contents and read_file("club.json.unsaved-1") is none
  })
}

fn printed(flag: Str) -> Text {
  printer = start_command("club.json {flag}")
  expect printer.wait_for_exit(1s) == 0
  printer.stdout()
}

// The report, without the costs that come before its layouts.
fn tapes() -> Text? {
  printed("--print").cut_text("Tape measurements").1.map(rest => "{rest}")
}

test "carried bookings are saved at once, and change the costs but no tape" with scenarios {
  run_as_written()
  on_machine(() => {
    write_plan(club_with_shifted_copy())
    tapes_before = tapes()
    planner = start_planner()
    type_and_wait(planner, book("Wed 19-21, Sat 14-16"))
    expect costs_in("club.json") == [5_737.50, 1_725.00]
    type_and_wait(planner, "b")
    expect costs_in("club.json") == [2_550.00, 1_725.00]
    type_and_wait(planner, "q")

    expect planner.exit_code() == 0 and tapes_before is not none and tapes() == tapes_before
    for cost in ["2,550.00", "1,725.00"] { expect printed("--print").contains(cost) }
    for total in ["37,300.00", "21,400.00", "33,950.00", "20,700.00"] {
      expect printed("--outlook").contains(total)
    }
  })
}

test "if b changes no layout, the file isn't written again" with scenarios {
  run_as_written()
  (keys, message) = each(
    ("e{clear}first xi\r", "No other layout has a pitch named first xi."),
    ("", "already have these bookings"),
    ("x\t{book("Sat 14-16")}", "No layout changed."),
  )
  edited = after_keys(club_with_shifted_copy(), keys).app
  on_machine(() => {
    contents = write_plan_by_hand(edited.plan)
    planner = start_planner()
    type_and_wait(planner, "{"\t".repeat(edited.selected)}b")
    expect screen_of(planner).contains(message)
    type_and_wait(planner, "u")
    expect screen_of(planner).contains("There's nothing to undo.")
    type_and_wait(planner, "q")
    expect planner.exit_code() == 0 and read_file("club.json") == contents
  })
}
