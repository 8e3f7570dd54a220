// The warning on starting, if earlier runs have left spares of the survey.
import server/scenarios { main_host, read_file, wait, write_file }
import ./app { App }
import ./desk { Desk, down, end, escape }
import ./machine {
  at_home, named_spare, press, quit, saved, screen, small_screen, spares, spares_folder, start,
  start_and_meddle, wait_for_retry,
}
import ./samples { codes, crag_north, grey_carbonate, legend, two_inversions }
import ./survey_json

const unsaved_work = "An earlier run may have left unsaved work."

fn file_name(path: Str) -> Text { path.trim_prefix("{spares_folder}/") }

// Leaves a spare of the survey in which its second unit is the oldest, and returns the spare's
// path.
fn kill_under_not_saved(file: Str) -> Text {
  program = start_and_meddle(file)
  press(program, "2{down}o", "NOT SAVED")
  spare = named_spare(program) else panic("no spare is named")
  program.signal(:kill)
  wait(1s)
  spare
}

test "after a kill under NOT SAVED, every page names the spare until the first change"
    with scenarios {
  at_home(grey_carbonate(), file: "s.json", () => {
    var left = [kill_under_not_saved("s.json")].list()
    if each(false, true) { left.push(kill_under_not_saved("s.json")) }
    contents = left.map(path => read_file(path))

    program = start("s.json")
    program.resize(50, 12)
    for (keys, title) in [
      ("1", "Contacts at C"),
      ("2", "│M    Moine Schist"),
      ("3", "Candidate faults"),
      ("2xy\r", "Can't remove M"),
    ] {
      press(program, keys, title)
      wait_for_retry()
      visible = small_screen(program)
      expect visible.contains(unsaved_work) and visible.contains(file_name(left[left.size - 1]))
      expect visible.contains("2 spares") == (left.size == 2)
    }

    expect codes(saved("s.json"))[0] == "M"
    press(program, "Y", "M is now younger than X.")
    expect not screen(program).contains(unsaved_work) and quit(program) == 0
    expect left.map(path => read_file(path)) == contents and spares().size == left.size
  })
}

test "the spare is named even if the survey's own file is missing" with scenarios {
  at_home(crag_north(), () => {
    spare = kill_under_not_saved("survey.json")
    scenarios.remove_file("survey.json")
    program = start()
    press(program, "", file_name(spare))
    expect quit(program) == 0 and read_file("survey.json") is none
  })
}

test "other surveys' spares bring no warning, and nor does a folder that can't be read"
    with scenarios {
  at_home(crag_north(), () => {
    match each("others", "missing", "denied", "a file") {
      "others" => for name in ["as.json.40feaa.json", "s.json.40feaa.json.77aa01.json"] {
        write_file("{spares_folder}/{name}", "")
      }
      "denied" => {
        write_file("{spares_folder}/s.json.40feaa.json", "")
        main_host().edit_disk(disk => disk.denied = [spares_folder])
      }
      "a file" => write_file(spares_folder, "in the way")
      else => {}
    }

    before = main_host().edit_disk(disk => (disk.files.keys(), disk.is_folder(spares_folder)))
    program = start("s.json")
    press(program, "", "quit")
    expect not screen(program).contains(unsaved_work) and quit(program) == 0
    expect main_host().edit_disk(disk => (disk.files.keys(), disk.is_folder(spares_folder)))
      == before
  })
}

test "saving a form as it was ends the warning about an earlier run, until the next start"
    with scenarios {
  at_home(two_inversions(), file: "s.json", () => {
    write_file("{spares_folder}/s.json.40feaa.json", "an earlier run's")
    program = start("s.json")
    press(program, "e", "Edit station")
    press(program, escape, "Contacts at B")
    wait(1s)
    expect screen(program).contains(unsaved_work) and not screen(program).contains("Edit station")

    press(program, "e\r\r\r", "Recorded station B.")
    expect not screen(program).contains(unsaved_work) and quit(program) == 0
    expect_told_on_starting("s.json", ["{spares_folder}/s.json.40feaa.json"])
  })
}

test "a first change that's NOT SAVED ends that warning too, and leaves a second spare"
    with scenarios {
  at_home(two_inversions(), file: "s.json", () => {
    earlier = "{spares_folder}/s.json.40feaa.json"
    write_file(earlier, "an earlier run's")
    program = start_and_meddle("s.json")
    expect screen(program).contains(unsaved_work)

    press(program, "e\r\r\r", "NOT SAVED")
    expect named_spare(program) is some(spare) and spare != earlier
    expect not screen(program).contains(unsaved_work)
    expect quit(program) == 1 and read_file(earlier) == "an earlier run's"
    press(start("s.json"), "", "Latest of 2 spares")
  })
}

test "an earlier run's spares are named on every page of the smallest screen, above what's selected" {
  size = each(0, 20, 38, 200)
  name = "{"s".repeat(size)}.40feaa.json"
  var desk = Desk(grey_carbonate())
  desk.app = App(grey_carbonate(), ["s.000000.json", name])
  desk.session.resize((50, 12))
  for (keys, selected) in [
    ("3\r", "over Od"),
    ("k{escape}", "over Od"),
    ("2{end}", "Alluvium"),
    ("mQa\r{escape}", "Alluvium"),
    ("3{end}", "X (Grey carbonate) over"),
  ] {
    screen = desk.press(keys)
    expect screen.contains("earlier run") and screen.contains("2 spares")
    expect screen.contains(selected) and screen.contains("q quit")
    expect screen.contains(name) == (name.size <= 50)
  }
}

// What happens to a survey in one run, or between two.
type Visit = work_and_save | quit_unsaved | die_unsaved | edit_oldest_spare | remove_newest_spare

// The second file's name ends with the first's, and the third is named like the first's spare.
const neighbors: List<Text> = ["s.json", "as.json", "s.json.40feaa.json"]

type Neighbor = Int where 0 <= it < 3
type Visits = List<(Neighbor, Visit)> where it.size <= 8

fn all_files() -> List<(Text, List<u8>?)> {
  paths = main_host().edit_disk(disk => disk.files.keys())
  paths.map(path => (path, scenarios.read_file_bytes(path)))
}

// `left` has the spares that runs on this file have left, with the one that was changed last at
// the end.
fn expect_told_on_starting(file: Str, left: [Text]) {
  before = all_files()
  program = start(file)
  press(program, "", "quit")
  shown = screen(program)
  expect shown.contains(unsaved_work) == not left.is_empty()
  named = spares().filter(path => shown.contains(" {file_name(path)}"))
  expect named == left.last_items(1)
  expect shown.contains(" {left.size} spares") == (left.size > 1)
  expect quit(program) == 0 and all_files() == before
}

fn visit(file: Str, edit left: List<Text>, what: Visit) {
  match what {
    :work_and_save => {
      program = start(file)
      press(program, "2Y", "is now younger")
      expect quit(program) == 0
    }
    :quit_unsaved => {
      program = start_and_meddle(file)
      press(program, "2Y", "NOT SAVED")
      left.push(named_spare(program) else panic("no spare is named"))
      expect quit(program) == 1
    }
    :die_unsaved => left.push(kill_under_not_saved(file))
    :edit_oldest_spare => if not left.is_empty() {
      program = start(left[0])
      press(program, "2Y", "is now younger")
      expect quit(program) == 0
      left.push(left.remove(0))
    }
    :remove_newest_spare => if left.pop() is some(path) { scenarios.remove_file(path) }
  }

  wait(1s)
}

fn visit_in_turn(visits: [(Neighbor, Visit)]) {
  at_home(legend(), () => {
    for file in neighbors { write_file(file, survey_json.encode(legend())) }
    var left = neighbors.map(_ => List<Text>())
    for (at, what) in visits {
      visit(neighbors[at], edit left[at], what)
      for index, file in neighbors { expect_told_on_starting(file, left[index]) }
    }
  })
}

test "however runs have ended, each start tells of its survey's spares, and changes no file" (
  visits: Visits,
) with scenarios {
  visit_in_turn(visits)
}

// A quick run draws only a few short lists.
test "each start tells of its survey's spares, through every kind of visit" with scenarios {
  visit_in_turn([
    (0, :die_unsaved),
    (1, :quit_unsaved),
    (2, :die_unsaved),
    (0, :work_and_save),
    (0, :quit_unsaved),
    (0, :die_unsaved),
    (0, :edit_oldest_spare),
    (0, :remove_newest_spare),
    (1, :remove_newest_spare),
  ])
}
