// Merges units at the keyboard, and reads back the screen, the survey and its file.
import json
import extra/term_ui as ui
import server/scenarios { read_file, run_command, wait }
import ./desk { Desk, clear_field, desk_on_unit, down, escape, up }
import ./machine {
  at_home, press, quit, saved, screen, small_screen, spares, start, start_and_meddle, with_file,
}
import ./samples { codes, grey_carbonate, recorded, remarks, shared_words, two_inversions }
import ./survey { Survey }
import ./survey_json { encode }

// The page's tab is highlighted too.
fn selected_row(edit desk: Desk) -> Text {
  ui.highlighted_text(desk.frame()).words().list().join(" ").trim_prefix("2 Column ")
}

fn is_unchanged(desk: Desk) -> Bool {
  desk.app.revision == 0 and encode(desk.app.survey) == encode(grey_carbonate())
}

test "the help line lists m, and the picker names the unit that's being merged" {
  var desk = desk_on_unit(grey_carbonate(), "X")
  desk.session.resize(each((80, 24), (50, 12)))
  expect desk.press("").contains("m merge") and desk.press("").contains("q quit")
  expect desk.press("m").contains("Merge      X    Grey carbonate")
}

test "a unit is merged into a younger one, which is then selected" {
  var desk = desk_on_unit(grey_carbonate(), "X")
  expect desk.press("").contains("2 open of 3 inversions at 2 stations")
  expect desk.press("mdur\r").contains("Merge X into Od and change 4 contacts?")
  expect is_unchanged(desk)

  screen = desk.press("yes\r")
  expect screen.contains("Merged X into Od.")
  expect screen.contains("1 open of 3 inversions at 2 stations")
  expect codes(desk.app.survey) == ["M", "Cq", "Od", "Q", "Qa"]
  expect selected_row(edit desk) == "Od Durness Limestone"
  expect recorded(desk.app.survey) == ["A: M/Od M/Od", "B: Od/Cq Q/Od", "C: Cq/Od"]
}

test "a unit is merged into an older one, which keeps its own name" {
  var desk = desk_on_unit(grey_carbonate(), "Od")
  expect desk.press("mX\r").contains("Merge Od into X and change 1 contact?")
  expect desk.press("y\r").contains("2 open of 3 inversions at 2 stations")
  expect codes(desk.app.survey) == ["M", "X", "Cq", "Q", "Qa"]
  expect selected_row(edit desk) == "X Grey carbonate"
  expect recorded(desk.app.survey) == ["A: M/X M/X", "B: X/Cq Q/X", "C: Cq/X"]
  for at in 0..3 {
    expect remarks(desk.app.survey, at) == remarks(grey_carbonate(), at)
  }
}

test "a unit with no contacts is merged too, and a second Enter does nothing" {
  var desk = desk_on_unit(grey_carbonate(), "Qa")
  expect desk.press("mQ\r").contains("Merge Qa into Q and change 0 contacts?")
  _ = desk.press("YES\r\r")
  expect codes(desk.app.survey) == ["M", "X", "Cq", "Od", "Q"]
  expect selected_row(edit desk) == "Q Till" and desk.app.dialog is none
  expect desk.app.survey.stations == grey_carbonate().stations
}

test "the arrows choose the unit to keep, from the whole column" {
  var desk = desk_on_unit(grey_carbonate(), "X", "m{down.repeat(5)}{up}")
  expect desk.press("\r").contains("Merge X into Od and")
}

test "the unit to keep is picked by its whole name" {
  var desk = Desk(shared_words())
  expect desk.press("2{down}mBed B\r").contains("Merge Cb into J2 and change 0 contacts?")
}

test "the picker stays open and says why, for no unit or the same one" {
  for (keys, reason) in [
    ("", "Type a few letters, or use the arrows."),
    ("zzz", "No unit matches that."),
    ("X", "Can't merge X into itself."),
  ] {
    var desk = desk_on_unit(grey_carbonate(), "X")
    expect desk.press("m{keys}\r").contains(reason)
    expect desk.app.dialog is some(:merge_picker(_)) and is_unchanged(desk)
  }
}

test "units that have a contact with each other aren't merged, whichever is on top" {
  for (merged, kept, reason) in [
    ("X", "M", "Can't merge X into M: a contact at station A"),
    ("M", "X", "Can't merge M into X: a contact at station A"),
    ("X", "Cq", "Can't merge X into Cq: a contact at station B"),
  ] {
    var desk = desk_on_unit(grey_carbonate(), merged)
    expect desk.press("m{kept}\r").contains(reason)

    // An answer that's typed ahead stays in the picker, and doesn't reach the page.
    _ = desk.press("yes\r")
    expect desk.app.dialog is some(:merge_picker(_)) and is_unchanged(desk)
  }
}

test "after that refusal another unit can be picked, or the contact removed first" {
  var desk = desk_on_unit(grey_carbonate(), "X", "mQ\r")
  expect desk.press("{clear_field}dur\r").contains("Merge X into Od and")
  _ = desk.press(escape)
  _ = desk.press("1{up}\t{down}xy\r")
  expect desk.press("2mQ\r").contains("Merge X into Q and change 3 contacts?")
  _ = desk.press("y\r")
  expect recorded(desk.app.survey) == ["A: M/Q M/Od", "B: Q/Cq", "C: Cq/Q"]
}

test "the question stays open for any answer but a yes or a no" {
  var desk = desk_on_unit(grey_carbonate(), "X")
  screen = desk.press("mdur\r{each("", "ok")}\r")
  expect screen.contains("Merge X into Od and") and screen.contains("answer yes or no")
  expect is_unchanged(desk)
}

test "a no, or Esc at either step, goes back to the page with nothing changed" {
  keys = each("mdur\rno\r", "mdur{escape}", "mdur\ryes{escape}")
  var desk = desk_on_unit(grey_carbonate(), "X", keys)
  expect desk.app.dialog is none and is_unchanged(desk)
  expect selected_row(edit desk) == "X Grey carbonate"
}

test "the merged unit's code is free again, for a unit that no contact names" {
  var desk = desk_on_unit(grey_carbonate(), "X", "mdur\ryes\r")
  merged = copy desk.app.survey
  expect desk.press("nX\rDyke\r").contains("Recorded unit X.")
  expect recorded(desk.app.survey) == recorded(merged)
  expect desk.press("xy\r").contains("Removed unit X.")
  expect encode(desk.app.survey) == encode(merged)
}

test "m opens nothing until there are two units" {
  var desk = Desk(Survey.new())
  expect not desk.press("m").contains("merge") and desk.app.dialog is none
  expect desk.press("nM\r\rm").contains("There's nothing to merge it into.")
  expect desk.app.dialog is none
  expect desk.press("nOd\r\rmM\ry\r").contains("Merged Od into M.")
}

test "a removal's question, a merge's picker and its question each have their own title" {
  var desk = desk_on_unit(two_inversions(), "Qa")
  removal = desk.press("x")
  expect removal.contains("╭ Remove ─") and removal.contains("Remove unit Qa from the column?")
  _ = desk.press(escape)
  expect desk.press("m").contains("╭ Merge two units ─")

  merge = desk.press("till\r")
  expect merge.contains("╭ Merge ─") and merge.contains("Merge Qa into Q and change 0 contacts?")
  _ = desk.press("no\r")
  expect desk.app.dialog is none and encode(desk.app.survey) == encode(two_inversions())
}

fn expect_x_is_merged(survey: Survey) {
  expect recorded(survey) == ["A: M/Od M/Od", "B: Od/Cq Q/Od", "C: Cq/Od"]
  expect remarks(survey, 0) == [(:fault, "Moine Thrust"), (:unclassified, "")]
  expect remarks(survey, 1) == [(:unclassified, ""), (:unclassified, "")]
  expect remarks(survey, 2) == [(:overturned, "")]
}

test "a merge is saved only on a yes, and the list, the report and the map follow" with scenarios {
  contents = encode(grey_carbonate())
  with_file(contents, () => {
    program = start()
    press(program, "2{down}mdur\r", "Merge X into Od and change 4 contacts?")
    press(program, "yes", "Answer     yes")
    expect read_file("survey.json") == contents

    press(program, "\r", "Merged X into Od.")
    expect codes(saved()) == ["M", "Cq", "Od", "Q", "Qa"]
    expect_x_is_merged(saved())

    report = run_command("survey.json --report").stdout.lines()
    expect report == [
      "Candidate faults or overturned beds: 1 open of 3 inversions at 2 stations",
      "",
      "Station A at 58.1, -5.1",
      "  M (Moine Schist) over younger Od (Durness Limestone) [explained: fault]; note: Moine Thrust",
      "  M (Moine Schist) over younger Od (Durness Limestone)",
      "",
      "Explained stations",
      "",
      "Station C at 58.3, -5.3",
      "  Cq (Basal Quartzite) over younger Od (Durness Limestone) [explained: overturned]",
    ]

    press(program, "3", "Explained stations")
    shown = screen(program)
    expect report[2..].all(line => shown.contains(line.first_bytes(60)))
    expect not shown.contains("Station B") and quit(program) == 0

    map = run_command("survey.json --geojson").stdout
    expect json.parse(map).at("features").list(f: each => each.at("properties").at("status").text())
      == ["explained", "open", "normal", "normal", "explained"]
    expect not map.contains(`"X"`) and not map.contains("Grey carbonate")
  })
}

test "whatever fails, the file has the whole merge or none of it" with scenarios {
  contents = encode(grey_carbonate())
  with_file(contents, () => {
    var is_confirmed = false
    simulate(() => {
      program = start()
      program.type_text("2{down}mdur\ryes\r")
      wait(1s)
      shown = screen(program)
      is_confirmed = shown.contains("Merged X into Od.") and not shown.contains("NOT SAVED")
      _ = quit(program)
    })

    if is_confirmed or read_file("survey.json") != contents {
      expect codes(saved()) == ["M", "Cq", "Od", "Q", "Qa"]
      expect_x_is_merged(saved())
    }
  })
}

test "a merge on the smallest screen stays in view beside NOT SAVED, and reaches the spare"
    with scenarios {
  at_home(grey_carbonate(), () => {
    program = start_and_meddle()
    theirs = read_file("survey.json")
    program.resize(50, 12)
    press(program, "2{down.repeat(5)}o", "NOT SAVED")
    press(program, up.repeat(3), "Grey carbonate")
    for (key, line) in [
      ("m", "Into       a few letters"),
      ("d", "Into       d"),
      ("u", "Into       du"),
      ("r", "Into       dur"),
      ("\r", "Merge X into Od and change 4 contacts?"),
      ("y", "Answer     y"),
      ("e", "Answer     ye"),
      ("s", "Answer     yes"),
      ("\r", "Merged X into Od."),
    ] {
      press(program, key, line)
      visible = small_screen(program)
      expect visible.contains(line) and visible.contains("NOT SAVED")
    }

    expect codes(saved(spares()[0])) == ["M", "Cq", "Od", "Qa", "Q"]
    expect_x_is_merged(saved(spares()[0]))
    expect read_file("survey.json") == theirs
  })
}
