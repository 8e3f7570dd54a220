// The NOT SAVED warning stays in view, and leaves room for the work. saver.tests has when it's on.
import json
import extra/term_ui as ui
import server/scenarios { run_command }
import ./app { SaveFailure }
import ./column { Unit }
import ./desk { Columns, Desk, Repeats, Rows, clear_field, end, escape, page_down, unsaved_desk }
import ./machine { at_home, press, saved, screen, small_screen, spares, start_and_meddle }
import ./samples {
  assynt_classified, contact_of, crag_north, knockan, open_and_explained, remarks, two_inversions,
}
import ./survey { StationName }
import ./unit_search

test "the warning of a failed save shows on every page, and beside every dialog" {
  var desk = Desk(knockan())
  desk.app.save_failure = SaveFailure { reason: "the disk is full", spare: none }
  keys = each("1", "2", "3", "n", "cl\r", "k", "x", "xy\r", "2e", "2x", "2Y", "2m", "2mOd\r")
  expect desk.press(keys).contains("NOT SAVED: the disk is full")
}

test "NOT SAVED can be read on a small screen, whatever is open" {
  var desk = unsaved_desk(crag_north(), each((50, 12), (50, 16), (60, 12)))
  screen = desk.press(each("", "c", "cmoi\r\r", "n", "n\r\r\r", "2n", "x", "2x", "cL\rM\rk"))
  expect screen.contains("NOT SAVED") and screen.contains("survey.json.3f9a1c.json")
}

test "the smallest screen has room for the warning, what's typed and its match" {
  var desk = unsaved_desk(crag_north(), (50, 12))
  screen = desk.press("cmoi")
  expect screen.contains("NOT SAVED") and screen.contains("moi") and screen.contains("Moine Schist")
}

test "the smallest screen shows a refused word beside NOT SAVED, and a name reaches the spare"
    with scenarios {
  at_home(open_and_explained(), () => {
    program = start_and_meddle()
    program.resize(50, 12)
    press(program, "cM\rOd\r", "NOT SAVED")
    press(program, "kthrust\r", "no kind")
    visible = small_screen(program)
    expect ["NOT SAVED", "thrust", "no kind"].all(text => visible.contains(text))

    press(program, escape, "Contacts at B")
    press(program, "kfault\r\r", "as fault")
    expect remarks(saved(spares()[0]), 1) == [(:intrusive, "sill"), (:fault, "")]
    expect remarks(saved(), 1) == [(:intrusive, "sill")]
  })
}

test "the smallest screen shows a refused answer beside NOT SAVED" with scenarios {
  at_home(two_inversions(), () => {
    program = start_and_meddle()
    program.resize(50, 12)
    press(program, "cM\rOd\r", "NOT SAVED")
    press(program, "xnope\r", "answer yes or no")
    visible = small_screen(program)
    expect ["NOT SAVED", "Remove station B and its 2 contacts?", "nope", "answer yes or no"].all(
      text => visible.contains(text)
    )
  })
}

test "a long note that's typed on the smallest screen reaches the spare's map" with scenarios {
  at_home(assynt_classified(), () => {
    program = start_and_meddle()
    program.resize(50, 12)
    press(program, "cL\rM\r", "NOT SAVED")
    note = "a".repeat(197) + "end"
    press(program, "kf\r{note}", "aaend")
    expect screen(program).lines()[11].starts_with("NOT SAVED")
    press(program, "\r", "as fault")
    program.signal(:kill)

    map = json.parse(run_command("{spares()[0]} --geojson").stdout)
    features = map.at("features").list(f: feature => feature.at("properties").json())
    expect features.size == 7
    expect features[6]
      == `{"station":"D","upper":"L","upper_name":"Lewisian Gneiss","lower":"M",`
        + `"lower_name":"Moine Schist","kind":"fault","note":"`
        + note
        + `","status":"explained"}`
  })
}

type Choices = List<u8> where it.size <= 8

// Long names make long questions and notices, and a long path makes a long warning.
fn wordy_desk(size: (Int, Int), repeats: Repeats) -> Desk {
  var survey = knockan()
  long: StationName = "very ".repeat(repeats) + "long"
  survey.amend_station(1, long, survey.stations[1].position)
  _ = survey.add_unit(6, Unit { code: long, name: long })
  survey.add_contact(1, contact_of(survey, "L", long))
  survey.classify_contact(1, 0, :depositional, long)

  var desk = unsaved_desk(survey, size)
  desk.app.save_failure = SaveFailure { reason: long, spare: "spares/{"ab".repeat(repeats)}.json" }
  desk
}

// Each opens a page or a dialog, and some bring up a refusal or a notice too.
const openings: List<Text> = [
  "1",
  "2",
  "3",
  "x",
  "\tx",
  "\tf",
  "2{end}x",
  "2{end}xy\r",
  "2{end}o",
  "c",
  "c\r",
  "cL\r\r",
  "cvery\r",
  "cvery\rvery\r",
  "n",
  "n\r\r\r",
  "e\r\r",
  "2n",
  "2n\r\r",
  "2n\r",
  "k",
  "ko\r",
  "k\r\r",
  "\t{end}k",
  "3{end}k",
  "3{end}kf\r\r",
  "kthrust\r",
  "kthrust\t\r",
  "xnope\r",
  "2m",
  "2m\r",
  "2mvery\r",
  "2{end}mvery\r",
  "2{end}mCf\r",
  "2{end}mCf\ry\r",
]

fn expect_in_view(edit desk: Desk) {
  expect desk.press("").contains("NOT SAVED") and desk.press("").contains("Spare:")

  // A crowded page takes rows from a longer name than this.
  name = "{desk.app.save_failure?.spare?.name() else panic("there's no spare")}"
  if desk.app.dialog is none and name.size <= 90 {
    expect desk.press("").replace("\n", "").contains(name)
  }

  if desk.app.dialog is none { return }

  // Whatever has the focus in a dialog is a line to type on, and the kind leads to another.
  var typist = copy desk
  if desk.app.dialog is some(:kind(form)) and desk.session.focused_name() == "Kind" {
    if form.kind.marked() is some(kind) {
      expect ui.highlighted_text(typist.frame()).contains(kind.name)
    }

    refused = typist.press("%%\r")
    expect ["%%", "no kind", "NOT SAVED"].all(text => refused.contains(text))
    _ = typist.press("\t")
  }

  screen = typist.press("{clear_field}@@")
  expect screen.contains("@@") and screen.contains("NOT SAVED")
  if desk.app.dialog is some(:question(_)) {
    refused = typist.press("{"w".repeat(60)}%%\r")
    expect ["w%%", "answer yes or no", "NOT SAVED"].all(text => refused.contains(text))
  }

  picker = match desk.app.dialog {
    some(:contact(form)) => form.picker
    some(:merge_picker(form)) => form.picker
    else => return
  }

  if picker.choice() is some(row) {
    id = unit_search.matches(desk.app.survey.column, picker.typed).get(row) else return
    expect ui.highlighted_text(desk.frame()).contains(desk.app.code(id).first_bytes(4))
  }
}

// After the opening, it goes on with any keys, clicks and scrolls that the view listens for.
test "from 50 by 12 up, NOT SAVED and the line that's typed on stay in view" (
  columns: Columns,
  rows: Rows,
  repeats: Repeats,
  opening: u8,
  choices: Choices,
) {
  var desk = wordy_desk((columns, rows), repeats)
  _ = desk.press(openings[opening % openings.size])
  expect_in_view(edit desk)
  for choice in choices {
    events = desk.session.active_events()
    desk.session.send_event(events[choice % events.size])
    _ = desk.frame()
    if desk.session.has_quit() { return }
    expect_in_view(edit desk)
  }
}

test "NOT SAVED and the typed line stay on the smallest screen, in every dialog, even scrolled" {
  var desk = wordy_desk((50, 12), each(1, 10, 120))
  _ = desk.press(openings[each(0..openings.size)])
  expect_in_view(edit desk)
  _ = desk.press(page_down)
  expect_in_view(edit desk)
}
