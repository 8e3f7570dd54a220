import ./column { Unit }
import ./desk {
  Columns, Desk, Repeats, Rows, clear_field, down, end, escape, left, page_down, right,
  unsaved_desk,
}
import ./samples {
  assynt_classified, contact_of, crag_north, id_of, knockan, legend, two_inversions,
}
import ./survey { StationName }
import ./survey_json

test "a notice goes after a few seconds" {
  var desk = Desk(legend())
  expect desk.press("2Y").contains("is now younger")
  desk.session.advance(notice_time)
  expect not desk.press("").contains("is now younger")
}

test "on a narrow screen the summary is whole, and the tabs keep their numbers" {
  (survey, summary) = each(
    (two_inversions(), "2 inversions at 2 stations"),
    (assynt_classified(), "3 open of 5 inversions at 3 stations"),
  )

  var desk = Desk(survey)
  for columns in 50..=80 {
    desk.session.resize((columns, 12))
    top = desk.press("").lines()[0]
    expect top.strip_suffix(summary) is some(tabs)
      and ["1", "2", "3"].all(key => tabs.contains(key))
  }
}

test "no character splits a name or a note over two rows, on any page, question or notice" {
  name: StationName = "<{each("\n", "\r\n", "\r", "\t", "\u{b}", "\u{c}", "\u{85}", "\u{2028}")}>"
  var survey = knockan()
  for at in 0..2 { survey.amend_station(at, name, survey.stations[at].position) }
  survey.rename_unit(id_of(survey, "M"), Unit { code: "M", name })
  for row in 0..2 { survey.classify_contact(1, row, :fault, name) }

  keys = each(
    "1",
    "2",
    "3",
    "c",
    "cM\r",
    "e",
    "e\r\r\r",
    "k",
    "x",
    "xy\r",
    "\tx",
    "2xy\r",
    "2mT\r",
    "2{down}m",
  )
  var desk = Desk(survey)
  rows = desk.press(keys).lines()
  expect rows.any(row => row.contains("<"))
  for row in rows { expect (row, row.count("<")) == (row, row.count(">")) }
}

test "the warning of a failed save shows on every page, and beside every dialog" {
  var desk = Desk(knockan())
  desk.app.save_failure = SaveFailure { reason: "the disk is full", spare: none }
  keys = each("1", "2", "3", "n", "cl\r", "k", "x", "xy\r", "2e", "2x", "2Y", "2m", "2mOd\r")
  expect desk.press(keys).contains("NOT SAVED: the disk is full")
}

test "NOT SAVED can be read on a small screen, whatever is open" {
  var desk = unsaved_desk(crag_north(), each((50, 12), (50, 16), (60, 12)))
  screen = desk.press(each("", "c", "cmoi\r\r", "n", "n\r\r\r", "2n", "x", "2x", "cL\rM\rk"))
  expect screen.contains("NOT SAVED") and screen.contains("survey.json.3f9a1c.json")
}

test "the smallest screen has room for the warning, what's typed and its match" {
  var desk = unsaved_desk(crag_north(), (50, 12))
  screen = desk.press("cmoi")
  expect screen.contains("NOT SAVED") and screen.contains("moi") and screen.contains("Moine Schist")
}

type Choices = List<u8> where it.size <= 8

// Long names make long questions and notices, and a long path makes a long warning.
fn wordy_desk(size: (Int, Int), repeats: Repeats) -> Desk {
  var survey = knockan()
  long: StationName = "very ".repeat(repeats) + "long"
  survey.amend_station(1, long, survey.stations[1].position)
  _ = survey.add_unit(6, Unit { code: long, name: long })
  survey.add_contact(1, contact_of(survey, "L", long))
  survey.classify_contact(1, 0, :depositional, long)

  var desk = unsaved_desk(survey, size)
  desk.app.save_failure = SaveFailure { reason: long, spare: "spares/{"ab".repeat(repeats)}.json" }
  desk
}

// Each opens a page or a dialog, and some bring up a refusal or a notice too.
const openings: List<Text> = [
  "1",
  "2",
  "3",
  "x",
  "\tx",
  "\tf",
  "2{end}x",
  "2{end}xy\r",
  "2{end}o",
  "c",
  "c\r",
  "cL\r\r",
  "cvery\r",
  "cvery\rvery\r",
  "n",
  "n\r\r\r",
  "e\r\r",
  "2n",
  "2n\r\r",
  "2n\r",
  "k",
  "ko\r",
  "k\r\r",
  "\t{end}k",
  "3{end}k",
  "3{end}kf\r\r",
  "kthrust\r",
  "kthrust\t\r",
  "xnope\r",
  "2m",
  "2m\r",
  "2mvery\r",
  "2{end}mvery\r",
  "2{end}mCf\r",
  "2{end}mCf\ry\r",
]

fn expect_in_view(edit desk: Desk) {
  expect desk.press("").contains("NOT SAVED") and desk.press("").contains("Spare:")

  // A crowded page takes rows from a longer name than this.
  name = "{desk.app.save_failure?.spare?.name() else panic("there's no spare")}"
  if desk.app.dialog is none and name.size <= 90 {
    expect desk.press("").replace("\n", "").contains(name)
  }

  if desk.app.dialog is none { return }

  // Whatever has the focus in a dialog is a line to type on, and the kind leads to another.
  var typist = copy desk
  if desk.app.dialog is some(:kind(form)) and desk.session.focused_name() == "Kind" {
    if form.kind.marked() is some(kind) {
      expect ui.highlighted_text(typist.frame()).contains(kind.name)
    }

    refused = typist.press("%%\r")
    expect ["%%", "no kind", "NOT SAVED"].all(text => refused.contains(text))
    _ = typist.press("\t")
  }

  screen = typist.press("{clear_field}@@")
  expect screen.contains("@@") and screen.contains("NOT SAVED")
  if desk.app.dialog is some(:question(_)) {
    refused = typist.press("{"w".repeat(60)}%%\r")
    expect ["w%%", "answer yes or no", "NOT SAVED"].all(text => refused.contains(text))
  }

  picker = match desk.app.dialog {
    some(:contact(form)) => form.picker
    some(:merge_picker(form)) => form.picker
    else => return
  }

  if picker.choice() is some(row) {
    id = unit_search.matches(desk.app.survey.column, picker.typed).get(row) else return
    expect ui.highlighted_text(desk.frame()).contains(desk.app.code(id).first_bytes(4))
  }
}

// After the opening, it goes on with any keys, clicks and scrolls that the view listens for.
test "from 50 by 12 up, NOT SAVED and the line that's typed on stay in view" (
  columns: Columns,
  rows: Rows,
  repeats: Repeats,
  opening: u8,
  choices: Choices,
) {
  var desk = wordy_desk((columns, rows), repeats)
  _ = desk.press(openings[opening % openings.size])
  expect_in_view(edit desk)
  for choice in choices {
    events = desk.session.active_events()
    desk.session.send_event(events[choice % events.size])
    _ = desk.frame()
    if desk.session.has_quit() { return }
    expect_in_view(edit desk)
  }
}

test "on the smallest screen they stay in view, in every dialog and however it's scrolled" {
  var desk = wordy_desk((50, 12), each(1, 10, 120))
  _ = desk.press(openings[each(0..openings.size)])
  expect_in_view(edit desk)
  _ = desk.press(page_down)
  expect_in_view(edit desk)
}

// These are the keys that the view listens for, and a few that fill in a form.
test "no keys or clicks change the survey without asking for a save" (
  choices: List<u8>,
  starts_empty: Bool,
) {
  phrases = ["1\r2\r3\r", "c{down}\r{down}{down}\r", "xy\r", "\txy\r", "kf\rwet\r", "2mOd\ry\r"]
  var desk = Desk(if starts_empty { Survey.new() } else { knockan() })
  _ = desk.frame()
  for choice in choices {
    (revision, before) = (desk.app.revision, survey_json.encode(desk.app.survey))
    events = desk.session.active_events()
    pick = Int(choice) % (events.size + phrases.size)
    if pick < events.size {
      desk.session.send_event(events[pick])
    } else {
      desk.session.send_keys(phrases[pick - events.size])
    }

    _ = desk.frame()
    expect desk.app.revision > revision or survey_json.encode(desk.app.survey) == before
    if desk.session.has_quit() { desk.session = ui.Session.new((80, 24)) }
  }
}

test "every page and dialog can be drawn at any size" (columns: u8, rows: u8, screen: u8) {
  var desk = Desk(knockan())
  desk.session.resize((Int(columns), Int(rows)))
  keys = ["1", "2", "3", "n", "cl\r", "k", "k\rwet\r", "x", "2e", "2m", "2mOd\r"]
  _ = desk.press(keys[screen % keys.size])
}

test "Left and Right go through the pages and stop at the ends, but not behind a form" {
  var desk = Desk(two_inversions())
  for (key, page) in [
    (right, Page.column),
    (right, Page.inversions),
    (right, Page.inversions),
    (left, Page.column),
    (left, Page.stations),
    (left, Page.stations),
  ] {
    _ = desk.press(key)
    expect desk.app.page == page
  }

  expect desk.press("n{left}{right}{right}").contains("New station")
  expect desk.press(escape).contains("Contacts at B")
  expect desk.app.dialog is none and desk.app.revision == 0
}
