// What all the pages have in common. The pages and the dialogs have their own files of tests.
import ./column { Unit }
import ./desk { Desk, down, escape, left, right }
import ./samples { assynt_classified, id_of, knockan, legend, two_inversions }
import ./survey { StationName }
import ./survey_json

test "Left and Right go through the pages and stop at the ends, but not behind a form" {
  var desk = Desk(two_inversions())
  for (key, page) in [
    (right, Page.column),
    (right, Page.inversions),
    (right, Page.inversions),
    (left, Page.column),
    (left, Page.stations),
    (left, Page.stations),
  ] {
    _ = desk.press(key)
    expect desk.app.page == page
  }

  expect desk.press("n{left}{right}{right}").contains("New station")
  expect desk.press(escape).contains("Contacts at B")
  expect desk.app.dialog is none and desk.app.revision == 0
}

test "on a narrow screen the summary is whole, and the tabs keep their numbers" {
  (survey, summary) = each(
    (two_inversions(), "2 inversions at 2 stations"),
    (assynt_classified(), "3 open of 5 inversions at 3 stations"),
  )

  var desk = Desk(survey)
  for columns in 50..=80 {
    desk.session.resize((columns, 12))
    top = desk.press("").lines()[0]
    expect top.strip_suffix(summary) is some(tabs)
      and ["1", "2", "3"].all(key => tabs.contains(key))
  }
}

test "a notice goes after a few seconds" {
  var desk = Desk(legend())
  expect desk.press("2Y").contains("is now younger")
  desk.session.advance(notice_time)
  expect not desk.press("").contains("is now younger")
}

test "no character splits a name or a note over two rows, on any page, question or notice" {
  name: StationName = "<{each("\n", "\r\n", "\r", "\t", "\u{b}", "\u{c}", "\u{85}", "\u{2028}")}>"
  var survey = knockan()
  for at in 0..2 { survey.amend_station(at, name, survey.stations[at].position) }
  survey.rename_unit(id_of(survey, "M"), Unit { code: "M", name })
  for row in 0..2 { survey.classify_contact(1, row, :fault, name) }

  keys = each(
    "1",
    "2",
    "3",
    "c",
    "cM\r",
    "e",
    "e\r\r\r",
    "k",
    "x",
    "xy\r",
    "\tx",
    "2xy\r",
    "2mT\r",
    "2{down}m",
  )
  var desk = Desk(survey)
  rows = desk.press(keys).lines()
  expect rows.any(row => row.contains("<"))
  for row in rows { expect (row, row.count("<")) == (row, row.count(">")) }
}

// These are the keys that the view listens for, and a few that fill in a form.
test "no keys or clicks change the survey without asking for a save" (
  choices: List<u8>,
  starts_empty: Bool,
) {
  phrases = ["1\r2\r3\r", "c{down}\r{down}{down}\r", "xy\r", "\txy\r", "kf\rwet\r", "2mOd\ry\r"]
  var desk = Desk(if starts_empty { Survey.new() } else { knockan() })
  _ = desk.frame()
  for choice in choices {
    (revision, before) = (desk.app.revision, survey_json.encode(desk.app.survey))
    events = desk.session.active_events()
    pick = Int(choice) % (events.size + phrases.size)
    if pick < events.size {
      desk.session.send_event(events[pick])
    } else {
      desk.session.send_keys(phrases[pick - events.size])
    }

    _ = desk.frame()
    expect desk.app.revision > revision or survey_json.encode(desk.app.survey) == before
    if desk.session.has_quit() { desk.session = ui.Session.new((80, 24)) }
  }
}

test "every page and dialog can be drawn at any size" (columns: u8, rows: u8, screen: u8) {
  var desk = Desk(knockan())
  desk.session.resize((Int(columns), Int(rows)))
  keys = ["1", "2", "3", "n", "cl\r", "k", "k\rwet\r", "x", "2e", "2m", "2mOd\r"]
  _ = desk.press(keys[screen % keys.size])
}
