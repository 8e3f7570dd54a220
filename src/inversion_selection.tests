// Moves about the Inversions page and changes the survey under it, and reads back what's selected.
import extra/term_ui as ui
import ./desk {
  Desk, down, end, escape, headings, home, left, page_down, page_up, panel_rows, right,
  unsaved_desk, up,
}
import ./samples {
  assynt, assynt_classified, contact_of, grey_carbonate, knockan, open_and_explained, recorded,
  remarks, shared_words, two_inversions,
}
import ./survey_json

fn listed(desk: Desk) -> List<Line> {
  report.lines(desk.app.survey, inversions.candidates(desk.app.survey))
}

fn selected_line(desk: Desk) -> Line { listed(desk)[desk.app.inversion_line] }

test "saving the form on the inversions page goes on to the next open one, or else stays" {
  var desk = Desk(assynt_classified())
  expect desk.press("3{down.repeat(4)}k").contains("Contact 1 at station C")
  _ = desk.press("o\r\r")
  expect remarks(desk.app.survey, 2) == [(:overturned, ""), (:unclassified, "")]
  expect selected_line(desk) == :inversion(2, 1)

  expect desk.press("kf\r\r").contains("1 open of 5 inversions at 3 stations")
  expect headings(edit desk) == ["Station B", "Explained stations", "Station A", "Station C"]
  expect selected_line(desk) == :inversion(2, 1)
  expect ui.highlighted_text(desk.frame()).contains("[explained: fault]")
}

test "what's next is below in the list as it stood, wherever the station then moves" {
  var desk = Desk(assynt())
  _ = desk.press("3{down}kf\r\r")
  expect selected_line(desk) == :inversion(1, 0)

  // Esc stays, and a form that's saved unchanged goes on.
  _ = desk.press("ki{escape}")
  expect selected_line(desk) == :inversion(1, 0)
  _ = desk.press("k\r\r")
  expect selected_line(desk) == :inversion(1, 2)

  // A goes back to the top when it's opened again, but nothing was below it.
  _ = desk.press("{down.repeat(9)}kd\r\r")
  expect selected_line(desk) == :inversion(0, 0) and desk.app.inversion_line == 1
}

test "the selection stays in view when its station moves to the end of a long list" {
  var survey = assynt_classified()
  for _ in 0..20 {
    survey.add_station("E", Position { latitude: 0, longitude: 0 })
    survey.add_contact(survey.stations.size - 1, contact_of(survey, "L", "M"))
  }

  for at in 4..24 { survey.classify_contact(at, 0, :fault, "") }
  survey.classify_contact(23, 0, :unclassified, "last")
  var desk = unsaved_desk(survey, (50, 12))
  _ = desk.press("3{down.repeat(7)}ki\r\r")
  expect ui.highlighted_text(desk.frame()).contains("intrusive")
}

test "a selected inversion that wraps is whole, however it's reached" {
  var survey = open_and_explained()
  for row in 1..30 {
    survey.add_contact(1, contact_of(survey, "M", "Od"))
    survey.classify_contact(1, row, :fault, "gouge ".repeat(row % 9) + "{row}")
  }

  var desk = Desk(survey)
  desk.session.resize((each(50, 80), each(12, 24)))
  for keys in ["3", end, up, page_up, page_up, home, page_down, page_down, down, down, "1\t3"] {
    _ = desk.press(keys)
    highlighted = ui.highlighted_text(desk.frame()).words().list().join(" ")
    expect highlighted.ends_with(report.text(survey, selected_line(desk)).trim())
  }
}

fn expect_only_a_is_listed(edit desk: Desk) {
  screen = desk.press("")
  expect screen.contains("1 inversion at 1 station")
  expect panel_rows(screen)[0] == "Station A at 58.1, -5.1"
  expect not screen.contains("Station B")
  expect ui.highlighted_text(desk.frame()).contains("M (Moine Schist) over younger Od")
}

test "after the column is corrected, the last inversion is selected, and k acts on it" {
  var desk = Desk(two_inversions())
  desk.session.resize(each((80, 24), (50, 12)))
  _ = desk.press("3{down.repeat(3)}2{down}{down}o")
  if each(false, true) {
    _ = desk.press("3kf\r\r")
  } else {
    _ = desk.press("3")
    expect_only_a_is_listed(edit desk)
    _ = desk.press("kf\r\r")
  }

  expect remarks(desk.app.survey, 0) == [(:fault, "")]
  expect remarks(desk.app.survey, 1) == [(:unclassified, "")]
}

test "after the selected inversion is put right at its station, Enter goes to the last one's" {
  var desk = Desk(two_inversions())
  _ = desk.press("3{down.repeat(3)}\r{each("\txy\r", "\tf", "xy\r")}{each("3", "23")}")
  expect_only_a_is_listed(edit desk)
  expect desk.press("\r").contains("Contacts at A")
}

test "k on a heading explains the station's first open inversion, and nothing else" {
  var desk = Desk(grey_carbonate()), expected = grey_carbonate()
  _ = desk.press("3kfault\rfault breccia\r")
  expected.classify_contact(0, 1, :fault, "fault breccia")
  expect survey_json.encode(desk.app.survey) == survey_json.encode(expected)
  expect desk.app.dialog is none and selected_line(desk) == :inversion(1, 0)
}

test "Enter on a heading goes to the station's first open inversion" {
  var desk = Desk(grey_carbonate())
  _ = desk.press("3\r\tf")
  expect recorded(desk.app.survey)[0] == "A: M/X Od/M"
}

test "on Explained stations and the heading below it, k and Enter are for the first inversion" {
  var survey = grey_carbonate()
  survey.classify_contact(1, 0, :intrusive, "")
  var desk = Desk(survey)
  desk.session.resize(each((80, 24), (50, 12)))
  screen = desk.press("3{down.repeat(each(3, 4))}")
  expect screen.contains("k kind") and screen.contains("go to the station")

  var visitor = copy desk
  expect visitor.press("\r").contains("Contacts at B")

  form = desk.press("k")
  expect form.contains("Contact 1 at station B") and form.contains("(*) intrusive")
  _ = desk.press(escape)
  expect selected_line(desk) == :inversion(1, 0) and desk.app.revision == 0
}

test "k says so if there are no inversions" {
  var desk = Desk(shared_words())
  expect desk.press("3k").contains("There are no inversions.") and desk.app.dialog is none
}

test "Enter goes from an inversion to its station" {
  var desk = Desk(knockan())
  expect desk.press(up).contains("Contacts at K1")
  expect desk.press("3{down}\r").contains("Contacts at K2")
}

test "Enter selects that very contact, and the list of stations has the focus" {
  var desk = Desk(grey_carbonate())
  _ = desk.press("{each("", "\t")}3{down}{down}\r")
  expect desk.session.focused_name() == "stations"
  _ = desk.press("\tf")
  expect recorded(desk.app.survey)[0] == "A: M/X Od/M"
  expect remarks(desk.app.survey, 0) == [(:fault, "Moine Thrust"), (:unclassified, "")]
}

test "after an extra Enter, k is still for the next open inversion" {
  var desk = Desk(grey_carbonate())
  _ = desk.press("3{down}kfault\r\r\rkintr\r\r")
  expect remarks(desk.app.survey, 0) == [(:fault, "Moine Thrust"), (:intrusive, "")]
}

test "Enter shows a contact that's far down its station's list, on the smallest screen" {
  var survey = grey_carbonate()
  survey.add_station("D", Position { latitude: 58.4, longitude: -5.4 })
  for number in 1..=40 {
    (upper, lower) = if number is 30 | 35 { ("M", "Q") } else { ("Q", "M") }
    survey.add_contact(3, contact_of(survey, upper, lower))
  }

  var desk = Desk(survey)
  desk.session.resize((50, 12))
  screen = desk.press("{each("", up)}3{down.repeat(7)}\r")
  expect desk.app.contact == 34 and screen.contains("INVERSION") and screen.contains("over Q ")
  _ = desk.press("kfault\r\r")
  survey.classify_contact(3, 34, :fault, "")
  expect survey_json.encode(desk.app.survey) == survey_json.encode(survey)
}

// Each leaves the Inversions page, and changes what belongs on it.
const changes: List<Text> = [
  "2{down}Y",
  "2{end}o",
  "2{home}Y",
  "2{home}YYY{home}YY{home}Y",
  "2{home}mSp\ry\r",
  "2{end}mL\ry\r",
  "1{home}xy\r",
  "1{home}{down}xy\r",
  "1{home}xy\rxy\rxy\r",
  "1{home}\tf",
  "1{home}{down}\t{end}xy\r",
  "1{home}{down}{down}\t{end}xy\rxy\r",
  "1{home}ku\r\r",
  "1{home}xy\rkf\r\r\t{end}ko\r\r",
  "1{home}cL\rSp\r",
]

const moves: List<Text> = [
  "1",
  "2",
  "3",
  "3{end}",
  right,
  left,
  up,
  down,
  home,
  end,
  "\t",
  "\r",
  "xy\r",
  "m{down}\ry\r",
  "f",
  "o",
  "Y",
  "nX\r\r",
  "n\r1\r2\r",
  "kf\r\r",
]

fn expect_rows_are_listed(edit desk: Desk) {
  highlighted = ui.highlighted_text(desk.frame())
  app = desk.app
  contacts = app.selected_station()?.contacts.size else 0
  for (row, rows) in [
    (app.unit, app.survey.column.order.size),
    (app.station, app.survey.stations.size),
    (app.contact, contacts),
  ] {
    expect row < max(rows, 1)
  }

  if app.page is not :inversions { return }
  var classifier = copy desk, visitor = copy desk
  if listed(desk).is_empty() {
    expect classifier.press("k").contains("There are no inversions.")
    return
  }

  line = listed(desk)[app.inversion_line]
  expect highlighted.contains(report.text(app.survey, line).trim().first_bytes(30))
  expect desk.press("").contains("k kind") and desk.press("").contains("go to the station")

  // Both keys act on the inversion that the highlighted row leads to, and leave it selected.
  due = due_row(desk)
  :inversion(station, row) = listed(desk)[due] else panic("that's no inversion")
  _ = classifier.press("k")
  expect classifier.app.dialog is some(:kind(form)) and (form.station, form.row) == (station, row)

  _ = visitor.press("\r")
  expect visitor.app.page is :stations and visitor.app.station == station
  expect classifier.app.inversion_line == due and visitor.app.inversion_line == due
  expect_contact_is_ready(edit visitor, station, row)
}

// Reads down the list from the selected row, as the user would.
fn due_row(desk: Desk) -> Int {
  texts = listed(desk).map(line => report.text(desk.app.survey, line))
  var first = desk.app.inversion_line
  if texts[first].starts_with(" ") { return first }
  while not texts[first].starts_with(" ") { first += 1 }
  for row in first..texts.size {
    if not texts[row].starts_with(" ") { break }
    if not texts[row].contains("[explained") { return row }
  }

  first
}

// The contact is in view, and it's the one that k, f and x act on.
fn expect_contact_is_ready(edit desk: Desk, station: Size, row: Size) {
  contact = copy desk.app.survey.stations[station].contacts[row]
  screen = desk.press("")
  expect desk.session.focused_name() == "stations" and screen.contains("INVERSION")
  expect screen.contains("over {desk.app.code(contact.lower)} ")

  _ = desk.press("k")
  expect desk.app.dialog is some(:kind(form)) and (form.station, form.row) == (station, row)
  _ = desk.press(escape)
  _ = desk.press("\tx")
  expect desk.app.dialog is some(:question(form))
    and form.question == :remove(:contact(station, row))
  _ = desk.press(escape)
  _ = desk.press("f")
  expect desk.app.survey.stations[station].contacts[row].upper == contact.lower
}

test "from any row, after any change and from any page, the row stays or else is the last" {
  change = changes[each(0..changes.size)]
  var before = Desk(assynt_classified())
  _ = before.press("3")
  for row in 0..listed(before).size {
    for way_back in ["3", "13", "23"] {
      var desk = copy before
      _ = desk.press(change + way_back)
      expect desk.app.revision > 0
      expect_rows_are_listed(edit desk)
      if not listed(desk).is_empty() {
        expect desk.app.inversion_line == min(row, listed(desk).size - 1)
      }
    }

    _ = before.press(down)
  }
}

test "a change that's undone before going back leaves the same row selected" {
  var desk = Desk(assynt_classified())
  screen = desk.press("3{end}").lines()[..20].join("\n")
  expect desk.press("2{down}Yo3").starts_with(screen)
  expect desk.app.inversion_line == listed(desk).size - 1
}

type Choices = List<u8> where it.size <= 40

test "whatever is pressed, each selected row is in its list" (choices: Choices, is_small: Bool) {
  var desk = Desk(assynt_classified())
  if is_small { desk.session.resize((50, 12)) }
  phrases = changes + moves
  _ = desk.press("3{end}")
  for choice in choices {
    _ = desk.press(phrases[choice % phrases.size])
    if desk.app.dialog is not none { _ = desk.press(escape) }
    expect_rows_are_listed(edit desk)
  }
}
