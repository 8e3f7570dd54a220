// Changes the survey under each list's selection, and reads back what's selected.
import extra/term_ui as ui
import ./desk { Desk, down, end, escape, home, left, right, up }
import ./inversions
import ./report
import ./samples { assynt_classified }

// Each leaves the Inversions page, and changes what belongs on it.
const changes: List<Text> = [
  "2{down}Y",
  "2{end}o",
  "2{home}Y",
  "2{home}YYY{home}YY{home}Y",
  "2{home}mSp\ry\r",
  "2{end}mL\ry\r",
  "1{home}xy\r",
  "1{home}{down}xy\r",
  "1{home}xy\rxy\rxy\r",
  "1{home}\tf",
  "1{home}{down}\t{end}xy\r",
  "1{home}{down}{down}\t{end}xy\rxy\r",
  "1{home}ku\r\r",
  "1{home}xy\rkf\r\r\t{end}ko\r\r",
  "1{home}cL\rSp\r",
]

const moves: List<Text> = [
  "1",
  "2",
  "3",
  "3{end}",
  right,
  left,
  up,
  down,
  home,
  end,
  "\t",
  "\r",
  "xy\r",
  "m{down}\ry\r",
  "f",
  "o",
  "Y",
  "nX\r\r",
  "n\r1\r2\r",
  "kf\r\r",
]

fn listed(desk: Desk) -> List<report.Line> {
  report.lines(desk.app.survey, inversions.candidates(desk.app.survey))
}

fn expect_rows_are_listed(edit desk: Desk) {
  highlighted = ui.highlighted_text(desk.frame())
  app = desk.app
  contacts = app.selected_station()?.contacts.size else 0
  for (row, rows) in [
    (app.unit, app.survey.column.order.size),
    (app.station, app.survey.stations.size),
    (app.contact, contacts),
  ] {
    expect row < max(rows, 1)
  }

  if app.page is not :inversions { return }
  var classifier = copy desk, visitor = copy desk
  if listed(desk).is_empty() {
    expect classifier.press("k").contains("There are no inversions.")
    return
  }

  line = listed(desk)[app.inversion_line]
  expect highlighted.contains(report.text(app.survey, line).trim().first_bytes(30))
  expect desk.press("").contains("k kind") and desk.press("").contains("go to the station")

  // Both keys act on the inversion that the highlighted row leads to, and leave it selected.
  due = due_row(desk)
  :inversion(station, row) = listed(desk)[due] else panic("that's no inversion")
  _ = classifier.press("k")
  expect classifier.app.dialog is some(:kind(form)) and (form.station, form.row) == (station, row)

  _ = visitor.press("\r")
  expect visitor.app.page is :stations and visitor.app.station == station
  expect classifier.app.inversion_line == due and visitor.app.inversion_line == due
  expect_contact_is_ready(edit visitor, station, row)
}

// Reads down the list from the selected row, as the user would.
fn due_row(desk: Desk) -> Int {
  texts = listed(desk).map(line => report.text(desk.app.survey, line))
  var first = desk.app.inversion_line
  if texts[first].starts_with(" ") { return first }
  while not texts[first].starts_with(" ") { first += 1 }
  for row in first..texts.size {
    if not texts[row].starts_with(" ") { break }
    if not texts[row].contains("[explained") { return row }
  }

  first
}

// The contact is in view, and it's the one that k, f and x act on.
fn expect_contact_is_ready(edit desk: Desk, station: Size, row: Size) {
  contact = copy desk.app.survey.stations[station].contacts[row]
  screen = desk.press("")
  expect desk.session.focused_name() == "stations" and screen.contains("INVERSION")
  expect screen.contains("over {desk.app.code(contact.lower)} ")

  _ = desk.press("k")
  expect desk.app.dialog is some(:kind(form)) and (form.station, form.row) == (station, row)
  _ = desk.press(escape)
  _ = desk.press("\tx")
  expect desk.app.dialog is some(:question(form))
    and form.question == :remove(:contact(station, row))
  _ = desk.press(escape)
  _ = desk.press("f")
  expect desk.app.survey.stations[station].contacts[row].upper == contact.lower
}

test "from any row, after any change and from any page, the row stays or else is the last" {
  change = changes[each(0..changes.size)]
  var before = Desk(assynt_classified())
  _ = before.press("3")
  for row in 0..listed(before).size {
    for way_back in ["3", "13", "23"] {
      var desk = copy before
      _ = desk.press(change + way_back)
      expect desk.app.revision > 0
      expect_rows_are_listed(edit desk)
      if not listed(desk).is_empty() {
        expect desk.app.inversion_line == min(row, listed(desk).size - 1)
      }
    }

    _ = before.press(down)
  }
}

test "a change that's undone before going back leaves the same row selected" {
  var desk = Desk(assynt_classified())
  screen = desk.press("3{end}").lines()[..20].join("\n")
  expect desk.press("2{down}Yo3").starts_with(screen)
  expect desk.app.inversion_line == listed(desk).size - 1
}

type Choices = List<u8> where it.size <= 40

test "whatever is pressed, each selected row is in its list" (choices: Choices, is_small: Bool) {
  var desk = Desk(assynt_classified())
  if is_small { desk.session.resize((50, 12)) }
  phrases = changes + moves
  _ = desk.press("3{end}")
  for choice in choices {
    _ = desk.press(phrases[choice % phrases.size])
    if desk.app.dialog is not none { _ = desk.press(escape) }
    expect_rows_are_listed(edit desk)
  }
}
