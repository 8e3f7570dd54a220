// Reads back what the Inversions page lists. inversion_selection.tests has what's selected there.
import ./column { Unit }
import ./desk { Columns, Desk, down, headings, panel_rows, up }
import ./inversions
import ./report
import ./samples { assynt_classified, id_of, knockan, open_and_explained, recorded, remarks }
import ./survey_json
import ./unit_code

test "the inversions follow the column as it's reordered" {
  var desk = Desk(knockan())
  expect desk.press("").contains("1 inversion at 1 station")
  expect desk.press("3").contains("  M (Moine Schist) over younger Od (Durness Limestone)")
  expect desk.press("2{down}YYYY").contains("No inversions")
  expect desk.press("3").contains("No contact has an older unit")
  expect desk.press("2{up.repeat(5)}Y3").contains("T (Torridon Sandstone) over younger L")
  expect recorded(desk.app.survey) == recorded(knockan())
}

test "a kind and a note outlast a move in the column, and a flip" {
  var desk = Desk(assynt_classified())
  report = desk.press("3").lines()[..20].join("\n")
  expect headings(edit desk) == ["Station B", "Station C", "Explained stations", "Station A"]

  expect desk.press("2{down}Y").contains("1 open of 2 inversions at 1 station")
  expect headings(edit desk) == ["Station B"]
  screen = desk.press("1{up}{up}{up}")
  expect not screen.contains("INVERSION")
  expect screen.contains("fault") and screen.contains("Note: Moine Thrust")

  expect desk.press("2o3").starts_with(report)
  expect desk.press("1\tf").contains("3 open of 4 inversions at 2 stations")
  expect recorded(desk.app.survey)[0] == "A: Od/M"
  expect remarks(desk.app.survey, 0) == [(:fault, "Moine Thrust")]
}

test "a contact that's recorded again is open, and inherits nothing from the first" {
  var desk = Desk(assynt_classified())
  expect desk.press("{up}{up}{up}cM\rOd\r").contains("4 open of 6 inversions at 3 stations")
  expect remarks(desk.app.survey, 0) == [(:fault, "Moine Thrust"), (:unclassified, "")]
  expect headings(edit desk) == ["Station A", "Station B", "Station C"]
  expect desk.press("1\t{up}xy\r").contains("4 open of 5 inversions at 3 stations")
  expect remarks(desk.app.survey, 0) == [(:unclassified, "")]
}

test "a line break in a name can't forge a line of the list" {
  var desk = Desk(survey_json.decode(survey_json.encode(knockan()).replace("K2", `K2\nStation K9`)))
  expect desk.press("3").contains("Station K2?Station K9 at 58.0341, -5.0689")
}

test "the rest of a long inversion is indented further than its start" {
  var desk = Desk(open_and_explained())
  expect panel_rows(desk.press("{up}kf\rMoine Thrust\r3")) == [
    "Explained stations",
    "Station A at 58.1, -5.1",
    "  M (Moine Schist) over younger Od (Durness Limestone) [explained: fault];",
    "    note: Moine Thrust",
    "Station B at 58.2, -5.2",
    "  M (Moine Schist) over younger Od (Durness Limestone) [explained:",
    "    intrusive]; note: sill",
  ]

  desk.session.resize((50, 24))
  expect panel_rows(desk.press("")) == [
    "Explained stations",
    "Station A at 58.1, -5.1",
    "  M (Moine Schist) over younger Od (Durness",
    "    Limestone) [explained: fault]; note: Moine",
    "    Thrust",
    "Station B at 58.2, -5.2",
    "  M (Moine Schist) over younger Od (Durness",
    "    Limestone) [explained: intrusive]; note:",
    "    sill",
  ]
}

table Piece | text: Str {
  short     | "of "
  heading   | "Station "
  joined    | "way-up/"
  unbroken  | "slickensidedmylonite"
  wide      | "\u{5ca9}\u{77f3}"
  accented  | "gre\u{300}s"
  gap       | "      "
}

type Pieces = List<Piece> where it.size <= 12

fn indent_of(row: Str) -> Int { row.size - row.trim_start().size }

// Draws a list whose station, unit and note all have this text in them, and reads it back.
fn expect_readable_list(columns: Columns, text: Str) {
  var survey = open_and_explained()
  survey.amend_station(0, "A{text}", survey.stations[0].position)
  survey.rename_unit(id_of(survey, "M"), Unit {
    code: unit_code.read_code("{text}M") else "M",
    name: text,
  })

  survey.classify_contact(1, 0, :fault, text)
  var desk = Desk(survey)
  desk.session.resize((columns, 60))
  var rows = panel_rows(desk.press("3"))
  for line in report.lines(survey, inversions.candidates(survey)) {
    first = rows.remove(0)
    expect indent_of(first) == if line is :inversion(_, _) { 2 } else { 0 }

    // No later row is in line with a station or with an inversion, and no letter is lost.
    var shown = first
    while rows.first() is some(next) and indent_of(next) > 2 { shown.add(rows.remove(0)) }
    expect shown.replace(" ", "") == report.text(survey, line).replace(" ", "")
  }

  expect rows.is_empty()
}

test "a row's indent tells a station from an inversion, and both from the rest of either" (
  columns: Columns,
  pieces: Pieces,
) {
  expect_readable_list(columns, pieces.map(piece => piece.text).join(""))
}

// A quick run draws only a few short lists.
test "the indents tell the rows apart wherever the edge falls in a long run of any one piece" {
  piece = each(Piece.all)
  for columns in 50..=70 { expect_readable_list(columns, piece.text.repeat(12)) }
}
