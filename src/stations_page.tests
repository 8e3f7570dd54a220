// Adds and edits stations at the keyboard, and reads back how they and their contacts are listed.
import ./desk { Columns, Desk, Repeats, Rows, clear_field, down, panel_rows, unsaved_desk, up }
import ./position { Position }
import ./samples { assynt, assynt_classified, crag_north, knockan, legend, recorded }
import ./survey { Kind, StationName }

test "stations are added with their positions, and each suggests the next name" {
  var desk = Desk(legend())
  expect desk.press("").contains("There are no stations yet")
  _ = desk.press("n{clear_field}K09\r58.0335\r-5.0712\r")
  expect desk.press("n\r-33.9\r18\r").contains("-33.9, 18")
  expect recorded(desk.app.survey) == ["K09:", "K10:"] and desk.app.station == 1
  expect "{desk.app.survey.stations[0].position}" == "58.0335, -5.0712"
}

test "a station needs a name and a position on the globe" {
  var desk = Desk(legend())
  expect desk.press("n{clear_field}\r\r\r").contains("A station needs a name.")
  expect desk.press("\tK1\r91\r\r").contains("from -90 to 90")
  expect desk.press("\t\t{clear_field}58\rwest\r").contains("-180")
  expect desk.app.revision == 0
}

test "a station keeps its contacts when it's edited, and loses them when it's removed" {
  var desk = Desk(knockan())
  expect desk.press("ea\r\r9\r").contains("58.0341, -5.06899")
  expect desk.press("{up}x").contains("Remove station K1 and its 2 contacts?")
  _ = desk.press("y\r")
  expect recorded(desk.app.survey) == ["K2a: Od/Cq M/Od"]
  expect desk.press("xy\r").contains("There are no stations yet")
}

test "stations can be told apart on a narrow screen" {
  var desk = Desk(crag_north())
  desk.session.resize((each(50, 60, 80), 12))
  screen = desk.press(up)
  for name in ["JS-009", "Knockan Crag north 2", "Knockan Crag north 3"] {
    expect panel_rows(screen).any(row => row.starts_with(name))
  }

  expect screen.contains("-33.123456, -118.123456")
  expect panel_rows(screen).all(row => not row.contains("…"))
}

type NameWidth = Int where 2 <= it <= 20
data Site { width: NameWidth, has_wide_letters: Bool, position: Position }
type Sites = List<Site> where 1 <= it.size <= 9

// Only its last letter tells it from another of the same width.
fn site_name(site: Site, index: Int) -> StationName {
  wide = if site.has_wide_letters { (site.width - 1) / 2 } else { 0 }
  "{"\u{5ca9}".repeat(wide)}{"K".repeat(site.width - 1 - 2 * wide)}{index}"
}

test "from 50 columns up, a listed name is whole, and a position is whole or left out" (
  columns: Columns,
  rows: Rows,
  sites: Sites,
  is_unsaved: Bool,
) {
  var survey = legend()
  for index, site in sites { survey.add_station(site_name(site, index), site.position) }
  var desk = unsaved_desk(survey, (columns, rows))
  if not is_unsaved { desk.app.save_failure = none }

  for station in reverse survey.stations {
    // The notice of an inversion takes more of the screen's rows.
    for keys in ["", "cL\rM\r"] {
      screen = desk.press(keys)
      expect screen.contains("{station.position}")
      listed = panel_rows(screen)
      expect listed.any(row => row.starts_with(station.name))
      for row in listed {
        words = row.words().list().join(" ")
        expect survey.stations.any(
          each => words == each.name or words == "{each.name} {each.position}"
        )
      }
    }

    _ = desk.press(up)
  }
}

test "a name has its room first, and its position is beside it if that fits too" {
  var desk = Desk(crag_north())
  rows = panel_rows(desk.press("")).map(row => row.words().list().join(" "))
  expect rows[..3]
    == ["JS-009 58.034112, -5.068934", "Knockan Crag north 2", "Knockan Crag north 3 58.1, -5.1"]
}

test "an inversion is pointed out as it's recorded, and can be flipped or removed" {
  var desk = Desk(knockan())
  expect not desk.press(up).contains("INVERSION")
  screen = desk.press("cL\rCq\r")
  expect screen.contains("L over Cq, an inversion") and screen.contains("INVERSION")
  expect not desk.press("\tf").contains("INVERSION")
  expect desk.press("{up}x").contains("Remove Cq over T from station K1?")
  _ = desk.press("y\r")
  expect recorded(desk.app.survey) == ["K1: T/L Cq/L", "K2: Od/Cq M/Od"]
}

test "a contact's kind is beside its mark, and the selected one's note is below" {
  var desk = Desk(assynt_classified())
  screen = desk.press("{up}{up}")
  expect screen.count("INVERSION") == 2 and not screen.contains("unclassified")
  expect screen.contains("Canisp Porphyry   intrusive") and screen.contains("Schist   depositional")
  expect not screen.contains("Note:")
  expect desk.press("\t{down}{down}").contains("Note: check way-up")
  expect desk.press("\t{up}").contains("Note: Moine Thrust")
}

test "from 50 by 12 up, a long note leaves the contact's kind and its mark in view" (
  columns: Columns,
  rows: Rows,
  repeats: Repeats,
  kind: Kind,
) {
  var survey = knockan()
  survey.classify_contact(1, 1, kind, "slickensided-mylonite ".repeat(repeats))
  var desk = unsaved_desk(survey, (columns, rows))
  screen = desk.press("\t{down}")
  expect screen.contains("INVERSION") and screen.contains("over Od")
  expect screen.contains("slickensided") and screen.contains("NOT SAVED")
  expect screen.contains(kind.name) == (kind is not :unclassified)
}

test "a note is whole if the panel has room for it" {
  var desk = Desk(assynt())
  expect desk.press("{up}k\r{"@".repeat(400)}\r").count("@") == 400
}
