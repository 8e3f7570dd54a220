// Does a day's work twice, at the keyboard and in a plain notebook, and compares the two.
//
// The proofs say what each action does. This covers the way from a key to that action, and from the
// survey back to the screen.
import json
import ./desk { Desk, clear_field, down, escape, home, panel_rows }
import ./geojson
import ./samples { knockan }
import ./survey { Kind, Survey }
import ./survey_json

// A row of a list, or one of the codes to try. There are few, so steps often meet.
type Pick = Int where 0 <= it < 7

type Step =
  | add_unit(after: Pick, code: Pick)
  | rename_unit(Pick, code: Pick)
  | move_unit(Pick, is_older: Bool)
  | remove_unit(Pick, is_confirmed: Bool)
  | merge_unit(Pick, into: Pick, is_confirmed: Bool)
  | add_station(Pick)
  | amend_station(Pick, Pick)
  | remove_station(Pick, is_confirmed: Bool)
  | add_contact(station: Pick, upper: Pick, lower: Pick)
  | flip_contact(station: Pick, Pick)
  | classify(station: Pick, Pick, Kind, note: Pick, is_saved: Bool)
  | classify_inversion(Pick, Kind, note: Pick)
  | remove_contact(station: Pick, Pick, is_confirmed: Bool)
  | reopen

type Steps = List<Step> where it.size <= 24

// How each is typed, and the code that it is.
const codes_to_try: List<(Text, Text)> = [
  ("L", "L"),
  ("l", "l"),
  ("M ", "M"),
  ("C", "C"),
  ("Cq", "Cq"),
  ("\u{e9}", "\u{e9}"),
  ("e\u{301}", "\u{e9}"),
]

// A contact, with its units by their codes and its kind as a word.
data Seen { upper: Text, lower: Text, kind: Text = "unclassified", note: Text = "" }
data Stop { name: Text, position: Text, contacts: List<Seen> = [] }
data Rock { code: Text, name: Text }
data Notebook { rocks: List<Rock>, stops: List<Stop> }

fn Notebook.of(survey: Survey) -> Notebook {
  column = survey.column
  Notebook {
    rocks: column.order.map(id => Rock { code: column.unit(id).code, name: column.unit(id).name }),
    stops: survey.stations.map(station => Stop {
      name: station.name,
      position: "{station.position}",
      contacts: station.contacts.map(contact => Seen {
        upper: column.unit(contact.upper).code,
        lower: column.unit(contact.lower).code,
        kind: contact.kind.name,
        note: contact.note,
      }),
    }),
  }
}

fn Notebook.place(self, code: Str) -> Int? { @rocks.find_where(rock => rock.code == code) }

fn Notebook.full_name(self, code: Str) -> Text {
  rock = @rocks.first_where(each => each.code == code) else panic("there's no unit {code}")
  "{code} ({rock.name})"
}

// Walks up the column from its oldest unit, to see which of the two it meets first.
fn Notebook.is_inverted(self, upper: Str, lower: Str) -> Bool {
  @rocks.first_where(rock => rock.code == upper or rock.code == lower) is some(older)
    and older.code == upper
}

fn Seen.is_explained(self) -> Bool { @kind is "fault" | "intrusive" | "overturned" }

fn Notebook.inversions(self, stop: Stop) -> List<Seen> {
  stop.contacts.filter(seen => @is_inverted(seen.upper, seen.lower))
}

fn Notebook.line(self, seen: Seen) -> Text {
  var line = "  {@full_name(seen.upper)} over younger {@full_name(seen.lower)}"
  if seen.is_explained() { line.add(" [explained: {seen.kind}]") }
  if seen.kind == "depositional" { line.add(" [open: depositional]") }
  if seen.note != "" { line.add("; note: {seen.note}") }
  line
}

fn Notebook.report(self) -> List<Text> {
  var lines = List<Text>()
  for is_explained in [false, true] {
    for stop in @stops {
      inverted = @inversions(stop)
      if inverted.is_empty() or inverted.all(seen => seen.is_explained()) != is_explained {
        continue
      }

      if is_explained { lines.push_unique("Explained stations") }
      lines.push("Station {stop.name} at {stop.position}")
      for seen in inverted { lines.push(@line(seen)) }
    }
  }

  lines
}

// An inversion's station, its row there, and its line in the report.
data Entry { stop: Int, row: Int, line: Int }

fn Notebook.entries(self) -> List<Entry> {
  var entries = List<Entry>(), line = 0
  for is_explained in [false, true] {
    for stop, here in @stops {
      inverted = @inversions(here)
      if inverted.is_empty() or inverted.all(seen => seen.is_explained()) != is_explained {
        continue
      }

      line += 1
      for row, seen in here.contacts {
        if not @is_inverted(seen.upper, seen.lower) { continue }
        entries.push(Entry { stop, row, line })
        line += 1
      }
    }

    line += 1  // "Explained stations"
  }

  entries
}

fn Desk.select_unit(edit self, place: Int) { _ = @press("2{home}{down.repeat(place)}") }

fn Desk.select_station(edit self, index: Int) {
  _ = @press("1")
  if @session.focused_name() == "contacts" { _ = @press("\t") }
  _ = @press("{home}{down.repeat(index)}")
}

fn Desk.select_contact(edit self, station: Int, row: Int) {
  @select_station(station)
  _ = @press("\t{home}{down.repeat(row)}")
}

fn Desk.remove(edit self, is_confirmed: Bool) {
  _ = @press(if is_confirmed { "xyes\r" } else { "xno\r" })
}

// Opens a form by its key, replaces what's in each field, and gives up if that's refused.
fn Desk.fill_in(edit self, key: Str, fields: [Str]) {
  _ = @press(key + fields.map(field => "{clear_field}{field}\r").join(""))
  if @app.dialog is not none { _ = @press(escape) }
}

const notes: List<Text> = ["", "", "", "wet", "q", "1 f", "gr\u{e8}s"]

// Fills in the form, as far as the key that closes it.
fn kind_keys(kind: Kind, note: Pick) -> Text { "{kind.name[..1]}\r{clear_field} {notes[note]} " }

fn take_step(edit desk: Desk, edit book: Notebook, step: Step) {
  (rocks, stops) = (book.rocks.size, book.stops.size)
  match step {
    :add_unit(after, pick) => {
      (typed, code) = codes_to_try[pick]
      desk.select_unit(after)
      desk.fill_in("n", [typed, "New"])
      if book.place(code) is none {
        book.rocks.insert(min(after + 1, rocks), Rock { code, name: "New" })
      }
    }
    :rename_unit(place, pick) if place < rocks => {
      (typed, code) = codes_to_try[pick]
      desk.select_unit(place)
      desk.fill_in("e", [typed, "Renamed"])
      if book.place(code) is some(holder) and holder != place { return }

      was = replace(edit book.rocks[place], Rock { code, name: "Renamed" })
      for edit stop in book.stops {
        for edit contact in stop.contacts {
          if contact.upper == was.code { contact.upper = code }
          if contact.lower == was.code { contact.lower = code }
        }
      }
    }
    :move_unit(place, is_older) if place < rocks => {
      desk.select_unit(place)
      _ = desk.press(if is_older { "o" } else { "Y" })
      to = if is_older { place - 1 } else { place + 1 }
      if 0 <= to < rocks { book.rocks.swap(place, to) }
    }
    :remove_unit(place, is_confirmed) if place < rocks => {
      desk.select_unit(place)
      desk.remove(is_confirmed)
      code = book.rocks[place].code
      is_used =
        book.stops.any(stop => stop.contacts.any(seen => seen.upper == code or seen.lower == code))
      if is_confirmed and not is_used { book.rocks.remove(place) }
    }
    :merge_unit(a, b, is_confirmed) if rocks > 1 => {
      (merged, kept) = (copy book.rocks[a % rocks].code, copy book.rocks[b % rocks].code)
      desk.select_unit(a % rocks)
      screen = desk.press("m{kept}\r")

      // The merge is tried on a copy, and refused if it would leave a unit lying on itself.
      var after = copy book, changed = 0
      after.rocks.remove(a % rocks)
      for edit stop in after.stops {
        for edit seen in stop.contacts {
          if seen.upper == merged or seen.lower == merged { changed += 1 }
          if seen.upper == merged { seen.upper = kept }
          if seen.lower == merged { seen.lower = kept }
        }
      }

      if merged == kept or after.stops.any(stop => stop.contacts.any(s => s.upper == s.lower)) {
        expect screen.contains("Can't merge {merged} into ")
        _ = desk.press("yes\r{escape}")
        return
      }

      expect screen.contains("Merge {merged} into {kept} and change {changed} contact")
      _ = desk.press(if is_confirmed { "yes\r" } else { "no\r" })
      if is_confirmed { book = after }
      expect book.place(if is_confirmed { kept } else { merged }) == desk.app.unit
    }
    :add_station(pick) => {
      desk.fill_in("1n", ["S{pick}", "{pick}.5", "-10{pick}"])
      book.stops.push(Stop { name: "S{pick}", position: "{pick}.5, -10{pick}" })
    }
    :amend_station(at, pick) if stops > 0 => {
      desk.select_station(at % stops)
      desk.fill_in("e", ["A{pick}", "-1{pick}", "{pick}.25"])
      book.stops[at % stops].name = "A{pick}"
      book.stops[at % stops].position = "-1{pick}, {pick}.25"
    }
    :remove_station(at, is_confirmed) if at < stops => {
      desk.select_station(at)
      desk.remove(is_confirmed)
      if is_confirmed { book.stops.remove(at) }
    }
    :add_contact(at, a, b) if stops > 0 and rocks > 1 => {
      (upper, lower) = (book.rocks[a % rocks].code, book.rocks[b % rocks].code)
      desk.select_station(at % stops)
      desk.fill_in("c", [upper, lower])
      if upper != lower { book.stops[at % stops].contacts.push(Seen { upper, lower }) }
    }
    :flip_contact(at, pick) if stops > 0 and not book.stops[at % stops].contacts.is_empty() => {
      edit contacts = book.stops[at % stops].contacts
      row = pick % contacts.size
      desk.select_contact(at % stops, row)
      _ = desk.press("f")
      contacts[row] = Seen {
        ..contacts[row],
        upper: contacts[row].lower,
        lower: contacts[row].upper,
      }
    }
    :classify(at, pick, kind, note, is_saved)
        if stops > 0 and not book.stops[at % stops].contacts.is_empty() => {
      edit contacts = book.stops[at % stops].contacts
      row = pick % contacts.size
      desk.select_contact(at % stops, row)
      _ = desk.press("k{kind_keys(kind, note)}{if is_saved { "\r" } else { escape }}")
      if is_saved {
        contacts[row] = Seen { ..contacts[row], kind: kind.name, note: notes[note] }
      }
    }
    :remove_contact(at, pick, is_confirmed)
        if stops > 0 and not book.stops[at % stops].contacts.is_empty() => {
      edit contacts = book.stops[at % stops].contacts
      row = pick % contacts.size
      desk.select_contact(at % stops, row)
      desk.remove(is_confirmed)
      if is_confirmed { contacts.remove(row) }
    }
    :classify_inversion(pick, kind, note) if not book.entries().is_empty() => {
      listed = book.entries()
      at = pick % listed.size
      next = listed[at + 1..].first_where(
        entry => not book.stops[entry.stop].contacts[entry.row].is_explained()
      ) else listed[at]

      _ = desk.press("3{home}{down.repeat(listed[at].line)}k{kind_keys(kind, note)}\r")
      edit seen = book.stops[listed[at].stop].contacts[listed[at].row]
      seen = Seen { ..seen, kind: kind.name, note: notes[note] }
      moved = book.entries().first_where(entry => (entry.stop, entry.row) == (next.stop, next.row))
      expect moved?.line == desk.app.inversion_line
    }
    :reopen => desk = tall_desk(survey_json.decode(survey_json.encode(desk.app.survey)))
    else => {}  // The step names a row that isn't there.
  }
}

// Its screen has room for the longest report that the steps can make.
fn tall_desk(take survey: Survey) -> Desk {
  var desk = Desk(survey)
  desk.session.resize((120, 40))
  desk
}

fn expect_report(edit desk: Desk, expected: [Text]) {
  screen = desk.press("3{home}")
  (top, shown) = (screen.lines()[0], panel_rows(screen))
  expect not screen.contains("┃")  // There's no scrollbar, so the whole list is in view.
  if expected.is_empty() {
    expect shown == ["No contact has an older unit on top of a younger one."]
    expect top.ends_with(" No inversions")
  } else {
    expect shown == expected
    stations = expected.count(line => line.starts_with("Station"))
    inversions = expected.count(line => line.starts_with(" "))
    explained = expected.count(line => line.contains("[explained"))
    open = if explained > 0 { "{inversions - explained} open of " } else { "" }
    summary = "{open}{inversions.with_noun("inversion")} at {stations.with_noun("station")}"
    expect top.ends_with("  {summary}")
  }
}

// Returns a line for each point that the map should have.
fn Notebook.points(self) -> List<Text> {
  @stops.flat_map(stop => {
    place = "{stop.position} {stop.name}"
    if stop.contacts.is_empty() { return ["{place} - - - - -"] }
    stop.contacts.map(seen => {
      status = if not @is_inverted(seen.upper, seen.lower) {
        "normal"
      } else if seen.is_explained() {
        "explained"
      } else {
        "open"
      }

      "{place} {seen.upper} {seen.lower} {seen.kind} {seen.note} {status}"
    })
  })
}

fn mapped_points(survey: Survey) -> List<Text> {
  json.parse(geojson.encode(survey)).at("features").list(f: feature => {
    coordinates = feature.at("geometry").at("coordinates")
    var line = "{coordinates.item(1).json()}, {coordinates.item(0).json()}"
    for name in ["station", "upper", "lower", "kind", "note", "status"] {
      line.add(" {feature.at("properties").at(name).opt_text() else "-"}")
    }

    line
  })
}

fn work_through(steps: [Step]) {
  var desk = tall_desk(knockan()), book = Notebook.of(knockan())
  for step in steps {
    take_step(edit desk, edit book, step)
    expect Notebook.of(desk.app.survey) == book
    expect_report(edit desk, book.report())
    expect mapped_points(desk.app.survey) == book.points()
  }
}

test "the survey, the screen and the map agree with a notebook after every step" (steps: Steps) {
  work_through(steps)
}

// A quick run draws only a few short lists, so this has every kind of step, away from the top row.
test "the program agrees with the notebook through a day that has every kind of step" {
  work_through([
    :add_unit(2, 5),
    :add_unit(0, 6),
    :rename_unit(1, 1),
    :rename_unit(2, 4),
    :add_station(3),
    :add_contact(2, 3, 5),
    :add_contact(2, 1, 1),
    :add_contact(1, 0, 4),
    :classify(1, 1, :fault, 3, true),
    :classify(1, 2, :depositional, 0, true),
    :classify(0, 1, :overturned, 6, true),
    :classify(0, 1, :intrusive, 4, false),
    :amend_station(1, 4),
    :flip_contact(0, 1),
    :classify_inversion(0, :intrusive, 5),
    :classify_inversion(1, :fault, 0),
    :classify_inversion(2, :unclassified, 3),
    :move_unit(3, true),
    :move_unit(4, false),
    :reopen,
    :remove_unit(1, true),
    :remove_contact(1, 1, false),
    :remove_contact(1, 1, true),
    :remove_unit(1, false),
    :remove_unit(1, true),
    :merge_unit(3, 1, true),
    :remove_station(1, false),
    :remove_station(1, true),
    :reopen,
  ])
}

test "the program agrees with the notebook as any two units merge, and then into the oldest" {
  (merged, kept) = (each(0..6), each(0..6))
  work_through([
    :classify(1, 1, :fault, 3, true),
    :classify(0, 0, :depositional, 6, true),
    :merge_unit(merged, kept, false),
    :merge_unit(merged, kept, true),
    :merge_unit(if kept > merged { kept - 1 } else { kept }, 0, true),
    :reopen,
  ])
}
