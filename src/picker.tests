// Picks the units of a new contact at the keyboard. unit_search.tests has the order of the matches.
import extra/term_ui as ui
import ./app { App }
import ./desk { Desk, backspace, clear_field, down, escape, up }
import ./samples { crag_north, knockan, legend, recorded, shared_words }
import ./survey { Survey }
import ./unit_search

test "a contact is recorded from a few letters of each unit" {
  var desk = Desk(knockan())
  _ = desk.press("cdur")
  expect ui.highlighted_text(desk.frame()).contains("Durness Limestone")
  expect desk.press("\rfuc\r").contains("Recorded Od over Cf.")
  expect recorded(desk.app.survey) == ["K1: T/L Cq/T", "K2: Od/Cq M/Od Od/Cf"]
}

test "a contact is recorded from the whole names of its units" {
  var desk = Desk(shared_words())
  _ = desk.press("cShale\rBasalt\rcShale\rBed B\r")
  screen = desk.press("cMudstone and sandstone\rSandstone and mudstone\r")
  expect recorded(desk.app.survey) == ["A: Cs/Cb Cs/J2 Ms/Sm"]
  expect screen.contains("2 inversions at 1 station")
}

test "the arrows choose among the matches, and typing goes back to the closest" {
  var desk = Desk(knockan())
  _ = desk.press("{up}c{down}{down}{down}\r{down}{down}l\r")
  expect recorded(desk.app.survey)[0] == "K1: T/L Cq/T T/L"
}

test "a doubled Enter doesn't pick the lower unit" {
  var desk = Desk(crag_north())
  screen = desk.press("cmoi\r\r\r")
  expect desk.app.revision == 0
  expect screen.contains("On top     M    Moine Schist") and screen.contains("Beneath")
  expect screen.contains("Type a few letters, or use the arrows.")
  _ = desk.press("dur\r")
  expect recorded(desk.app.survey)
    == ["JS-009:", "Knockan Crag north 2:", "Knockan Crag north 3: M/Od"]
}

test "Enter picks nothing while the text is blank, until an arrow is pressed" {
  var desk = Desk(crag_north())
  for keys in ["c\r", " \r", "{backspace}d{backspace}\r"] {
    screen = desk.press(keys)
    expect not screen.contains("Beneath") and screen.contains("use the arrows")
    expect ["Lewisian", "Moine", "Durness"].all(name => screen.contains(name))
  }

  expect desk.press("{down}{down}\r").contains("On top     M    Moine Schist")
  expect desk.press("{up}\r").contains("Recorded M over L.")
  expect recorded(desk.app.survey)[2] == "Knockan Crag north 3: M/L"
}

test "a contact isn't recorded without two different units" {
  var desk = Desk(knockan())
  expect desk.press("czzz\r").contains("No unit matches that.")
  expect desk.press("{clear_field}T\rT\r").contains("T is the upper unit.")
  _ = desk.press(escape)
  expect desk.app.revision == 0 and desk.app.dialog is none
}

test "a contact needs a column and a station" {
  var empty = Desk(Survey.new()), unvisited = Desk(legend())
  expect empty.press("1c").contains("Add two units to the column first.")
  expect unvisited.press("c").contains("Add a station first.")
}

test "a match keeps an accent that's a character of its own" {
  var desk = Desk(knockan())
  expect desk.press("2nG\rGre\u{300}s\r1cgres").contains("Gre\u{300}s")
}

test "an accent with no letter picks nothing, since it matches every unit" {
  var desk = Desk(crag_north())
  expect desk.press("c\u{301}\r").contains("use the arrows") and picked_codes(desk.app).is_empty()
}

type PickerKey = letter(Letter) | unseen(Unseen) | erase | clear | up | down | enter | tab

table Letter | text: Str {
  m          | "m"
  s          | "s"
  z          | "z"
}

table Unseen | text: Str {
  space      | " "
  no_break   | "\u{a0}"
  zero_width | "\u{200b}"
}

type PickerKeys = List<PickerKey> where it.size <= 30

// What a person at the picker has done so far. `row` is where they've typed or moved their way to.
data Chooser { typed: List<PickerKey> = [], row: Int? = none, picked: List<Text> = [] }

fn typed_as(key: PickerKey) -> Text {
  match key {
    :letter(letter) => letter.text
    :unseen(unseen) => unseen.text
    :erase => backspace
    :clear => clear_field
    :up => up
    :down => down
    :enter => "\r"
    :tab => "\t"
  }
}

fn Chooser.offered(self) -> List<Text> {
  column = crag_north().column
  found = unit_search.matches(column, @typed.map(typed_as).join(""))
  found.map(id => Text(column.unit(id).code))
}

fn Chooser.chosen(self) -> Text? { @offered().get(try @row) }

fn Chooser.retype(edit self, take typed: List<PickerKey>) {
  if typed != @typed {
    @row = if typed.any(key => key is :letter(_)) { 0 } else { none }
  }

  @typed = typed
}

fn Chooser.press(edit self, key: PickerKey) {
  match key {
    :letter(_) | :unseen(_) => @retype(@typed + [key])
    :erase => @retype(copy @typed[..max(@typed.size - 1, 0)])
    :clear => @retype([])
    :up => @row = max((@row else 0) - 1, 0)
    :down => @row = min((@row else -1) + 1, @offered().size - 1)
    :tab => {}
    :enter => {
      code = @chosen() else return
      is_lower = @picked.size % 2 == 1
      if is_lower and @picked.last() == code { return }
      self = Chooser { picked: @picked + [code] }
    }
  }
}

// The units of each contact at the last station, and then any upper unit that awaits its lower.
fn picked_codes(app: App) -> List<Text> {
  var ids = app.survey.stations[2].contacts.flat_map(contact => [contact.upper, contact.lower])
  if app.dialog is some(:contact(form)) and form.upper is some(upper) { ids.push(upper) }
  ids.map(id => app.code(id))
}

fn highlighted_code(edit desk: Desk) -> Text? {
  rows = ui.highlighted_text(desk.frame()).lines()
  ["L", "M", "Od"].first_where(code => rows.any(row => row.starts_with("{code} ")))
}

test "only a unit that was typed or moved to is highlighted, or ever picked" (keys: PickerKeys) {
  var desk = Desk(crag_north()), chooser = Chooser {}
  for key in keys {
    if desk.app.dialog is none { _ = desk.press("c") }
    _ = desk.press(typed_as(key))
    chooser.press(key)
    expect picked_codes(desk.app) == chooser.picked
    if desk.app.dialog is not none { expect highlighted_code(edit desk) == chooser.chosen() }
  }
}

// This asks the picker which keys and clicks it takes, so it covers any that are added later.
test "with nothing typed, no key or click but an arrow lets Enter pick a unit" {
  var opened = Desk(crag_north())
  _ = opened.press(each("c", "cM\r"))
  for event in opened.session.active_events() {
    if event is :key(:up | :down | :char(_), _) { continue }

    var desk = copy opened
    desk.session.send_event(event)
    _ = desk.press("\r")
    if desk.app.dialog is not none or desk.app.revision > 0 {
      expect (event, picked_codes(desk.app)) == (event, picked_codes(opened.app))
    }
  }
}
