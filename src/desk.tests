// Runs the view with no terminal, for the tests that press keys.
import extra/term_ui as ui
import extra/tui
import ./app { App, SaveFailure }
import ./samples { id_of }
import ./survey { Survey }
import ./view

// What a terminal sends for each key.
pub const up = "\x1b[A"
pub const down = "\x1b[B"
pub const right = "\x1b[C"
pub const left = "\x1b[D"
pub const home = "\x1b[H"
pub const end = "\x1b[F"
pub const page_up = "\x1b[5~"
pub const page_down = "\x1b[6~"
pub const escape = "\x1b"
pub const backspace = "\x7f"
pub const ctrl_c = "\x03"
pub const ctrl_h = "\x08"
pub const clear_field = "\x15"

pub fn pasted(text: Str) -> Text { "\x1b[200~{text}\x1b[201~" }

pub data Desk { app: App, session: ui.Session }

pub fn Desk.new(take survey: Survey) -> Desk {
  Desk { app: App.new(survey), session: ui.Session.new((80, 24)) }
}

pub fn Desk.frame(edit self) -> tui.Frame {
  @session.render((edit provider) => with ui.View = edit provider { view.show(edit @app) })
}

// Types the keys, and returns the text on the screen.
pub fn Desk.press(edit self, keys: Str) -> Text {
  @session.send_keys(keys)
  @frame().text()
}

pub fn desk_after(take survey: Survey, keys: Str) -> Desk {
  var desk = Desk(survey)
  _ = desk.press(keys)
  desk
}

// Selects the unit on the Column page, and then types the keys.
pub fn desk_on_unit(take survey: Survey, code: Str, keys: Str = "") -> Desk {
  place = survey.column.place_of(id_of(survey, code))
  desk_after(survey, "2{down.repeat(place)}{keys}")
}

// Sizes of screen, from the smallest that has to work.
pub type Columns = Int where 50 <= it <= 130
pub type Rows = Int where 12 <= it <= 30

// How often a word is repeated, to make a text that may overflow the screen.
pub type Repeats = Int where 1 <= it <= 120

// Starts with NOT SAVED on the screen.
pub fn unsaved_desk(take survey: Survey, size: (Int, Int)) -> Desk {
  var desk = Desk(survey)
  desk.session.resize(size)
  desk.app.save_failure = SaveFailure {
    reason: "another program has changed the file",
    spare: "/home/ann/unsaved-surveys/survey.json.3f9a1c.json",
  }

  desk
}

// Returns the rows inside the leftmost panel, down to the last that isn't blank. Each keeps its
// indent, but not the scrollbar.
pub fn panel_rows(screen: Str) -> List<Text> {
  var rows = List<Text>()
  for line in screen.lines() {
    rest = line.strip_prefix("│") else continue
    (inside, some(_)) = rest.cut_text("│") else panic("the panel has no right edge")
    rows.push(inside.trim_suffix("┃").trim_end())
  }

  while rows.last() == "" { _ = rows.pop() }
  rows
}

// Goes to the Inversions page, and returns its headings, such as "Station A".
pub fn headings(edit desk: Desk) -> List<Text> {
  panel_rows(desk.press("3"))
    .filter(row => not row.starts_with(" "))
    .map(row => row.words().list()[..2].join(" "))
}
