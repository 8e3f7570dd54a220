// Runs the view with no terminal, for the tests that press keys.
import extra/term_ui as ui
import extra/tui
import ./app { App }
import ./survey { Survey }
import ./view

// What a terminal sends for each key.
pub const up = "\x1b[A"
pub const down = "\x1b[B"
pub const right = "\x1b[C"
pub const left = "\x1b[D"
pub const home = "\x1b[H"
pub const end = "\x1b[F"
pub const page_up = "\x1b[5~"
pub const page_down = "\x1b[6~"
pub const escape = "\x1b"
pub const backspace = "\x7f"
pub const ctrl_c = "\x03"
pub const ctrl_h = "\x08"
pub const clear_field = "\x15"

pub fn pasted(text: Str) -> Text { "\x1b[200~{text}\x1b[201~" }

pub data Desk { app: App, session: ui.Session }

pub fn Desk.new(take survey: Survey) -> Desk {
  Desk { app: App.new(survey), session: ui.Session.new((80, 24)) }
}

pub fn Desk.frame(edit self) -> tui.Frame {
  @session.render((edit provider) => with ui.View = edit provider { view.show(edit @app) })
}

// Types the keys, and returns the text on the screen.
pub fn Desk.press(edit self, keys: Str) -> Text {
  @session.send_keys(keys)
  @frame().text()
}
