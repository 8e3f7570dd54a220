// The forms and questions that open over a page.
import extra/term_ui as ui
import extra/tui { Style }
import ./app { App, Notice, Removal, StationForm, UnitForm }

const label_width = 11

pub fn show(edit app: App) {
  match app.dialog else return {
    :unit(form) => unit_dialog(edit app, form)
    :station(form) => station_dialog(edit app, form)
    :removal(removal) => removal_dialog(edit app, removal)
  }
}

pub fn show_notice(notice: Notice) {
  match notice {
    :done(text) => ui.text(text, style: Style { color: :green })
    :warning(text) => ui.text(text, style: Style { color: :red, bold: true })
  }
}

// Ends a dialog with the reason for any refusal, and the way out.
fn footer(edit app: App, help: Str) {
  if app.notice is some(notice) { show_notice(notice) }
  ui.label("{help}  Esc cancel", style: ui.theme().muted)
  if ui.is_pressed(:escape) { app.cancel() }
}

// Returns true when Enter is pressed in the field.
fn field(title: Str, edit value: Text, placeholder: Str = "") -> Bool {
  var is_entered = false
  ui.row(() => {
    ui.label(title, width: :fixed(label_width))
    is_entered = ui.text_input(title, edit value, placeholder: placeholder)
  })

  is_entered
}

fn unit_dialog(edit app: App, take form: UnitForm) {
  ui.dialog("unit", if form.amends is none { "New unit" } else { "Edit unit" }, () => {
    if field("Code", edit form.code) { ui.focus("Name") }
    is_submitted = field("Name", edit form.name)
    app.dialog = :unit(form)
    if is_submitted { app.submit_unit(form) }
    footer(edit app, "Enter next/save  Tab move")
  })
}

fn station_dialog(edit app: App, take form: StationForm) {
  ui.dialog("station", if form.amends is none { "New station" } else { "Edit station" }, () => {
    if field("Name", edit form.name) { ui.focus("Latitude") }
    if field("Latitude", edit form.latitude, "degrees, negative for south") {
      ui.focus("Longitude")
    }

    is_submitted = field("Longitude", edit form.longitude, "degrees, negative for west")
    app.dialog = :station(form)
    if is_submitted { app.submit_station(form) }
    footer(edit app, "Enter next/save  Tab move")
  })
}

fn removal_dialog(edit app: App, removal: Removal) {
  ui.dialog("removal", "Remove", () => {
    ui.text(question(app, removal))
    if ui.is_pressed(:char('y')) { app.remove(removal) }
    if ui.is_pressed(:char('n')) { app.cancel() }
    footer(edit app, "y remove")
  })
}

fn question(app: App, removal: Removal) -> Text {
  match removal {
    :unit(place) => "Remove unit {app.code(app.survey.column.order[place])} from the column?"
    :station(index) => {
      station = app.survey.stations[index]
      "Remove station {station.name} and its {station.contacts.size.with_noun("contact", "contacts")}?"
    }
  }
}
