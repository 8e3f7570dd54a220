// What the screen shows, and what each key does.
must only panic explicitly

import extra/term_ui as ui
import extra/tui { Run, Style }
import ./app { App, Page, SaveFailure, UnitForm, asks }
import ./column { Column }
import ./dialogs
import ./inversions { Candidate, is_current, is_inversion }
import ./position { Position }
import ./report
import ./survey { Contact, Survey }
import ./unit_search { legend_line }

// On the smallest screen, this leaves the tabs room for their numbers.
const max_whole_summary = 36

const notice_time = 6s
const inverted = Style { color: :red, bold: true }
const alarm = Style { color: :red, bold: true, reverse: true }

// This runs again after every key or timer, so change the state only inside a handler, such as
// `if ui.is_pressed(…)` or `if ui.every(…)`.
pub fn show(edit app: App) {
  // Every change asks for a save, and no key clears the warning that one failed.
  claim app.revision > (old app).revision
    or (app.revision == (old app).revision and identical(app.survey, (old app).survey))
  claim identical(app.save_failure, (old app).save_failure)

  // The count at the top is never out of date.
  claim before report.summary(counted) { is_current(counted, (old app).survey) }

  // These actions have no other callers, so the claims there cover them.
  claim never uses App.submit_answer except [dialogs.question_dialog]
  claim never uses App.remove except [App.submit_answer]
  claim never uses App.merge except [App.submit_answer]
  claim never uses Survey.merge_unit except [App.merge]
  claim never uses App.move_unit except [column_page]
  claim never uses App.flip_contact except [contact_list]
  claim never uses App.submit_kind except [dialogs.kind_dialog]
  claim never uses Survey.classify_contact except [App.submit_kind]

  candidates = inversions.candidates(app.survey)
  ui.row(() => {
    page_tabs(edit app)
    ui.spacer()
    summary = report.summary(candidates)
    ui.label(
      summary,
      style: if candidates.is_empty() { Style {} } else { inverted },
      width: if summary.size <= max_whole_summary { :fixed(summary.size) } else { :auto },
    )
  })

  match app.page {
    :stations => stations_page(edit app)
    :column => column_page(edit app)
    :inversions => inversions_page(edit app, candidates)
  }

  if ui.is_pressed(:char('q'), help: "quit") { ui.quit() }
  if app.revision == 0 { earlier_spares_warning(app.earlier_spares) }
  if app.dialog is none and app.save_failure is some(failure) { save_warning(failure) }
  notice_line(edit app)
  ui.key_help()
  dialogs.show(edit app)
  if app.dialog is not none and app.save_failure is some(failure) { warning_over_dialog(failure) }
}

fn page_tabs(edit app: App) {
  var tab: Size = Int(app.page)
  ui.tabs("pages", Page.all.map(page => page.title), edit tab, takes_focus: false)
  app.page = Page.all[tab]
  for page in Page.all {
    if ui.is_pressed(:char(page.key)) { app.page = page }
  }
}

fn earlier_spares_warning(names: [Text]) {
  latest = names.last() else return
  which = if names.size == 1 { "Its spare" } else { "Latest of {names.size.with_commas()} spares" }
  ui.label("An earlier run may have left unsaved work.", style: alarm)

  // A long name mustn't crowd out the page.
  ui.column(height: :at_most(2), () => dialogs.paragraph("{which}: {latest}", style: alarm))
}

fn save_warning(failure: SaveFailure) {
  // A long path in the reason mustn't push the spare's name off the screen.
  ui.column(height: :at_most(2), () => ui.text("NOT SAVED: {failure.reason}", style: alarm))
  dialogs.paragraph(failure.spare_text(), style: alarm)
}

// This floats on the screen's last row, where the most that it can hide is a dialog's border.
fn warning_over_dialog(failure: SaveFailure) {
  ui.overlay(:bottom_left, width: :fill, () => ui.with_size(height: :fixed(1), (columns, _) => {
    whole = "NOT SAVED: {failure.reason}. {failure.spare_text()}"
    has_room = tui.display_width(whole) <= columns
    ui.label(if has_room { whole } else { "NOT SAVED. {failure.spare_text()}" }, style: alarm)
  }))
}

// A dialog shows the notice itself, for as long as it's open.
fn notice_line(edit app: App) {
  if app.dialog is not none { return ui.label("") }
  match app.notice {
    none => ui.label("")
    some(notice) => {
      dialogs.show_notice(notice)

      // The timer is named after the notice, so a new one gets its full time.
      if ui.after("{app.revision} {notice}", notice_time) { app.notice = none }
    }
  }
}

fn stations_page(edit app: App) {
  // Every change asks for a save. Without this, proving that of `show` takes a long search.
  claim app.revision > (old app).revision
    or (app.revision == (old app).revision and identical(app.survey, (old app).survey))

  claim before App.begin_kind(now, station, row, _) {
    station == now.station and row == now.contact
  }

  if ui.is_pressed(:char('n'), help: "new station") { app.begin_station() }
  if ui.is_pressed(:char('c'), help: "new contact") { app.begin_contact() }
  if ui.is_pressed(:char('k'), help: "kind") { app.begin_kind(app.station, app.contact) }
  ui.row(height: :fill, () => {
    station_list(edit app)
    contact_list(edit app)
  })

  if app.selected_station() is some(station) {
    ui.row(gap: 1, () => {
      ui.label("Position")
      position_if_room(station.position, :left)
    })
  }
}

// A position that's cut short would read as some other place.
fn position_if_room(position: Position, align: ui.Align) {
  ui.with_size(height: :fixed(1), (columns, _) => {
    text = "{position}"
    if text.size <= columns { ui.label(text, align: align) }
  })
}

fn station_list(edit app: App) {
  claim before App.open(now, dialog) {
    dialog is not :question(_) or asks(dialog, :remove(:station(now.station)))
  }

  ui.panel("Stations", width: :fill, height: :fill, () => {
    count = app.survey.stations.size
    if count == 0 {
      return ui.text("There are no stations yet. Press n to add one.")
    }

    selected = ui.list("stations", count, app.station, row => {
      station = app.survey.stations[row]
      ui.row(gap: 1, () => {
        ui.label(station.name, style: Style { bold: true })
        position_if_room(station.position, :right)
      })
    })

    app.select_station(selected)
    if ui.is_pressed(:char('e'), help: "edit") { app.begin_amending_station() }
    if ui.is_pressed(:char('x'), help: "remove") { app.ask(:remove(:station(app.station))) }
    has_contacts = not app.survey.stations[app.station].contacts.is_empty()
    if has_contacts and ui.is_pressed(:tab, help: "contacts") { ui.focus("contacts") }
  })
}

fn contact_list(edit app: App) {
  claim before App.open(now, dialog) { asks(dialog, :remove(:contact(now.station, now.contact))) }
  claim before App.flip_contact(_) {
    last ui.is_pressed(key, _, _) returned true and key == :char('f')
  }

  station = copy (app.selected_station() else return)
  ui.panel("Contacts at {station.name}", width: :fill, height: :fill, () => {
    if station.contacts.is_empty() { return ui.text("There are none yet. Press c to add one.") }
    ui.with_size((_, rows) => {
      selected = ui.list("contacts", station.contacts.size, app.contact, row => {
        show_contact(app.survey.column, station.contacts[row])
      })

      app.select_contact(selected)

      // The note may have the rows that the list doesn't need, or a third of them if that's more.
      room = max(rows - rows_per_contact * station.contacts.size, rows / 3)
      show_note(station.contacts[app.contact].note, room)
    })

    if ui.is_pressed(:tab, help: "stations") { ui.focus("stations") }
    if ui.is_pressed(:char('f'), help: "flip") { app.flip_contact() }
    if ui.is_pressed(:char('x'), help: "remove") {
      app.ask(:remove(:contact(app.station, app.contact)))
    }
  })
}

const rows_per_contact = 2

fn show_contact(column: Column, contact: Contact) {
  require column.has(contact.upper) and column.has(contact.lower)

  ui.row(gap: 1, () => {
    ui.label("     " + legend_line(column.unit(contact.upper)), width: :fill)
    if is_inversion(column, contact) { ui.label("INVERSION", style: inverted) }
  })

  ui.row(gap: 1, () => {
    ui.label("over " + legend_line(column.unit(contact.lower)), width: :fill)
    if contact.kind is not :unclassified { ui.label(contact.kind.name) }
  })
}

fn show_note(note: Str, rows: Size) {
  if note.is_empty() { return }
  text = "Note: {note}"

  // On a single row, wrapping could leave out even the first word.
  if rows == 1 { return ui.label(text) }
  ui.column(height: :at_most(rows), () => dialogs.paragraph(text))
}

const unit_columns = [
  ui.TableColumn { title: "Code", width: :fit },
  ui.TableColumn { title: "Name" },
]

fn column_page(edit app: App) {
  claim before App.open(now, dialog) {
    dialog is not :question(_) or asks(dialog, :remove(:unit(now.unit)))
  }

  claim before App.move_unit(_, direction) {
    last ui.is_pressed(key, _, _) returned true
      and key == :char(if direction is :older { 'o' } else { 'Y' })
  }

  ui.panel("Column, from oldest to youngest", height: :fill, () => {
    order = app.survey.column.order
    if order.is_empty() {
      ui.text("There are no units yet. Press n to add each one, starting with the oldest.")
    } else {
      selected = ui.table_list("units", unit_columns, order.size, app.unit, (row, cell) => {
        unit = app.survey.column.unit(order[row])
        if cell == 0 {
          ui.label(unit.code, style: Style { bold: true })
        } else {
          ui.label(unit.name)
        }
      })

      app.select_unit(selected)
    }

    if ui.is_pressed(:char('n'), help: "new unit") { app.open(:unit(UnitForm { amends: none })) }
    if app.selected_unit() is none { return }
    if ui.is_pressed(:char('e'), help: "edit") { app.begin_amending_unit() }
    if ui.is_pressed(:char('o'), help: "older") { app.move_unit(:older) }
    if ui.is_pressed(:char('Y'), help: "younger") { app.move_unit(:younger) }
    if ui.is_pressed(:char('x'), help: "remove") { app.ask(:remove(:unit(app.unit))) }
    if ui.is_pressed(:char('m'), help: "merge") { app.begin_merge() }
  })
}

// A list keeps this much free, whether or not it has a scrollbar.
const scrollbar_width = 1

fn inversions_page(edit app: App, candidates: [Candidate]) {
  proved require is_current(candidates, app.survey)

  // The selected row is in the list as it is now, and the keys act on that row.
  spec listed = report.lines((old app).survey, candidates)
  claim listed.is_empty() or app.inversion_line < listed.size
  claim before App.begin_kind(now, station, row, _) {
    listed.get(now.inversion_line) == :inversion(station, row)
  }

  claim before App.select_station(now, station) {
    listed.get(now.inversion_line)?.station() == station
  }

  // The keys of the Stations page then act on that very contact.
  claim app.page == (old app).page
    or listed.get(app.inversion_line) == :inversion(app.station, app.contact)

  // From any row, k opens the form or warns, so what's typed next never acts on the page unawares.
  claim ui.is_pressed(:char('k'), _, _) called
  claim if ui.is_pressed(:char('k'), _, _) returned true {
    if listed.is_empty() { app.notice is some(:warning(_)) } else { app.dialog is some(:kind(_)) }
  }

  lines = report.lines(app.survey, candidates)
  ui.panel(report.title, height: :fill, () => {
    if lines.is_empty() {
      return ui.text("No contact has an older unit on top of a younger one.")
    }

    // Measuring each line would take another pass over the survey whenever the list scrolls.
    ui.with_size((columns, _) => {
      room = max(columns - scrollbar_width, 0)
      selected = ui.list("inversions", lines.size, app.inversion_line, row => {
        style = Style { bold: lines[row] is not :inversion(_, _) }
        show_report_line(report.text(app.survey, lines[row]), room, style)
      })

      app.select_line(lines, selected)
    })
  })

  if lines.is_empty() {
    if ui.is_pressed(:char('k')) { app.refuse("There are no inversions.") }
    return
  }

  // The list may have got shorter, and isn't drawn in a pass that has yet to measure its room.
  app.keep_line_in(lines)
  if ui.is_pressed(:char('k'), help: "kind") {
    app.begin_inversion_kind(lines)
  } else if ui.is_pressed(:enter, help: "go to the station") {
    app.go_to_contact(lines)
  }
}

// This is further in than a heading or an inversion starts, so a later row can't pass for either.
const later_rows_indent = 4

fn show_report_line(line: Str, columns: Size, style: Style) {
  // The line's own indent is set apart, or a long first word could leave it alone on a row.
  text = dialogs.without_breaks(line.trim_start())
  indent = line.size - line.trim_start().size
  rows = tui.wrap([Run { text }], max(columns - indent, 1))
  first = (rows.first() else panic("no line is empty")).map(run => run.text).join("")
  rest = text.strip_prefix(first) else panic("wrapping keeps the text")
  show_indented(first, indent, style)
  if not rest.is_empty() { show_indented(rest, later_rows_indent, style) }
}

fn show_indented(text: Str, indent: Size, style: Style) {
  ui.row(() => {
    ui.label("", width: :fixed(indent))
    ui.text(text, style: style, width: :fill)
  })
}
