// The forms and questions that open over a page.
import unicode
import extra/term_ui as ui
import extra/tui { Run, Style }
import ./app {
  App, ContactForm, KindForm, MergePicker, Notice, Picker, Question, QuestionForm, StationForm,
  UnitForm,
}
import ./column { Unit }
import ./kind_choice { KindChoice }
import ./survey { Kind }
import ./unit_search { legend_line }
import ./word { Word }

const label_width = 11

// The picker has room for about eight matches. On a shorter screen, it's the list that shrinks.
const picker_rows = 14

// With no more than this, a form fits the smallest screen, and can't scroll its fields out of view.
const max_notice_rows = 3

pub fn show(edit app: App) {
  match app.dialog else return {
    :unit(form) => unit_dialog(edit app, form)
    :merge_picker(form) => merge_picker_dialog(edit app, form)
    :station(form) => station_dialog(edit app, form)
    :contact(form) => contact_dialog(edit app, form)
    :kind(form) => kind_dialog(edit app, form)
    :question(form) => question_dialog(edit app, form)
  }
}

// Wraps text that has names in it.
pub fn paragraph(text: Str, style: Style = Style {}) { ui.text(without_breaks(text), style: style) }

// A name from the file may have a line break of any kind, which is drawn as ?, so that the rest of
// the name can't pass for a line of its own.
pub fn without_breaks(text: Str) -> Text {
  unicode.split_where(text, char => char.is_space() and char.is_unsafe_to_print()).join("?")
}

pub fn show_notice(notice: Notice) {
  match notice {
    :done(text) => paragraph(text, style: Style { color: :green })
    :warning(text) => paragraph(text, style: Style { color: :red, bold: true })
  }
}

// Ends a dialog with the reason for any refusal, and the way out.
fn footer(edit app: App, help: Str) {
  if app.notice is some(notice) {
    ui.column(height: :at_most(max_notice_rows), () => show_notice(notice))
  }

  ui.label("{help}  Esc cancel", style: ui.theme().muted)
  if ui.is_pressed(:escape) { app.cancel() }
}

// Returns true when Enter is pressed in the field.
fn field(title: Str, edit value: Text, placeholder: Str = "") -> Bool {
  var is_entered = false
  ui.row(() => {
    ui.label(title, width: :fixed(label_width))
    is_entered = ui.text_input(title, edit value, placeholder: placeholder)
  })

  is_entered
}

fn unit_dialog(edit app: App, take form: UnitForm) {
  ui.dialog("unit", if form.amends is none { "New unit" } else { "Edit unit" }, () => {
    if field("Code", edit form.code) { ui.focus("Name") }
    is_submitted = field("Name", edit form.name)
    app.dialog = :unit(form)
    if is_submitted { app.submit_unit(form) }
    footer(edit app, "Enter next/save  Tab move")
  })
}

fn station_dialog(edit app: App, take form: StationForm) {
  ui.dialog("station", if form.amends is none { "New station" } else { "Edit station" }, () => {
    if field("Name", edit form.name) { ui.focus("Latitude") }
    if field("Latitude", edit form.latitude, "degrees, negative for south") {
      ui.focus("Longitude")
    }

    is_submitted = field("Longitude", edit form.longitude, "degrees, negative for west")
    app.dialog = :station(form)
    if is_submitted { app.submit_station(form) }
    footer(edit app, "Enter next/save  Tab move")
  })
}

fn contact_dialog(edit app: App, take form: ContactForm) {
  heading = "New contact at station {app.survey.stations[app.station].name}"
  ui.dialog("contact", heading, height: :fixed(picker_rows), () => {
    if form.upper is some(upper) {
      ui.label("On top".pad_end(label_width) + legend_line(app.survey.column.unit(upper)))
    }

    title = if form.upper is none { "On top" } else { "Beneath" }
    is_picked = picker_field(edit app, title, edit form.picker)
    app.dialog = :contact(form)
    if is_picked { app.pick_unit(form) }
    footer(edit app, "Up/Down choose  Enter pick")
  })
}

fn merge_picker_dialog(edit app: App, take form: MergePicker) {
  // The question will be about the unit that the picker was opened for.
  claim before App.pick_kept_unit(_, picked) { picked.place == (old form).place }
  claim identical(app.survey, (old app).survey)

  merged = legend_line(app.survey.column.unit(app.survey.column.order[form.place]))
  ui.dialog("merge picker", "Merge two units", height: :fixed(picker_rows), () => {
    ui.label("Merge".pad_end(label_width) + merged)
    is_picked = picker_field(edit app, "Into", edit form.picker)
    app.dialog = :merge_picker(form)
    if is_picked { app.pick_kept_unit(form) }
    footer(edit app, "Up/Down choose  Enter pick")
  })
}

// Shows the search with its matches below it, and returns true when Enter is pressed.
fn picker_field(edit app: App, title: Str, edit picker: Picker) -> Bool {
  before = copy picker.typed
  is_picked = field(title, edit picker.typed, "a few letters of a code or name")
  if picker.typed != before {
    picker.moved_to = none
    app.notice = none
  }

  ui.separator()
  match_list(edit app, edit picker)
  is_picked
}

// The arrows move the highlight while the focus stays in the field.
fn match_list(edit app: App, edit picker: Picker) {
  matches = unit_search.matches(app.survey.column, picker.typed)
  if picker.choice() is some(choice) {
    moved_to = ui.list("matches", matches.size, choice, takes_focus: false, row => {
      show_match(app.survey.column.unit(matches[row]), picker.typed)
    })

    if moved_to != choice { picker.moved_to = moved_to }
  } else {
    ui.scroll_list("column", matches.size, takes_focus: false, row => {
      show_match(app.survey.column.unit(matches[row]), picker.typed)
    })

    if ui.is_pressed(:up) or ui.is_pressed(:down) {
      picker.moved_to = 0
      app.notice = none
    }
  }
}

fn show_match(unit: Unit, typed: Str) {
  line = legend_line(unit)
  ui.styled_text(underlined(line, unit_search.matched_offsets(line, typed)), wraps: false)
}

// Marks the letters that start at these byte offsets. A letter and its accents share a run, or the
// accents wouldn't be drawn.
fn underlined(line: Str, offsets: [Size]) -> List<Run> {
  var runs = List<Run>(), at = 0
  for letter in unicode.graphemes(line) {
    is_marked = offsets.has(at)
    runs.push(Run { text: letter, style: Style { bold: is_marked, underline: is_marked } })
    at += letter.size
  }

  runs
}

fn kind_dialog(edit app: App, take form: KindForm) {
  // The kind and the note go to the contact that the form was opened for.
  claim before App.submit_kind(_, saved) {
    saved.station == (old form).station and saved.row == (old form).row
  }

  station = app.survey.stations[form.station]
  contact = station.contacts[form.row]

  // A station may have the same contact twice, so the heading says which this is.
  heading = "Contact {form.row + 1} at station {station.name}"
  upper = legend_line(app.survey.column.unit(contact.upper))
  lower = legend_line(app.survey.column.unit(contact.lower))
  ui.dialog("kind", heading, () => {
    ui.label("On top".pad_end(label_width) + upper)
    ui.label("Beneath".pad_end(label_width) + lower)
    before = copy form.kind
    if kind_field(edit form.kind) and app.accept_kind(form.kind) is not none { ui.focus("Note") }
    if form.kind != before { app.notice = none }

    is_submitted = field("Note", edit form.note)
    app.dialog = :kind(form)
    if is_submitted { app.submit_kind(form) }
    footer(edit app, "Enter next/save  Tab move")
  })
}

// Returns true when Enter is pressed in the field.
fn kind_field(edit choice: KindChoice) -> Bool {
  var is_entered = false
  ui.row(() => {
    ui.label("Kind", width: :fixed(label_width))
    ui.control("Kind", width: :fill, has_focus => {
      is_entered = ui.is_pressed(:enter)
      handle_kind_keys(edit choice)
      show_word(choice.typed, "a few letters of its name", has_focus)
      kind_list(edit choice, has_focus)
    })
  })

  is_entered
}

fn handle_kind_keys(edit choice: KindChoice) {
  if ui.is_pressed(:up) { choice.move_by(-1) }
  if ui.is_pressed(:down) { choice.move_by(1) }
  if ui.is_pressed(:home) or ui.is_pressed(:page_up) { choice = KindChoice(:unclassified) }
  if ui.is_pressed(:end) or ui.is_pressed(:page_down) { choice = KindChoice(:overturned) }
  if is_backspace_pressed() { choice.erase() }
  for char in typed_text().chars { choice.add(char) }
  ui.on_event(event => {
    match event {
      :mouse(mouse) if mouse.act is :scroll_up => choice.move_by(-1)
      :mouse(mouse) if mouse.act is :scroll_down => choice.move_by(1)
      else => return false
    }

    true
  })
}

// Some terminals send Ctrl-H for Backspace.
fn is_backspace_pressed() -> Bool {
  ui.is_pressed(:backspace) or ui.is_pressed(:char('h'), mods: :ctrl)
}

// Returns what has just been typed or pasted, which is empty in most passes.
fn typed_text() -> Text {
  var typed = ""
  ui.on_event(event => {
    match event {
      :key(:char(char), :plain) => typed.push_char(char)
      :paste(text) => typed.add(text)
      else => return false
    }

    true
  })

  typed
}

// A long word scrolls, so that its end and the cursor stay in view.
fn show_word(word: Word, placeholder: Str, has_focus: Bool) {
  ui.canvas(height: :fixed(1), (edit frame) => {
    if word.text().is_empty() { frame.put(0, 0, placeholder, ui.theme().muted) }
    width = tui.display_width(word.text()) + if word.ends_in_space() { 1 } else { 0 }
    start = min(frame.columns - 1 - width, 0)
    frame.put(start, 0, word.text(), Style {})
    if has_focus { frame.cursor = (start + width, 0) }
  })
}

// A `ui.list` always has a row selected, and here there may be none.
fn kind_list(edit choice: KindChoice, has_focus: Bool) {
  selection = if has_focus { ui.theme().selection } else { ui.theme().inactive_selection }
  for kind in Kind.all {
    is_marked = choice.marked() == kind
    ui.row(style: if is_marked { selection } else { Style {} }, () => {
      ui.label("({if is_marked { "*" } else { " " }}) {kind.name}")
      if ui.is_clicked() { choice = KindChoice(kind) }
    })
  }
}

fn question_dialog(edit app: App, take form: QuestionForm) {
  // Only Enter takes an answer, and it's for what the question named.
  claim before App.submit_answer(_, answered) {
    last ui.is_pressed(key, _, _) returned true
      and key == :enter
      and last question_text(_, asked) returned _
      and asked == answered.question
  }

  // Until then, nothing that's typed here changes the survey.
  claim if App.submit_answer never called { identical(app.survey, (old app).survey) }

  ui.dialog("question", question_title(form.question), () => {
    ui.scroll(
      "text",
      takes_focus: false,
      height: :fit,
      () => paragraph(question_text(app, form.question)),
    )
    before = copy form.answer
    is_submitted = answer_field(edit form.answer)
    if form.answer.text() != before.text() { app.notice = none }
    app.dialog = :question(form)
    if is_submitted { app.submit_answer(form) }
    footer(edit app, "Type yes/no, then Enter")
  })
}

// Returns true when Enter is pressed in the field.
fn answer_field(edit answer: Word) -> Bool {
  var is_entered = false
  ui.row(() => {
    ui.label("Answer", width: :fixed(label_width))
    ui.control("Answer", width: :fill, has_focus => {
      if is_backspace_pressed() { answer.erase() }
      for char in typed_text().chars { answer.add(char) }

      // An Esc with another key close behind it arrives as that key with Alt. It may have been
      // either, so the answer goes, but the question stays to keep further letters off the page.
      ui.on_event(event => {
        has_alt = event is :key(_, mods) and mods.has_alt
        if has_alt { answer = Word() }
        has_alt
      })

      show_word(answer, "", has_focus)
      is_entered = ui.is_pressed(:enter)
    })
  })

  is_entered
}

table question_title(question: Question) -> Str {
  :remove(_)   => "Remove"
  :merge(_, _) => "Merge"
}

fn question_text(app: App, question: Question) -> Text {
  match question {
    :remove(:unit(place)) =>
      "Remove unit {app.code(app.survey.column.order[place])} from the column?"
    :remove(:station(index)) => {
      station = app.survey.stations[index]
      "Remove station {station.name} and its {station.contacts.size.with_noun("contact", "contacts")}?"
    }
    :remove(:contact(index, row)) => {
      station = app.survey.stations[index]
      "Remove {app.contact_text(station.contacts[row])} from station {station.name}?"
    }
    :merge(place, kept) => {
      merged = app.survey.column.order[place]
      contacts = app.survey.count_contacts_naming(merged).with_noun("contact")
      "Merge {app.code(merged)} into {app.code(kept)} and change {contacts}?"
    }
  }
}
