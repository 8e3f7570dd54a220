// The state of the interface, and what the user can do to it. This module knows nothing about the
// screen or the disk.
part inversion_selection

import unicode
import ./answer { read_answer, says }
import ./column { Unit, UnitId }
import ./inversions { comes_earlier, due_status, is_inversion }
import ./kind_choice { KindChoice }
import ./position { Position, degrees_text, read_latitude, read_longitude }
import ./report { Line }
import ./survey {
  Contact, Kind, Station, StationName, Survey, are_in_contact, classified, flipped, has_only_merged,
  has_only_new_contacts, has_only_new_order, is_used, swapped,
}
import ./unit_code { read_code }
import ./unit_search
import ./word { Word }

pub table Page | key: Char | title: Str {
  stations     | '1'       | "1 Stations"
  column       | '2'       | "2 Column"
  inversions   | '3'       | "3 Inversions"
}

// `amends` is none for a new unit.
pub data UnitForm { amends: UnitId?, code: Text = "", name: Text = "" }

// `amends` is none for a new station.
pub data StationForm { amends: Size?, name: Text, latitude: Text = "", longitude: Text = "" }

// A search for a unit. `moved_to` is the row among the matches that the user has moved to since the
// text last changed.
pub data Picker { typed: Text = "", moved_to: Size? = none }

// Returns the highlighted row. There's none until the user has typed something or used an arrow.
pub fn Picker.choice(self) -> Size? {
  claim if @moved_to is some(row) { result == row } else { result is none or result == 0 }

  if @moved_to is none and unit_search.is_search(@typed) { 0 } else { @moved_to }
}

// A new contact at the selected station. Its upper unit is picked first, and then its lower one.
pub data ContactForm { upper: UnitId? = none, picker: Picker = Picker {} }

// The search for the unit to keep, when the one at `place` is to be merged into it.
pub data MergePicker { place: Size, picker: Picker = Picker {} }

// The kind and the note of one of a station's contacts. If `goes_on` is true, saving them selects
// the next open inversion.
pub data KindForm { station: Size, row: Size, kind: KindChoice, note: Text, goes_on: Bool }

pub type Removal = unit(place: Size) | station(index: Size) | contact(station: Size, row: Size)

// A change that can't be undone, and so waits for a yes.
pub type Question = remove(Removal) | merge(place: Size, kept: UnitId)

pub data QuestionForm { question: Question, answer: Word }

pub type Dialog =
  | unit(UnitForm)
  | merge_picker(MergePicker)
  | station(StationForm)
  | contact(ContactForm)
  | kind(KindForm)
  | question(QuestionForm)

// What came of the user's last action.
pub type Notice = done(Text) | warning(Text)

// Why the survey's file is behind the screen, and the spare that has all the work, if one does.
pub data SaveFailure { reason: Text, spare: Path? }

pub fn SaveFailure.spare_text(self) -> Text {
  if @spare?.name() is some(name) { "Spare: {name}" } else { "There's no up-to-date spare." }
}

pub type App {
  pub readonly survey: Survey,
  // Counts the changes to the survey, so that it's cheap to tell whether it needs saving.
  pub readonly revision: Int = 0,
  pub page: Page,
  // The selected row of each list, or 0 if it's empty.
  pub readonly unit: Size = 0,
  pub readonly station: Size,
  pub readonly contact: Size = 0,
  // The selected line of the Inversions page. All that moves it is in inversion_selection.stet.
  pub readonly inversion_line: Size = 0,
  pub dialog: Dialog? = none,
  pub notice: Notice? = none,
  pub save_failure: SaveFailure? = none,
  // The names of the spares that were there on starting, ending with the one that was changed last.
  pub readonly earlier_spares: List<Text>,
}
  // No change to the survey goes without a save.
  claim every method {
    @revision > old @revision or (@revision == old @revision and identical(@survey, old @survey))
  }
  // Each selected row is in its list, whether or not that's on the screen.
  claim is_row(@unit, @survey.column.order.size) and is_row(@station, @survey.stations.size)
  claim is_row(@contact, contacts_at(@survey, @station))

spec fn is_row(row: Int, rows: Int) -> Bool { row < rows or row == 0 }

spec fn contacts_at(survey: Survey, station: Int) -> Int {
  survey.stations.get(station)?.contacts.size else 0
}

// Work resumes at the last station, but a new survey needs its column first.
pub fn App.new(take survey: Survey, take earlier_spares: List<Text> = []) -> App {
  page: Page = if survey.column.order.is_empty() { :column } else { :stations }
  station = max(survey.stations.size - 1, 0)
  App { survey, page, station, earlier_spares }
}

pub fn App.open(edit self, take dialog: Dialog) {
  @dialog = dialog
  @notice = none
}

pub fn App.cancel(edit self) {
  @dialog = none
  @notice = none
}

// Every change to the survey ends with this call.
fn App.changed(edit self, take notice: Notice) {
  @revision += 1
  @dialog = none
  @notice = notice
}

// Any dialog stays open, so that what was typed can be corrected.
pub fn App.refuse(edit self, take reason: Text) { @notice = :warning(reason) }

// True if the user was warned, and neither the survey nor the selection has changed.
spec fn was_refused(now: App, was: App) -> Bool {
  now.notice is some(:warning(_))
    and identical(now.survey, was.survey)
    and (now.unit, now.station, now.contact) == (was.unit, was.station, was.contact)
}

// True if the selected contact is this one, and the notice is a warning just if it's an inversion.
spec fn shows_recorded(app: App, contact: Contact) -> Bool {
  app.dialog is none
    and app.survey.stations.get(app.station) is some(station)
    and station.contacts.get(app.contact) == contact
    and app.notice is some(notice)
    and (notice is :warning(_))
      == comes_earlier(app.survey.column.order, contact.upper, contact.lower)
}

pub fn App.selected_unit(self) -> UnitId? { @survey.column.order.get(@unit) }

pub fn App.select_unit(edit self, place: Size) {
  proved require is_row(place, @survey.column.order.size)

  @unit = place
}

pub fn App.begin_amending_unit(edit self) {
  id = @selected_unit() else return
  unit = @survey.column.unit(id)
  @open(:unit(UnitForm { amends: id, code: unit.code, name: unit.name }))
}

// A new unit goes just after the selected one, so a legend can be typed from oldest to youngest.
pub fn App.submit_unit(edit self, form: UnitForm) {
  spec column = (old @survey).column
  claim if read_code(form.code) is some(code)
      and (column.find(code) is none or column.find(code) == form.amends) {
    took_unit(self, old self, form.amends, Unit { code, name: unicode.trim(form.name) })
  } else {
    was_refused(self, old self)
  }

  claim @survey.stations == (old @survey).stations

  code = read_code(form.code) else return @refuse("A unit needs a code.")
  unit = Unit { code, name: unicode.trim(form.name) }
  {
    if form.amends is some(id) {
      @survey.rename_unit(id, unit)
    } else {
      place = if @selected_unit() is none { 0 } else { @unit + 1 }
      _ = @survey.add_unit(place, unit)
      @unit = place
    }
  } catch taken {
    return @refuse("Another unit has the code {taken.code}.")
  }

  @changed(:done("Recorded unit {code}."))
}

// True if the unit has replaced `amends`, or else follows the selected one and is selected in turn.
spec fn took_unit(now: App, was: App, amends: UnitId?, unit: Unit) -> Bool {
  (before, after) = (was.survey.column, now.survey.column)
  id = (amends else after.order.get(now.unit)) else return false
  place = if was.unit < before.order.size { was.unit + 1 } else { 0 }
  order = if amends is none {
    before.order[..place] + [id] + before.order[place..]
  } else {
    before.order
  }

  after.order == order
    and after.units.get(id) == unit
    and (amends is not none or now.unit == place)
    and every other in before.order {
      other == amends or after.units.get(other) == before.units.get(other)
    }
}

pub table Direction | step: Int {
  older             | -1
  younger           | 1
}

// Moves the selected unit one place along the column, unless it's already at that end.
pub fn App.move_unit(edit self, direction: Direction) {
  spec order = (old @survey).column.order
  spec goal = if direction is :older { old @unit - 1 } else { old @unit + 1 }
  claim if old @unit < order.size and 0 <= goal < order.size {
    has_only_new_order(@survey, old @survey, swapped(order, old @unit, goal)) and @unit == goal
  } else {
    identical(self, old self)
  }

  // The selection follows the unit, so the next key acts on the same one.
  claim @selected_unit() == (old self).selected_unit()

  id = @selected_unit() else return
  to = @unit + direction.step
  passed = @survey.column.order.get(to) else return
  @survey.swap_units(@unit, to)
  @unit = to
  @changed(:done("{@code(id)} is now {direction.name} than {@code(passed)}."))
}

pub fn App.begin_merge(edit self) {
  claim if (old @survey).column.order.size < 2 {
    was_refused(self, old self) and @dialog == old @dialog
  } else {
    @dialog == :merge_picker(MergePicker { place: old @unit })
  }

  if @survey.column.order.size < 2 { return @refuse("There's nothing to merge it into.") }
  @open(:merge_picker(MergePicker { place: @unit }))
}

// Takes the chosen match as the unit to keep, and asks whether to go ahead.
pub fn App.pick_kept_unit(edit self, form: MergePicker) {
  require form.place < @survey.column.order.size

  spec was = old @survey
  spec named = was.column.order[form.place]
  claim if form.picker.choice() is some(row)
      and unit_search.matches(was.column, form.picker.typed).get(row) is some(chosen)
      and chosen != named
      and not are_in_contact(was, named, chosen) {
    @dialog is some(dialog) and asks(dialog, :merge(form.place, chosen))
  } else {
    was_refused(self, old self) and @dialog == old @dialog
  }

  claim identical(@survey, was)

  // Enter alone never picks a unit.
  claim if read_code(form.picker.typed) is none and form.picker.moved_to is none {
    was_refused(self, old self) and @dialog == old @dialog
  }

  merged = @survey.column.order[form.place]
  kept = @accept_match(form.picker) else return
  if kept == merged {
    return @refuse("Can't merge {@code(merged)} into itself. Pick another unit.")
  }

  if @survey.where_units_meet(merged, kept) is some(station) {
    pair = "{@code(merged)} into {@code(kept)}"
    return @refuse("Can't merge {pair}: a contact at station {station.name} is between them.")
  }

  @ask(:merge(form.place, kept))
}

// Gives the contacts of the unit at `place` to `kept`, and takes that unit out of the column.
pub fn App.merge(edit self, place: Size, kept: UnitId) {
  claim has_only_merged(@survey, old @survey, place, kept) and @selected_unit() == kept

  // The question closes, so a second Enter can't merge the unit that filled the gap.
  claim @dialog is none

  code = @code(@survey.column.order[place])
  @survey.merge_unit(place, kept)
  @unit = @survey.column.place_of(kept)
  @changed(:done("Merged {code} into {@code(kept)}."))
}

pub fn App.selected_station(self) -> read Station? { @survey.stations.get(@station) }

pub fn App.select_station(edit self, index: Size) {
  proved require is_row(index, @survey.stations.size)

  if index != @station { @contact = 0 }
  @station = index
}

pub fn App.select_contact(edit self, row: Size) {
  proved require is_row(row, contacts_at(@survey, @station))

  @contact = row
}

pub fn App.begin_station(edit self) {
  name = if @survey.stations.last() is some(last) { next_name(last.name) } else { "1" }
  @open(:station(StationForm { amends: none, name }))
}

// Suggests JS-010 after JS-009. After a name that doesn't end in a number, it suggests nothing.
fn next_name(name: Str) -> Text {
  digits_start = if name.bytes.find_last_where(byte => not byte.is_digit()) is some(at) {
    at + 1
  } else {
    0
  }

  digits = name[digits_start..]
  next = digits.to_int()?.checked_add(1) else return ""
  "{name[..digits_start]}{next.zero_pad(digits.size)}"
}

expect next_name("JS-009") == "JS-010" and next_name("99") == "100" and next_name("Å1") == "Å2"
expect next_name(each("Cairn", "12é", "9223372036854775807", "99999999999999999999")) == ""

pub fn App.begin_amending_station(edit self) {
  station = @selected_station() else return
  @open(:station(StationForm {
    amends: @station,
    name: station.name,
    latitude: degrees_text(station.position.latitude),
    longitude: degrees_text(station.position.longitude),
  }))
}

pub fn App.submit_station(edit self, form: StationForm) {
  claim if StationName.of(unicode.trim(form.name)) is some(name)
      and read_latitude(form.latitude) is some(latitude)
      and read_longitude(form.longitude) is some(longitude) {
    took_station(self, old self, form.amends, Station {
      name,
      position: Position { latitude, longitude },
    })
  } else {
    was_refused(self, old self)
  }

  claim identical(@survey.column, (old @survey).column)

  name = StationName.of(unicode.trim(form.name)) else return @refuse("A station needs a name.")
  latitude = read_latitude(form.latitude)
    else return @refuse("The latitude has to be in decimal degrees, from -90 to 90.")
  longitude = read_longitude(form.longitude)
    else return @refuse("The longitude has to be in decimal degrees, from -180 to 180.")

  if form.amends is some(index) {
    @survey.amend_station(index, name, Position { latitude, longitude })
  } else {
    @survey.add_station(name, Position { latitude, longitude })
    @select_station(@survey.stations.size - 1)
  }

  @changed(:done("Recorded station {name}."))
}

// True if the station has replaced `amends` and kept its contacts, or else is last and is selected.
spec fn took_station(now: App, was: App, amends: Size?, station: Station) -> Bool {
  (before, after) = (was.survey.stations, now.survey.stations)
  at = amends else return after == before + [station] and now.station == before.size
  at < before.size
    and after == before.with_item_at(at, Station { ..station, contacts: before[at].contacts })
}

pub fn App.begin_contact(edit self) {
  if @survey.column.order.size < 2 { return @refuse("Add two units to the column first.") }
  if @selected_station() is none { return @refuse("Add a station first.") }
  @open(:contact(ContactForm {}))
}

// Returns the unit that's highlighted, or else says why there's none.
fn App.accept_match(edit self, picker: Picker) -> UnitId? {
  choice = picker.choice() else {
    @refuse("Type a few letters, or use the arrows.")
    return none
  }

  picked = unit_search.matches(@survey.column, picker.typed).get(choice)
  if picked is none { @refuse("No unit matches that.") }
  picked
}

// Takes the chosen match as the contact's next unit, and records the contact once it has both.
pub fn App.pick_unit(edit self, form: ContactForm) {
  spec offered = unit_search.matches((old @survey).column, form.picker.typed)
  spec chosen = if form.picker.choice() is some(row) { offered.get(row) } else { none }
  claim match (form.upper, chosen) {
    (none, some(first)) =>
      identical(@survey, old @survey) and @dialog == :contact(ContactForm { upper: first })
    (some(upper), some(lower)) if upper != lower => {
      recorded = Contact { upper, lower, kind: :unclassified, note: "" }
      (old @survey).stations.get(old @station) is some(station)
        and has_only_new_contacts(@survey, old @survey, old @station, station.contacts + [recorded])
        and shows_recorded(self, recorded)
    }
    else => was_refused(self, old self) and @dialog == old @dialog
  }

  claim @station == old @station

  // Enter alone never picks a unit.
  claim if read_code(form.picker.typed) is none and form.picker.moved_to is none {
    was_refused(self, old self) and @dialog == old @dialog
  }

  picked = @accept_match(form.picker) else return
  upper = form.upper else return @open(:contact(ContactForm { upper: picked }))

  contact = Contact { upper, lower: picked }
  @survey.add_contact(@station, contact) catch _ {
    return @refuse("{@code(upper)} is the upper unit. Pick another for the lower.")
  }

  @contact = @survey.stations[@station].contacts.size - 1
  @contact_changed(contact)
}

pub fn App.flip_contact(edit self) {
  require @station < @survey.stations.size and @contact < @survey.stations[@station].contacts.size

  spec contacts = flipped((old @survey).stations[old @station].contacts, old @contact)
  claim has_only_new_contacts(@survey, old @survey, old @station, contacts)
  claim @station == old @station and @contact == old @contact
  claim shows_recorded(self, contacts[@contact])

  @survey.flip_contact(@station, @contact)
  @contact_changed(@survey.stations[@station].contacts[@contact])
}

// An inversion is pointed out at once, while the geologist can still look at the outcrop again.
fn App.contact_changed(edit self, contact: Contact) {
  recorded = "Recorded {@contact_text(contact)}"
  @changed(
    if is_inversion(@survey.column, contact) {
      :warning("{recorded}, an inversion: the upper unit is the older.")
    } else {
      :done("{recorded}.")
    }
  )
}

pub fn App.begin_kind(edit self, station: Size, row: Size, goes_on: Bool = false) {
  claim if (old @survey).stations.get(station)?.contacts.get(row) is some(was) {
    @dialog == :kind(KindForm { station, row, kind: KindChoice(was.kind), note: was.note, goes_on })
  } else {
    was_refused(self, old self) and @dialog == old @dialog
  }

  contact = @survey.stations.get(station)?.contacts.get(row)
    else return @refuse("There's no contact here. Press c to add one.")
  @open(:kind(KindForm {
    station,
    row,
    kind: KindChoice(contact.kind),
    note: contact.note,
    goes_on,
  }))
}

// Returns the kind that's marked, or else says that the word is no kind.
pub fn App.accept_kind(edit self, choice: KindChoice) -> Kind? {
  if choice.marked() is none { @refuse("That's no kind. Use Backspace or the arrows.") }
  choice.marked()
}

pub fn App.submit_kind(edit self, form: KindForm) {
  require form.station < @survey.stations.size
  require form.row < @survey.stations[form.station].contacts.size

  spec before = (old @survey).stations[form.station].contacts
  claim if form.kind.marked() is some(marked) {
    after = classified(before, form.row, marked, unicode.trim(form.note))
    has_only_new_contacts(@survey, old @survey, form.station, after) and @dialog is none
  } else {
    was_refused(self, old self) and @dialog == old @dialog and @revision == old @revision
  }

  claim @station == old @station and @contact == old @contact

  kind = @accept_kind(form.kind) else return

  // A station that's been explained moves down the list, so what's next is settled beforehand.
  next = if form.goes_on { some(@next_open_line(form.station, form.row)) } else { none }
  @survey.classify_contact(form.station, form.row, kind, unicode.trim(form.note))
  if next is some(line) { @follow_line(line) }

  contact = @contact_text(@survey.stations[form.station].contacts[form.row])
  @changed(:done("Recorded {contact} as {kind.name}."))
}

pub fn App.ask(edit self, question: Question) {
  @open(:question(QuestionForm { question, answer: Word() }))
}

// True if the dialog asks this question, and has no answer yet.
pub spec fn asks(dialog: Dialog, question: Question) -> Bool {
  dialog is :question(form) and form.question == question and form.answer.text() == ""
}

pub fn App.submit_answer(edit self, form: QuestionForm) {
  claim before App.remove(_, removal) {
    says(form.answer, :yes) and form.question == :remove(removal)
  }

  claim before App.merge(_, place, kept) {
    says(form.answer, :yes) and form.question == :merge(place, kept)
  }

  claim if says(form.answer, :yes) {
    App.remove.calls.size + App.merge.calls.size == 1 and @dialog is none
  } else if says(form.answer, :no) {
    identical(self, App { ..old self, dialog: none, notice: none })
  } else {
    was_refused(self, old self) and @dialog == old @dialog and @revision == old @revision
  }

  match read_answer(form.answer) else return @refuse("Please answer yes or no.") {
    :yes => match form.question {
      :remove(removal) => @remove(removal)
      :merge(place, kept) => @merge(place, kept)
    }
    :no => @cancel()
  }
}

pub fn App.remove(edit self, removal: Removal) {
  spec was = old @survey
  claim match removal {
    :unit(place) => was.column.order.get(place) is some(id)
      and if is_used(was, id) {
        was_refused(self, old self)
      } else {
        has_only_new_order(@survey, was, was.column.order.without(place))
      }
    :station(index) => index < was.stations.size
      and @survey.stations == was.stations.without(index)
      and identical(@survey.column, was.column)
    :contact(index, row) => was.stations.get(index) is some(station)
      and row < station.contacts.size
      and has_only_new_contacts(@survey, was, index, station.contacts.without(row))
  }

  // The question closes, so a second Enter can't remove the row that filled the gap.
  claim @dialog is none

  @dialog = none
  match removal {
    :unit(place) => {
      code = @code(@survey.column.order[place])
      @survey.remove_unit(place) catch used {
        return @refuse("Can't remove {used.code}: a contact at station {used.station} uses it.")
      }

      @unit = row_after_removal(place, @survey.column.order.size)
      @changed(:done("Removed unit {code}."))
    }
    :station(index) => {
      name = @survey.stations[index].name
      @survey.remove_station(index)
      @station = row_after_removal(index, @survey.stations.size)
      @contact = 0
      @changed(:done("Removed station {name}."))
    }
    :contact(station, row) => {
      text = @contact_text(@survey.stations[station].contacts[row])
      @survey.remove_contact(station, row)
      @station = station
      @contact = row_after_removal(row, @survey.stations[station].contacts.size)
      @changed(:done("Removed {text}."))
    }
  }
}

// Selects the row that filled the gap, or else the last one.
fn row_after_removal(removed: Size, rows: Size) -> Size { max(min(removed, rows - 1), 0) }

pub fn App.code(self, id: UnitId) -> Text { @survey.column.unit(id).code }

pub fn App.contact_text(self, contact: Contact) -> Text {
  "{@code(contact.upper)} over {@code(contact.lower)}"
}
