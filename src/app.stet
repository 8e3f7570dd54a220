// The state of the interface, and what the user can do to it. This module knows nothing about the
// screen or the disk.
import unicode
import ./column { Code, Unit, UnitId }
import ./survey { Survey }

// `amends` is none for a new unit.
pub data UnitForm { amends: UnitId?, code: Text = "", name: Text = "" }

// Something that the user has asked to remove, and has yet to confirm.
pub type Removal = unit(place: Size)

pub type Dialog = unit(UnitForm) | removal(Removal)

// What came of the user's last action.
pub type Notice = done(Text) | warning(Text)

pub type App {
  pub readonly survey: Survey,
  // Counts the changes to the survey, so that it's cheap to tell whether it needs saving.
  pub readonly revision: Int = 0,
  // The selected place in the column, or 0 if that's empty.
  pub unit: Size = 0,
  pub dialog: Dialog? = none,
  pub notice: Notice? = none,
  // Why the file is behind the screen, if it is.
  pub save_failure: Text? = none,
}

pub fn App.new(take survey: Survey) -> App { App { survey } }

pub fn App.open(edit self, take dialog: Dialog) {
  @dialog = dialog
  @notice = none
}

pub fn App.cancel(edit self) {
  @dialog = none
  @notice = none
}

// Every change to the survey ends with this call.
fn App.changed(edit self, take notice: Notice) {
  @revision += 1
  @dialog = none
  @notice = notice
}

// Any dialog stays open, so that what was typed can be corrected.
fn App.refuse(edit self, take reason: Text) { @notice = :warning(reason) }

pub fn App.selected_unit(self) -> UnitId? { @survey.column.order.get(@unit) }

pub fn App.begin_amending_unit(edit self) {
  id = @selected_unit() else return
  unit = @survey.column.unit(id)
  @open(:unit(UnitForm { amends: id, code: unit.code, name: unit.name }))
}

// A new unit goes just after the selected one, so a legend can be typed from oldest to youngest.
pub fn App.submit_unit(edit self, form: UnitForm) {
  code = Code.of(unicode.trim(form.code)) else return @refuse("A unit needs a code.")
  unit = Unit { code, name: unicode.trim(form.name) }
  {
    if form.amends is some(id) {
      @survey.rename_unit(id, unit)
    } else {
      place = if @selected_unit() is none { 0 } else { @unit + 1 }
      _ = @survey.add_unit(place, unit)
      @unit = place
    }
  } catch taken {
    return @refuse("Another unit has the code {taken.code}.")
  }

  @changed(:done("Recorded unit {code}."))
}

pub table Direction | step: Int {
  older             | -1
  younger           | 1
}

// Moves the selected unit one place along the column, unless it's already at that end.
pub fn App.move_unit(edit self, direction: Direction) {
  id = @selected_unit() else return
  to = @unit + direction.step
  passed = @survey.column.order.get(to) else return
  @survey.swap_units(@unit, to)
  @unit = to
  @changed(:done("{@code(id)} is now {direction.name} than {@code(passed)}."))
}

pub fn App.begin_removing_unit(edit self) {
  if @selected_unit() is not none { @open(:removal(:unit(@unit))) }
}

pub fn App.remove(edit self, removal: Removal) {
  @dialog = none
  match removal {
    :unit(place) => {
      code = @code(@survey.column.order[place])
      @survey.remove_unit(place) catch used {
        return @refuse("Can't remove {used.code}: a contact at station {used.station} uses it.")
      }

      @unit = row_after_removal(place, @survey.column.order.size)
      @changed(:done("Removed unit {code}."))
    }
  }
}

// Selects the row that filled the gap, or else the last one.
fn row_after_removal(removed: Size, rows: Size) -> Size { max(min(removed, rows - 1), 0) }

pub fn App.code(self, id: UnitId) -> Text { @survey.column.unit(id).code }
