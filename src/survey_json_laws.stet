// What it means for a file to hold a survey. None of this is in the built program.
part of survey_json

// Whatever is saved is accepted again, with nothing lost, added, changed or moved.
pub proof fn reads_back(survey: Survey) { claim is_same_survey(decode(encode(survey)), survey) }

// Reading a survey gives its units new ids, so contacts are compared by their codes.
pub spec fn is_same_survey(a: Survey, b: Survey) -> Bool {
  a.column.order.size == b.column.order.size
    and every i in 0..a.column.order.size {
      a.column.unit(a.column.order[i]) == b.column.unit(b.column.order[i])
    }
    and a.stations.size == b.stations.size
    and every i in 0..a.stations.size {
      (here, there) = (a.stations[i], b.stations[i])
      here.name == there.name
        and here.position == there.position
        and here.contacts.size == there.contacts.size
        and every j in 0..here.contacts.size {
          code_of(a.column, here.contacts[j].upper) == code_of(b.column, there.contacts[j].upper)
            and code_of(a.column, here.contacts[j].lower)
              == code_of(b.column, there.contacts[j].lower)
            and here.contacts[j].kind == there.contacts[j].kind
            and here.contacts[j].note == there.contacts[j].note
        }
    }
}

// True if these bytes are JSON that describes the survey.
pub spec fn holds(bytes: [u8], survey: Survey) -> Bool {
  is_utf8(json.unmarked(bytes)) and any saved: SavedSurvey {
    json.means_as_saved(json.unmarked(bytes), saved) and describes(saved, survey)
  }
}

spec fn code_of(column: Column, id: UnitId) -> [u8] {
  unit = column.units.get(id) else return []
  unit.code.bytes
}

spec fn lists_units(saved: [SavedUnit], column: Column) -> Bool {
  saved.size == column.order.size and every i in 0..saved.size {
    column.unit(column.order[i]).code == saved[i].code
      and column.unit(column.order[i]).name == saved[i].name
  }
}

spec fn lists_contacts(saved: [SavedContact], column: Column, contacts: [Contact]) -> Bool {
  saved.size == contacts.size and every j in 0..saved.size {
    saved[j].upper == code_of(column, contacts[j].upper)
      and saved[j].lower == code_of(column, contacts[j].lower)
      and (saved[j].kind else :unclassified) == contacts[j].kind
      and (saved[j].note else "") == contacts[j].note
  }
}

spec fn describes_station(saved: SavedStation, column: Column, station: Station) -> Bool {
  saved.name == station.name
    and saved.latitude == station.position.latitude
    and saved.longitude == station.position.longitude
    and lists_contacts(saved.contacts, column, station.contacts)
}

spec fn describes(saved: SavedSurvey, survey: Survey) -> Bool {
  lists_units(saved.column, survey.column)
    and saved.stations.size == survey.stations.size
    and every i in 0..saved.stations.size {
      describes_station(saved.stations[i], survey.column, survey.stations[i])
    }
}

spec fn are_valid_units(units: [SavedUnit]) -> Bool {
  every j in 0..units.size {
    Code.of(units[j].code) is not none and every i in 0..j { units[i].code != units[j].code }
  }
}

spec fn are_valid_contacts(contacts: [SavedContact], column: Column) -> Bool {
  every contact in contacts {
    contact.upper != contact.lower
      and any id in column.order { column.unit(id).code == contact.upper }
      and any id in column.order { column.unit(id).code == contact.lower }
  }
}

// What's true of every file that the program writes, and is enough for it to be accepted.
spec fn is_valid(saved: SavedSurvey) -> Bool {
  are_valid_units(saved.column) and every station in saved.stations {
    every contact in station.contacts {
      contact.upper != contact.lower
        and any unit in saved.column { unit.code == contact.upper }
        and any unit in saved.column { unit.code == contact.lower }
    }
  }
}
