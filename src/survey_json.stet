// The survey as a JSON file, which a person can read and edit. There a contact names its units by
// their codes.
part survey_json_laws

import json { Json }
import ./column { Column, Unit, UnitId }
import ./position { Latitude, Longitude, Position }
import ./survey { Contact, Kind, Station, StationName, Survey }
import ./unit_code { Code, read_code }

data SavedSurvey { column: List<SavedUnit>, stations: List<SavedStation> = [] }
data SavedUnit { code: Text, name: Text = "" }

// The kind is left out while it's unclassified, and the note while it's empty.
data SavedContact { upper: Text, lower: Text, kind: Kind? = none, note: Text? = none }

data SavedStation {
  name: StationName,
  latitude: Latitude,
  longitude: Longitude,
  contacts: List<SavedContact> = [],
}

SavedSurvey is Json { is_saved = true }
SavedContact is Json { null_is_none = false }

pub data Invalid { reason: Text }

pub fn encode(survey: Survey) -> Text {
  claim holds(result.bytes, survey)

  json.pretty(json.encode(to_saved(survey))) + "\n"
}

// The file may have been edited by hand, so all that's in it is entered again, under the same rules
// as at the keyboard. An unknown field is refused, because the next save would drop it.
pub fn decode(bytes: [u8]) -> Survey {
  claim every original: Survey {
    if holds(bytes, original) { succeeds and is_same_survey(result, original) }
  }

  saved = json.decode_saved<SavedSurvey>(bytes) catch e { fail Invalid { reason: "{e}" } }
  from_saved(saved)
}

fn to_saved(survey: Survey) -> SavedSurvey {
  claim describes(result, survey)

  units = survey.column.order.map(id => {
    unit = survey.column.unit(id)
    SavedUnit { code: unit.code, name: unit.name }
  })

  SavedSurvey {
    column: units,
    stations: survey.stations.map(station => saved_station(survey, station)),
  }
}

fn saved_station(survey: Survey, station: Station) -> SavedStation {
  claim describes_station(result, survey.column, station)

  SavedStation {
    name: station.name,
    latitude: station.position.latitude,
    longitude: station.position.longitude,
    contacts: station.contacts.map(contact => SavedContact {
      upper: survey.column.unit(contact.upper).code,
      lower: survey.column.unit(contact.lower).code,
      kind: if contact.kind is :unclassified { none } else { contact.kind },
      note: if contact.note.is_empty() { none } else { contact.note },
    }),
  }
}

fn from_saved(saved: SavedSurvey) -> Survey {
  claim if is_valid(saved) { succeeds and describes(saved, result) }

  var survey = with_units(saved.column)
  for at, station in saved.stations {
    invariant survey.stations.size == at
    invariant if is_valid(saved) {
      lists_units(saved.column, survey.column) and every i in 0..at {
        describes_station(saved.stations[i], survey.column, survey.stations[i])
      }
    }

    enter_station(edit survey, station)
  }

  survey
}

fn with_units(units: [SavedUnit]) -> Survey {
  claim if are_valid_units(units) { succeeds and lists_units(units, result.column) }
  claim if succeeds { result.stations.size == 0 }

  var survey = Survey.new()
  for place, unit in units {
    invariant survey.stations.size == 0 and survey.column.order.size == place
    invariant if are_valid_units(units) { lists_units(units[..place], survey.column) }

    code = read_code(unit.code) else fail Invalid { reason: "unit {place + 1} has a blank code" }
    _ = survey.add_unit(place, Unit { code, name: unit.name }) catch _ {
      fail Invalid { reason: "two units have the code {code}" }
    }
  }

  survey
}

fn enter_station(edit survey: Survey, station: SavedStation) {
  spec was = old survey
  claim identical(survey.column, was.column)
  claim survey.stations.size == was.stations.size + 1
  claim every i in 0..was.stations.size { survey.stations[i] == was.stations[i] }
  claim if are_valid_contacts(station.contacts, was.column) {
    succeeds and describes_station(station, was.column, survey.stations[was.stations.size])
  }

  index = survey.stations.size
  position = Position { latitude: station.latitude, longitude: station.longitude }
  survey.add_station(station.name, position)
  for row, contact in station.contacts {
    // The contacts that have been entered so far are the file's, in the file's order.
    invariant if are_valid_contacts(station.contacts, was.column) {
      lists_contacts(station.contacts[..row], was.column, survey.stations[index].contacts)
    }

    upper = find_unit(survey, station, contact.upper)
    lower = find_unit(survey, station, contact.lower)
    kind = contact.kind else :unclassified
    survey.add_contact(index, Contact { upper, lower, kind, note: contact.note else "" }) catch _ {
      fail Invalid { reason: "station {station.name} has {contact.upper} on top of itself" }
    }
  }
}

fn find_unit(survey: Survey, station: SavedStation, written: Str) -> UnitId {
  claim every id in survey.column.order {
    if survey.column.unit(id).code == written { succeeds and result == id }
  }

  code = read_code(written)
    else fail Invalid { reason: "station {station.name} names a blank code" }
  survey.column.find(code)
    else fail Invalid { reason: "station {station.name} names {code}, which isn't in the column" }
}
