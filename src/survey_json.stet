// The survey as a JSON file, which a person can read and edit. There a contact names its units by
// their codes.
import json { Json }
import ./column { Unit, UnitId }
import ./position { Latitude, Longitude, Position }
import ./survey { Contact, Station, StationName, Survey }
import ./unit_code { read_code }

data SavedSurvey { column: List<SavedUnit>, stations: List<SavedStation> = [] }
data SavedUnit { code: Text, name: Text = "" }
data SavedContact { upper: Text, lower: Text }

data SavedStation {
  name: StationName,
  latitude: Latitude,
  longitude: Longitude,
  contacts: List<SavedContact> = [],
}

SavedSurvey is Json { is_saved = true }

pub data Invalid { reason: Text }

pub fn encode(survey: Survey) -> Text {
  units = survey.column.order.map(id => {
    unit = survey.column.unit(id)
    SavedUnit { code: unit.code, name: unit.name }
  })

  stations = survey.stations.map(station => saved_station(survey, station))
  json.pretty(json.encode(SavedSurvey { column: units, stations })) + "\n"
}

fn saved_station(survey: Survey, station: Station) -> SavedStation {
  SavedStation {
    name: station.name,
    latitude: station.position.latitude,
    longitude: station.position.longitude,
    contacts: station.contacts.map(contact => SavedContact {
      upper: survey.column.unit(contact.upper).code,
      lower: survey.column.unit(contact.lower).code,
    }),
  }
}

// The file may have been edited by hand, so all that's in it is entered again, under the same rules
// as at the keyboard. An unknown field is refused, because the next save would drop it.
pub fn decode(bytes: [u8]) -> Survey {
  saved = json.decode_saved<SavedSurvey>(bytes) catch e { fail Invalid { reason: "{e}" } }
  var survey = Survey.new()
  for place, unit in saved.column {
    code = read_code(unit.code) else fail Invalid { reason: "unit {place + 1} has a blank code" }
    _ = survey.add_unit(place, Unit { code, name: unit.name }) catch _ {
      fail Invalid { reason: "two units have the code {code}" }
    }
  }

  for index, station in saved.stations {
    position = Position { latitude: station.latitude, longitude: station.longitude }
    survey.add_station(station.name, position)
    for contact in station.contacts {
      upper = find_unit(survey, station, contact.upper)
      lower = find_unit(survey, station, contact.lower)
      survey.add_contact(index, Contact { upper, lower }) catch _ {
        fail Invalid { reason: "station {station.name} has {contact.upper} on top of itself" }
      }
    }
  }

  survey
}

fn find_unit(survey: Survey, station: SavedStation, written: Str) -> UnitId {
  code = read_code(written)
    else fail Invalid { reason: "station {station.name} names a blank code" }
  survey.column.find(code)
    else fail Invalid { reason: "station {station.name} names {code}, which isn't in the column" }
}
