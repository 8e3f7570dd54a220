// The survey as a GeoJSON FeatureCollection (RFC 7946), for a mapping program.
import json { Json }
import ./column { Column }
import ./inversions { Status }
import ./position { Degrees, degrees_text }
import ./survey { Contact, Kind, Station, Survey }

data Collection { tag: Text = "FeatureCollection", features: List<Feature> }
data Feature { tag: Text = "Feature", geometry: Point, properties: Properties }
data Point { tag: Text = "Point", coordinates: (json.Number, json.Number) }

// All but `station` are none at a station that has no contacts.
data Properties {
  station: Text,
  upper: Text? = none,
  upper_name: Text? = none,
  lower: Text? = none,
  lower_name: Text? = none,
  kind: Kind? = none,
  note: Text? = none,
  status: Status? = none,
}

Collection is Json { tag as "type" }
Feature is Json { tag as "type" }
Point is Json { tag as "type" }
Properties is Json { writes_null = true }

pub fn encode(survey: Survey) -> Text {
  json.pretty(json.encode(Collection { features: features(survey) }))
}

fn features(survey: Survey) -> List<Feature> {
  survey.stations.flat_map(station => features_at(survey.column, station))
}

fn features_at(column: Column, station: Station) -> List<Feature> {
  position = station.position
  geometry = Point { coordinates: (number(position.longitude), number(position.latitude)) }
  if station.contacts.is_empty() {
    return [Feature { geometry, properties: Properties { station: station.name } }]
  }

  station.contacts.map(contact => Feature {
    geometry,
    properties: properties(column, station, contact),
  })
}

// Degrees would be written with zeros at the end, as 58.100000.
fn number(degrees: Degrees) -> json.Number {
  json.Number.of(degrees_text(degrees)) else panic("decimal degrees are a JSON number")
}

fn properties(column: Column, station: Station, contact: Contact) -> Properties {
  (upper, lower) = (column.unit(contact.upper), column.unit(contact.lower))
  Properties {
    station: station.name,
    upper: upper.code,
    upper_name: upper.name,
    lower: lower.code,
    lower_name: lower.name,
    kind: contact.kind,
    note: contact.note,
    status: inversions.status(column, contact),
  }
}
