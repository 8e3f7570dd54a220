// The survey as a GeoJSON FeatureCollection (RFC 7946), for a mapping program.
import json { Json }
import ./column { Column }
import ./inversions { Status, due_status }
import ./position { Degrees, degrees_text }
import ./survey { Contact, Kind, Station, Survey }

data Collection { tag: Text = "FeatureCollection", features: List<Feature> }
data Feature { tag: Text = "Feature", geometry: Point, properties: Properties }
data Point { tag: Text = "Point", coordinates: (json.Number, json.Number) }

// All but `station` are none at a station that has no contacts.
data Properties {
  station: Text,
  upper: Text? = none,
  upper_name: Text? = none,
  lower: Text? = none,
  lower_name: Text? = none,
  kind: Kind? = none,
  note: Text? = none,
  status: Status? = none,
}

Collection is Json { tag as "type" }
Feature is Json { tag as "type" }
Point is Json { tag as "type" }
Properties is Json { writes_null = true }

pub fn encode(survey: Survey) -> Text {
  json.pretty(json.encode(Collection { features: features(survey) }))
}

fn features(survey: Survey) -> List<Feature> {
  claim as_spots(result) == spots_for(survey)

  survey.stations.flat_map(station => features_at(survey.column, station))
}

fn features_at(column: Column, station: Station) -> List<Feature> {
  claim as_spots(result) == spots_at(column, station)

  position = station.position
  geometry = Point { coordinates: (number(position.longitude), number(position.latitude)) }
  if station.contacts.is_empty() {
    return [Feature { geometry, properties: Properties { station: station.name } }]
  }

  station.contacts.map(contact => Feature {
    geometry,
    properties: properties(column, station, contact),
  })
}

// Degrees would be written with zeros at the end, as 58.100000.
fn number(degrees: Degrees) -> json.Number {
  json.Number.of(degrees_text(degrees)) else panic("decimal degrees are a JSON number")
}

fn properties(column: Column, station: Station, contact: Contact) -> Properties {
  (upper, lower) = (column.unit(contact.upper), column.unit(contact.lower))
  Properties {
    station: station.name,
    upper: upper.code,
    upper_name: upper.name,
    lower: lower.code,
    lower_name: lower.name,
    kind: contact.kind,
    note: contact.note,
    status: inversions.status(column, contact),
  }
}

// The rest of this file says what the map has to be. It takes each status from `due_status`, as the
// claims on the report do, so the two agree.

// A Feature as a proof sees it.
spec data Spot { x: List<u8>, y: List<u8>, properties: Properties }

spec fn as_spots(listed: [Feature]) -> [Spot] {
  listed.map(feature => Spot {
    x: feature.geometry.coordinates.0.source.bytes,
    y: feature.geometry.coordinates.1.source.bytes,
    properties: feature.properties,
  })
}

spec fn spots_for(survey: Survey) -> [Spot] {
  survey.stations.flat_map(station => spots_at(survey.column, station))
}

// One for each of the station's contacts, or else one for the station itself.
spec fn spots_at(column: Column, station: Station) -> [Spot] {
  bare = Spot {
    x: degrees_text(station.position.longitude).bytes,
    y: degrees_text(station.position.latitude).bytes,
    properties: Properties { station: station.name },
  }

  if station.contacts.size == 0 { return [bare] }
  station.contacts.map(contact => Spot {
    ..bare,
    properties: Properties {
      station: station.name,
      upper: column.units.get(contact.upper)?.code,
      upper_name: column.units.get(contact.upper)?.name,
      lower: column.units.get(contact.lower)?.code,
      lower_name: column.units.get(contact.lower)?.name,
      kind: contact.kind,
      note: contact.note,
      status: due_status(column.order, contact),
    },
  })
}
