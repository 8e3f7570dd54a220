// Surveys for the tests of several modules.
import ./column { Unit, UnitId }
import ./position { Position }
import ./survey { Contact, Kind, Survey }

pub fn id_of(survey: Survey, code: Str) -> UnitId {
  survey.column.find(code) else panic("there's no unit {code}")
}

pub fn contact_of(survey: Survey, upper: Str, lower: Str) -> Contact {
  Contact { upper: id_of(survey, upper), lower: id_of(survey, lower) }
}

pub fn codes(survey: Survey) -> List<Text> {
  survey.column.order.map(id => Text(survey.column.unit(id).code))
}

// Returns a line for each station, such as "K1: T/L Cq/T", with each upper unit first.
pub fn recorded(survey: Survey) -> List<Text> {
  survey.stations.map(station => {
    var line = "{station.name}:"
    for contact in station.contacts {
      line.add(" {survey.column.unit(contact.upper).code}/{survey.column.unit(contact.lower).code}")
    }

    line
  })
}

// Returns the kind and the note of each contact at the station.
pub fn remarks(survey: Survey, station: Int) -> List<(Kind, Text)> {
  survey.stations[station].contacts.map(contact => (contact.kind, contact.note))
}

// The column at Knockan Crag, with no stations yet.
pub fn legend() -> Survey {
  var survey = Survey.new()
  for place, (code, name) in [
    ("L", "Lewisian Gneiss"),
    ("M", "Moine Schist"),
    ("T", "Torridon Sandstone"),
    ("Cq", "Basal Quartzite"),
    ("Cf", "Fucoid Beds"),
    ("Od", "Durness Limestone"),
  ] {
    _ = survey.add_unit(place, Unit { code, name })
  }

  survey
}

// A traverse up the crag. At K2, the Moine Thrust has put old schist on younger limestone.
pub fn knockan() -> Survey {
  var survey = legend()
  survey.add_station("K1", Position { latitude: 58.0335, longitude: -5.0712 })
  survey.add_contact(0, contact_of(survey, "T", "L"))
  survey.add_contact(0, contact_of(survey, "Cq", "T"))
  survey.add_station("K2", Position { latitude: 58.0341, longitude: -5.0689 })
  survey.add_contact(1, contact_of(survey, "Od", "Cq"))
  survey.add_contact(1, contact_of(survey, "M", "Od"))
  survey
}

// Three units, and three stations that have long names or positions but no contacts yet.
pub fn crag_north() -> Survey {
  var survey = Survey.new()
  for place, (code, name) in [
    ("L", "Lewisian Gneiss"),
    ("M", "Moine Schist"),
    ("Od", "Durness Limestone"),
  ] {
    _ = survey.add_unit(place, Unit { code, name })
  }

  survey.add_station("JS-009", Position { latitude: 58.034112, longitude: -5.068934 })
  survey.add_station("Knockan Crag north 2", Position {
    latitude: -33.123456,
    longitude: -118.123456,
  })

  survey.add_station("Knockan Crag north 3", Position { latitude: 58.1, longitude: -5.1 })
  survey
}

// Four stations with five inversions, of which C's two are alike. Nothing is classified yet.
pub fn assynt() -> Survey {
  var survey = crag_north()
  while not survey.stations.is_empty() { survey.remove_station(0) }
  _ = survey.add_unit(3, Unit { code: "Sp", name: "Canisp Porphyry" })
  survey.add_station("A", Position { latitude: 58.1, longitude: -5.1 })
  survey.add_station("B", Position { latitude: 58.2, longitude: -5.2 })
  survey.add_station("C", Position { latitude: 58.3, longitude: -5.3 })
  survey.add_station("D", Position { latitude: -33.123456, longitude: 118.000001 })
  for (at, upper, lower) in [
    (0, "M", "Od"),
    (1, "Od", "Sp"),
    (1, "Sp", "Od"),
    (1, "L", "M"),
    (2, "M", "Od"),
    (2, "M", "Od"),
  ] {
    survey.add_contact(at, contact_of(survey, upper, lower))
  }

  survey
}

// The same, after A and B have been looked at again.
pub fn assynt_classified() -> Survey {
  var survey = assynt()
  survey.classify_contact(0, 0, :fault, "Moine Thrust")
  survey.classify_contact(1, 0, :intrusive, "")
  survey.classify_contact(1, 2, :depositional, "check way-up")
  survey
}

// The schist is on the limestone at both A and B, and B's contact has been explained.
pub fn thrust_and_sill() -> Survey {
  var survey = Survey.new()
  _ = survey.add_unit(0, Unit { code: "M", name: "Moine Schist" })
  _ = survey.add_unit(1, Unit { code: "Od", name: "Durness Limestone" })
  survey.add_station("A", Position { latitude: 58.1, longitude: -5.1 })
  survey.add_station("B", Position { latitude: 58.2, longitude: -5.2 })
  for at in 0..2 { survey.add_contact(at, contact_of(survey, "M", "Od")) }
  survey.classify_contact(1, 0, :intrusive, "sill")
  survey
}

// A has M over Od, and B has Od over Q. Both are inversions, and no contact uses Qa.
pub fn thrust_and_till() -> Survey {
  var survey = Survey.new()
  for place, (code, name) in [
    ("M", "Moine Schist"),
    ("Od", "Durness Limestone"),
    ("Q", "Till"),
    ("Qa", "Alluvium"),
  ] {
    _ = survey.add_unit(place, Unit { code, name })
  }

  survey.add_station("A", Position { latitude: 58.1, longitude: -5.1 })
  survey.add_station("B", Position { latitude: 58.2, longitude: -5.2 })
  survey.add_contact(0, contact_of(survey, "M", "Od"))
  survey.add_contact(1, contact_of(survey, "Od", "Q"))
  survey
}

// X is a field code for what turns out to be Od. The two never meet, and no contact uses Qa.
pub fn grey_carbonate() -> Survey {
  var survey = thrust_and_till()
  while not survey.stations.is_empty() { survey.remove_station(0) }
  _ = survey.add_unit(1, Unit { code: "X", name: "Grey carbonate" })
  _ = survey.add_unit(2, Unit { code: "Cq", name: "Basal Quartzite" })
  survey.add_station("A", Position { latitude: 58.1, longitude: -5.1 })
  survey.add_station("B", Position { latitude: 58.2, longitude: -5.2 })
  survey.add_station("C", Position { latitude: 58.3, longitude: -5.3 })
  for (at, upper, lower) in [
    (0, "M", "X"),
    (0, "M", "Od"),
    (1, "X", "Cq"),
    (1, "Q", "X"),
    (2, "Cq", "X"),
  ] {
    survey.add_contact(at, contact_of(survey, upper, lower))
  }

  survey.classify_contact(0, 0, :fault, "Moine Thrust")
  survey.classify_contact(2, 0, :overturned, "")
  survey
}

// A legend whose names have one another's words, and one station with no contacts yet.
pub fn shared_words() -> Survey {
  var survey = Survey.new()
  for place, (code, name) in [
    ("Cs", "Shale"),
    ("Cb", "Basalt"),
    ("Cl", "Limestone/Shale"),
    ("J1", "Bed A"),
    ("J2", "Bed B"),
    ("Sm", "Sandstone and mudstone"),
    ("Ms", "Mudstone and sandstone"),
    ("Gn", "Gneiss/Granulite"),
    ("Ga", "Granite"),
    ("K1", "Gault Unit A"),
    ("K2", "Gault Unit U"),
  ] {
    _ = survey.add_unit(place, Unit { code, name })
  }

  survey.add_station("A", Position { latitude: 58.1, longitude: -5.1 })
  survey
}
