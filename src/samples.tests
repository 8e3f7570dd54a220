// Surveys for the tests of several modules, and short ways to read one back.
import ./column { Unit, UnitId }
import ./position { Latitude, Longitude, Position }
import ./survey { Contact, Kind, StationName, Survey }

const knockan_column: List<(Str, Str)> = [
  ("L", "Lewisian Gneiss"),
  ("M", "Moine Schist"),
  ("T", "Torridon Sandstone"),
  ("Cq", "Basal Quartzite"),
  ("Cf", "Fucoid Beds"),
  ("Od", "Durness Limestone"),
]

// The column at Knockan Crag, with no stations yet.
pub fn legend() -> Survey { sample(knockan_column, []) }

// A traverse up the crag. At K2, the Moine Thrust has put old schist on younger limestone.
pub fn knockan() -> Survey {
  sample(knockan_column, [
    stop("K1", 58.0335, -5.0712, [over("T", "L"), over("Cq", "T")]),
    stop("K2", 58.0341, -5.0689, [over("Od", "Cq"), over("M", "Od")]),
  ])
}

// Three stations that have long names or positions, but no contacts yet.
pub fn crag_north() -> Survey {
  sample(
    [("L", "Lewisian Gneiss"), ("M", "Moine Schist"), ("Od", "Durness Limestone")],
    [
      stop("JS-009", 58.034112, -5.068934),
      stop("Knockan Crag north 2", -33.123456, -118.123456),
      stop("Knockan Crag north 3", 58.1, -5.1),
    ],
  )
}

const assynt_column: List<(Str, Str)> = [
  ("L", "Lewisian Gneiss"),
  ("M", "Moine Schist"),
  ("Od", "Durness Limestone"),
  ("Sp", "Canisp Porphyry"),
]

// Four stations with five inversions, of which C's two are alike. Nothing is classified yet.
pub fn assynt() -> Survey {
  sample(assynt_column, [
    stop("A", 58.1, -5.1, [over("M", "Od")]),
    stop("B", 58.2, -5.2, [over("Od", "Sp"), over("Sp", "Od"), over("L", "M")]),
    stop("C", 58.3, -5.3, [over("M", "Od"), over("M", "Od")]),
    stop("D", -33.123456, 118.000001),
  ])
}

// The same, after A and B have been looked at again.
pub fn assynt_classified() -> Survey {
  sample(assynt_column, [
    stop("A", 58.1, -5.1, [over("M", "Od", :fault, "Moine Thrust")]),
    stop("B", 58.2, -5.2, [
      over("Od", "Sp", :intrusive),
      over("Sp", "Od"),
      over("L", "M", :depositional, "check way-up"),
    ]),
    stop("C", 58.3, -5.3, [over("M", "Od"), over("M", "Od")]),
    stop("D", -33.123456, 118.000001),
  ])
}

// The same inversion is open at A and explained at B.
pub fn open_and_explained() -> Survey {
  sample(
    [("M", "Moine Schist"), ("Od", "Durness Limestone")],
    [
      stop("A", 58.1, -5.1, [over("M", "Od")]),
      stop("B", 58.2, -5.2, [over("M", "Od", :intrusive, "sill")]),
    ],
  )
}

// Each station has one open inversion, and no contact uses Qa.
pub fn two_inversions() -> Survey {
  column = [("M", "Moine Schist"), ("Od", "Durness Limestone"), ("Q", "Till"), ("Qa", "Alluvium")]
  sample(column, [
    stop("A", 58.1, -5.1, [over("M", "Od")]),
    stop("B", 58.2, -5.2, [over("Od", "Q")]),
  ])
}

// X is a field code for what turns out to be Od. The two never meet, and no contact uses Qa.
pub fn grey_carbonate() -> Survey {
  column = [
    ("M", "Moine Schist"),
    ("X", "Grey carbonate"),
    ("Cq", "Basal Quartzite"),
    ("Od", "Durness Limestone"),
    ("Q", "Till"),
    ("Qa", "Alluvium"),
  ]
  sample(column, [
    stop("A", 58.1, -5.1, [over("M", "X", :fault, "Moine Thrust"), over("M", "Od")]),
    stop("B", 58.2, -5.2, [over("X", "Cq"), over("Q", "X")]),
    stop("C", 58.3, -5.3, [over("Cq", "X", :overturned)]),
  ])
}

// A legend whose names have one another's words, and one station with no contacts yet.
pub fn shared_words() -> Survey {
  column = [
    ("Cs", "Shale"),
    ("Cb", "Basalt"),
    ("Cl", "Limestone/Shale"),
    ("J1", "Bed A"),
    ("J2", "Bed B"),
    ("Sm", "Sandstone and mudstone"),
    ("Ms", "Mudstone and sandstone"),
    ("Gn", "Gneiss/Granulite"),
    ("Ga", "Granite"),
    ("K1", "Gault Unit A"),
    ("K2", "Gault Unit U"),
  ]
  sample(column, [stop("A", 58.1, -5.1)])
}

// A station and a contact as they're written above, with units named by their codes.
data Stop { name: StationName, position: Position, contacts: List<Seen> }
data Seen { upper: Text, lower: Text, kind: Kind, note: Text }

fn stop(name: Str, latitude: Latitude, longitude: Longitude, contacts: [Seen] = []) -> Stop {
  Stop { name, position: Position { latitude, longitude }, contacts }
}

fn over(upper: Str, lower: Str, kind: Kind = :unclassified, note: Str = "") -> Seen {
  Seen { upper, lower, kind, note }
}

// `column` has each unit's code and name, oldest first.
fn sample(column: [(Str, Str)], stops: [Stop]) -> Survey {
  var survey = Survey.new()

  // The youngest is added first, so that a unit's id says nothing about its place.
  for (code, name) in reverse column { _ = survey.add_unit(0, Unit { code, name }) }
  for at, Stop { name, position, contacts } in stops {
    survey.add_station(name, position)
    for Seen { upper, lower, kind, note } in contacts {
      survey.add_contact(at, Contact { ..contact_of(survey, upper, lower), kind, note })
    }
  }

  survey
}

pub fn id_of(survey: Survey, code: Str) -> UnitId {
  survey.column.find(code) else panic("there's no unit {code}")
}

pub fn contact_of(survey: Survey, upper: Str, lower: Str) -> Contact {
  Contact { upper: id_of(survey, upper), lower: id_of(survey, lower) }
}

pub fn codes(survey: Survey) -> List<Text> {
  survey.column.order.map(id => Text(survey.column.unit(id).code))
}

// Returns a line for each station, such as "K1: T/L Cq/T", with each upper unit first.
pub fn recorded(survey: Survey) -> List<Text> {
  survey.stations.map(station => {
    var line = "{station.name}:"
    for contact in station.contacts {
      line.add(" {survey.column.unit(contact.upper).code}/{survey.column.unit(contact.lower).code}")
    }

    line
  })
}

// Returns the kind and the note of each contact at the station.
pub fn remarks(survey: Survey, station: Int) -> List<(Kind, Text)> {
  survey.stations[station].contacts.map(contact => (contact.kind, contact.note))
}
