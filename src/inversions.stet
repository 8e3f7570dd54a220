// Finds the contacts that break superposition, where an older unit lies on a younger one.
//
// Nothing here is stored, so the answers always follow the column as it is now.
import ./column { Column, UnitId }
import ./survey { Contact, Kind, Survey }

// A station that may be on a fault or in overturned beds. `rows` says which of its contacts are
// inversions, and `open` how many of those are yet to be explained.
pub data Candidate { station: Size, rows: List<Size>, open: Size }

// A normal contact is one that's no inversion. These names are the words in the report and the map.
pub type Status = normal | open | explained

// A depositional inversion stays open, since it may mean that the column is wrong.
table status_of_inversion(kind: Kind) -> Status {
  :unclassified or :depositional      => :open
  :fault or :intrusive or :overturned => :explained
}

// The rule in the spec's words, which the claims hold the code to.
pub spec fn comes_earlier(order: [UnitId], a: UnitId, b: UnitId) -> Bool {
  any j in 0..order.size {
    any i in 0..j { order[i] == a and order[j] == b }
  }
}

pub spec fn due_status(order: [UnitId], contact: Contact) -> Status {
  if not comes_earlier(order, contact.upper, contact.lower) { return :normal }
  if contact.kind is :fault | :intrusive | :overturned { :explained } else { :open }
}

// The rows of a station's contacts that are inversions, whatever their kinds.
pub spec fn inverted_at(survey: Survey, station: Int) -> [Int] {
  contacts = survey.stations.get(station)?.contacts else return []
  range_list(0, contacts.size).filter(row => is_inverted_at(survey, station, row))
}

pub spec fn is_inverted_at(survey: Survey, station: Int, row: Int) -> Bool {
  contact = survey.stations.get(station)?.contacts.get(row) else return false
  comes_earlier(survey.column.order, contact.upper, contact.lower)
}

// How many of a station's contacts are open inversions.
pub spec fn open_at(survey: Survey, station: Int) -> Int {
  contacts = survey.stations.get(station)?.contacts else return 0
  contacts.count(contact => due_status(survey.column.order, contact) is :open)
}

pub fn is_inversion(column: Column, contact: Contact) -> Bool {
  require column.has(contact.upper) and column.has(contact.lower)

  claim result == comes_earlier(column.order, contact.upper, contact.lower)

  column.place_of(contact.upper) < column.place_of(contact.lower)
}

pub fn status(column: Column, contact: Contact) -> Status {
  require column.has(contact.upper) and column.has(contact.lower)

  claim result == due_status(column.order, contact)

  if is_inversion(column, contact) { status_of_inversion(contact.kind) } else { :normal }
}

// The stations that have an inversion, in the order that they were recorded.
pub spec fn suspects(survey: Survey) -> [Int] {
  range_list(0, survey.stations.size).filter(station => inverted_at(survey, station).size > 0)
}

// True if the list is right for the survey as it is now.
pub spec fn is_current(listed: [Candidate], survey: Survey) -> Bool {
  listed.map(candidate => Int(candidate.station)) == suspects(survey)
    and every candidate in listed { is_right(candidate, survey) }
}

pub spec fn is_right(candidate: Candidate, survey: Survey) -> Bool {
  candidate.station < survey.stations.size
    and candidate.rows.map(row => Int(row)) == inverted_at(survey, candidate.station)
    and candidate.open == open_at(survey, candidate.station)
}

// Returns every inversion, grouped by station, in the order that they were recorded.
pub fn candidates(survey: Survey) -> List<Candidate> {
  claim is_current(result, survey)

  // Each station that's listed has inversions, and is listed with those and nothing else.
  claim every candidate in result { candidate.rows.size > 0 and is_right(candidate, survey) }

  // No station that has an inversion is left out, or listed twice.
  claim every station in 0..survey.stations.size {
    inverted_at(survey, station).size == 0
      or any candidate in result { candidate.station == station }
  }

  claim every i in 1..result.size { result[i - 1].station < result[i].station }

  var found = List<Candidate>()
  for index in 0..survey.stations.size {
    invariant found.map(candidate => Int(candidate.station))
      == range_list(0, index).filter(at => inverted_at(survey, at).size > 0)

    candidate = examine(survey, index)
    if not candidate.rows.is_empty() { found.push(candidate) }
  }

  found
}

fn examine(survey: Survey, station: Size) -> Candidate {
  require station < survey.stations.size

  claim result.station == station and is_right(result, survey)

  var rows = List<Size>(), open: Size = 0
  for row, contact in survey.stations[station].contacts {
    found = status(survey.column, contact)
    if found is not :normal { rows.push(row) }
    if found is :open { open += 1 }
  }

  Candidate { station, rows, open }
}

// Two units can't lie both ways round without a flag, and one of the ways is always normal.
pub proof fn one_way_round_is_inverted(column: Column, a: UnitId, b: UnitId) {
  require column.has(a) and column.has(b) and a != b

  claim is_inversion(column, Contact { upper: a, lower: b })
    != is_inversion(column, Contact { upper: b, lower: a })
}

// Nobody is sent back to look for a fault because the youngest unit lies on another, or because
// something lies on the oldest.
pub proof fn the_ends_are_normal(column: Column, contact: Contact) {
  require column.has(contact.upper) and column.has(contact.lower)
  require column.order.last() == contact.upper or column.order.first() == contact.lower

  claim not is_inversion(column, contact)
}
