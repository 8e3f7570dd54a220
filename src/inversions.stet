// Finds the contacts that break superposition, where an older unit lies on a younger one.
//
// Nothing here is stored, so the answers always follow the column as it is now.
import ./column { Column, UnitId }
import ./survey { Contact, Survey }

// A station that may be on a fault or in overturned beds, and the inversions that suggest it.
pub data Candidate { station: Size, inversions: List<Contact> }

// The rule in the spec's words, which the claims hold the code to.
pub spec fn comes_earlier(order: [UnitId], a: UnitId, b: UnitId) -> Bool {
  any j in 0..order.size {
    any i in 0..j { order[i] == a and order[j] == b }
  }
}

pub spec fn inverted_at(survey: Survey, station: Int) -> [Contact] {
  require 0 <= station < survey.stations.size

  survey.stations[station].contacts.filter(
    contact => comes_earlier(survey.column.order, contact.upper, contact.lower)
  )
}

pub fn is_inversion(column: Column, contact: Contact) -> Bool {
  require column.has(contact.upper) and column.has(contact.lower)

  claim result == comes_earlier(column.order, contact.upper, contact.lower)

  column.place_of(contact.upper) < column.place_of(contact.lower)
}

// The stations that have an inversion, in the order that they were recorded.
pub spec fn suspects(survey: Survey) -> [Int] {
  range_list(0, survey.stations.size).filter(station => inverted_at(survey, station).size > 0)
}

// True if the list is right for the survey as it is now.
pub spec fn is_current(listed: [Candidate], survey: Survey) -> Bool {
  listed.map(candidate => Int(candidate.station)) == suspects(survey)
    and every candidate in listed {
      candidate.station < survey.stations.size
        and candidate.inversions == inverted_at(survey, candidate.station)
    }
}

// Returns every inversion, grouped by station, in the order that they were recorded.
pub fn candidates(survey: Survey) -> List<Candidate> {
  claim is_current(result, survey)

  // Each station that's listed has inversions, and is listed with those and nothing else.
  claim every candidate in result {
    candidate.station < survey.stations.size
      and candidate.inversions.size > 0
      and candidate.inversions == inverted_at(survey, candidate.station)
  }

  // No station that has an inversion is left out, or listed twice.
  claim every station in 0..survey.stations.size {
    inverted_at(survey, station).size == 0
      or any candidate in result { candidate.station == station }
  }

  claim every i in 1..result.size { result[i - 1].station < result[i].station }

  var found = List<Candidate>()
  for index, station in survey.stations {
    invariant found.map(candidate => Int(candidate.station))
      == range_list(0, index).filter(at => inverted_at(survey, at).size > 0)
    invariant every candidate in found {
      candidate.station < index and candidate.inversions == inverted_at(survey, candidate.station)
    }

    inversions = station.contacts.filter(contact => is_inversion(survey.column, contact))
    if not inversions.is_empty() { found.push(Candidate { station: index, inversions }) }
  }

  found
}

// Two units can't lie both ways round without a flag, and one of the ways is always normal.
pub proof fn one_way_round_is_inverted(column: Column, a: UnitId, b: UnitId) {
  require column.has(a) and column.has(b) and a != b

  claim is_inversion(column, Contact { upper: a, lower: b })
    != is_inversion(column, Contact { upper: b, lower: a })
}

// Nobody is sent back to look for a fault because the youngest unit lies on another, or because
// something lies on the oldest.
pub proof fn the_ends_are_normal(column: Column, contact: Contact) {
  require column.has(contact.upper) and column.has(contact.lower)
  require column.order.last() == contact.upper or column.order.first() == contact.lower

  claim not is_inversion(column, contact)
}
