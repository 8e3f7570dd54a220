// The list of inversions in words, for the evening's map work.
import ./column { Column, Unit, UnitId }
import ./inversions { Candidate, inverted_at, is_current, suspects }
import ./survey { Contact, Survey }

pub const title = "Candidate faults or overturned beds"

// A heading that names a station, or one of the inversions below it.
pub data Line { station: Size, text: Text, is_heading: Bool = false }

pub fn lines(survey: Survey, candidates: [Candidate]) -> List<Line> {
  proved require is_current(candidates, survey)

  claim as_rows(result) == suspects(survey).flat_map(station => rows_for(survey, station))

  // The list has as many inversions as the summary counts, and every line leads to a station.
  claim result.count(line => not line.is_heading) == total(candidates)
  claim every line in result { line.station < survey.stations.size }

  var listed = List<Line>()
  for at, candidate in candidates {
    invariant as_rows(listed) == suspects(survey)[..at].flat_map(each => rows_for(survey, each))
    invariant listed.count(line => not line.is_heading) == total(candidates[..at])

    spec before = listed
    station = survey.stations[candidate.station]
    heading = "Station {station.name} at {station.position}"
    listed.push(Line { station: candidate.station, text: heading, is_heading: true })
    for row, contact in candidate.inversions {
      invariant as_rows(listed) == as_rows(before) + rows_for(survey, candidate.station)[..row + 1]
      invariant listed.count(line => not line.is_heading) == total(candidates[..at]) + row

      listed.push(Line { station: candidate.station, text: "  {describe(survey.column, contact)}" })
    }
  }

  listed
}

pub fn summary(candidates: [Candidate]) -> Text {
  claim result == summary_of(total(candidates), candidates.size)

  if candidates.is_empty() { return "No inversions" }
  count = candidates.sum(candidate => candidate.inversions.size)
  stations = candidates.size.with_noun("station", "stations")
  "{count.with_noun("inversion", "inversions")} at {stations}"
}

fn describe(column: Column, contact: Contact) -> Text {
  claim result == named(column, contact.upper) + " over younger " + named(column, contact.lower)

  "{full_name(column.unit(contact.upper))} over younger {full_name(column.unit(contact.lower))}"
}

fn full_name(unit: Unit) -> Text {
  if unit.name.is_empty() { unit.code } else { "{unit.code} ({unit.name})" }
}

// The rest of this file says what the report has to be, and shares no code with what makes it.

// A Line as a proof sees it, with no limit on its size.
spec data Row { station: Int, text: List<u8>, is_heading: Bool }

spec fn as_rows(listed: [Line]) -> [Row] {
  listed.map(line => Row {
    station: line.station,
    text: line.text.bytes,
    is_heading: line.is_heading,
  })
}

// A station's heading, and then each of its inversions.
spec fn rows_for(survey: Survey, station: Int) -> [Row] {
  here = survey.stations.get(station) else return []
  heading = "Station " + here.name + " at " + here.position.text()
  inversions = inverted_at(survey, station).map(contact => {
    (upper, lower) = (named(survey.column, contact.upper), named(survey.column, contact.lower))
    Row { station, text: "  " + upper + " over younger " + lower, is_heading: false }
  })

  [Row { station, text: heading, is_heading: true }] + inversions
}

spec fn named(column: Column, id: UnitId) -> [u8] {
  unit = column.units.get(id) else return []
  if unit.name == "" { unit.code.bytes } else { unit.code.bytes + " (" + unit.name + ")" }
}

spec fn total(candidates: [Candidate]) -> Int {
  candidates.sum(candidate => candidate.inversions.size)
}

spec fn summary_of(inversions: Int, stations: Int) -> [u8] {
  if stations == 0 { return "No inversions".bytes }
  counted(inversions, "inversion") + " at " + counted(stations, "station")
}

spec fn counted(count: Int, noun: [u8]) -> [u8] {
  decimal_with_commas(count) + " " + noun + if count == 1 { "" } else { "s" }
}

// The summary counts every inversion in the survey, and every station that has one.
pub proof fn summary_counts_the_survey(survey: Survey, candidates: [Candidate]) {
  require is_current(candidates, survey)

  spec count = range_list(0, survey.stations.size).sum(at => inverted_at(survey, at).size)
  claim summary(candidates) == summary_of(count, suspects(survey).size)

  // Nobody is told that all is in order while a contact isn't.
  claim (summary(candidates) == "No inversions")
    == every at in 0..survey.stations.size { inverted_at(survey, at).size == 0 }

  prove candidates.size == suspects(survey).size
  prove every i in 0..candidates.size { candidates[i].station == suspects(survey)[i] }
  prove total(candidates) == suspects(survey).sum(at => inverted_at(survey, at).size)
  filter_sum(
    range_list(0, survey.stations.size),
    at => inverted_at(survey, at).size > 0,
    at => inverted_at(survey, at).size,
  )
  prove total(candidates) == count
}
