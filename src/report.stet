// The list of inversions in words, for the evening's map work.
import ./column { Column, Unit }
import ./inversions { Candidate }
import ./survey { Contact, Survey }

pub const title = "Candidate faults or overturned beds"

// A heading that names a station, or one of the inversions below it.
pub data Line { station: Size, text: Text, is_heading: Bool = false }

pub fn lines(survey: Survey, candidates: [Candidate]) -> List<Line> {
  var listed = List<Line>()
  for candidate in candidates {
    station = survey.stations[candidate.station]
    heading = "Station {station.name} at {station.position}"
    listed.push(Line { station: candidate.station, text: heading, is_heading: true })
    for contact in candidate.inversions {
      listed.push(Line { station: candidate.station, text: "  {describe(survey.column, contact)}" })
    }
  }

  listed
}

pub fn summary(candidates: [Candidate]) -> Text {
  if candidates.is_empty() { return "No inversions" }
  count = candidates.sum(candidate => candidate.inversions.size)
  stations = candidates.size.with_noun("station", "stations")
  "{count.with_noun("inversion", "inversions")} at {stations}"
}

fn describe(column: Column, contact: Contact) -> Text {
  "{full_name(column.unit(contact.upper))} over younger {full_name(column.unit(contact.lower))}"
}

fn full_name(unit: Unit) -> Text {
  if unit.name.is_empty() { unit.code } else { "{unit.code} ({unit.name})" }
}
