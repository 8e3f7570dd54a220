// The list of inversions in words, for the evening's map work.
import ./column { Column, Unit, UnitId }
import ./inversions { Candidate, due_status, inverted_at, is_current, open_at, suspects }
import ./survey { Contact, Survey }

pub const title = "Candidate faults or overturned beds"

// A station's heading, one of the inversions below it, or the line above the explained stations.
pub type Line = heading(station: Size) | inversion(station: Size, row: Size) | divider

pub fn Line.station(self) -> Size? {
  match self {
    :heading(station) | :inversion(station, _) => station
    :divider => none
  }
}

// Lists the stations that have an open inversion, and then the rest.
pub fn lines(survey: Survey, candidates: [Candidate]) -> List<Line> {
  proved require is_current(candidates, survey)

  claim as_entries(result) == entries_for(survey)

  // The list has as many inversions as the summary counts, and each line leads where it says.
  claim result.count(line => line is :inversion(_, _)) == total(candidates)
  claim every line in result { is_in(survey, line) }

  var open = List<Line>(), explained = List<Line>()
  for candidate in candidates {
    edit part = if candidate.open > 0 { open } else { explained }
    part.push(:heading(candidate.station))
    for row in candidate.rows { part.push(:inversion(candidate.station, row)) }
  }

  if explained.is_empty() { open } else { open + [:divider] + explained }
}

// Returns the first open inversion below this line, or else the line itself.
pub fn next_open(survey: Survey, listed: [Line], line: Line) -> Line {
  claim if listed.find(line) is some(at) {
    result == (listed[at + 1..].first_where(each => is_due_open(survey, each)) else line)
  }

  at = listed.find(line) else panic("the line is in the list")
  listed[at + 1..].first_where(each => is_open(survey, each)) else line
}

fn is_open(survey: Survey, line: Line) -> Bool {
  claim result == is_due_open(survey, line)

  line is :inversion(station, row)
    and inversions.status(survey.column, survey.stations[station].contacts[row]) is :open
}

pub fn text(survey: Survey, line: Line) -> Text {
  claim result == words_for(survey, line)

  match line {
    :heading(at) => "Station {survey.stations[at].name} at {survey.stations[at].position}"
    :inversion(at, row) => "  {describe(survey.column, survey.stations[at].contacts[row])}"
    :divider => "Explained stations"
  }
}

pub fn summary(candidates: [Candidate]) -> Text {
  claim result == summary_of(total_open(candidates), total(candidates), candidates.size)

  if candidates.is_empty() { return "No inversions" }
  count = candidates.sum(candidate => candidate.rows.size)
  open = candidates.sum(candidate => Int(candidate.open))
  stations = candidates.size.with_noun("station", "stations")
  whole = "{count.with_noun("inversion", "inversions")} at {stations}"
  if open == count { whole } else { "{open.with_commas()} open of {whole}" }
}

fn describe(column: Column, contact: Contact) -> Text {
  claim result == described(column, contact)

  (upper, lower) = (full_name(column.unit(contact.upper)), full_name(column.unit(contact.lower)))
  var words = "{upper} over younger {lower}"
  if contact.kind is not :unclassified {
    words.add(" [{inversions.status(column, contact).name}: {contact.kind.name}]")
  }

  if not contact.note.is_empty() { words.add("; note: {contact.note}") }
  words
}

fn full_name(unit: Unit) -> Text {
  if unit.name.is_empty() { unit.code } else { "{unit.code} ({unit.name})" }
}

// The rest of this file says what the report has to be, and shares no code with what makes it.

// A Line as a proof sees it, with no limit on its numbers.
spec type Entry = heading(Int) | inversion(Int, Int) | divider

spec fn as_entries(listed: [Line]) -> [Entry] {
  listed.map(line => match line {
    :heading(station) => Entry.heading(station)
    :inversion(station, row) => Entry.inversion(station, row)
    :divider => Entry.divider
  })
}

spec fn entries_for(survey: Survey) -> [Entry] {
  open = suspects(survey).filter(station => open_at(survey, station) > 0)
  explained = suspects(survey).filter(station => open_at(survey, station) == 0)
  open.flat_map(station => entries_at(survey, station))
    + (if explained.size == 0 { [] } else { [Entry.divider] })
    + explained.flat_map(station => entries_at(survey, station))
}

// A station's heading, and then each of its inversions.
spec fn entries_at(survey: Survey, station: Int) -> [Entry] {
  [Entry.heading(station)] + inverted_at(survey, station).map(row => Entry.inversion(station, row))
}

spec fn is_in(survey: Survey, line: Line) -> Bool {
  match line {
    :heading(at) => at < survey.stations.size
    :inversion(at, row) => at < survey.stations.size and row < survey.stations[at].contacts.size
    :divider => true
  }
}

spec fn is_due_open(survey: Survey, line: Line) -> Bool {
  line is :inversion(at, row)
    and survey.stations.get(at)?.contacts.get(row) is some(contact)
    and due_status(survey.column.order, contact) is :open
}

spec fn words_for(survey: Survey, line: Line) -> [u8] {
  match line {
    :heading(at) => {
      here = survey.stations.get(at) else return []
      "Station " + here.name + " at " + here.position.text()
    }
    :inversion(at, row) => {
      contact = survey.stations.get(at)?.contacts.get(row) else return []
      "  " + described(survey.column, contact)
    }
    :divider => "Explained stations".bytes
  }
}

spec fn described(column: Column, contact: Contact) -> [u8] {
  status = due_status(column.order, contact)
  tag = " [".bytes + status.name + ": " + contact.kind.name + "]"
  named(column, contact.upper)
    + " over younger "
    + named(column, contact.lower)
    + (if contact.kind is :unclassified { [] } else { tag })
    + (if contact.note == "" { [] } else { "; note: ".bytes + contact.note })
}

spec fn named(column: Column, id: UnitId) -> [u8] {
  unit = column.units.get(id) else return []
  if unit.name == "" { unit.code.bytes } else { unit.code.bytes + " (" + unit.name + ")" }
}

spec fn total(candidates: [Candidate]) -> Int { candidates.sum(candidate => candidate.rows.size) }

spec fn total_open(candidates: [Candidate]) -> Int { candidates.sum(candidate => candidate.open) }

spec fn summary_of(open: Int, inversions: Int, stations: Int) -> [u8] {
  if stations == 0 { return "No inversions".bytes }
  (if open == inversions { [] } else { decimal_with_commas(open) + " open of " })
    + counted(inversions, "inversion")
    + " at "
    + counted(stations, "station")
}

spec fn counted(count: Int, noun: [u8]) -> [u8] {
  decimal_with_commas(count) + " " + noun + if count == 1 { "" } else { "s" }
}

// The summary counts every inversion in the survey, every open one, and every station that has one.
pub proof fn summary_counts_the_survey(survey: Survey, candidates: [Candidate]) {
  require is_current(candidates, survey)

  spec count = range_list(0, survey.stations.size).sum(at => inverted_at(survey, at).size)
  spec open = range_list(0, survey.stations.size).sum(at => open_at(survey, at))
  claim summary(candidates) == summary_of(open, count, suspects(survey).size)

  // Nobody is told that all is in order while a contact isn't.
  claim (summary(candidates) == "No inversions")
    == every at in 0..survey.stations.size { inverted_at(survey, at).size == 0 }

  prove candidates.size == suspects(survey).size
  prove every i in 0..candidates.size { candidates[i].station == suspects(survey)[i] }
  prove total(candidates) == suspects(survey).sum(at => inverted_at(survey, at).size)
  filter_sum(
    range_list(0, survey.stations.size),
    at => inverted_at(survey, at).size > 0,
    at => inverted_at(survey, at).size,
  )
  prove total(candidates) == count
}
