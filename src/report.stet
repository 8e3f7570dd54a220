// The list of inversions in words, for the evening's map work.
import ./column { Column, Unit, UnitId }
import ./inversions {
  Candidate, comes_earlier, due_status, inverted_at, is_current, is_inverted_at, is_right, open_at,
  suspects,
}
import ./survey { Contact, Survey }

pub const title = "Candidate faults or overturned beds"

// A station's heading, one of the inversions below it, or the line above the explained stations.
pub type Line = heading(station: Size) | inversion(station: Size, row: Size) | divider

pub fn Line.station(self) -> Size? {
  match self {
    :heading(station) | :inversion(station, _) => station
    :divider => none
  }
}

// Lists the stations that have an open inversion, and then the rest.
pub fn lines(survey: Survey, candidates: [Candidate]) -> List<Line> {
  proved require is_current(candidates, survey)

  claim as_entries(result) == entries_for(survey)

  // The list has as many inversions as the summary counts, and each line leads where it says.
  claim result.count(line => line is :inversion(_, _)) == total(candidates)
  claim every line in result { is_in(survey, line) }

  // Each inversion is below its own station's heading.
  claim is_grouped(result)

  open = section(survey, candidates, has_open: true)
  explained = section(survey, candidates, has_open: false)
  if explained.is_empty() { open } else { open + [:divider] + explained }
}

// Lists the stations that have an open inversion, or else those that have none.
fn section(survey: Survey, candidates: [Candidate], has_open: Bool) -> List<Line> {
  proved require is_current(candidates, survey)

  claim as_entries(result) == entries_of(survey, suspects(survey), has_open)
  claim result.count(line => line is :inversion(_, _)) == total_in(candidates, has_open)
  claim every line in result { is_in(survey, line) }
  claim is_grouped(result)

  var listed = List<Line>()
  for at, candidate in candidates {
    invariant as_entries(listed) == entries_of(survey, suspects(survey)[..at], has_open)

    if (candidate.open > 0) == has_open { listed.append(station_lines(survey, candidate)) }
  }

  listed
}

fn station_lines(survey: Survey, candidate: Candidate) -> List<Line> {
  proved require is_right(candidate, survey)

  claim as_entries(result) == entries_at(survey, candidate.station)
  claim result.count(line => line is :inversion(_, _)) == candidate.rows.size
  claim every line in result { is_in(survey, line) }
  claim is_grouped(result)

  [Line.heading(candidate.station)]
    + candidate.rows.map(row => Line.inversion(candidate.station, row))
}

pub fn text(survey: Survey, line: Line) -> Text {
  claim result == words_for(survey, line)

  match line {
    :heading(at) => "Station {survey.stations[at].name} at {survey.stations[at].position}"
    :inversion(at, row) => "  {describe(survey.column, survey.stations[at].contacts[row])}"
    :divider => "Explained stations"
  }
}

pub fn summary(candidates: [Candidate]) -> Text {
  claim result == summary_of(total_open(candidates), total(candidates), candidates.size)

  if candidates.is_empty() { return "No inversions" }
  count = candidates.sum(candidate => candidate.rows.size)
  open = candidates.sum(candidate => Int(candidate.open))
  stations = candidates.size.with_noun("station", "stations")
  whole = "{count.with_noun("inversion", "inversions")} at {stations}"
  if open == count { whole } else { "{open.with_commas()} open of {whole}" }
}

fn describe(column: Column, contact: Contact) -> Text {
  claim result == described(column, contact)

  (upper, lower) = (full_name(column.unit(contact.upper)), full_name(column.unit(contact.lower)))
  var words = "{upper} over younger {lower}"
  if contact.kind is not :unclassified {
    words.add(" [{inversions.status(column, contact).name}: {contact.kind.name}]")
  }

  if not contact.note.is_empty() { words.add("; note: {contact.note}") }
  words
}

fn full_name(unit: Unit) -> Text {
  if unit.name.is_empty() { unit.code } else { "{unit.code} ({unit.name})" }
}

// The rest of this file says what the report has to be, and shares no code with what makes it.

// A Line as a proof sees it, with no limit on its numbers.
spec type Entry = heading(Int) | inversion(Int, Int) | divider

spec fn as_entries(listed: [Line]) -> [Entry] {
  listed.map(line => match line {
    :heading(station) => Entry.heading(station)
    :inversion(station, row) => Entry.inversion(station, row)
    :divider => Entry.divider
  })
}

spec fn entries_for(survey: Survey) -> [Entry] {
  open = entries_of(survey, suspects(survey), has_open: true)
  explained = entries_of(survey, suspects(survey), has_open: false)
  if explained.size == 0 { open } else { open + [Entry.divider] + explained }
}

spec fn entries_of(survey: Survey, stations: [Int], has_open: Bool) -> [Entry] {
  stations.flat_map(station => if (open_at(survey, station) > 0) == has_open {
    entries_at(survey, station)
  } else {
    []
  })
}

// A station's heading, and then each of its inversions.
spec fn entries_at(survey: Survey, station: Int) -> [Entry] {
  [Entry.heading(station)] + inverted_at(survey, station).map(row => Entry.inversion(station, row))
}

spec fn is_grouped(listed: [Line]) -> Bool {
  every i in 0..listed.size {
    if listed[i] is :inversion(station, _) { i > 0 and listed[i - 1].station() == station }
  }
}

pub spec fn is_in(survey: Survey, line: Line) -> Bool {
  match line {
    :heading(at) => at < survey.stations.size
    :inversion(at, row) => at < survey.stations.size and row < survey.stations[at].contacts.size
    :divider => true
  }
}

spec fn words_for(survey: Survey, line: Line) -> [u8] {
  match line {
    :heading(at) => {
      here = survey.stations.get(at) else return []
      "Station " + here.name + " at " + here.position.text()
    }
    :inversion(at, row) => {
      contact = survey.stations.get(at)?.contacts.get(row) else return []
      "  " + described(survey.column, contact)
    }
    :divider => "Explained stations".bytes
  }
}

spec fn described(column: Column, contact: Contact) -> [u8] {
  status = due_status(column.order, contact)
  tag = " [".bytes + status.name + ": " + contact.kind.name + "]"
  named(column, contact.upper)
    + " over younger "
    + named(column, contact.lower)
    + (if contact.kind is :unclassified { [] } else { tag })
    + (if contact.note == "" { [] } else { "; note: ".bytes + contact.note })
}

spec fn named(column: Column, id: UnitId) -> [u8] {
  unit = column.units.get(id) else return []
  if unit.name == "" { unit.code.bytes } else { unit.code.bytes + " (" + unit.name + ")" }
}

spec fn total(candidates: [Candidate]) -> Int { candidates.sum(candidate => candidate.rows.size) }

spec fn total_in(candidates: [Candidate], has_open: Bool) -> Int {
  candidates.sum(candidate => if (candidate.open > 0) == has_open {
    candidate.rows.size
  } else {
    0
  })
}

spec fn total_open(candidates: [Candidate]) -> Int { candidates.sum(candidate => candidate.open) }

spec fn summary_of(open: Int, inversions: Int, stations: Int) -> [u8] {
  if stations == 0 { return "No inversions".bytes }
  (if open == inversions { [] } else { decimal_with_commas(open) + " open of " })
    + counted(inversions, "inversion")
    + " at "
    + counted(stations, "station")
}

spec fn counted(count: Int, noun: [u8]) -> [u8] {
  decimal_with_commas(count) + " " + noun + if count == 1 { "" } else { "s" }
}

// The summary counts every inversion in the survey, every open one, and every station that has one.
pub proof fn summary_counts_the_survey(survey: Survey, candidates: [Candidate]) {
  require is_current(candidates, survey)

  spec count = range_list(0, survey.stations.size).sum(at => inverted_at(survey, at).size)
  spec open = range_list(0, survey.stations.size).sum(at => open_at(survey, at))
  claim summary(candidates) == summary_of(open, count, suspects(survey).size)

  // Nobody is told that all is in order while a contact isn't.
  claim (summary(candidates) == "No inversions")
    == every at in 0..survey.stations.size { inverted_at(survey, at).size == 0 }

  prove candidates.size == suspects(survey).size
  prove every i in 0..candidates.size { candidates[i].station == suspects(survey)[i] }
  prove total(candidates) == suspects(survey).sum(at => inverted_at(survey, at).size)
  filter_sum(
    range_list(0, survey.stations.size),
    at => inverted_at(survey, at).size > 0,
    at => inverted_at(survey, at).size,
  )
  prove total(candidates) == count
  prove total_open(candidates) == suspects(survey).sum(at => open_at(survey, at))
  prove every at in 0..survey.stations.size {
    inverted_at(survey, at).size > 0 or open_at(survey, at) == 0
  }

  filter_sum(
    range_list(0, survey.stations.size),
    at => inverted_at(survey, at).size > 0,
    at => open_at(survey, at),
  )
  prove total_open(candidates) == open
}

// Explaining hides nothing: whatever its kind, an inversion is listed once, and no other contact
// is.
pub proof fn each_inversion_is_listed_once(survey: Survey, station: Int, row: Int) {
  require 0 <= station < survey.stations.size and 0 <= row < survey.stations[station].contacts.size

  spec contact = survey.stations[station].contacts[row]
  claim times_listed(entries_for(survey), station, row)
    == if comes_earlier(survey.column.order, contact.upper, contact.lower) { 1 } else { 0 }

  listed_by_own_station(survey, suspects(survey), true, station, row)
  listed_by_own_station(survey, suspects(survey), false, station, row)
  kept_once(survey.stations[station].contacts.size, at => is_inverted_at(survey, station, at), row)
  kept_once(survey.stations.size, at => inverted_at(survey, at).size > 0, station)
  prove times_listed(entries_for(survey), station, row)
    == times_listed(entries_of(survey, suspects(survey), true), station, row)
      + times_listed(entries_of(survey, suspects(survey), false), station, row)
}

spec fn times_listed(entries: [Entry], station: Int, row: Int) -> Int {
  entries.count(entry => entry == Entry.inversion(station, row))
}

proof fn listed_by_own_station(
  survey: Survey,
  stations: [Int],
  has_open: Bool,
  station: Int,
  row: Int,
) {
  claim times_listed(entries_of(survey, stations, has_open), station, row)
    == if (open_at(survey, station) > 0) == has_open and inverted_at(survey, station).has(row) {
      stations.count(each => each == station)
    } else {
      0
    }

  if stations.last() is some(last) {
    listed_by_own_station(survey, stations[..stations.size - 1], has_open, station, row)
    prove times_listed(entries_at(survey, last), station, row)
      == if last == station and inverted_at(survey, station).has(row) { 1 } else { 0 }
  }
}

proof fn kept_once(size: Int, keeps: fn(Int) -> Bool, wanted: Int) {
  require 0 <= size

  claim range_list(0, size).filter(keeps).count(each => each == wanted)
    == if 0 <= wanted < size and keeps(wanted) { 1 } else { 0 }

  if size > 0 { kept_once(size - 1, keeps, wanted) }
}
