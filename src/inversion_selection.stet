// Which line of the Inversions page is selected, and everything that moves it.
//
// The list isn't stored, so it can get shorter while another page is showing. The selection keeps
// its place until the page is shown again. `listed` is always the list as it is now.
part of app

pub fn App.select_line(edit self, listed: [Line], place: Size) {
  proved require place < listed.size

  @inversion_line = place
}

// Selects the last line if the list no longer reaches the selected one.
pub fn App.keep_line_in(edit self, listed: [Line]) {
  proved require not listed.is_empty()

  @inversion_line = min(@inversion_line, listed.size - 1)
}

// Opens the form for the inversion that the selected line leads to.
pub fn App.begin_inversion_kind(edit self, listed: [Line]) {
  proved require @inversion_line < listed.size

  (station, row) = @select_inversion(listed)
  @begin_kind(station, row, goes_on: true)
}

// Shows the inversion that the selected line leads to, on the Stations page.
pub fn App.go_to_contact(edit self, listed: [Line]) {
  proved require @inversion_line < listed.size
  proved require every line in listed { report.is_in(@survey, line) }

  (station, row) = @select_inversion(listed)
  @select_station(station)
  @select_contact(row)
  @page = :stations
}

// Moves to the inversion that the selected line leads to, and returns its station and its row.
fn App.select_inversion(edit self, listed: [Line]) -> (Size, Size) {
  proved require @inversion_line < listed.size

  claim @inversion_line == inversion_from(old @survey, listed, old @inversion_line)

  @inversion_line = inversion_from(@survey, listed, @inversion_line)
  :inversion(station, row) = listed[@inversion_line] else panic("it leads to an inversion")
  (station, row)
}

// Returns the line to go on to once this inversion's form is saved.
fn App.next_open_line(self, station: Size, row: Size) -> Line {
  next_open(@survey, @listed_lines(), :inversion(station, row))
}

// Selects this line, wherever a new kind has moved it to.
fn App.follow_line(edit self, line: Line) {
  @inversion_line = @listed_lines().find(line) else panic("no kind hides an inversion")
}

fn App.listed_lines(self) -> List<Line> { report.lines(@survey, inversions.candidates(@survey)) }

// Returns the first open inversion below this line, or else the line itself.
fn next_open(survey: Survey, listed: [Line], line: Line) -> Line {
  claim if listed.find(line) is some(at) {
    result == (listed[at + 1..].first_where(each => is_due_open(survey, each)) else line)
  }

  at = listed.find(line) else panic("the line is in the list")
  listed[at + 1..].first_where(each => is_open_inversion(survey, each)) else line
}

// Returns the place of the inversion that the line at `at` leads to. From a heading, that's its
// station's first open one, or else its first. The divider counts as the heading below it.
fn inversion_from(survey: Survey, listed: [Line], at: Size) -> Size {
  require at < listed.size

  spec named = listed.get(if listed[at] is :divider { at + 1 } else { at })?.station()
  claim result < listed.size and is_inversion_at(listed[result], named)

  // Among that station's inversions an open one wins, and then an earlier one.
  claim if listed[at] is :inversion(_, _) {
    result == at
  } else {
    every i, line in listed {
      if is_inversion_at(line, named) {
        (not is_due_open(survey, listed[result]), result) <= (not is_due_open(survey, line), i)
      }
    }
  }

  if listed[at] is :inversion(_, _) { return at }
  station = listed[at].station() else listed[at + 1].station()
  listed.find_where(line => line.station() == station and is_open_inversion(survey, line))
    else listed.find_where(line => line.station() == station and line is :inversion(_, _))
    else panic("every heading has an inversion")
}

fn is_open_inversion(survey: Survey, line: Line) -> Bool {
  claim result == is_due_open(survey, line)

  line is :inversion(station, row)
    and inversions.status(survey.column, survey.stations[station].contacts[row]) is :open
}

spec fn is_inversion_at(line: Line, station: Size?) -> Bool {
  line is :inversion(at, _) and station == at
}

spec fn is_due_open(survey: Survey, line: Line) -> Bool {
  line is :inversion(at, row)
    and survey.stations.get(at)?.contacts.get(row) is some(contact)
    and due_status(survey.column.order, contact) is :open
}
